// What comes between the parts of a position when it's mangled, marked up or laid out.

import unicode

pub table Known | text: Str {
  space         | " "
  tab           | "\t"
  comma         | ","
  full_stop     | "."
  hyphen        | "-"
  quote         | "\""
  stars         | "**"
  entity        | "&Prime;"
  numbered      | "&#xB0;"
  opening_tag   | `<span class="side">`
  closing_tag   | "</td>"
}

pub type Noise = known(Known) | any(Char)

// Anything but a word or a line break. Brackets have rules of their own.
fn Noise.text(self) -> Text {
  match self {
    :known(known) => known.text
    :any(c) => {
      is_word = unicode.is_letter(c) or unicode.is_upper(c) or unicode.is_lower(c) or c.is_digit()
      if is_word or c is '(' | ')' | '[' | ']' | '\r' | '\n' { "?" } else { "{c}" }
    }
  }
}

pub fn text_of(noise: [Noise]) -> Text { noise.map(one => one.text()).join("") }
