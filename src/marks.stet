// The marks for degrees, minutes and seconds, in the many ways that they get typed and mangled.

import ./angle { Unit }
import ./chars { char_at, is_letter, match_any, skip_spaces, starts_decimals }

pub data Mark { unit: Unit, end: Int }

pub const degree_words: List<Text> = ["degrees", "degree", "deg"]
const minute_words: List<Text> = ["minutes", "minute", "min"]
const second_words: List<Text> = ["seconds", "second", "sec"]

// In each list, lookalikes come first, then escapes, and then UTF-8 that was read as Windows-1252
// or as Latin-1.
const degree_signs: List<Text> = ["°", "º", "˚", "\u{fffd}", "&deg;", "&#176;", "Â°", "Âº"]

const single_quotes: List<Text> = [
  "'",
  "\u{2032}",
  "\u{2019}",
  "\u{2018}",
  "\u{b4}",
  "`",
  "\u{2b9}",
  "\u{2bc}",
  "\u{ff07}",
  `\'`,
  "&#39;",
  "&#x27;",
  "&apos;",
  "&rsquo;",
  "â€²",
  "â€™",
  "â€˜",
  "Â\u{b4}",
  "â\u{80}²",
  "â\u{80}\u{99}",
]

const double_quotes: List<Text> = [
  "\"",
  "\u{2033}",
  "\u{201d}",
  "\u{201c}",
  "\u{2ba}",
  "\u{2dd}",
  "\u{ff02}",
  `\"`,
  "&#34;",
  "&quot;",
  "&rdquo;",
  "â€³",
  "â€\u{9d}",
  "â€œ",
  "â€",
  "â\u{80}³",
  "â\u{80}\u{9d}",
]

// Reads the mark after a number that ends at `from`. A quote after a space usually opens a
// quotation, so it only counts if `allows_spaced_quote` is set.
pub fn read_mark(text: Str, from: Int, allows_spaced_quote: Bool = false) -> Mark? {
  at = skip_spaces(text, from)
  if (match_any(text, at, degree_signs) else match_any(text, at, degree_words)) is some(end) {
    return Mark { unit: :degrees, end }
  }

  if match_any(text, at, minute_words) is some(end) { return Mark { unit: :minutes, end } }
  if match_any(text, at, second_words) is some(end) { return Mark { unit: :seconds, end } }
  if at == from or allows_spaced_quote { read_quote(text, at) } else { none }
}

// Puts a word in the place of each degree sign. The longer signs are last, and hold shorter ones.
pub fn spell_out_degrees(text: Str) -> Text {
  var spelled = Text(text)
  for sign in reverse degree_signs { spelled = spelled.replace(sign, " deg ") }
  spelled
}

fn read_quote(text: Str, at: Int) -> Mark? {
  if match_any(text, at, single_quotes) is some(end) {
    second_end = match_any(text, end, single_quotes) else return Mark { unit: :minutes, end }
    return Mark { unit: :seconds, end: second_end }
  }

  end = try match_any(text, at, double_quotes)
  is_doubled = text.get(end) == '"'
    and (is_compass_initial(text, skip_spaces(text, end + 1)) or starts_decimals(text, end + 1))
  Mark { unit: :seconds, end: if is_doubled { end + 1 } else { end } }
}

// A spreadsheet doubles a quote. With no letter or decimals after it, the second may close a
// quotation instead.
fn is_compass_initial(text: Str, at: Int) -> Bool {
  text.get(at) is some('N' | 'S' | 'E' | 'W') and not is_letter(char_at(text, at + 1))
}
