// The text on one side of a pair, as far as the next find, which is read outward from the pair.

import unicode
import ./chars { char_at, char_before }
import ./word_splitting { is_word_letter }

pub type Placement = before | after

pub data Margin { rest: Str, placement: Placement }

// Takes the letters and digits that come next.
pub fn Margin.next_word(edit self) -> Str { @cut(@size_while(c => is_letter_or_digit(c))) }

// Takes all that comes before the next word, including HTML's entities and tags.
pub fn Margin.next_gap(edit self) -> Str {
  var ahead = copy self
  while ahead.nearest() is some(c) and not is_letter_or_digit(c) {
    _ = ahead.cut(ahead.markup_size() else c.utf8_size())
  }

  @cut(@rest.size - ahead.rest.size)
}

fn is_letter_or_digit(c: Char) -> Bool { c.is_digit() or is_word_letter(c) }

fn Margin.markup_size(self) -> Int? {
  var ahead = copy self
  near = ahead.cut((try @nearest()).utf8_size())
  is_entity = near == if @placement == :after { "&" } else { ";" }
  is_tag = near == if @placement == :after { "<" } else { ">" }
  if not is_entity and not is_tag { return none }

  _ = ahead.cut(ahead.size_while(c => {
    if is_entity { is_letter_or_digit(c) or c == '#' } else { c is not '<' | '>' | '\r' | '\n' }
  }))

  far = match @placement {
    :after => if is_entity { ';' } else { '>' }
    :before => if is_entity { '&' } else { '<' }
  }

  if ahead.nearest() == far { @rest.size - ahead.rest.size + 1 } else { none }
}

fn Margin.nearest(self) -> Char? {
  if @placement == :after { char_at(@rest, 0) } else { char_before(@rest, @rest.size) }
}

fn Margin.size_while(self, f: fn(Char) -> Bool) -> Int {
  match @placement {
    :after => unicode.split_prefix_where(@rest, f).0.size
    :before => unicode.split_suffix_where(@rest, f).1.size
  }
}

fn Margin.cut(edit self, size: Int) -> Str {
  all = @rest
  at = if @placement == :after { size } else { all.size - size }
  @rest = if @placement == :after { all[at..] } else { all[..at] }
  if @placement == :after { all[..at] } else { all[at..] }
}
