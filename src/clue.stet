// Compass letters and labels, which say what axis a number is on.

import ./chars { char_at, char_before, is_digit_at, is_word_char, match_any, skip_spaces }
import ./compass { plain_direction }
import ./position { Axis }
import ./words { ascii_letters, continues_word }

// A compass clue is a letter or a word such as "north", and a label is a word such as "lat".
pub type ClueKind = compass | label

// An everyday word, such as "south" or "long", may be there for some other reason. A term isn't.
pub type Spelling = capital | small_letter | everyday_word | term

pub type Clue {
  pub readonly start: Int,
  pub readonly end: Int,
  pub readonly kind: ClueKind,
  pub readonly axis: Axis,
  pub readonly is_negative: Bool,
  pub readonly spelling: Spelling,
  // It's a label that ends with a colon or the like, so it belongs to what follows.
  pub readonly introduces: Bool,
  source: ProofOnly<List<u8>>,
}
  claim @is_negative == @says_south_or_west()
  claim (@axis == :latitude) == @says_latitude()

pub table axis_of_label(word: Str) -> Axis? {
  "lat" or "latitude"                     => :latitude
  "lon" or "lng" or "long" or "longitude" => :longitude
  else                                    => none
}

// Returns a clue's kind, its axis and whether it's south or west. The word is in lower case.
pub fn meaning(word: Str) -> (ClueKind, Axis, Bool)? {
  direction = plain_direction(word) else return (:label, try axis_of_label(word), false)
  (:compass, try direction.axis, direction.has_south_or_west())
}

pub fn read_clue(text: Str, start: Int) -> Clue? {
  var end = text.bytes.skip(start, ascii_letters)
  word = text[start..end].lower_ascii()
  (kind, axis, is_negative) = try meaning(word)
  spelling: Spelling = if word.size == 1 {
    if text[start] is 'A'..='Z' { :capital } else { :small_letter }
  } else if kind == :compass or word == "long" {
    :everyday_word
  } else {
    :term
  }

  if continues_word(text, end) and not (spelling == :capital and ends_early(text, start)) {
    return none
  }

  if kind == :label and text.get(end) == '.' { end += 1 }
  colon = if kind == :label { after_colon(text, end) } else { none }
  Clue {
    start,
    end: colon else end,
    kind,
    axis,
    is_negative,
    spelling,
    introduces: colon is not none,
    source: proof_only(text.bytes),
  }
}

// Whether a capital is a compass letter though its word seems to go on, as in N40.7 or 74°W/camp.
fn ends_early(text: Str, at: Int) -> Bool {
  is_digit_at(text, at + 1)
    or (char_before(text, at) is some('°' | '\'' | '"') and not is_word_char(char_at(text, at + 1)))
}

const linking_words: List<Text> = ["is", "of"]

// Returns the end of the colon that comes next, or of what stands for one, as in "latitude is 40".
pub fn after_colon(text: Str, from: Int) -> Int? {
  at = skip_spaces(text, from)
  if text.get(at) is some(':' | '=') { at + 1 } else { match_any(text, at, linking_words) }
}

// These two look at the text that the clue was read from, and not at the tables of words.
pub spec fn Clue.says_south_or_west(self) -> Bool {
  @source.get(@start) is some('S' | 's' | 'W' | 'w')
}

pub spec fn Clue.says_latitude(self) -> Bool {
  match @source.get(@start) {
    some('L' | 'l') => @source.get(@start + 1) is some('A' | 'a')
    some('N' | 'n' | 'S' | 's') => true
    else => false
  }
}
