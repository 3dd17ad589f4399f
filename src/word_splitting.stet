// Parts a text into words, to look for labels and directions among them.

import unicode
import ./chars { char_at, char_before, is_letter }

// Words are parted by anything but a letter, and where a capital follows a small letter, as in
// "degS". The s of a plural or a possessive isn't a word, since it would be taken for south.
//
// The two kinds of text differ in three ways:
//
//                     phrase                             name
//   A capital parts   only among A to Z                  in any script, as in "caféSouth"
//   "N's"             is one word, so no direction       is N and a possessive
//   A plural is       (s) or [s], right after a letter   (s), wherever it is
pub type Wording =
  | phrase  // What's in brackets, a heading with its notes, or units.
  | name    // A cell that may name a column.

pub data Word { text: Str, start: Int }

pub fn split_words(text: Str, wording: Wording) -> List<Word> {
  var words = List<Word>(), start = 0, at = 0, previous = ' '
  while char_at(text, at) is some(c) {
    is_gap = not is_word_letter(c) and not (at > start and joins_possessive(text, at, c, wording))
    if is_gap or is_new_capital(previous, c, wording) {
      if at > start { words.push(Word { text: text[start..at], start }) }
      start = if is_gap { at + c.utf8_size() } else { at }
    }

    previous = c
    at += c.utf8_size()
  }

  if at > start { words.push(Word { text: text[start..], start }) }
  words.retain(word => not is_ending(text, word, wording))
  words
}

pub fn lower_words(text: Str, wording: Wording) -> List<Text> {
  split_words(text, wording).map(word => word.text.lower_ascii())
}

// Unicode counts "º" as a letter, but here it's a degree sign.
pub fn is_word_letter(c: Char) -> Bool { is_letter(c) and c != 'º' }

fn is_new_capital(previous: Char, c: Char, wording: Wording) -> Bool {
  match wording {
    :phrase => c is 'A'..='Z' and previous is 'a'..='z'
    :name => unicode.is_upper(c) and unicode.is_lower(previous)
  }
}

fn joins_possessive(text: Str, at: Int, c: Char, wording: Wording) -> Bool {
  wording == :phrase and is_apostrophe(c) and text.get(at + c.utf8_size()) == 's'
}

fn is_ending(text: Str, word: Word, wording: Wording) -> Bool {
  if word.text != "s" { return false }
  before = char_before(text, word.start) else return false
  match wording {
    :phrase => opens_plural(text, word.start - 1)
    :name => is_apostrophe(before) or (before == '(' and text.get(word.start + 1) == ')')
  }
}

fn is_apostrophe(c: Char) -> Bool { c is '\'' | '\u{2019}' }

// As in "location(s)".
pub fn opens_plural(text: Str, at: Int) -> Bool {
  text.bytes.slice(at, at + 3) is some("(s)" | "[s]") and is_letter(char_before(text, at))
}
