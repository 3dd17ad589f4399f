// Breaks text into runs of the figures, clues and connectors that coordinates are made of. Anything
// else ends a run, so no pair can reach across it.

import ./brackets { bounds_southwest_units, read_compass_brackets }
import ./chars {
  char_at, char_before, is_dash, is_digit_at, is_letter, is_word_char, match_any, skip_spaces,
}
import ./clue { Clue, read_clue }
import ./figure { Figure, read_figure, read_first_of_three }
import ./half { Half }
import ./heading { Heading, read_heading }
import ./lines { skip_line_break }
import ./words { ascii_letters, continues_word, em_dash, skip_word }

// The punctuation and small words that may stand between figures.
pub type Connector =
  | comma
  | slash
  | semicolon
  | and_word
  | to_word
  | dash
  | bracket
  // All of (south, west), or either end of (lon °W, lat), which may hold a heading.
  | compass_brackets
  | colon
  | line_break

pub type Token = half(Half) | clue(Clue) | heading(Heading) | connector(Connector)

const and_words: List<Text> = ["and"]
const to_words: List<Text> = ["to"]

// Returns the run that starts at `at`, which may be empty, and moves past whatever ended it. A run
// also stops after a line break, so that a long table is never in memory all at once. The
// line before may have begun a pair that ends on this one.
pub fn read_run(text: Str, edit at: Int, first_half: read Half? = none) -> List<Token> {
  require 0 <= at <= text.size and text.is_boundary(at)

  var run = List<Token>()
  var doubles_quotes = first_half is some(first) and first.figure.has_doubled_mark(text)
  loop {
    at = skip_spaces(text, at)
    if at == text.size { return run }

    (token, end) = read_token(text, at, run, doubles_quotes) else {
      at = skip_other(text, at)
      return run
    }

    at = end
    if token is :half(half) { doubles_quotes = half.figure.has_doubled_mark(text) }
    is_line_break = token is :connector(:line_break)
    run.push(token)
    if is_line_break { return run }
  }
}

// Whether the next run carries on from this one. It does after a line break, but not a blank line.
pub fn leads_on(run: [Token]) -> Bool {
  run.size > 1 and run.last() is some(:connector(:line_break))
}

// Whether the run that was read from this offset is a whole line with nothing on it.
pub fn is_blank_line(text: Str, start: Int, run: [Token]) -> Bool {
  run is [:connector(:line_break)] and text.get(start - 1) is some('\n' | '\r')
}

// The run is what's been read of it so far.
fn read_token(text: Str, at: Int, run: [Token], doubles_quotes: Bool) -> (Token, Int)? {
  from text

  if (read_figure(text, at) else read_headed_whole(text, at, run)) is some(found) {
    var figure = found
    if doubles_quotes { figure.read_doubled_mark(text) }
    if not stands_alone(text, figure) { return none }
    end = figure.end
    return (:half(Half { figure }), end)
  }

  follows_figure = run.last() is some(:half(_) | :clue(_))
  if read_heading(text, at, follows_figure) is some(heading) {
    return (:heading(heading), heading.end)
  }

  if read_clue(text, at) is some(clue) { return (:clue(clue), clue.end) }
  (connector, end) = try read_connector(text, at)
  (:connector(connector), end)
}

// After a heading, a whole number may be a latitude even if only a comma parts it from the next.
fn read_headed_whole(text: Str, at: Int, run: [Token]) -> Figure? {
  from text

  figure = try read_first_of_three(text, at)
  previous = run.last_where(token => token is not :connector(_))
  if previous is some(:heading(_)) { figure } else { none }
}

pub fn read_connector(text: Str, at: Int) -> (Connector, Int)? {
  c = try char_at(text, at)
  if read_compass_brackets(text, at) is some(after) { return (:compass_brackets, after) }

  end = at + c.utf8_size()
  match c {
    ',' | '\u{ff0c}' => (:comma, end)
    '.' if text.get(end) == ',' => (:comma, end + 1)  // As in "40° N., 74° W."
    '/' => (:slash, end)
    ';' => (:semicolon, end)
    ':' | '=' => (:colon, end)
    '(' | ')' | '[' | ']' => {
      (if bounds_southwest_units(text, at) { :compass_brackets } else { :bracket }, end)
    }
    '\r' | '\n' => (:line_break, skip_line_break(text, at))
    _ if is_dash(c) => (:dash, end)
    else => {
      if match_word(text, at, and_words) is some(after) { return (:and_word, after) }
      (:to_word, try match_word(text, at, to_words))
    }
  }
}

fn match_word(text: Str, at: Int, spellings: [Text]) -> Int? {
  end = try match_any(text, at, spellings)
  if continues_word(text, end) { none } else { end }
}

// Moves past something that isn't a token, along with any number that's stuck to it.
fn skip_other(text: Str, at: Int) -> Int {
  c = char_at(text, at) else panic("the text hasn't ended")
  if is_word_char(c) or c == '+' or is_dash(c) and c != em_dash { return skip_word(text, at) }
  end = at + c.utf8_size()

  // The degrees were passed over, as in "39-40° 07.656 N", so the minutes mustn't stand in for
  // them.
  next = skip_spaces(text, end)
  has_minutes =
    c is '°' | 'º' and is_digit_at(text, next) and read_figure(text, next)?.form != :marked
  if has_minutes { skip_word(text, next) } else { end }
}

// Whether a figure is free of anything that makes it a price, a quantity or part of a word.
fn stands_alone(text: Str, figure: Figure) -> Bool {
  before = char_before(text, figure.start)
  if before is some('$' | '€' | '£' | '¥' | '#' | '±' | '°' | 'º') { return false }

  // In "camp--40.7" or "camp—40.7", the dash is punctuation.
  if figure.sign != :absent and (is_dash(before) or is_word_char(before)) { return false }

  // This is .5, and not 5 after an ellipsis.
  if before == '.' and char_before(text, figure.start - 1) != '.' { return false }

  if is_letter(char_at(text, figure.end)) { return read_clue(text, figure.end)?.kind == :compass }
  figure.fields.size > 1 or not is_quantity(text, figure)
}

fn is_quantity(text: Str, figure: Figure) -> Bool {
  at = skip_spaces(text, figure.end)
  if char_at(text, at) is some('%' | '€') { return true }
  end = text.bytes.skip(at, ascii_letters)
  if is_word_char(char_at(text, end)) { return false }
  if figure.form == :marked { text[at..end] is "C" | "F" } else { is_measure(text[at..end]) }
}

table is_measure(word: Str) -> Bool {
  "mm" or "cm" or "m" or "km" or "meters" or "metres" => true
  "ft" or "feet" or "mi" or "miles" or "mph" => true
  "g" or "kg" or "lb" or "ms" or "sec" or "seconds" => true
  else                                       => false
}
