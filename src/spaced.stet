// Joins degrees, minutes and seconds that have only spaces between them, as in "40 42 46 N".
//
// It takes some evidence, since the 3 of "site 3 40.7N 74.0W" isn't degrees.

import ./attach { is_compass }
import ./figure { Figure }
import ./half { Half }
import ./tokens { Token }

// Tokens that could be the fields of one angle, or else a single token of any kind.
data Span { start: Int, end: Int }

fn Span.size(self) -> Int { @end - @start }

// A cell `follows_label`, since its column's name does for it what a label in front would.
pub fn join_spaced_fields(take run: List<Token>, follows_label: Bool = false) -> List<Token> {
  var spans = spans_of(run)
  if spans.size == run.size { return run }
  if split_off_degrees(edit run, spans) { spans = spans_of(run) }

  var tokens = List<Token>()
  for index, span in spans {
    if is_one_angle(run, spans, index, follows_label) {
      tokens.push(:half(Half { figure: joined(run[span.start..span.end]) }))
      continue
    }

    tokens.extend(run[span.start..span.end])

    // Otherwise "40 42 46 N, 74.5 W" would be read as 46°N.
    if span.size() > 1 and is_compass(run.get(span.end)) {
      if edit tokens[tokens.size - 1] is :half(half) {
        if span.size() > 2 or half.figure.form == :whole { half.doubt = :spaced_fields }
      }
    }
  }

  tokens
}

// In "1,40 42 46 N, 74 00 22 W", the first angle is a field short without the 40, so that becomes a
// figure of its own. Returns whether any did.
fn split_off_degrees(edit run: List<Token>, spans: [Span]) -> Bool {
  var has_changed = false
  for index, span in spans {
    some(:half(half)) = run.get(span.start - 1) else continue
    degrees: Token = :half(Half { figure: half.figure.tail() else continue })
    is_needed = span.size() < 3
      and could_be_next_field(degrees, run[span.start])
      and is_compass(run.get(span.end))
      and neighbor_size(run, spans, index, 1) == span.size() + 1

    if is_needed {
      run[span.start - 1] = degrees
      has_changed = true
    }
  }

  has_changed
}

fn spans_of(run: [Token]) -> List<Span> {
  var spans = List<Span>(), start = 0
  for end in 1..=run.size {
    if end < run.size and could_be_next_field(run[end - 1], run[end]) { continue }
    spans.push(Span { start, end })
    start = end
  }

  spans
}

fn could_be_next_field(previous: Token, next: Token) -> Bool {
  :half(left) = previous else return false
  :half(right) = next else return false
  left.figure.form == :whole
    and right.figure.form is :whole | :decimal | :decimal_comma
    and right.figure.sign == :absent
    and not right.figure.may_be_tail
    and right.figure.fields[0].whole.size <= 2
}

// A clue in front shows where the degrees start. Without one, the other half has to match.
fn is_one_angle(run: [Token], spans: [Span], index: Int, follows_label: Bool) -> Bool {
  span = spans[index]
  if span.size() is not 2 | 3 { return false }
  if run.get(span.start - 1) is some(:clue(_)) or (follows_label and index == 0) { return true }
  is_compass(run.get(span.end))
    and [-1, 1].any(step => { neighbor_size(run, spans, index, step) == span.size() })
}

// The size of the nearest span of figures in one direction, past a letter and a connector.
fn neighbor_size(run: [Token], spans: [Span], index: Int, step: Int) -> Int? {
  for distance in 1..=3 {
    span = try spans.get(index + step * distance)
    match run[span.start] {
      :half(_) => return span.size()
      :clue(_) | :connector(:comma | :slash | :semicolon | :and_word) => {}
      else => return none
    }
  }

  none
}

fn joined(tokens: [Token]) -> Figure {
  figures = tokens.map(token => {
    :half(half) = token else panic("a span of several tokens has only figures")
    half.figure
  })

  Figure.joined(figures)
}
