// Finds the sequences of a wrapped list that start inside a pair, and so are out of step.

import ./clue { meaning }
import ./half { Half }
import ./lines { has_line_break }
import ./margin { Margin }
import ./pairing { Group, Item, can_span_lines, group_sequence }
import ./scanner { Scanner }

// A sequence's last figure, which isn't known to end a pair.
data Leftover {
  half: Half,
  // Counting the sequence off in twos leaves it over.
  is_odd: Bool,
  may_be_height: Bool,
}

// What looking ahead has shown of the sequences that start before `end`.
data Outlook { end: Int = 0, has_lone_end: Bool = false }

// Takes each of a text's sequences in turn.
pub type Wraps {
  text: Str,
  unwrapped: Str,
  min_plain_places: Size,
  leftover: Leftover? = none,
  outlook: Outlook = Outlook {},
}

pub fn Wraps.new(text: Str, unwrapped: Str, min_plain_places: Size) -> Wraps {
  Wraps { text, unwrapped, min_plain_places }
}

// Returns the sequence's groups, with any pairs that may be out of step marked.
pub fn Wraps.group(edit self, take sequence: List<Item>) -> List<Group> {
  var groups = group_sequence(sequence, @min_plain_places)
  has_first_pair = starts_with_pair(sequence, groups)
  is_shifted =
    @leftover.take() is some(leftover) and @may_finish(leftover, sequence, has_first_pair)
  if is_shifted and has_first_pair {
    for edit group in groups {
      if edit group is :pair(pair) { pair.doubts.is_out_of_step = true }
    }
  }

  if is_shifted or not ends_with_pair(sequence, groups) {
    last = sequence[sequence.size - 1].half
    @leftover = Leftover {
      half: last,
      is_odd: (sequence.size - Int(is_shifted)) % 2 == 1,
      may_be_height: not last.has_clue()
        and sequence.get(sequence.size - 2)?.half.has_clue() == true,
    }
  }

  groups
}

// Whether the sequence's first figure may be the second half of the leftover.
fn Wraps.may_finish(edit self, leftover: Leftover, sequence: [Item], has_first_pair: Bool) -> Bool {
  first = sequence[0].half
  is_height = leftover.may_be_height and first.has_clue()
  if leftover.is_odd and not is_height and can_span_lines(leftover.half, sequence[0]) {
    return could_be_position(leftover.half, first)
  }

  // Any number may end a line, so here it takes another that's left over where the list ends.
  if not has_first_pair or sequence.size % 2 == 1 { return false }
  if not @is_wrap(leftover.half, first) { return false }
  if first.start() >= @outlook.end { @outlook = @look_ahead(first.start_with_label()) }
  @outlook.has_lone_end and could_be_position(leftover.half, first)
}

// Follows the sequences from this offset, while they're even and only a wrap parts them. Headings
// aren't applied, so a whole number after one isn't a figure here.
fn Wraps.look_ahead(self, start: Int) -> Outlook {
  var scanner = Scanner.preview(@text, start, @min_plain_places), last: Half? = none
  while scanner.next_run() is some(run) {
    for sequence in take scanner.sequences_ended_by(run) {
      end = sequence[0].half.start()
      if last is some(above) and not @is_wrap(above, sequence[0].half) { return Outlook { end } }
      if sequence.size % 2 == 1 {
        has_lone_end = not starts_with_pair(sequence, group_sequence(sequence, @min_plain_places))
        return Outlook { end, has_lone_end }
      }

      last = sequence[sequence.size - 1].half
    }
  }

  Outlook { end: @text.size }
}

// Whether two figures are on different lines of a paragraph, with only punctuation, "and" or clues
// between them.
fn Wraps.is_wrap(self, above: Half, below: Half) -> Bool {
  (start, end) = (above.end_with_label(), below.start_with_label())
  between = @text[start..end]
  var rest = Margin { rest: between, placement: :after }
  while not rest.rest.is_empty() {
    if rest.next_gap().bytes.any(byte => byte is '(' | ')' | '[' | ']') { return false }
    word = rest.next_word().lower_ascii()

    // With no other half on its line, only the seconds of "74 00 22 W" are a figure.
    if below.is_unclear() and word.to_u64() is not none { continue }
    if not word.is_empty() and word != "and" and meaning(word) is none { return false }
  }

  has_line_break(between) and not has_line_break(@unwrapped[start..end])
}

// A figure with a letter or a label is half of a position even if it's mistyped.
fn could_be_position(first: Half, second: Half) -> Bool {
  if first.axis() is some(axis) { return second.axis() != axis }
  first.has_clue() or first.fits(:latitude) or (first.fits(:longitude) and second.fits(:latitude))
}

fn starts_with_pair(sequence: [Item], groups: [Group]) -> Bool {
  groups.first() is some(:pair(pair)) and pair.first.start() == sequence[0].half.start()
}

fn ends_with_pair(sequence: [Item], groups: [Group]) -> Bool {
  groups.last() is some(:pair(pair))
    and pair.second.start() == sequence[sequence.size - 1].half.start()
}
