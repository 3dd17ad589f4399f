// Works out which of a run's figures go together. Those that follow one another on a line make a
// sequence, which is then parted into groups.

import ./half { Half }
import ./reading { Pair }
import ./tokens { Connector, Token }

// A crowd is three or more figures in sequence, with nothing to show which of them are pairs.
pub type Group = pair(Pair) | crowd(start: Int, end: Int)

// What stands between two figures.
pub type Gap = space | single(Connector) | comma_and_line_break | apart

pub data Item { half: Half, gap_before: Gap }

// Takes a text's runs one at a time. It holds back the last sequence, which may yet grow.
pub type Grouper { pub readonly min_plain_places: Size, items: List<Item> = [], gap: Gap = :apart }

pub fn Grouper.new(min_plain_places: Size) -> Grouper { Grouper { min_plain_places } }

// Returns the groups that are now complete. Unless the run `leads_on`, that's all of them.
pub fn Grouper.add(edit self, take run: List<Token>, leads_on: Bool) -> List<Group> {
  var groups = List<Group>()
  for sequence in @add_sequences(run, leads_on) {
    groups.append(group_sequence(sequence, @min_plain_places))
  }

  groups
}

// The same, but returns the sequences before they're grouped.
pub fn Grouper.add_sequences(edit self, take run: List<Token>, leads_on: Bool) -> List<List<Item>> {
  first_new = @items.size
  for token in take run { @add_token(token) }
  if not leads_on { @gap = :apart }

  var sequences = List<List<Item>>(), start = 0
  for end in max(first_new, 1)..=@items.size {
    if continues_sequence(@items, end) or (end == @items.size and leads_on) { continue }
    sequences.push(copy @items[start..end])
    start = end
  }

  @items.remove_range(0, start)
  sequences
}

pub fn Grouper.is_empty(self) -> Bool { @items.is_empty() }

// The figure that the next line may make a pair of.
pub fn Grouper.unpaired(self) -> read Half? {
  if @items.size % 2 == 1 { @items[@items.size - 1].half } else { none }
}

// The groups that the last sequence makes, if the next line adds nothing to it.
pub fn Grouper.held_back(self) -> List<Group> { group_sequence(@items, @min_plain_places) }

// Whether these tokens have the second half of a pair that began on the line before.
pub fn Grouper.is_completed_by(self, tokens: [Token]) -> Bool {
  if @items.size != 1 { return false }
  var trial = copy self
  trial.add(copy tokens, leads_on: false) is [:pair(_)]
}

// Whether these tokens would be one pair if they stood alone.
pub fn is_one_pair(tokens: [Token]) -> Bool {
  var trial = Grouper(0)
  trial.add(copy tokens, leads_on: false) is [:pair(_)]
}

fn Grouper.add_token(edit self, take token: Token) {
  match take token {
    :half(half) => if half.is_candidate() {
      @items.push(Item { half, gap_before: @gap })
      @gap = :space
    } else {
      @gap = :apart
    }
    :clue(_) | :heading(_) => @gap = :apart
    :connector(connector) => @gap = widened(@gap, connector)
  }
}

fn widened(gap: Gap, next: Connector) -> Gap {
  match (gap, next) {
    (_, :bracket | :compass_brackets | :colon) => :apart
    (:space, _) | (:single(:comma), :and_word) => :single(next)
    (:single(:comma), :line_break) => :comma_and_line_break
    (:single(:semicolon | :and_word), :line_break) => :single(:line_break)
    (:single(:line_break), :dash) => gap  // The dash is a bullet.
    else => :apart
  }
}

// A sequence only goes on to the next line if each of the two has a single figure, so that a line
// with a figure missing can't shift all the others.
fn continues_sequence(items: [Item], index: Int) -> Bool {
  if is_on_same_line(items, index) { return true }
  item = items.get(index) else return false
  if is_on_same_line(items, index - 1) or is_on_same_line(items, index + 1) { return false }
  can_span_lines(items[index - 1].half, item)
}

pub fn can_span_lines(above: Half, below: Item) -> Bool {
  match below.gap_before {
    :comma_and_line_break => true
    :single(:line_break) => above.has_clue() and below.half.has_clue()
    else => false
  }
}

fn is_on_same_line(items: [Item], index: Int) -> Bool {
  item = items.get(index) else return false
  item.gap_before is not :apart | :comma_and_line_break | :single(:line_break)
}

pub fn group_sequence(items: [Item], min_plain_places: Size) -> List<Group> {
  sequence = if items.size > 2 and is_surely_tail(items[0].half) { items[1..] } else { items }
  if sequence.size <= 2 { return group_short(sequence) }

  // Plain numbers beside lettered pairs, such as heights, are considered apart from them.
  parts = sequence.chunks_by(item => item.half.has_clue())
  if parts.all(part => part.size % 2 == 0 or not part[0].half.has_clue()) {
    return parts.flat_map(part => group_alike(part, min_plain_places))
  }

  crowd_of(sequence, min_plain_places)
}

// The end of "1,250.50" is too large for a coordinate, so it makes no crowd of the pair after it.
fn is_surely_tail(half: Half) -> Bool {
  half.figure.may_be_tail and not half.has_clue() and not half.fits(:longitude)
}

fn group_short(sequence: [Item]) -> List<Group> {
  if sequence.size == 2 and can_pair(sequence[0], sequence[1]) { pairs_of(sequence) } else { [] }
}

// Either all of these figures have clues, or none does.
fn group_alike(sequence: [Item], min_plain_places: Size) -> List<Group> {
  if sequence.size <= 2 { return group_short(sequence) }
  if divides_into_pairs(sequence, min_plain_places) {
    pairs_of(sequence)
  } else {
    crowd_of(sequence, min_plain_places)
  }
}

fn divides_into_pairs(sequence: [Item], min_plain_places: Size) -> Bool {
  if sequence.size % 2 == 1 or not sequence.chunks(2).all(two => can_pair(two[0], two[1])) {
    return false
  }

  if sequence[0].half.has_clue() {
    return sequence.chunks(2).all(two => two[0].half.axis() != two[1].half.axis())
  }

  // Without clues, it takes one connector inside the pairs and another between them.
  inner = sequence[1].gap_before
  for index, item in sequence {
    if not item.half.is_convincing(min_plain_places) { return false }
    if index > 0 and (item.gap_before == inner) != (index % 2 == 1) { return false }
  }

  true
}

fn can_pair(first: Item, second: Item) -> Bool {
  match second.gap_before {
    :space | :comma_and_line_break | :single(:comma | :slash | :semicolon) => true
    :single(:and_word | :dash | :line_break) => first.half.has_clue() and second.half.has_clue()
    :single(:to_word | :bracket | :compass_brackets | :colon) | :apart => false
  }
}

fn pairs_of(sequence: [Item]) -> List<Group> {
  sequence.chunks(2).map(two => :pair(Pair { first: two[0].half, second: two[1].half }))
}

// A list of ordinary numbers isn't worth reporting.
fn crowd_of(sequence: [Item], min_plain_places: Size) -> List<Group> {
  convincing =
    sequence.count(item => item.half.has_clue() or item.half.is_convincing(min_plain_places))
  if convincing >= 2 {
    return [
      :crowd(
        sequence[0].half.start_with_label(),
        sequence[sequence.size - 1].half.end_with_label(),
      ),
    ]
  }

  // But the end of "1,150.50" mustn't turn the pair after it into such a list.
  start = sequence.find_where(item => not item.half.figure.may_be_tail) else return []
  group_short(sequence[start..])
}
