// Gives each heading to the figures that it's about.

import ./header_lines { contains_lat }
import ./heading { Heading, brackets_after }
import ./pairing { Grouper, is_one_pair }
import ./position { Order }
import ./reading { Pair }
import ./scope { Scope }
import ./search { holds_pair }
import ./tokens { Connector, Token }

// What a heading is about. A pair is given as the positions of its halves in the run.
type Role =
  | leading               // lon/lat: -74.0, 40.7
  | trailing(List<Int>)   // -74.0, 40.7 (lon, lat)
  | both_ways(List<Int>)  // -74.0, 40.7 (lon, lat): and what follows
  | between(List<Int>)    // 1.111, 2.222 lon/lat 3.333, 4.444

// What comes after a heading on its line. A colon includes whatever stands for one.
type Ahead = colon | figures | nothing

// `unheaded` is the two figures before the heading, if no other is in force for them. `covered` is
// the pair that it's right after and looks back at.
fn role_of(ahead: Ahead, take unheaded: List<Int>?, take covered: List<Int>?) -> Role {
  match (ahead, unheaded, covered) {
    (:nothing, some(pair), _) | (:nothing, _, some(pair)) => :trailing(pair)
    (:figures, some(pair), _) => :between(pair)
    (_, _, some(pair)) => :both_ways(pair)
    else => :leading
  }
}

// The grouper has what's left of the line before.
pub fn apply_headings(text: Str, edit run: List<Token>, edit scope: Scope, grouper: Grouper) {
  has_brackets = run.any(token => token is :connector(:bracket | :compass_brackets))
  for index in 0..run.size {
    apply_token(edit run, index, edit scope, grouper)
    if has_brackets and end_of_aside(text, run, index, grouper) is some(end) {
      scope.aside_end = end
    }
  }
}

fn apply_token(edit run: List<Token>, index: Int, edit scope: Scope, grouper: Grouper) {
  if edit run[index] is :half(half) { scope.apply_to(edit half) }
  if run[index] is :heading(heading) {
    apply_heading(heading, edit run, index, edit scope, grouper)
  }
}

fn apply_heading(
  heading: Heading,
  edit run: List<Token>,
  index: Int,
  edit scope: Scope,
  grouper: Grouper,
) {
  before = figures_beside(run, index, -1)
  after = figures_beside(run, index, 1)
  ahead: Ahead = if heading.introduces {
    :colon
  } else if after.size >= 2 {
    :figures
  } else {
    :nothing
  }

  behind = nearest_candidates(run, before)
  looks_back = heading.is_bracketed or ahead == :nothing
  covered = if looks_back { pair_right_before(run, index, before, grouper) } else { none }
  is_in_aside = heading.start < scope.aside_end or (heading.is_bracketed and covered is not none)

  match role_of(ahead, if scope.in_force is none { behind } else { none }, covered) {
    :leading => {
      scope.start_afresh(heading, heading.order, is_in_aside)
      announce_after(edit run, after, heading.order)

      // With no colon, its notes may be about the figures before it too.
      if ahead != :colon and behind is some(pair) { pass_on_notes(edit run, pair, heading) }
    }
    :trailing(pair) => {
      scope.carry_past(heading)
      cover(edit run, pair, heading)
    }
    :both_ways(pair) => {
      scope.start_afresh(heading, heading.order, is_in_aside)
      announce_after(edit run, after, heading.order)
      cover(edit run, pair, heading)
      if has_pair_straight_after(run, index, after) { mark_unclear(edit run, pair + after[..2]) }
    }
    :between(pair) => {
      scope.start_afresh(heading, none, is_in_aside)
      mark_unclear(edit run, pair + after[..2])
    }
  }
}

// The nearest two of these figures, if both could be coordinates.
fn nearest_candidates(run: [Token], figures: [Int]) -> List<Int>? {
  two = try figures.slice(0, 2)
  if two.all(at => run[at] is :half(half) and half.is_candidate()) { copy two } else { none }
}

fn announce_after(edit run: List<Token>, after: [Int], order: Order) {
  if after.size == 2 { announce(edit run, after, order) }
  if may_be_pair_and_height(run, after) { announce(edit run, after[..1], order) }
}

// Returns the end of the aside after the token at this index, if it could have a heading in it.
fn end_of_aside(text: Str, run: [Token], index: Int, grouper: Grouper) -> Int? {
  :half(half) = run[index] else return none
  (inside, end) = try brackets_after(text, half.end_with_label())
  if not contains_lat(inside) { return none }

  ends_pair = match run[..index].find_last_where(token => token is :half(_)) {
    some(first) => is_one_pair(run[first..index + 1])
    none => grouper.is_completed_by(run[..index + 1])
  }

  if ends_pair and not holds_pair(inside, grouper.min_plain_places) { end } else { none }
}

// The positions of the pair that a heading is right after. There's just one if the pair began on
// the line before.
fn pair_right_before(run: [Token], heading: Int, before: [Int], grouper: Grouper) -> List<Int>? {
  last = try before.first()
  is_beside = run[last + 1..heading].all(
    token => token is :connector(:bracket | :compass_brackets | :colon | :comma | :dash)
  )

  if not is_beside { return none }
  if before.size >= 2 and is_one_pair(run[before[1]..last + 1]) { return copy before[..2] }

  // At most a bullet comes before a second half.
  if last <= 1 and grouper.is_completed_by(run[..last + 1]) { [last] } else { none }
}

fn has_pair_straight_after(run: [Token], heading: Int, after: [Int]) -> Bool {
  after.size >= 2
    and run[heading + 1..after[0]].all(token => token is :connector(:bracket | :colon))
    and is_one_pair(run[after[0]..after[1] + 1])
}

// In "lat/lon: 37, 22.4194, 10.5", ignoring the whole number would make the height a longitude.
fn may_be_pair_and_height(run: [Token], after: [Int]) -> Bool {
  [first, second, third, ..] = after else return false
  run[first] is :half(half)
    and half.figure.is_whole_degrees()
    and is_plain_decimal(run[second])
    and is_plain_decimal(run[third])
    and connectors_in(run[first..second]) == connectors_in(run[second..third])
}

fn is_plain_decimal(token: Token) -> Bool {
  token is :half(half)
    and half.is_candidate()
    and not half.has_clue()
    and half.figure.fields.size == 1
}

fn connectors_in(tokens: [Token]) -> List<Connector> {
  tokens.filter_map(token => if token is :connector(connector) { some(connector) } else { none })
}

// Gives a pair the heading that follows it. If the one in force disagrees, neither can be trusted.
fn cover(edit run: List<Token>, pair: [Int], heading: Heading) {
  for at in pair {
    if edit run[at] is :half(half) {
      if (half.heading else heading.order) != heading.order { half.doubt = :unclear_heading }
      half.announce(heading.order)
    }
  }

  pass_on_notes(edit run, pair, heading)
}

fn pass_on_notes(edit run: List<Token>, pair: [Int], heading: Heading) {
  if not heading.notes_south_or_west { return }
  for at in pair {
    if edit run[at] is :half(half) { half.is_noted_south_or_west = true }
  }
}

// A heading in the brackets after a pair does for it at least what column names would.
pub fn apply_bracketed_heading(heading: Heading, edit pair: Pair) {
  // It's heeded, and cancels nothing.
  claim pair.second.is_order_disputed
    or (pair.second.heading else pair.first.heading_above) == heading.order
  claim if old pair.second.is_order_disputed { pair.second.is_order_disputed }
  claim if old pair.first.heading_above is some(order) { pair.first.heading_above == order }

  if pair.first.heading_above is none { pair.first.heading_above = heading.order }
  if (pair.second.heading else pair.first.heading_above) != heading.order {
    pair.second.is_order_disputed = true
  }

  if heading.notes_south_or_west { pair.second.is_noted_south_or_west = true }
}

// The positions of the figures on one side of a heading, nearest first, as far as the line's end or
// another heading.
fn figures_beside(run: [Token], heading: Int, step: Int) -> List<Int> {
  var found = List<Int>()
  for distance in 1..run.size {
    at = heading + step * distance
    token = run.get(at) else break
    match token {
      :half(_) => found.push(at)
      :heading(_) | :connector(:line_break) => break
      :clue(_) | :connector(_) => {}
    }
  }

  found
}

fn mark_unclear(edit run: List<Token>, positions: [Int]) {
  for at in positions {
    if edit run[at] is :half(half) { half.doubt = :unclear_heading }
  }
}

fn announce(edit run: List<Token>, positions: [Int], order: Order) {
  for at in positions {
    if edit run[at] is :half(half) { half.announce(order) }
  }
}
