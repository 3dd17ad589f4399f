// Gives each heading to the figures that it's about.

import ./finds { Reader }
import ./heading { Heading }
import ./heading_after {
  aside_after, cover, has_pair_straight_after, pair_right_before, pass_on_notes,
}
import ./pairing { Grouper, group_sequence }
import ./position { Order }
import ./scanner { Scanner }
import ./scope { Scope }
import ./tokens { Connector, Token }

// What a heading is about. A pair is given as the positions of its halves in the run.
type Role =
  | leading               // lon/lat: -74.0, 40.7
  | trailing(List<Int>)   // -74.0, 40.7 (lon, lat)
  | both_ways(List<Int>)  // -74.0, 40.7 (lon, lat): and what follows
  | between(List<Int>)    // 1.111, 2.222 lon/lat 3.333, 4.444

// What comes after a heading on its line. A colon includes whatever stands for one.
type Ahead = colon | figures | nothing

// `unheaded` is the two figures before the heading, if no other is in force for them. `covered` is
// the pair that it's right after and looks back at.
fn role_of(ahead: Ahead, take unheaded: List<Int>?, take covered: List<Int>?) -> Role {
  match (ahead, unheaded, covered) {
    (:nothing, some(pair), _) | (:nothing, _, some(pair)) => :trailing(pair)
    (:figures, some(pair), _) => :between(pair)
    (_, _, some(pair)) => :both_ways(pair)
    else => :leading
  }
}

// The grouper has what's left of the line before.
pub fn apply_headings(text: Str, edit run: List<Token>, edit scope: Scope, grouper: Grouper) {
  has_brackets = run.any(token => token is :connector(:bracket | :compass_brackets))
  for index in 0..run.size {
    apply_token(edit run, index, edit scope, grouper)
    if not has_brackets { continue }
    (inside, end) = aside_after(text, run, index, grouper) else continue
    if not holds_pair(inside, grouper.min_plain_places) { scope.aside_end = end }
  }
}

// Whether anything in these brackets would be rewritten or listed. That doesn't depend on any south
// or west, so their own asides needn't be looked into.
fn holds_pair(inside: Str, min_plain_places: Size) -> Bool {
  reader = Reader(inside, none, min_plain_places)
  var scanner = Scanner(inside, min_plain_places), scope = Scope {}
  while scanner.next_run() is some(next) {
    var run = next
    scope.begin_run(run)
    for index in 0..run.tokens.size {
      apply_token(edit run.tokens, index, edit scope, scanner.grouper)
    }

    for sequence in scanner.sequences_ended_by(run) {
      groups = group_sequence(sequence, min_plain_places)
      if groups.any(group => reader.read(group) is not none) { return true }
    }
  }

  false
}

fn apply_token(edit run: List<Token>, index: Int, edit scope: Scope, grouper: Grouper) {
  if edit run[index] is :half(half) { scope.apply_to(edit half) }
  if run[index] is :heading(heading) {
    apply_heading(heading, edit run, index, edit scope, grouper)
  }
}

fn apply_heading(
  heading: Heading,
  edit run: List<Token>,
  index: Int,
  edit scope: Scope,
  grouper: Grouper,
) {
  before = figures_beside(run, index, -1)
  after = figures_beside(run, index, 1)
  ahead: Ahead = if heading.introduces {
    :colon
  } else if after.size >= 2 {
    :figures
  } else {
    :nothing
  }

  behind = nearest_candidates(run, before)
  looks_back = heading.is_bracketed or ahead == :nothing
  covered = if looks_back { pair_right_before(run, index, before, grouper) } else { none }
  is_in_aside = heading.start < scope.aside_end or (heading.is_bracketed and covered is not none)

  match role_of(ahead, if scope.in_force is none { behind } else { none }, covered) {
    :leading => {
      scope.start_afresh(heading, heading.order, is_in_aside)
      announce_after(edit run, after, heading.order)

      // With no colon, its notes may be about the figures before it too.
      if ahead != :colon and behind is some(pair) { pass_on_notes(edit run, pair, heading) }
    }
    :trailing(pair) => {
      scope.carry_past(heading)
      cover(edit run, pair, heading)
    }
    :both_ways(pair) => {
      scope.start_afresh(heading, heading.order, is_in_aside)
      announce_after(edit run, after, heading.order)
      cover(edit run, pair, heading)
      if has_pair_straight_after(run, index, after) { mark_unclear(edit run, pair + after[..2]) }
    }
    :between(pair) => {
      scope.start_afresh(heading, none, is_in_aside)
      mark_unclear(edit run, pair + after[..2])
    }
  }
}

// The nearest two of these figures, if both could be coordinates.
fn nearest_candidates(run: [Token], figures: [Int]) -> List<Int>? {
  two = try figures.slice(0, 2)
  if two.all(at => run[at] is :half(half) and half.is_candidate()) { copy two } else { none }
}

fn announce_after(edit run: List<Token>, after: [Int], order: Order) {
  if after.size == 2 { announce(edit run, after, order) }
  if may_be_pair_and_height(run, after) { announce(edit run, after[..1], order) }
}

// In "lat/lon: 37, 22.4194, 10.5", ignoring the whole number would make the height a longitude.
fn may_be_pair_and_height(run: [Token], after: [Int]) -> Bool {
  [first, second, third, ..] = after else return false
  run[first] is :half(half)
    and half.figure.is_whole_degrees()
    and is_plain_decimal(run[second])
    and is_plain_decimal(run[third])
    and connectors_in(run[first..second]) == connectors_in(run[second..third])
}

fn is_plain_decimal(token: Token) -> Bool {
  token is :half(half)
    and half.is_candidate()
    and not half.has_clue()
    and half.figure.fields.size == 1
}

fn connectors_in(tokens: [Token]) -> List<Connector> {
  tokens.filter_map(token => if token is :connector(connector) { some(connector) } else { none })
}

// The positions of the figures on one side of a heading, nearest first, as far as the line's end or
// another heading.
fn figures_beside(run: [Token], heading: Int, step: Int) -> List<Int> {
  var found = List<Int>()
  for distance in 1..run.size {
    at = heading + step * distance
    token = run.get(at) else break
    match token {
      :half(_) => found.push(at)
      :heading(_) | :connector(:line_break) => break
      :clue(_) | :connector(_) => {}
    }
  }

  found
}

fn mark_unclear(edit run: List<Token>, positions: [Int]) {
  for at in positions {
    if edit run[at] is :half(half) { half.doubt = :unclear_heading }
  }
}

fn announce(edit run: List<Token>, positions: [Int], order: Order) {
  for at in positions {
    if edit run[at] is :half(half) { half.announce(order) }
  }
}
