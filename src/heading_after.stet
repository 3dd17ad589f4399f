// All that a heading does when it comes after a pair. The brackets right after a pair are its
// aside.
//
// 1. Right after the pair, as in "-74.0, 40.7 (lon, lat)", it covers it, which gives it its order.
// 2. Anywhere in the aside, it cancels no south or west for later pairs.
// 3. Anywhere in the aside, as in "(in lon, lat order)", it can veto the pair's order.
//
// The first two have to be settled before figures are paired, since a heading affects which of them
// pair up. The third waits for the next find, which shows whether the brackets hold a pair.

import unicode
import ./brackets { read_brackets }
import ./chars { is_dash, is_space }
import ./header_lines { contains_lat }
import ./heading { Heading, read_heading, read_wrapped_heading }
import ./pairing { Grouper, is_one_pair }
import ./reading { Pair }
import ./tokens { Token, read_run }

// The positions of the pair that a heading is right after. There's just one if the pair began on
// the line before.
pub fn pair_right_before(
  run: [Token],
  heading: Int,
  before: [Int],
  grouper: Grouper,
) -> List<Int>? {
  last = try before.first()
  is_beside = run[last + 1..heading].all(
    token => token is :connector(:bracket | :compass_brackets | :colon | :comma | :dash)
  )

  if not is_beside { return none }
  if before.size >= 2 and is_one_pair(run[before[1]..last + 1]) { return copy before[..2] }

  // At most a bullet comes before a second half.
  if last <= 1 and grouper.is_completed_by(run[..last + 1]) { [last] } else { none }
}

pub fn has_pair_straight_after(run: [Token], heading: Int, after: [Int]) -> Bool {
  after.size >= 2
    and run[heading + 1..after[0]].all(token => token is :connector(:bracket | :colon))
    and is_one_pair(run[after[0]..after[1] + 1])
}

// Gives a pair the heading that follows it. If the one in force disagrees, neither can be trusted.
pub fn cover(edit run: List<Token>, pair: [Int], heading: Heading) {
  for at in pair {
    if edit run[at] is :half(half) {
      if (half.heading else heading.order) != heading.order { half.doubt = :unclear_heading }
      half.announce(heading.order)
    }
  }

  pass_on_notes(edit run, pair, heading)
}

pub fn pass_on_notes(edit run: List<Token>, pair: [Int], heading: Heading) {
  if not heading.notes_south_or_west { return }
  for at in pair {
    if edit run[at] is :half(half) { half.is_noted_south_or_west = true }
  }
}

// Returns what's in the aside after the token at this index, and its end, if that token ends a pair
// and the aside could have a heading in it.
pub fn aside_after(text: Str, run: [Token], index: Int, grouper: Grouper) -> (Str, Int)? {
  from text

  :half(half) = run[index] else return none
  (inside, end) = try read_brackets(text, skip_lead(text, half.end_with_label()))
  if not contains_lat(inside) { return none }

  ends_pair = match run[..index].find_last_where(token => token is :half(_)) {
    some(first) => is_one_pair(run[first..index + 1])
    none => grouper.is_completed_by(run[..index + 1])
  }

  if ends_pair { (inside, end) } else { none }
}

// The headings anywhere in a pair's aside, or else a wrapped one right after the pair. The margin
// stops at the next find, so brackets that hold one never close.
pub fn headings_after(margin: Str, unwrapped: Str) -> List<Heading> {
  start = skip_lead(margin, 0)
  if read_wrapped_heading(unwrapped, start) is some(heading) {
    is_wrapped = read_heading(margin, start) is none
    return if is_wrapped and not heading.introduces { [heading] } else { [] }
  }

  (inside, _) = read_brackets(unwrapped, start) else return []
  var headings = List<Heading>(), at = 0
  while at < inside.size {
    for token in read_run(inside, edit at) {
      if token is :heading(heading) { headings.push(heading) }
    }
  }

  headings
}

// A heading in a pair's aside does for it at least what column names would.
pub fn apply_bracketed_heading(heading: Heading, edit pair: Pair) {
  // It's heeded, and cancels nothing.
  claim pair.second.is_order_disputed
    or (pair.second.heading else pair.first.heading_above) == heading.order
  claim if old pair.second.is_order_disputed { pair.second.is_order_disputed }
  claim if old pair.first.heading_above is some(order) { pair.first.heading_above == order }

  if pair.first.heading_above is none { pair.first.heading_above = heading.order }
  if (pair.second.heading else pair.first.heading_above) != heading.order {
    pair.second.is_order_disputed = true
  }

  if heading.notes_south_or_west { pair.second.is_noted_south_or_west = true }
}

// Moves past the punctuation that may lead from a pair to its aside.
fn skip_lead(text: Str, pair_end: Int) -> Int {
  (lead, _) = unicode.split_prefix_where(text[pair_end..], c => {
    is_space(c) or is_dash(c) or c is ')' | ']' | ',' | ':' | '='
  })

  pair_end + lead.size
}
