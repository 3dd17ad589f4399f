// Gives each heading to the figures that it's about.

import ./columns { ColumnNames }
import ./position { Order }
import ./tokens { Token }

// What's left of the last heading. It's `in_force` until some other word comes, and it's `above`
// until a blank line. So are its notes.
pub data Scope { in_force: Order? = none, above: Order? = none, notes_south_or_west: Bool = false }

// A heading stays in force for the figures that follow, as a table's does. But in "-74.0, 40.7
// (lon, lat)" it covers the pair before it.
pub fn apply_headings(edit run: List<Token>, edit scope: Scope) {
  for index in 0..run.size {
    if edit run[index] is :half(half) {
      half.heading = scope.in_force
      half.heading_above = scope.above
      half.is_noted_south_or_west = scope.notes_south_or_west
    }

    :heading(heading) = run[index] else continue
    order = heading.order
    notes_south_or_west = heading.notes_south_or_west
    before = figures_beside(run, index, -1)
    after = figures_beside(run, index, 1)
    follows_pair =
      before.size >= 2 and before[..2].all(at => run[at] is :half(half) and half.is_candidate())

    if notes_south_or_west and follows_pair and not heading.introduces {
      for at in before[..2] {
        if edit run[at] is :half(half) { half.is_noted_south_or_west = true }
      }
    }

    if heading.introduces or scope.in_force is not none or not follows_pair {
      scope = Scope { in_force: order, above: order, notes_south_or_west }
      if after.size == 2 { announce(edit run, after, order) }
    } else if after.size < 2 {
      scope = Scope { notes_south_or_west }
      announce(edit run, before[..2], order)
    } else {
      // With a pair on each side, it could be about either.
      scope = Scope { above: order, notes_south_or_west }
      for at in [before[0], before[1], after[0], after[1]] {
        if edit run[at] is :half(half) { half.is_unclear = true }
      }
    }
  }
}

// Column names count as a heading with other words after it, unless their line has a real one.
// Either way, their south or west counts as a heading's note does.
pub fn apply_column_names(names: ColumnNames, line_has_heading: Bool, edit scope: Scope) {
  if not line_has_heading { scope = Scope { above: names.order } }
  if names.say_south_or_west { scope.notes_south_or_west = true }
}

// The positions of the figures on one side of a heading, nearest first, as far as the line's end or
// another heading.
fn figures_beside(run: [Token], heading: Int, step: Int) -> List<Int> {
  var found = List<Int>()
  for distance in 1..run.size {
    at = heading + step * distance
    token = run.get(at) else break
    match token {
      :half(_) => found.push(at)
      :heading(_) | :separator(:line_break) => break
      :clue(_) | :separator(_) => {}
    }
  }

  found
}

fn announce(edit run: List<Token>, positions: [Int], order: Order) {
  for at in positions {
    if edit run[at] is :half(half) {
      half.heading = order
      half.is_announced = true
    }
  }
}
