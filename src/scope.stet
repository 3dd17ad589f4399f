// What a paragraph's headings, column names and units have said of the pairs below them.

import ./half { Half }
import ./header_lines { ColumnNames }
import ./heading { Heading }
import ./position { Order }
import ./scanner { Run }

// What the paragraph has said since its last heading. That heading is `in_force` until some other
// word comes. The rest holds until a blank line.
pub data Scope {
  in_force: Order? = none,
  above: Order? = none,
  // Both orders have been given, so no later pair can follow either.
  is_disputed: Bool = false,
  notes_south_or_west: Bool = false,
  // The end of the latest aside that holds no pair.
  aside_end: Int = 0,
}

pub fn Scope.begin_run(edit self, run: Run) {
  if run.is_blank_line { self = Scope {} }
  if not run.carries_on { @in_force = none }
}

pub fn Scope.apply_to(self, edit half: Half) {
  half.heading = @in_force
  half.heading_above = @above
  half.is_order_disputed = @is_disputed
  half.is_noted_south_or_west = @notes_south_or_west
}

// A heading in an aside may only be about the pair before it, so it cancels no south or west.
pub fn Scope.start_afresh(edit self, heading: Heading, in_force: Order?, is_in_aside: Bool) {
  claim if heading.notes_south_or_west or (is_in_aside and old @notes_south_or_west) {
    @notes_south_or_west
  }

  @in_force = in_force
  @above = heading.order
  @is_disputed = false
  @notes_south_or_west = heading.notes_south_or_west or (is_in_aside and @notes_south_or_west)
}

// A heading that only covers the pair before it cancels nothing.
pub fn Scope.carry_past(edit self, heading: Heading) {
  if heading.notes_south_or_west { @notes_south_or_west = true }

  // Without brackets, it may also head a pair that was wrapped to the next line.
  if not heading.is_bracketed and @in_force is not none { @add_order(heading.order) }
}

// Adds an order that may be about the later pairs, but can't take over from an earlier one.
fn Scope.add_order(edit self, order: Order) {
  if @above is none { @above = order }
  if @above != order {
    @is_disputed = true
    @in_force = none
  }
}

// Column names can veto an order, and their south or west counts as a heading's note does. The
// heading is the last one on their line, which may just be the ends of two names.
pub fn apply_column_names(names: ColumnNames, heading: Heading?, edit scope: Scope) {
  // They never cancel an order, a south or a west.
  claim if old scope.above is some(order) { scope.above == order }
  claim if old scope.is_disputed { scope.is_disputed }
  claim if old scope.notes_south_or_west { scope.notes_south_or_west }

  // They're heeded, and never supply an order.
  claim scope.above == names.order
    or scope.is_disputed
    or (heading is some(own) and (own.fills_cells or own.order == names.order))
  claim if names.say_south_or_west { scope.notes_south_or_west }
  claim scope.in_force == old scope.in_force or (scope.in_force is none and scope.is_disputed)

  heading_wins = heading is some(own) and (own.fills_cells or own.order == names.order)
  if not heading_wins { scope.add_order(names.order) }
  if names.say_south_or_west { scope.notes_south_or_west = true }
}

// Its two labels may not belong together, so it too can only veto an order.
pub fn apply_wrapped_heading(heading: Heading, edit scope: Scope) {
  // It never cancels an order, a south or a west.
  claim if old scope.above is some(order) { scope.above == order }
  claim if old scope.is_disputed { scope.is_disputed }
  claim if old scope.notes_south_or_west { scope.notes_south_or_west }

  // It's heeded, and never supplies an order.
  claim scope.above == heading.order or scope.is_disputed
  claim if heading.notes_south_or_west { scope.notes_south_or_west }
  claim scope.in_force == old scope.in_force or (scope.in_force is none and scope.is_disputed)

  scope.add_order(heading.order)
  if heading.notes_south_or_west { scope.notes_south_or_west = true }
}
