// Decides what a table's row means, or why it has to be left alone.

import ./angle { Angle }
import ./cells { Row }
import ./half { Half }
import ./lone_angle { read_lone_half }
import ./position { Position }
import ./sides { is_only_south_or_west }
import ./style { Style }
import ./table_columns { Column, Columns }
import ./table_problems { RowProblem }
import ./units { is_unit }

pub type Fate = position(Position) | skipped | refused(RowProblem)

pub fn read_row(edit columns: Columns, row: Row, style: Style) -> Fate {
  claim columns.carries_on(old columns)
  claim if columns.are_disputed { result is :refused(_) }
  claim if row.cells.size != columns.count { result is :refused(_) }

  // No remark's south or west is passed over.
  claim columns.are_disputed
    or (columns.latitude.has_heeded_remark(row.cells)
      and columns.longitude.has_heeded_remark(row.cells))

  // Each angle comes from its own column's cell.
  claim if result is :position(position) {
    is_in_cell(position.latitude, columns.latitude, row)
      and is_in_cell(position.longitude, columns.longitude, row)
  }

  // No bare number is written under a name that gives it a side.
  claim if result is :position(_) and style is :signed(_) {
    columns.latitude.sides is :unsaid | :north_or_east
      and columns.longitude.sides is :unsaid | :north_or_east
  }

  claim if result is :skipped {
    north = row.cells[columns.latitude.index]
    east = row.cells[columns.longitude.index]
    (north.content == "" and east.content == "") or is_unit(north.value()) or is_unit(east.value())
  }

  if columns.are_disputed { return :refused(:disputed_columns) }

  position = read_position(columns, row) catch problem {
    has_units = columns.heed(row.cells)
    if columns.are_disputed { return :refused(:disputed_columns) }

    // Where the cells may have shifted, the row's position may be in some others.
    if problem is :wrong_cell_count | :text_after_quote { return :refused(problem) }
    return if has_units or is_empty(columns, row) { :skipped } else { :refused(problem) }
  }

  // A reader couldn't tell whether a minus sign under "°W" repeats the west or undoes it.
  is_noted =
    columns.latitude.sides.has_south_or_west() or columns.longitude.sides.has_south_or_west()
  if is_noted and style is :signed(_) { :refused(:unclear_side) } else { :position(position) }
}

fn is_empty(columns: Columns, row: Row) -> Bool {
  row.cells[columns.latitude.index].content.is_empty()
    and row.cells[columns.longitude.index].content.is_empty()
}

fn read_position(columns: Columns, row: Row) -> Position {
  if row.cells.size != columns.count { fail RowProblem.wrong_cell_count }

  // The quote that closed it may have been the one that opens a cell of a later row.
  if row.cells.any(cell => cell.quoting == :overrun) { fail RowProblem.text_after_quote }

  latitude = read_angle(columns.latitude, row)
  longitude = read_angle(columns.longitude, row)
  Position.of(latitude, longitude) else fail RowProblem.out_of_range
}

fn read_angle(column: Column, row: Row) -> Angle {
  claim if succeeds { is_in_cell(result, column, row) }

  text = row.cells[column.index].value()
  half = read_lone_half(text) else fail RowProblem.not_an_angle
  angle_of(half, column, has_south_or_west_beside(column, row))
}

fn has_south_or_west_beside(column: Column, row: Row) -> Bool {
  [column.index - 1, column.index + 1].any(index => {
    row.cells.get(index) is some(cell) and is_only_south_or_west(cell.content, column.axis)
  })
}

fn angle_of(half: Half, column: Column, is_beside_south_or_west: Bool) -> Angle {
  claim if succeeds { is_reading_of(result, half, column, is_beside_south_or_west) }

  // A rewrite would delete the label.
  if half.label is not none { fail RowProblem.not_an_angle }
  if (half.axis() else column.axis) != column.axis { fail RowProblem.wrong_axis }

  is_negative = half.is_negative() else fail RowProblem.conflicting_sign
  is_clear = match column.sides {
    :unsaid | :north_or_east =>
      half.compass is not none or is_negative or not is_beside_south_or_west
    :south_or_west => if half.compass is none { half.figure.sign == :absent } else { is_negative }
    :mixed => half.compass is not none
  }

  if not is_clear { fail RowProblem.unclear_side }
  half.figure.angle(is_negative or column.sides == :south_or_west) else fail RowProblem.malformed
}

spec fn is_in_cell(angle: Angle, column: Column, row: Row) -> Bool {
  row.cells.get(column.index) is some(cell)
    and read_lone_half(cell.value()) is some(half)
    and is_reading_of(angle, half, column, has_south_or_west_beside(column, row))
}

spec fn is_reading_of(angle: Angle, half: Half, column: Column, is_beside: Bool) -> Bool {
  is_noted = column.sides is :south_or_west | :mixed
  is_bare = half.compass is none and half.figure.sign == :absent
  half.can_be(column.axis)
    // It's what its cell says, unless that gives no side and its name gives just one.
    and if is_bare and column.sides == :south_or_west {
      half.figure.has_size_of(angle) and angle.is_negative
    } else {
      half.means(angle)
    }
    // Near a south or west, it's north or east only if its own letter says so.
    and (angle.is_negative or half.compass is not none or not (is_noted or is_beside))
    and (angle.is_negative or column.sides != :south_or_west)
    // Under one, a minus sign alone may mean either side.
    and (half.compass is not none or not is_noted or not half.figure.starts_with_minus())
}
