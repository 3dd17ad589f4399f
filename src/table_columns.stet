// Finds a table's latitude and longitude columns in its header, and heeds what later rows say of
// them.

import ./cells { Cell }
import ./chars { trim_spaces }
import ./lone_angle { is_meant_as_angle, read_lone_half }
import ./names { axis_named_by }
import ./position { Axis, Order }
import ./sides {
  Sides, ends_with_side_in_degrees, is_unit_of, mentions_south_or_west, sides_named_by,
}
import ./table_problems { TableError }
import ./units { is_unit }

// The exact names of a table's two columns.
pub data AxisNames { latitude: Text, longitude: Text }

pub data Column { axis: Axis, index: Int, name: Text, sides: Sides }

pub type Columns {
  pub readonly latitude: Column,
  pub readonly longitude: Column,
  // How many cells the header has.
  pub readonly count: Int,
  // A cell in one of them has named the other axis, so nothing says which is which from there on.
  pub readonly are_disputed: Bool = false,
}
  claim @latitude.axis == :latitude and @longitude.axis == :longitude
  claim 0 <= @latitude.index < @count and 0 <= @longitude.index < @count
  claim @latitude.index != @longitude.index

pub fn Columns.order(self) -> Order {
  if @latitude.index < @longitude.index { :latitude_first } else { :longitude_first }
}

pub fn find_columns(header: [Cell], given: AxisNames?) -> Columns {
  names = header.map(cell => cell.value())
  latitudes = columns_of(:latitude, names, given?.latitude)
  longitudes = columns_of(:longitude, names, given?.longitude)
  if latitudes is [latitude] and longitudes is [longitude] and latitude.index != longitude.index {
    return Columns { latitude, longitude, count: header.size }
  }

  fail TableError.unclear_columns(
    latitudes.map(column => column.name),
    longitudes.map(column => column.name),
  )
}

fn columns_of(axis: Axis, names: [Text], given: Text?) -> List<Column> {
  claim if succeeds {
    every column in result { column.axis == axis and 0 <= column.index < names.size }
  }

  claim if succeeds {
    every column in result {
      if column.sides == :south_or_west { ends_with_side_in_degrees(names[column.index], axis) }
    }
  }

  if given is some(name) and (axis_named_by(name) else axis) != axis {
    fail TableError.name_of_other_axis(name)
  }

  var columns = List<Column>()
  for index, name in names {
    is_match = if given is some(exact) {
      name == trim_spaces(exact)
    } else {
      axis_named_by(name) == axis
    }

    if is_match {
      columns.push(Column { axis, index, name, sides: sides_named_by(name, axis) })
    }
  }

  columns
}

// Heeds any names, units and remarks in a row that has no position. Returns whether it has units.
// A remark is a cell that's neither units nor an angle.
pub fn Columns.heed(edit self, cells: [Cell]) -> Bool {
  claim @carries_on(old self)
  claim @latitude.has_heeded_remark(cells) and @longitude.has_heeded_remark(cells)
  claim @latitude.gains_side_only_by_units((old self).latitude, cells)
  claim @longitude.gains_side_only_by_units((old self).longitude, cells)

  latitude = cells.get(@latitude.index)?.value() else ""
  longitude = cells.get(@longitude.index)?.value() else ""
  if @longitude.is_named_by(latitude) or @latitude.is_named_by(longitude) { @are_disputed = true }

  has_latitude_units = @latitude.heed(latitude)
  has_longitude_units = @longitude.heed(longitude)
  has_latitude_units or has_longitude_units
}

// A given name may be empty, or a number, and then a cell that's the same needn't be a name.
fn Column.is_named_by(self, cell: Str) -> Bool {
  axis_named_by(cell) == @axis
    or is_unit_of(@axis, cell)
    or (cell == @name and not cell.is_empty() and read_lone_half(cell) is none)
}

// Returns whether the cell is units.
fn Column.heed(edit self, cell: Str) -> Bool {
  joined = @sides.joined(sides_named_by(cell, @axis))
  if is_unit(cell) {
    @sides = joined
    return true
  }

  // It may be a second header or just a remark, so its south or west is neither lost nor trusted.
  if mentions_south_or_west(cell, @axis) and not is_meant_as_angle(cell) {
    @sides = :mixed
  } else if axis_named_by(cell) == @axis and read_lone_half(cell) is none {
    if joined != @sides and joined.has_south_or_west() { @sides = :mixed }
  }

  false
}

// They're the same columns, and nothing that was said against them or their sides is forgotten.
pub spec fn Columns.carries_on(self, earlier: Columns) -> Bool {
  @latitude.carries_on(earlier.latitude)
    and @longitude.carries_on(earlier.longitude)
    and @count == earlier.count
    and (@are_disputed or not earlier.are_disputed)
}

// If its cell in this row says its south or west, and is neither units nor an angle, only lettered
// angles are read from now on.
pub spec fn Column.has_heeded_remark(self, cells: [Cell]) -> Bool {
  cell = cells.get(@index)?.value() else ""
  @sides == :mixed
    or not mentions_south_or_west(cell, @axis)
    or is_unit(cell)
    or is_meant_as_angle(cell)
}

spec fn Column.gains_side_only_by_units(self, earlier: Column, cells: [Cell]) -> Bool {
  if @sides != :south_or_west or earlier.sides == :south_or_west { return true }
  cell = cells.get(@index)?.value() else ""
  is_unit(cell) and ends_with_side_in_degrees(cell, @axis)
}

spec fn Column.carries_on(self, earlier: Column) -> Bool {
  @index == earlier.index and match earlier.sides {
    :unsaid => true
    :north_or_east => @sides is :north_or_east | :mixed
    :south_or_west => @sides is :south_or_west | :mixed
    :mixed => @sides == :mixed
  }
}
