// Finds a table's latitude and longitude columns in its header.

import ./cells { Cell }
import ./chars { trim_spaces }
import ./columns { axis_named_by }
import ./position { Axis, Order }
import ./sides { Sides, sides_named_by }
import ./table_problems { TableError }

// The exact names of a table's two columns.
pub data AxisNames { latitude: Text, longitude: Text }

pub data Column { axis: Axis, index: Int, name: Text, sides: Sides }

// `count` is how many cells the header has.
pub data Columns { latitude: Column, longitude: Column, count: Int }

pub fn Columns.order(self) -> Order {
  if @latitude.index < @longitude.index { :latitude_first } else { :longitude_first }
}

pub fn find_columns(header: [Cell], given: AxisNames?) -> Columns {
  names = header.map(cell => cell.value())
  latitudes = columns_of(:latitude, names, given?.latitude)
  longitudes = columns_of(:longitude, names, given?.longitude)
  if latitudes is [latitude] and longitudes is [longitude] and latitude.index != longitude.index {
    return Columns { latitude, longitude, count: header.size }
  }

  fail TableError.unclear_columns(
    latitudes.map(column => column.name),
    longitudes.map(column => column.name),
  )
}

fn columns_of(axis: Axis, names: [Text], given: Text?) -> List<Column> {
  if given is some(name) and (axis_named_by(name) else axis) != axis {
    fail TableError.name_of_other_axis(name)
  }

  var columns = List<Column>()
  for index, name in names {
    is_match = if given is some(exact) {
      name == trim_spaces(exact)
    } else {
      axis_named_by(name) == axis
    }

    if is_match {
      columns.push(Column { axis, index, name, sides: sides_named_by(name, axis) })
    }
  }

  columns
}
