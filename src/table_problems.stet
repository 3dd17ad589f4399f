// Why a table, or one of its rows, can't be rewritten.

import ./reading { Problem }

pub type TableError =
  | unclosed_quote(line: Int)
  // These are the names that matched each axis, which should be one of its own.
  | unclear_columns(latitude: List<Text>, longitude: List<Text>)
  | name_of_other_axis(name: Text)

pub TableError is Shown {
  fn text(self) -> Text {
    match self {
      :unclosed_quote(line) => "the quote that opens on line {line} never closes"
      :unclear_columns(latitude, longitude) => {
        matches = "latitude matched {listed(latitude)}, and longitude matched {listed(longitude)}"
        "each axis needs exactly one column of its own, but {matches}"
      }
      :name_of_other_axis(name) => "\"{name}\" was given for one axis, but names the other"
    }
  }
}

fn listed(names: [Text]) -> Text {
  if names.is_empty() { "nothing" } else { names.map(name => "\"{name}\"").join(" and ") }
}

pub type RowProblem =
  | wrong_cell_count  // It has more or fewer cells than the header.
  | text_after_quote  // "Big" hut
  | not_an_angle      // n/a
  | wrong_axis        // 74.5W, as a latitude
  | conflicting_sign  // -40.7°N
  | malformed         // 40°75'N
  | out_of_range      // 95°N
  | unclear_side      // -122.5, under "Lon (°W)"
  | disputed_columns  // It's at or below a cell that names the other axis.

pub RowProblem is Shown {
  fn text(self) -> Text {
    match self {
      :wrong_cell_count => "the row has more or fewer cells than the header"
      :text_after_quote => "a cell goes on after its closing quote"
      :not_an_angle => "the latitude's cell or the longitude's doesn't hold just one angle"
      :wrong_axis => "an angle has a compass letter of the other axis"
      :conflicting_sign => "{Problem.conflicting_sign}"
      :malformed => "{Problem.malformed}"
      :out_of_range => "{Problem.out_of_range}"
      :disputed_columns => "a cell in this row or above it names the other column's axis"
      :unclear_side =>
        "a south or west in a name, in a cell above or in the next cell leaves a side unclear"
    }
  }
}
