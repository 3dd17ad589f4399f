// Why a table can't be rewritten.

pub type TableError =
  | unclosed_quote(line: Int)
  // These are the names that matched each axis, which should be one of its own.
  | unclear_columns(latitude: List<Text>, longitude: List<Text>)
  | name_of_other_axis(name: Text)

pub TableError is Shown {
  fn text(self) -> Text {
    match self {
      :unclosed_quote(line) => "the quote that opens on line {line} never closes"
      :unclear_columns(latitude, longitude) => {
        matches = "latitude matched {listed(latitude)}, and longitude matched {listed(longitude)}"
        "each axis needs exactly one column of its own, but {matches}"
      }
      :name_of_other_axis(name) => "\"{name}\" was given for one axis, but names the other"
    }
  }
}

fn listed(names: [Text]) -> Text {
  if names.is_empty() { "nothing" } else { names.map(name => "\"{name}\"").join(" and ") }
}
