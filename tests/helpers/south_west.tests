// Ways to say south or west, and pairs whose side that would change.

// Pairs that would be north and east if nothing else were said.
pub table NorthEast | text: Str {
  by_size           | "17.5334, 149.5667"
  either_way        | "17.5334 49.5667"
  short             | "17.5, 149.5"
  one_letter        | "17.5334 N, 149.5667"
  two_letters       | "17.5334°N 149.5667°E"
  letters_first     | "N17.5334 E149.5667"
  with_minutes      | "17°32', 149°34'"
}

pub table SouthOrWest | text: Str {
  south               | "south"
  west                | "West"
  shouted             | "WEST"
  capital             | "S"
  small               | "w"
  marked              | "°W"
  ordinal             | "ºS"
  compound            | "southwest"
  hyphenated          | "north-west"
  initials            | "SW"
  adjective           | "southern"
}

pub table Company | before: Str  | after: Str {
  alone           | ""           | ""
  spaced          | " "          | " "
  first           | ""           | ", east"
  last            | "north "     | ""
  slashed         | "N/"         | ""
  joined          | "north and " | ""
}

pub data Brackets { side: SouthOrWest, company: Company, are_square: Bool }

pub fn Brackets.text(self, other_word: Str = "") -> Text {
  inside = "{other_word}{@company.before}{@side.text}{@company.after}"
  if @are_square { "[{inside}]" } else { "({inside})" }
}
