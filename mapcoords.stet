// Finds latitudes and longitudes in text, and rewrites them in one style.

pub module

import ./src/angle
import ./src/cells
import ./src/finds
import ./src/position
import ./src/reading
import ./src/rewriting
import ./src/search
import ./src/style
import ./src/table_columns
import ./src/table_problems
import ./src/table_rewriting

pub type Angle = angle.Angle
pub type Precision = angle.Precision
pub type Unit = angle.Unit
pub type Position = position.Position
pub type Order = position.Order
pub type Basis = position.Basis
pub type Style = style.Style
pub type DecimalMark = style.DecimalMark
pub type Found = finds.Found
pub type Reading = reading.Reading
pub type Problem = reading.Problem
pub type Rewritten = rewriting.Rewritten
pub type Ambiguous = rewriting.Ambiguous
pub type Refused = rewriting.Refused
pub type Separator = cells.Separator
pub type AxisNames = table_columns.AxisNames
pub type RewrittenTable = table_rewriting.RewrittenTable
pub type RefusedRow = table_rewriting.RefusedRow
pub type RowProblem = table_problems.RowProblem
pub type TableError = table_problems.TableError

// Prices and measurements seldom have three decimal places, and locations seldom have fewer.
pub const default_min_plain_places = 3

// Rewrites each position in the text, and lists the pairs that it left alone.
//
// `convention` is the order of a pair that has no letters or labels and works either way. With
// `max_places`, an angle's last unit is rounded to at most that many places. Numbers with no
// letter, label or minutes need `min_plain_places` decimal places to count as a position.
pub fn rewrite(
  text: Str,
  in_style: Style,
  convention: Order? = none,
  max_places: Size? = none,
  min_plain_places: Size = default_min_plain_places,
) -> Rewritten {
  rewriting.rewrite(text, in_style, convention, max_places, min_plain_places)
}

// Rewrites the latitude and longitude columns of a text that's one table, and lists the rows that
// it left alone.
//
// The columns are the two whose names in the header name an axis, unless `names` gives them.
// `decimal_mark` is for the angles that are written. Either mark is read.
pub fn rewrite_table(
  text: Str,
  separator: Separator,
  in_style: Style,
  max_places: Size? = none,
  names: AxisNames? = none,
  decimal_mark: DecimalMark = :point,
) -> RewrittenTable fails TableError {
  table_rewriting.rewrite_table(text, separator, in_style, max_places, names, decimal_mark)
}

// Returns each pair in the text, in order, as `rewrite` would read it.
pub fn find(
  text: Str,
  convention: Order? = none,
  min_plain_places: Size = default_min_plain_places,
) -> List<Found> {
  var all = List<Found>()
  search.search(text, convention, min_plain_places, (found, _) => all.push(found))
  all
}

// Writes one position, as `rewrite` would.
pub fn format(place: Position, in_style: Style, max_places: Size? = none) -> Text {
  style.format(place, in_style, max_places)
}
