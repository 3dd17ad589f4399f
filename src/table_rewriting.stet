// Rewrites the two columns of a table that hold its positions.

import ./cells { Row, Rows, Separator }
import ./style { DecimalMark, Style, write_both }
import ./table_columns { AxisNames, Columns, find_columns }
import ./table_problems { RowProblem }
import ./table_reading { Fate, read_row }

// A row that was left alone, without its line's end. The offsets are in bytes, and are into the
// original text. `line` is the number of its first line, counted from 1.
pub data RefusedRow { text: Text, start: Int, end: Int, line: Int, problem: RowProblem }

pub data RewrittenTable { text: Text, refused: List<RefusedRow> }

pub fn rewrite_table(
  text: Str,
  separator: Separator,
  style: Style,
  max_places: Size?,
  names: AxisNames?,
  decimal_mark: DecimalMark,
) -> RewrittenTable {
  var rows = Rows(text, separator)
  var columns = find_columns(rows.next_row()?.cells else [], names)
  var draft = Draft { original: text, separator, style, max_places, decimal_mark }
  while rows.next_row() is some(row) {
    fate = read_row(edit columns, row, style)
    draft.add(row, fate, columns)
  }

  draft.finish()
}

// A result that's been built as far as `copied`, which is an offset into the original.
type Draft {
  original: Str,
  separator: Separator,
  style: Style,
  max_places: Size?,
  decimal_mark: DecimalMark,
  out: RewrittenTable = RewrittenTable { text: "", refused: [] },
  copied: Int = 0,
}

fn Draft.add(edit self, row: Row, fate: Fate, columns: Columns) {
  spec before = old @out

  // Only a position changes the text, and only in its two cells. Each gets its own axis's angle.
  claim if fate is :position(position) {
    north = row.cells[columns.latitude.index]
    east = row.cells[columns.longitude.index]
    (latitude, longitude) =
      write_both(position, :latitude_first, @style, @max_places, @decimal_mark)
    is_latitude_first = columns.latitude.index < columns.longitude.index
    (first, one) = if is_latitude_first { (north, latitude) } else { (east, longitude) }
    (second, other) = if is_latitude_first { (east, longitude) } else { (north, latitude) }
    @out.text
        == before.text
          + @original[old @copied..first.start]
          + first.holding(one, @separator)
          + @original[first.end..second.start]
          + second.holding(other, @separator)
      and @copied == second.end
  } else {
    @out.text == before.text and @copied == old @copied
  }

  // A refused row is listed once, with its own text.
  claim @out.refused
    == if fate is :refused(problem) {
      before.refused + [
        RefusedRow {
          text: @original[row.start..row.end],
          start: row.start,
          end: row.end,
          line: row.line,
          problem,
        },
      ]
    } else {
      before.refused
    }

  claim @original == old @original and @separator == old @separator
  claim @style == old @style
    and @max_places == old @max_places
    and @decimal_mark == old @decimal_mark

  match fate {
    :position(position) => {
      first = row.cells[min(columns.latitude.index, columns.longitude.index)]
      second = row.cells[max(columns.latitude.index, columns.longitude.index)]
      (one, other) = write_both(position, columns.order(), @style, @max_places, @decimal_mark)
      @out.text.add(@original[@copied..first.start])
      @out.text.add(first.holding(one, @separator))
      @out.text.add(@original[first.end..second.start])
      @out.text.add(second.holding(other, @separator))
      @copied = second.end
    }
    :refused(problem) => @out.refused.push(RefusedRow {
      text: @original[row.start..row.end],
      start: row.start,
      end: row.end,
      line: row.line,
      problem,
    })
    :skipped => {}
  }
}

fn Draft.finish(take self) -> RewrittenTable {
  spec before = old self

  claim result.text == before.out.text + before.original[before.copied..]
  claim result.refused == before.out.refused

  @out.text.add(@original[@copied..])
  take @out
}
