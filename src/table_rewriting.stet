// Rewrites the two columns of a table that hold its positions.

import ./cells { Row, Rows, Separator }
import ./style { Style, write_both }
import ./table_columns { AxisNames, Columns, find_columns }
import ./table_problems { RowProblem }
import ./table_reading { Fate, read_row }

// A row that was left alone, without its line's end. The offsets are in bytes, and are into the
// original text. `line` is the number of its first line, counted from 1.
pub data RefusedRow { text: Text, start: Int, end: Int, line: Int, problem: RowProblem }

pub data RewrittenTable { text: Text, refused: List<RefusedRow> }

pub fn rewrite_table(
  text: Str,
  separator: Separator,
  style: Style,
  max_places: Size?,
  names: AxisNames?,
) -> RewrittenTable {
  var rows = Rows(text, separator)
  var columns = find_columns(rows.next_row()?.cells else [], names)
  var draft = Draft { original: text, separator, style, max_places }
  while rows.next_row() is some(row) {
    fate = read_row(edit columns, row, style)
    draft.add(row, fate, columns)
  }

  draft.finish()
}

// A result that's been built as far as `copied`, which is an offset into the original.
type Draft {
  original: Str,
  separator: Separator,
  style: Style,
  max_places: Size?,
  out: RewrittenTable = RewrittenTable { text: "", refused: [] },
  copied: Int = 0,
}

fn Draft.add(edit self, row: Row, fate: Fate, columns: Columns) {
  match fate {
    :position(position) => {
      first = row.cells[min(columns.latitude.index, columns.longitude.index)]
      second = row.cells[max(columns.latitude.index, columns.longitude.index)]
      (one, other) = write_both(position, columns.order(), @style, @max_places)
      @out.text.add(@original[@copied..first.start])
      @out.text.add(first.holding(one, @separator))
      @out.text.add(@original[first.end..second.start])
      @out.text.add(second.holding(other, @separator))
      @copied = second.end
    }
    :refused(problem) => @out.refused.push(RefusedRow {
      text: @original[row.start..row.end],
      start: row.start,
      end: row.end,
      line: row.line,
      problem,
    })
    :skipped => {}
  }
}

fn Draft.finish(take self) -> RewrittenTable {
  @out.text.add(@original[@copied..])
  take @out
}
