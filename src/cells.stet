// Parts a table into rows and cells, which know where they are in its text.

import ./chars { is_dash, is_space, skip_spaces, trim_spaces }
import ./lines { count_line_breaks, skip_line_break }
import ./table_problems { TableError }

pub table Separator | byte: u8 {
  comma             | ','
  semicolon         | ';'
  tab               | '\t'
  bar               | '|'
}

// A cell is overrun if there's more than spaces after its closing quote.
pub type Quoting = bare | quoted | overrun

// The lead and the trail are the spaces and quotes around the content. Offsets are in bytes.
pub data Cell { start: Int, end: Int, quoting: Quoting, lead: Str, content: Str, trail: Str }

// What the cell says, with its doubled quotes made single.
pub fn Cell.value(self) -> Text {
  if @quoting == :quoted { @content.replace(`""`, `"`) } else { @content }
}

// The cell's text with an angle in place of its content. A bare cell of a CSV file can't hold a
// seconds mark or its own separator, so it gets quotes.
pub fn Cell.holding(self, angle: Str, separator: Separator) -> Text {
  gains_quotes = @quoting == :bare
    and separator is :comma | :semicolon
    and (angle.has('"') or angle.has(separator.byte))

  if @quoting == :bare and not gains_quotes { return "{@lead}{angle}{@trail}" }

  cell = "{@lead}{angle.replace(`"`, `""`)}{@trail}"
  if gains_quotes { "\"{cell}\"" } else { cell }
}

// `end` is before the line break, and `line` is the number of the row's first line.
pub data Row { start: Int, end: Int, line: Int, cells: List<Cell> }

pub type Rows { text: Str, separator: Separator, at: Int, line: Int = 1 }

const byte_order_mark = "\u{feff}"

pub fn Rows.new(text: Str, separator: Separator) -> Rows {
  Rows { text, separator, at: text.size - text.trim_prefix(byte_order_mark).size }
}

// Returns the next row, past any blank lines and any rows of dashes between bars.
pub fn Rows.next_row(edit self) -> Row? {
  while @at < @text.size {
    row = @read_row()
    if not is_layout(@text[row.start..row.end], @separator) { return row }
  }

  none
}

fn is_layout(row: Str, separator: Separator) -> Bool {
  if separator != :bar { return row.bytes.all(byte => byte is ' ' | '\t') }
  row.chars.all(c => is_dash(c) or is_space(c) or c is ':' | '|')
}

fn Rows.read_row(edit self) -> Row {
  text = @text
  var row = Row { start: @at, end: @at, line: @line, cells: [] }
  loop {
    cell = read_cell(text, @at, @separator) else fail TableError.unclosed_quote(@line)
    if cell.quoting != :bare { @line += count_line_breaks(text[cell.start..cell.end]) }
    row.end = cell.end
    row.cells.push(cell)
    if text.get(row.end) != @separator.byte { break }
    @at = row.end + 1
  }

  @at = skip_line_break(text, row.end)
  @line += 1
  row
}

// Returns none if the cell's quote never closes.
fn read_cell(text: Str, start: Int, separator: Separator) -> Cell? {
  if separator == :bar or text.get(start) != '"' {
    end = find_cell_end(text, start, separator)
    return trimmed(text, start, end, :bare, start, end)
  }

  closing = try find_closing_quote(text, start + 1)
  end = find_cell_end(text, closing + 1, separator)
  if skip_spaces(text[..end], closing + 1) < end {
    trimmed(text, start, end, :overrun, start, end)
  } else {
    trimmed(text, start, end, :quoted, start + 1, closing)
  }
}

// The cell's content is what's between the last two offsets, without the spaces around it.
fn trimmed(text: Str, start: Int, end: Int, quoting: Quoting, from: Int, to: Int) -> Cell {
  first = skip_spaces(text[..to], from)
  last = first + trim_spaces(text[first..to]).size
  Cell {
    start,
    end,
    quoting,
    lead: text[start..first],
    content: text[first..last],
    trail: text[last..end],
  }
}

fn find_cell_end(text: Str, from: Int, separator: Separator) -> Int {
  for at in from..text.size {
    if text[at] is '\r' | '\n' { return at }
    if text[at] == separator.byte and not (separator == :bar and text.get(at - 1) == '\\') {
      return at
    }
  }

  text.size
}

fn find_closing_quote(text: Str, from: Int) -> Int? {
  var at = from
  while at < text.size {
    quote = at + try text.bytes[at..].find('"')
    if text.get(quote + 1) != '"' { return quote }
    at = quote + 2
  }

  none
}
