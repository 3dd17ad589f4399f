import csv

fn rows_of(text: Str, separator: Separator = :comma) -> List<Row> {
  var rows = Rows(text, separator), all = List<Row>()
  while rows.next_row() is some(row) { all.push(row) }
  all
}

fn values_of(text: Str, separator: Separator = :comma) -> List<List<Text>> {
  rows_of(text, separator).map(row => row.cells.map(cell => cell.value()))
}

test "a quoted cell may hold separators, line breaks and doubled quotes" {
  separator = each(Separator.comma, :semicolon, :tab)
  mark = Char(separator.byte)
  expect values_of("\"a{mark}b\"{mark}\"\"\"c\"\"\nd\"{mark}", separator)
    == [["a{mark}b", "\"c\"\nd", ""]]
}

test "a quote opens a cell only at its start, past any byte order mark" {
  expect values_of(`5" pipe, "a,b",c""`) == [[`5" pipe`, `"a`, `b"`, `c""`]]
  expect values_of("\u{feff}\"a,b\",c") == [["a,b", "c"]]
}

test "a cell's spaces and quotes are apart from its content" {
  [row] = rows_of(` a b ," c" ,"d" e,  `) else panic("there's one row")
  expect row.cells.map(cell => "{cell.quoting}<{cell.lead}><{cell.content}><{cell.trail}>")
    == [`bare< ><a b>< >`, `quoted<" ><c><" >`, `overrun<><"d" e><>`, "bare<  ><><>"]
}

test "a quote that never closes fails, with the line that it opens on" {
  expect rows_of("a\n\"b\nc\",\"d{each("", "\"\"", "\ne")}") fails :unclosed_quote(3)
}

test "with bars, quotes mean nothing, an escaped bar parts nothing, and dashes are skipped" {
  expect values_of("| \"a | b \\| c |\n|:-|-: |\n--- | \u{2014}\n-1|", :bar)
    == [["", "\"a", `b \| c`, ""], ["-1", ""]]
  expect values_of("-,-\na\\,b") == [["-", "-"], ["a\\", "b"]]
}

test "lines are counted through blank lines and quoted cells, however they end" {
  end = each("\n", "\r", "\r\n", "\r\r\n")
  text = "{end}a{end} \t{end}\"b{end}c\",d{end}e{each("", end)}"
  expect rows_of(text).map(row => (row.line, Text(text[row.start..row.end])))
    == [(2, "a"), (4, "\"b{end}c\",d"), (6, "e")]
}

table Piece | text: Str {
  letter    | "é"
  comma     | ","
  quote     | "\""
  two       | "\"\""
  new_line  | "\n"
  windows   | "\r\n"
}

test "what a strict CSV reader takes has the same cells here" (pieces: List<Piece>) {
  text = pieces.map(piece => Text(piece.text)).join("")
  expected = csv.rows(text, ',') catch _ { return }
  expect values_of(text) == expected
}

test "any text's cells and separators make up its rows" (text: Text, separator: Separator) {
  for row in (rows_of(text, separator) catch _ { return }) {
    cells = row.cells.map(cell => "{cell.lead}{cell.content}{cell.trail}")
    expect cells.join("{Char(separator.byte)}") == text[row.start..row.end]
  }
}
