// Builds tables from rows of known kinds, and works out what should become of each row.

import csv
import mapcoords { DecimalMark, Separator, Style, rewrite, rewrite_table }

table Axis  | label: Str | limit: Int | positive: Str | negative: Str | foreign: Str {
  latitude  | "lat"      | 90         | "N"           | "S"           | "W"
  longitude | "lon"      | 180        | "E"           | "W"           | "S"
}

// In a form, + is the axis's north or east, - is its south or west, and ? is the other axis's.
fn Axis.spell(self, form: Str) -> Text {
  form.replace("+", @positive).replace("-", @negative).replace("?", @foreign)
}

// Among the directions, ~ is a south or west that's only mentioned.
table Note | text: Str | directions: Str {
  absent   | ""        | ""
  datum    | " (deg)"  | ""
  positive | " (°+)"   | "+"
  snake    | "_+"      | "+"
  negative | " (°-)"   | "-"
  spelled  | "_deg_-"  | "-"
  remark   | " (-)"    | "~"
  not_last | " °- deg" | "~"
  both     | " (+/-)"  | "+-"
  foreign  | "_?"      | "?"
  crossed  | " (°?/-)" | "?-"
}

table Number | text: Str    | marked: Str  | whole_degrees: Int {
  whole      | "40"         | "40°"        | 40
  zero       | "0.00"       | "0.00°"      | 0
  comma      | "48,85"      | "48.85°"     | 48
  spaced     | "40 42 46"   | `40°42'46"`  | 40
  seconds    | `7°59'59.9"` | `7°59'59.9"` | 7
  large      | "122.4194"   | "122.4194°"  | 122
}

table Side | sign: Str | letter: Str {
  absent   | ""        | ""
  minus    | "-"       | ""
  plus     | "+"       | ""
  positive | ""        | "+"
  negative | ""        | "-"
  twice    | "-"       | "-"
}

type Entry =
  | angle(Number, Side)
  | mistyped
  | empty
  | words
  | other_letter
  | units(Note)
  | remark(Note)
  | other_name

table Other | text: Str   | says: Axis? {
  empty     | ""          | none
  number    | "1.250"     | none
  pair      | "1N 2E"     | none
  awkward   | "é\"\n,;\t" | none
  south     | "S"         | :latitude
  west      | "west"      | :longitude
}

data Dress { is_quoted: Bool, is_padded: Bool }

// The cells are in this order, or in its reverse.
data Row { before: Other, latitude: Entry, between: Other, longitude: Entry, dress: Dress }

data Angles { latitude: Number, north: Side, longitude: Number, east: Side, dress: Dress }

type Line = row(Row) | angles(Angles) | too_long(Angles) | blank

table Ending | text: Str {
  unix       | "\n"
  windows    | "\r\n"
  mac        | "\r"
}

table mark_of(separator: Separator) -> Str {
  :comma     => ","
  :semicolon => ";"
  :tab       => "\t"
  :bar       => "|"
}

data Table { separator: Separator, ending: Ending, is_reversed: Bool, mark: DecimalMark }

fn Table.line(self, cells: [Text]) -> Text {
  (if @is_reversed { cells.reversed() } else { copy cells }).join(mark_of(@separator))
}

fn Table.cell(self, value: Str, dress: Dress) -> Text {
  padded = if dress.is_padded { " {value} " } else { Text(value) }
  if @separator == :bar { return padded.replace("\n", `\|`) }
  if dress.is_quoted { "\"{padded.replace(`"`, `""`)}\"" } else { padded }
}

fn Table.dress_for(self, value: Str, dress: Dress) -> Dress {
  Dress { ..dress, is_quoted: dress.is_quoted or value.contains(mark_of(@separator)) }
}

fn Entry.text(self, axis: Axis) -> Text {
  match self {
    :angle(number, side) => "{side.sign}{number.text}{axis.spell(side.letter)}"
    :mistyped => axis.spell("1°61'-")
    :empty => ""
    :words => "n/a"
    :other_letter => axis.spell("5?")
    :units(note) => axis.spell("degrees{note.text}")
    :remark(note) => axis.spell("decimal degrees{note.text}")
    :other_name => if axis == :latitude { "gps_lon" } else { "gps_lat" }
  }
}

fn Entry.names_other_axis(self) -> Bool { self is :other_name | :units(:foreign) }

// The directions that it adds to its column's.
fn Entry.directions(self) -> Str {
  match self {
    :units(note) => note.directions
    :remark(note) if note.directions.has('-') or note.directions.has('~') => "~"
    else => ""
  }
}

// Returns the angle with its letter, as ordinary text would have it, or none if it's refused.
fn Entry.read(self, axis: Axis, directions: Str, neighbors: [Other]) -> Text? {
  :angle(number, side) = self else return none
  if number.whole_degrees >= axis.limit { return none }

  var is_negative = side.sign == "-" or side.letter == "-"
  if directions.has('-') and directions.bytes.all(direction => direction == '-') {
    if side != :absent and side.letter != "-" { return none }
    is_negative = true
  } else if says_south_or_west(directions) and side.letter == "" {
    return none
  }

  if side.letter == "" and not is_negative and neighbors.any(cell => cell.says == axis) {
    return none
  }

  number.marked + if is_negative { axis.negative } else { axis.positive }
}

fn says_south_or_west(directions: Str) -> Bool {
  directions.bytes.any(mark => mark is '-' | '~' | '?')
}

fn Table.row(self, row: Row, written: (Text, Text)?) -> Text {
  quoted = Dress { is_quoted: true, is_padded: false }
  other = row.dress
  @line([
    @cell(row.before.text, if row.before == :awkward { quoted } else { other }),
    @angle_cell(row.latitude.text(:latitude), written?.0, row.dress),
    @cell(row.between.text, if row.between == :awkward { quoted } else { other }),
    @angle_cell(row.longitude.text(:longitude), written?.1, row.dress),
  ])
}

fn Table.angle_cell(self, before: Str, after: Text?, dress: Dress) -> Text {
  own = @dress_for(before, dress)
  with_point = after else return @cell(before, own)
  angle = if @mark == :comma { with_point.replace(".", ",") } else { with_point }
  gains_quotes = angle.has('"') and @separator is :comma | :semicolon
  @cell(angle, @dress_for(angle, Dress { ..own, is_quoted: own.is_quoted or gains_quotes }))
}

fn Angles.row(self) -> Row {
  Row {
    before: :number,
    latitude: :angle(@latitude, @north),
    between: :awkward,
    longitude: :angle(@longitude, @east),
    dress: @dress,
  }
}

// All that's been said of the two columns so far.
data Said { latitude: Text, longitude: Text, is_disputed: Bool = false }

type Fate = written(Text, Text) | skipped | refused

fn fate_of(row: Row, edit said: Said, style: Style) -> Fate {
  if row.latitude.names_other_axis() or row.longitude.names_other_axis() { said.is_disputed = true }
  if said.is_disputed { return :refused }

  said.latitude.add(row.latitude.directions())
  said.longitude.add(row.longitude.directions())
  if row.latitude is :units(_) or row.longitude is :units(_) { return :skipped }
  if row.latitude is :empty and row.longitude is :empty { return :skipped }

  if style is :signed(_) and says_south_or_west(said.latitude + said.longitude) { return :refused }
  north =
    row.latitude.read(:latitude, said.latitude, [row.before, row.between]) else return :refused
  east = row.longitude.read(:longitude, said.longitude, [row.between]) else return :refused
  written = rewrite("lat/lon: {north}, {east}", style).text.trim_prefix("lat/lon: ")
  [latitude, longitude] = written.split_text(", ") else panic("that's a position")
  :written(latitude, longitude)
}

fn agrees_with_model(form: Table, north: Note, east: Note, lines: [Line], style: Style) {
  names = [Axis.latitude.spell("lat{north.text}"), Axis.longitude.spell("lon{east.text}")]
  var text = form.line(["a", names[0], "b", names[1]]), expected = copy text
  var said = Said { latitude: north.directions, longitude: east.directions }
  var refused = List<(Int, Int, Int)>(), number = 2
  for line in lines {
    (before, after, is_refused) = match line {
      :blank => (" ", " ", false)
      :too_long(angles) => {
        long = "{form.row(angles.row(), none)}{mark_of(form.separator)}"
        (long, long, true)
      }
      :angles(angles) => outcome_of(form, angles.row(), edit said, style)
      :row(row) => outcome_of(form, row, edit said, style)
    }

    start = text.size + form.ending.text.size
    if is_refused { refused.push((start, start + before.size, number)) }
    number += 1 + before.count("\n")
    text.add("{form.ending.text}{before}")
    expected.add("{form.ending.text}{after}")
  }

  result = rewrite_table(text, form.separator, style, decimal_mark: form.mark)
  expect result.text == expected
  expect result.refused.map(row => (row.start, row.end, row.line)) == refused
  expect result.refused.all(row => row.text == text[row.start..row.end])
}

fn outcome_of(form: Table, row: Row, edit said: Said, style: Style) -> (Text, Text, Bool) {
  before = form.row(row, none)
  if before.bytes.all(byte => byte is ' ' | '\t' | '|') { return (before, before, false) }

  match fate_of(row, edit said, style) {
    :written(latitude, longitude) => (before, form.row(row, (latitude, longitude)), false)
    :skipped => (before, before, false)
    :refused => (before, before, true)
  }
}

test "a table becomes just what the model says, under each name" (
  form: Table,
  note: Note,
  lines: List<Line>,
  style: Style,
) {
  for other in Note.all {
    agrees_with_model(form, note, other, lines, style)
    agrees_with_model(form, other, note, lines, style)
  }
}

test "so does each way to give a side, beside each neighbor" (
  form: Table,
  angles: Angles,
  style: Style,
) {
  for note in Note.all {
    lines = Side.all.flat_map(side => Other.all.flat_map(cell => [
      Line.row(Row { ..Angles { ..angles, north: side, east: :positive }.row(), before: cell }),
      Line.row(Row { ..Angles { ..angles, north: :positive, east: side }.row(), between: cell }),
    ]))

    agrees_with_model(form, note, :absent, lines, style)
    agrees_with_model(form, :absent, note, lines, style)
  }
}

test "so do the rows below each remark" (form: Table, name: Note, angles: Angles, style: Style) {
  for note in Note.all {
    for row in [
      Row { ..angles.row(), latitude: :remark(note) },
      Row { ..angles.row(), longitude: :remark(note) },
    ] {
      agrees_with_model(form, name, name, [:row(row), :angles(angles)], style)
    }
  }
}

test "another CSV reader finds the same rows and cells in the result" (
  rows: List<(Text, Angles, Text)>,
  style: Style,
  mark: DecimalMark,
) {
  form = Table { separator: :comma, ending: :unix, is_reversed: false, mark }
  quoted = Dress { is_quoted: true, is_padded: false }
  var text = "a,lat,b,lon"
  for (before, angles, between) in rows {
    row = angles.row()
    text.add("\n{form.cell(before, quoted)},{form.cell(row.latitude.text(:latitude), quoted)},")
    text.add("{form.cell(between, quoted)}, {angles.east.sign}122.4194")
  }

  before = csv.rows(text, ',')
  after = csv.rows(rewrite_table(text, :comma, style, decimal_mark: mark).text, ',')
  expect after.map(row => (row.size, row[0], row[2])) == before.map(row => (4, row[0], row[2]))
}
