// Rewrites large tables, including ones with very long rows and cells.

import mapcoords { DecimalMark, Separator, rewrite_table }

data WrongTable { name: Text }

fn check(
  name: Str,
  separator: Separator,
  text: Str,
  expected: Str,
  refused: Int,
  mark: DecimalMark = :point,
) {
  started = Clock.monotonic()
  result = rewrite_table(text, separator, :degrees_minutes, decimal_mark: mark)
  if result.text != expected or result.refused.size != refused { fail WrongTable { name } }
  Console.print("{name}: {text.size} bytes in {Clock.monotonic() - started}")
}

fn main() {
  top = "id,lon,name,lat\r\n"
  check(
    "rows",
    :comma,
    top + "1,-122.419,\"Pier, \"\"39\"\"\n\",37.774\r\n".repeat(1_000_000),
    top + "1,122°25.14'W,\"Pier, \"\"39\"\"\n\",37°46.44'N\r\n".repeat(1_000_000),
    0,
  )

  check(
    "decimal commas",
    :comma,
    top + "1,-122.419,0.5,37.774\n".repeat(1_000_000),
    top + "1,\"122°25,14'W\",0.5,\"37°46,44'N\"\n".repeat(1_000_000),
    0,
    mark: :comma,
  )

  names = "a|".repeat(200_000)
  check("wide", :bar, "{names}lat|lon\n{names}1|2", "{names}lat|lon\n{names}1°N|2°E", 0)
  check(
    "digits",
    :tab,
    "lat\tlon\n0.{"3".repeat(100_000)}S\t1",
    "lat\tlon\n0°19.{"9".repeat(99_998)}8'S\t1°E",
    0,
  )

  units = "lat,lon\n{"deg,°W\n".repeat(200_000)}"
  check("units", :comma, "{units}1,2", "{units}1°N,2°W", 0)

  long_name = "lat,lon{" w".repeat(200_000)} deg{"_ ".repeat(200_000)}W\n"
  check("long name", :comma, "{long_name}1,2", "{long_name}1°N,2°W", 0)

  for row in ["n/a,n/a\n", "1,200\n", "1\r", "lon,lat\n", "°E,°N\n", "N,W\n", "1,1.2.3W\n"] {
    text = "lat,lon\n{row.repeat(200_000)}"
    check("rows of <{row.trim()}>", :comma, text, text, 200_000)
  }

  for piece in ["1", "1 ", "1°", "N 1 ", "(", "(W)", "lat (", "lat/lon ", "a ", `""`, "-", "1,"] {
    cell = "\"{piece.repeat(200_000)}\""
    text = "lat,a,lon\n1,{cell},{cell}x\n{cell},{cell},1 1 1 1\n"
    check("cells of <{piece}>", :comma, text, text, if piece == "lat/lon " { 1 } else { 2 })
  }
}
