// Tables whose angles are written with a decimal comma.

import mapcoords { Order, Separator, Style, rewrite_table }
import ../helpers/outcomes { table_outcome }

fn with_commas(text: Str, style: Style, separator: Separator) -> Text {
  table_outcome(text, style, separator, decimal_mark: :comma)
}

test "each rewritten angle with places gets a comma, and all else keeps its own marks" {
  top = "Ort;lat;lon;Regen\n"
  text = "{top}Paris;48,8584;2°17'40\"E;12,5\nQuito;-0.18;-78;0.5\nSee;n/a;2.5;1"
  expect with_commas(text, :signed(each(Order.all)), :semicolon)
    == "{top}Paris;48,8584;2,2944;12,5\nQuito;-0,18;-78;0.5\nSee;n/a;2.5;1 <4>"
}

test "rounding still carries, and an angle that's left with no places gets no comma" {
  text = "lat\tlon\n59.99999\t-0.12345"
  result = rewrite_table(text, :tab, :degrees_minutes, 2, decimal_mark: :comma)
  expect result.text == "lat\tlon\n60°00,00'N\t0°07,41'W" and result.refused.is_empty()
  expect rewrite_table(text, :tab, :degrees_minutes, 0, decimal_mark: :comma).text
    == "lat\tlon\n60°00'N\t0°07'W"
}

test "the comma is in the style's last unit" {
  top = "| Lat | Lon |\n|-|-|\n"
  text = "{top}| 40.7128 | -74.0060 |"
  expect with_commas(text, :decimal_degrees, :bar) == "{top}| 40,7128°N | 74,0060°W |"
  expect with_commas(text, :degrees_minutes_seconds, :bar)
    == top + `| 40°42'46,1"N | 74°00'21,6"W |`
}

test "without the option, the point stays" {
  expect table_outcome("lat;lon\n48,8584;2,2945", separator: :semicolon)
    == "lat;lon\n48.8584°N;2.2945°E"
}

test "with commas between cells, a bare cell that gets a decimal comma is quoted" {
  top = "lat,lon,rain\n"
  expect with_commas("{top} 48.85 ,2,0.5\n\"-0.5\",2.25,", :signed(:latitude_first), :comma)
    == "{top}\" 48,85 \",2,0.5\n\"-0,5\",\"2,25\","
  expect with_commas("{top}40.7128,-74,", :degrees_minutes_seconds, :comma)
    == top + `"40°42'46,1""N",74°W,`
}

test "what's written with a comma reads back as what's written with a point" (
  latitude: i16,
  longitude: i16,
  style: Style,
  separator: Separator,
) {
  gap = Char(separator.byte)
  places = each(0..=5)
  north = (F64(latitude) / 400.0).to_fixed(places)
  east = (F64(longitude) / 200.0).to_fixed(places)
  text = "lat{gap}lon\n{north}{gap}{east}"
  pointed = rewrite_table(text, separator, style).text
  read_back = table_outcome(with_commas(text, style, separator), style, separator)

  // A cell keeps any quotes that its comma brought.
  expect read_back.replace(`"`, "") == pointed.replace(`"`, "")
}
