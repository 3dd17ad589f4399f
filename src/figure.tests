// The figure at the start of the text, as its steps and their size, and what's left after it.
fn figure_in(text: Str) -> Text {
  figure = read_figure(text, 0) else return "none"
  angle = figure.angle(figure.sign == :minus) else return "malformed"
  steps = "{if angle.is_negative { "-" } else { "" }}{angle.steps}"
  "{steps}e-{angle.precision.places} {angle.precision.unit.name}|{text[figure.end..]}"
}

test figure_in {
  "40.7128, 5"          => "407128e-4 degrees|, 5"
  "\u{2212}074.50°W"    => "-7450e-2 degrees|W"
  "-.1276"              => "-1276e-4 degrees|"
  "+40."                => "40e-0 degrees|."
  "48,85° N"            => "4885e-2 degrees| N"
  "40.5,74.5"           => "405e-1 degrees|,74.5"
  "40.5/74.5"           => "405e-1 degrees|/74.5"
  `-0°30'`              => "-30e-0 minutes|"
  `1°01'01.5"N`         => "36615e-1 seconds|N"
  `1°01"01'N`           => "3661e-0 seconds|N"
  `1 ° 1 ' 1 " N`       => "3661e-0 seconds| N"
  "1 deg 1 min 1 sec"   => "3661e-0 seconds|"
  "1:01:01N"            => "3661e-0 seconds|N"
  "1° 01.500 'the oak'" => "61500e-3 minutes| 'the oak'"
  "40° 74°"             => "40e-0 degrees| 74°"
  "40.5° 12 km"         => "405e-1 degrees| 12 km"
  "40° 2024"            => "40e-0 degrees| 2024"
  "40° 12:30"           => "40e-0 degrees| 12:30"
}

test "exactly sixty carries" {
  expect figure_in(`0°59'60.0"`) == "36000e-1 seconds|"
  expect figure_in(`0°60'00"`) == "3600e-0 seconds|"
}

test "fields that don't add up are malformed" {
  text = each(`40°61'`, `40°60.1'`, `40°60'01"`, `40°1'75"`, `40.5° 30'`, `40°46"`, "0042.767")
  expect figure_in(text) == "malformed"
}

test "a number that's part of something else isn't a figure" {
  text =
    each("1.2.3", "2024-05-01", "40\u{2013}42", "12.5%", "1/2", "1,234,567", "1,123.456", "-", ".5")
  expect figure_in(text) == "none"
}
