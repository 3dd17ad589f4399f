// Dashes that are, may be or could become a minus sign.

import mapcoords { Style, rewrite }
import ./outcomes { outcome, refuses }

test "a dash before the second half's letter doesn't become its minus sign" (style: Style) {
  pair = each("N40.7\n-E74.0", "N40.7\t-E74.0", "N40.7\n\u{2013}W74.0", "40.7 lat -E74.0 lon")
  expect refuses(pair, pair, none, style)
}

table Gap        | text: Str {
  space          | " "
  comma          | ", "
  tab            | "\t"
  line           | "\n"
  comma_and_line | ",\r\n"
  label          | " lat "
}

test "no east is written with a dash in front of it, wherever its letter was" (style: Style) {
  for gap in Gap.all {
    for dash in ["-", "\u{2013}", "\u{2014}", "\u{2212}"] {
      for east in ["E74.0", "E 74.0", "east 74.0"] {
        text = "40.7N{gap.text}{dash}{east}"
        expect rewrite(text, style).text == text
      }
    }
  }
}

test "a dash that only joins two halves, or is a bullet, is no sign" {
  expect outcome(each("N40.7-E74.0", "N40.7 - E74.0")) == "40.7°N, 74.0°E"
  expect outcome("- N40.7\n- E74.0") == "- 40.7°N\n- 74.0°E"
}
