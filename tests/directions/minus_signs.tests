// Dashes that are, may be or could become a minus sign.

import mapcoords { Order, Style, find, rewrite }
import unicode
import ../helpers/outcomes { outcome, refuses }

test "a dash before the second half's letter doesn't become its minus sign" (style: Style) {
  pair = each("N40.7\n-E74.0", "N40.7\t-E74.0", "N40.7\n\u{2013}W74.0", "40.7 lat -E74.0 lon")
  expect refuses(pair, pair, none, style)
}

table Gap        | text: Str {
  space          | " "
  comma          | ", "
  tab            | "\t"
  line           | "\n"
  comma_and_line | ",\r\n"
  label          | " lat "
}

test "no east is written with a dash in front of it, wherever its letter was" (style: Style) {
  for gap in Gap.all {
    for dash in ["-", "\u{2013}", "\u{2014}", "\u{2212}"] {
      for east in ["E74.0", "E 74.0", "east 74.0"] {
        text = "40.7N{gap.text}{dash}{east}"
        expect rewrite(text, style).text == text
      }
    }
  }
}

test "a dash that only joins two halves, or is a bullet, is no sign" {
  expect outcome(each("N40.7-E74.0", "N40.7 - E74.0")) == "40.7°N, 74.0°E"
  expect outcome("- N40.7\n- E74.0") == "- 40.7°N\n- 74.0°E"
}

table Layout    | before: Str             | pair: Str {
  alone         | ""                      | "33.8688, 151.2093"
  in_prose      | "Meet at "              | "33.8688 151.2093"
  longitude     | "("                     | "122.4194, 37.7749"
  with_minutes  | ""                      | "0°30', 151°12'"
  one_letter    | ""                      | "33.8688, 151.2093E"
  under_heading | "lat/lon: "             | "33.8, 51.2"
  in_row        | "site;lat;lon\nSydney;" | "33.8688;151.2093"
}

test "each usual minus sign is read as a hyphen is" (layout: Layout, style: Style) {
  sign = each("\u{2010}", "\u{2011}", "\u{2012}", "\u{2013}", "\u{2212}")
  with_hyphen = "{layout.before}-{layout.pair}"
  expect find(with_hyphen) is [found] and found.reading is :position(_, _, _)
  expect outcome("{layout.before}{sign}{layout.pair}", none, style)
    == outcome(with_hyphen, none, style)
}

test "a pair is refused after a minus sign that's mangled or has come loose" (
  style: Style,
  convention: Order?,
) {
  sign = each(
    "&minus;",
    "&ndash;",
    "&mdash;",
    "&#45;",
    "&#8211;",
    "&#8212;",
    "&#8722;",
    "&#x2212;",
    "âˆ’",
    "â€“",
    "â€”",
    "â\u{88}\u{92}",
    "â\u{80}\u{93}",
    "\u{fffd}",
    "\u{ff0d}",
    "\u{fe63}",
    "\u{2015}",
    "\u{2d7}",
    "\u{207b}",
    "\u{ad}",
    "-\u{200e}",
    "\u{2013}\u{200b}\u{feff}",
    "\u{2212} ",
    "\u{2212}\u{202f}",
  )

  for layout in Layout.all {
    expect refuses("{layout.before}{sign}{layout.pair}", layout.pair, convention, style)
  }
}

test "so is one whose second half has such a sign, and no letter to show its side" {
  pair = "33.8 lat {each("-\u{200e}", "\u{2212} ")}151.2 lon"
  expect refuses(pair, pair)
  expect outcome("33.8S \u{2212} 151.2E") == "33.8°S, 151.2°E"
}

test "a bullet, a spaced dash or some other escape is no sign" {
  top = each("- ", "Sydney \u{2013} ", "&nbsp;", "&mdash; ", "\u{200e}", "â€˜")
  expect outcome("{top}33.8688, 151.2093") == "{top}33.8688°N, 151.2093°E"
}

test "a minus sign is noticed in its less usual spellings too" {
  sign = each(
    "&#x2013;",
    "&#150;",
    "&hyphen;",
    "&amp;minus;",
    "&minus; ",
    "\u{2212}&nbsp;",
    "â€\u{2018}",
    "\u{2796}",
    "\u{208b}",
    "?",
    "-\u{2060}",
    "-&lrm;",
  )

  expect refuses("{sign}33.8688, 151.2093", "33.8688, 151.2093")
}

type Mangling = intact | decimal | hex | shouted_hex | escaped_twice | latin_1 | windows_1252

// What Windows-1252 makes of the bytes from 0x80 to 0x9f.
const windows_controls = "€\u{81}‚ƒ„…†‡ˆ‰Š‹Œ\u{8d}Ž\u{8f}\u{90}‘’“”•–—˜™š›œ\u{9d}žŸ"

fn Mangling.of(self, c: Char) -> Text {
  match self {
    :intact => "{c}"
    :decimal => "&#{Int(c)};"
    :hex => "&#x{Int(c).hex(1)};"
    :shouted_hex => "&#X{Int(c).hex(6).upper_ascii()};"
    :escaped_twice => "&amp;#{Int(c)};"
    :latin_1 => Text.from_latin1("{c}")
    :windows_1252 => "{c}".bytes.map(byte => "{as_windows_1252(byte)}").join("")
  }
}

fn as_windows_1252(byte: u8) -> Char {
  if 0x80 <= byte <= 0x9f { windows_controls.char_list()[byte - 0x80] } else { Char(byte) }
}

// Each character that Unicode calls a dash, and the minus sign.
fn all_dashes() -> List<Char> {
  List
    .filled_by(0x2_0000, code => code)
    .filter_map(code => Char.of(u32(code)))
    .filter(c => c == '\u{2212}' or unicode.category(c) == :dash_punctuation)
}

test "no dash before a latitude is lost, however it or something invisible after it is mangled" {
  for dash in all_dashes() {
    for mangling in Mangling.all {
      unseen = ['\u{200b}', '\u{200e}', '\u{202a}', '\u{2060}', '\u{2066}', '\u{feff}']
      for between in [Text("")] + unseen.map(c => mangling.of(c)) {
        text = "Sydney: {mangling.of(dash)}{between}33.8688, 151.2093"
        expect (text, rewrite(text, :decimal_degrees).text.contains("°N")) == (text, false)
      }
    }
  }
}
