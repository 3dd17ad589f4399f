// Pairs that only a comma parts from a digit.

import mapcoords { Order, Style, rewrite }
import ./helpers/outcomes { outcome, refuses }

test "each numbered row is left alone and listed" {
  text = "id,lat,lon\n1,40.7128,-74.0060\nWP2,48.8584,2.2945\n2024-05-01,35.6762,139.6503"
  expect outcome(text, each(none, :latitude_first))
    == "{text} <refused 40.7128,-74.0060> <refused 48.8584,2.2945> <refused 35.6762,139.6503>"
}

test "so is a row with minutes and seconds" {
  expect refuses("1,40 42 46 N,74 00 22 W", "40 42 46 N,74 00 22 W")
  expect refuses("S1,40°42'N,74°00'W", "1,40°42'N,74°00'W")
  expect refuses("12:30,40°42'N,74°00'W", "40°42'N,74°00'W")
}

test "what wouldn't be a pair anyway isn't listed" {
  text = each(
    "It cost 1,250.750, 13.750",
    "1,150.750, 113.750",
    "1,234,567 and 1,234.56",
    "1,40,74",
    "1,1.5, 2.5, 3.5, 4.5",
    "https://maps.example/1,40.7128,-74.0060",
    "maps.example/1,40.7128,-74.0060",
    `{"row": [1,40.7128,-74.0060]}`,
  )

  expect outcome(text, :latitude_first) == text
}

test "a decimal comma is still read" {
  expect outcome("lat 48,8584 lon 2,2945") == "lat 48.8584°N lon 2.2945°E"
  expect outcome("1,40N,74W") == "1.40°N, 74°W"
  expect outcome("40:42,5N 74:00,5W") == "40.708°N, 74.008°W"
  expect outcome("1,5 40 42 N 74 00 W") == "1,5 40.70°N, 74.00°W"
}

test "a number with a comma in it doesn't hide the pair after it" {
  expect outcome("1,250.50\t-33.8688\t151.2093") == "1,250.50\t33.8688°S\t151.2093°E"
  expect refuses("1,150.50\t-33.8688\t151.2093", "150.50\t-33.8688\t151.2093")
  expect refuses("1,150.50\t120.50\t13.75", "120.50\t13.75")
  expect refuses("1,250.50\t120.50\t13.75", "120.50\t13.75")
  expect outcome("1,250.50 40.7N 74.0W") == "1,250.50 40.7°N, 74.0°W"
}

test "a row's first number isn't passed over to pair the next two" {
  expect refuses("1,40.7128, -74.0060, 12.500", "40.7128, -74.0060, 12.500", :latitude_first)
}

// Each # stands for a drawn number.
table Cell      | text: Str {
  number        | "#"
  negative      | "-#"
  two_numbers   | "#,#"
  three_numbers | "#,#,#"
  name          | "WP#"
  compass_name  | "S#"
  spaced_name   | "Pier #"
  snake_name    | "stop_#"
  date          | "2024-05-#"
  slashed_date  | "5/1/#"
  time          | "12:#"
  date_and_time | "2024-05-01 12:30:#"
  price         | "$#.50"
  thousands     | "#,250.50"
  version       | "v1.#"
}

table Sample     | text: Str {
  either_way     | "40.7128,-74.0060"
  unsigned       | "48.8584,2.2945"
  by_size        | "139.6503, 35.6762"
  negative       | "-33.8688,151.2093"
  tabbed         | "48.8584\t2.2945"
  lettered       | "40.7N,74.0W"
  letters_first  | "N40.7,W74.0"
  out_of_range   | "95.1N,74.0W"
  marked         | "40.7128°,74.0060°"
  with_seconds   | `40°42'46"N,74°00'22"W`
  with_colons    | "40:42:46N,74:00:22W"
  spaced         | "40 42 46 N,74 00 22 W"
  spaced_minutes | "40 42.767 N, 74 00.360 W"
}

test "a row is listed and left alone, whatever the cell that ends in a digit before it" (
  number: u16,
  style: Style,
  convention: Order?,
) {
  top = each("", "id,lat,lon\n")
  for cell in Cell.all {
    for sample in Sample.all {
      text = "{top}{cell.text.replace("#", "{number}")},{sample.text}"
      result = rewrite(text, style, convention)
      expect result.text == text and result.ambiguous.is_empty()
      expect result.refused.size == 1 and result.refused[0].text.ends_with(sample.text)
    }
  }
}

test "plain numbers after a digit and a comma are listed just if they would be after a word" (
  first: u8,
  second: u8,
  convention: Order?,
) {
  pair = "{first}.{each("5", "750")},{second}.750"
  is_pair = outcome("Pier,{pair}", convention) != "Pier,{pair}"
  text = "{each("1", "WP1", "2024-05-01")},{pair}"
  expect outcome(text, convention) == if is_pair { "{text} <refused {pair}>" } else { text }
}

test "a lettered number after a digit and a comma still makes a crowd" {
  expect refuses("1,250.5E 40.7N 74.0W", "250.5E 40.7N 74.0W")
}
