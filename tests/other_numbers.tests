// Numbers that aren't coordinates, and names that only look like links.

import ./helpers/outcomes { is_passed_over, meanings, outcome }

test "other numbers aren't mentioned" {
  text = each(
    "",
    "123.456, 789.012",
    "1,234, 5,678",
    "3d 20 min, 2d 10 min",
    "10 20 30, 40 50 55",
    "2.345, 1.234E5",
    "12:30:45, 13:45:10",
    "$12.345, $13.456",
    "120.345, 13.456 ms",
    "40\u{2013}42°N, 74\u{2013}76°W",
    `{"lat": 40.7128, "lon": -74.0060}`,
    "https://maps.example/@40.7128,-74.0060,15z",
  )

  expect meanings(text, :latitude_first) == ""
}

test "a number with a unit isn't a coordinate, but one before a longer word is" {
  expect is_passed_over("120.345, 13.456 {each("%", "€", "ft", "miles", "kg")}")
  expect outcome("120.345, 13.456 mañana") == "13.456°N, 120.345°E mañana"
}

test "an exponent or a code has no compass letter in it" {
  expect is_passed_over(each("1.234E5, 40.7N", "40.7N, 1.234E5", "12N40.7 W74.0"))
}

test "a name with a full stop in it isn't a link" {
  name = each("St.Kilda", "v1.2/a")
  expect outcome("{name},-37.8678,144.9740") == "{name},37.8678°S, 144.9740°E"
}
