// Text after a pair that looks like the end of its last angle.

import ./outcomes { outcome, refuses }

test "the quote that closes a quotation isn't deleted as a mark" {
  expect refuses("'N 40° 42.767 W 74° 00.360'", "N 40° 42.767 W 74° 00.360'")
  expect refuses(`{"at": "N 40°42'46 W 74°00'22"}`, `N 40°42'46 W 74°00'22"`)
}

test "a duration or a height isn't taken for the last angle's seconds" {
  pair = "N 40°42' W 74°30' {each("5 min", "30 seconds", "12'")}"
  expect refuses("{pair} away", pair)
}

test "marks that differ are still read where they can only be the angle's" {
  expect outcome(`40°42'46 N, 74°00'22" W`) == "40.7128°N, 74.0061°W"
  expect outcome(`N 40°42'46'' W 74°00'22"`) == "40.7128°N, 74.0061°W"
  expect outcome("N 40° 42' 46' W 74° 00' 22'") == "40.7128°N, 74.0061°W"
  expect outcome("N 40°42' W 74°00'22''") == "40.70°N, 74.0061°W"
  expect outcome(`N 40° 42' W 74° 00' 22"`) == "40.70°N, 74.0061°W"
  expect outcome("N 40 deg W 74 deg 30 min") == "40°N, 74.50°W"
}
