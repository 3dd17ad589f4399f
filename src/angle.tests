import ./samples { angle }

fn equivalent(unit: Unit, places: Size, smallest: Unit) -> (Unit, Int) {
  precision = Precision { unit, places }.equivalent(smallest)
  (precision.unit, precision.places)
}

test equivalent {
  :degrees, 0, :seconds => (:degrees, 0)
  :degrees, 1, :seconds => (:minutes, 0)
  :degrees, 2, :seconds => (:seconds, 0)
  :degrees, 4, :seconds => (:seconds, 1)
  :degrees, 6, :seconds => (:seconds, 3)
  :degrees, 4, :minutes => (:minutes, 3)
  :minutes, 0, :degrees => (:degrees, 2)
  :minutes, 0, :seconds => (:minutes, 0)
  :minutes, 3, :seconds => (:seconds, 2)
  :seconds, 0, :degrees => (:degrees, 4)
  :seconds, 1, :minutes => (:minutes, 3)
  :seconds, 2, :seconds => (:seconds, 2)
}

test "a tie rounds away from zero in both hemispheres" {
  tenths = Precision { unit: :degrees, places: 1 }
  expect angle(1005, :degrees, 2).rounded(tenths) == angle(101, :degrees, 1)
  expect angle(-1005, :degrees, 2).rounded(tenths) == angle(-101, :degrees, 1)
  expect angle(10049, :degrees, 3).rounded(tenths) == angle(100, :degrees, 1)
}

test "converting an angle and converting it back gives the same digits" (
  steps: i32,
  unit: Unit,
  places: u8,
  smallest: Unit,
) {
  original = angle(steps, unit, places)
  converted = original.rounded(original.precision.equivalent(smallest))
  expect converted.rounded(original.precision) == original
}

test "a range is checked to the last digit" {
  expect angle(-90_000_000_000_000_000, :degrees, 15).is_within(90)
  expect not angle(-90_000_000_000_000_001, :degrees, 15).is_within(90)
}

expect angle(-30, :minutes).to_degrees() == -0.5
