// Writes angles and positions in one style.

import big { Nat, power }
import ./angle { Angle, Unit }
import ./position { Axis, Order, Position }

pub type Style =
  | decimal_degrees  // 40.7128°N, 74.0060°W
  | degrees_minutes  // 40°42.768'N, 74°00.360'W
  | degrees_minutes_seconds  // 40°42'46.1"N, 74°00'21.6"W
  | signed(Order)  // 40.7128, -74.0060. No letter shows its order, so the caller has to choose one.

table smallest_unit(style: Style) -> Unit {
  :decimal_degrees or :signed(_) => :degrees
  :degrees_minutes               => :minutes
  :degrees_minutes_seconds       => :seconds
}

pub fn Style.order(self) -> Order {
  if self is :signed(order) { order } else { :latitude_first }
}

// Writes a position. With `max_places`, its last unit is rounded to no more places than that.
pub fn format(position: Position, style: Style, max_places: Size? = none) -> Text {
  (first, second) = write_both(position, style.order(), style, max_places)
  "{first}, {second}"
}

// Writes a position's two angles, and returns them in the given order.
pub fn write_both(
  position: Position,
  order: Order,
  style: Style,
  max_places: Size?,
) -> (Text, Text) {
  claim shows_side(
    if order == :latitude_first { result.0 } else { result.1 },
    position.latitude,
    :latitude,
    style,
  )
  claim shows_side(
    if order == :latitude_first { result.1 } else { result.0 },
    position.longitude,
    :longitude,
    style,
  )

  latitude = write(converted(position.latitude, style, max_places), :latitude, style)
  longitude = write(converted(position.longitude, style, max_places), :longitude, style)
  match order {
    :latitude_first => (latitude, longitude)
    :longitude_first => (longitude, latitude)
  }
}

// Rounds once, before the angle is split into fields, which is what makes a carry go upward.
fn converted(angle: Angle, style: Style, max_places: Size?) -> Angle {
  spec before = angle.precision.fineness()

  claim result.is_nearest_to(angle)
  claim result.precision.fineness() >= before or max_places == result.precision.places
  claim if max_places is some(limit) { result.precision.places <= limit }
  claim if result.precision.places > 0 { result.precision.fineness() < 10 * before }
  claim if result.precision.unit != :degrees { result.precision.fineness() < 60 * before }

  // Rounding never takes an angle over a pole or the date line.
  claim if angle.is_at_most(90) { result.is_at_most(90) }
  claim if angle.is_at_most(180) { result.is_at_most(180) }

  equivalent = angle.precision.equivalent(smallest_unit(style))
  angle.rounded(equivalent.with_at_most(max_places else equivalent.places))
}

fn write(angle: Angle, axis: Axis, style: Style) -> Text {
  claim shows_side(result, angle, axis, style)

  if style is :signed(_) {
    "{if angle.is_negative { "-" } else { "" }}{unsigned(angle, degree_mark: "")}"
  } else {
    "{unsigned(angle, degree_mark: "°")}{hemisphere(axis, angle.is_negative)}"
  }
}

table hemisphere(axis: Axis, is_negative: Bool) -> Str {
  :latitude  | false => "N"
  :latitude  | true  => "S"
  :longitude | false => "E"
  :longitude | true  => "W"
}

fn unsigned(angle: Angle, degree_mark: Str) -> Text {
  Fields { degrees, minutes, seconds, fraction } = fields_of(angle)
  places = angle.precision.places
  decimals = if places == 0 { "" } else { ".{fraction.decimal().pad_start(places, '0')}" }
  match angle.precision.unit {
    :degrees => "{degrees}{decimals}{degree_mark}"
    :minutes => "{degrees}{degree_mark}{minutes.zero_pad(2)}{decimals}'"
    :seconds => "{degrees}{degree_mark}{minutes.zero_pad(2)}'{seconds.zero_pad(2)}{decimals}\""
  }
}

// The numbers that are printed. The fraction is the digits after the point in the angle's own unit.
data Fields { degrees: u64, minutes: u64, seconds: u64, fraction: Nat }

fn fields_of(angle: Angle) -> Fields {
  spec scale = power(10, angle.precision.places)

  claim result.minutes < 60 and result.seconds < 60 and result.fraction.value() < scale

  // The fields add up to the angle exactly.
  claim angle.steps.value()
    == result.fraction.value()
      + scale * match angle.precision.unit {
        :degrees => result.degrees
        :minutes => result.degrees * 60 + result.minutes
        :seconds => result.degrees * 3600 + result.minutes * 60 + result.seconds
      }

  division =
    angle.steps.div_rem(angle.precision.steps_per_unit()) else panic("a unit has at least one step")

  whole = division.quotient.to_u64() else panic("a position's angles are within 180 degrees")
  fraction = division.remainder
  match angle.precision.unit {
    :degrees => Fields { degrees: whole, minutes: 0, seconds: 0, fraction }
    :minutes => Fields { degrees: whole / 60, minutes: whole % 60, seconds: 0, fraction }
    :seconds => {
      Fields { degrees: whole / 3600, minutes: whole / 60 % 60, seconds: whole % 60, fraction }
    }
  }
}

// The text has a minus sign exactly if the angle is negative, or else ends with the right letter.
spec fn shows_side(text: [u8], angle: Angle, axis: Axis, style: Style) -> Bool {
  if text.size == 0 { return false }
  if style is :signed(_) { return (text[0] == '-') == angle.is_negative }
  text[text.size - 1] == match axis {
    :latitude => if angle.is_negative { 'S' } else { 'N' }
    :longitude => if angle.is_negative { 'W' } else { 'E' }
  }
}
