// Writes angles and positions in one style.

import big { Nat, power }
import ./angle { Angle, Precision, Unit }
import ./position { Axis, Order, Position }
import ./numeral { digits_are_single_bytes, digits_of, numeral, numeral_with_comma, with_commas }

pub type Style =
  | decimal_degrees  // 40.7128°N, 74.0060°W
  | degrees_minutes  // 40°42.768'N, 74°00.360'W
  | degrees_minutes_seconds  // 40°42'46.1"N, 74°00'21.6"W
  | signed(Order)  // 40.7128, -74.0060. No letter shows its order, so the caller has to choose one.

pub table DecimalMark | text: Str {
  point               | "."
  comma               | ","
}

table smallest_unit(style: Style) -> Unit {
  :decimal_degrees or :signed(_) => :degrees
  :degrees_minutes               => :minutes
  :degrees_minutes_seconds       => :seconds
}

pub fn Style.order(self) -> Order {
  if self is :signed(order) { order } else { :latitude_first }
}

// Writes a position. With `max_places`, its last unit is rounded to no more places than that.
pub fn format(position: Position, style: Style, max_places: Size? = none) -> Text {
  claim is_formatted(result, position, style, max_places)

  (first, second) = write_both(position, style.order(), style, max_places, :point)
  "{first}, {second}"
}

// Writes a position's two angles, and returns them in the given order.
pub fn write_both(
  position: Position,
  order: Order,
  style: Style,
  max_places: Size?,
  mark: DecimalMark,
) -> (Text, Text) {
  spec latitude_text = if order == :latitude_first { result.0 } else { result.1 }
  spec longitude_text = if order == :latitude_first { result.1 } else { result.0 }

  claim is_written(latitude_text, position.latitude, :latitude, style, max_places, mark)
  claim is_written(longitude_text, position.longitude, :longitude, style, max_places, mark)
  claim shows_side(latitude_text, position.latitude, :latitude, style)
  claim shows_side(longitude_text, position.longitude, :longitude, style)

  latitude = write(converted(position.latitude, style, max_places), :latitude, style, mark)
  longitude = write(converted(position.longitude, style, max_places), :longitude, style, mark)
  match order {
    :latitude_first => (latitude, longitude)
    :longitude_first => (longitude, latitude)
  }
}

// Rounds once, before the angle is split into fields, which is what makes a carry go upward.
fn converted(angle: Angle, style: Style, max_places: Size?) -> Angle {
  claim is_conversion(result, angle, style, max_places)

  equivalent = angle.precision.equivalent(smallest_unit(style))
  angle.rounded(equivalent.with_at_most(max_places else equivalent.places))
}

fn write(angle: Angle, axis: Axis, style: Style, mark: DecimalMark) -> Text {
  claim result == spelling(angle, axis, style, mark)
  claim shows_side(result, angle, axis, style)

  if style is :signed(_) {
    "{if angle.is_negative { "-" } else { "" }}{unsigned(angle, mark.text, degree_mark: "")}"
  } else {
    "{unsigned(angle, mark.text, degree_mark: "°")}{hemisphere(axis, angle.is_negative)}"
  }
}

table hemisphere(axis: Axis, is_negative: Bool) -> Str {
  :latitude  | false => "N"
  :latitude  | true  => "S"
  :longitude | false => "E"
  :longitude | true  => "W"
}

fn unsigned(angle: Angle, decimal_mark: Str, degree_mark: Str) -> Text {
  claim result == numeral(angle, decimal_mark, degree_mark)

  Fields { degrees, minutes, seconds, fraction } = fields_of(angle)
  places = angle.precision.places
  decimals = if places == 0 { "" } else { "{decimal_mark}{padded(fraction, places)}" }
  spec digits = digits_of(angle)
  prove decimals == if places == 0 { digits.decimals } else { decimal_mark + digits.decimals }
  prove decimal(degrees) == digits.degrees
  prove angle.precision.unit == :degrees or zero_padded(minutes, 2) == digits.minutes
  prove angle.precision.unit != :seconds or zero_padded(seconds, 2) == digits.seconds
  match angle.precision.unit {
    :degrees => "{degrees}{decimals}{degree_mark}"
    :minutes => "{degrees}{degree_mark}{minutes.zero_pad(2)}{decimals}'"
    :seconds => "{degrees}{degree_mark}{minutes.zero_pad(2)}'{seconds.zero_pad(2)}{decimals}\""
  }
}

fn padded(number: Nat, width: Size) -> Text {
  claim result == zero_padded(number.value(), width)

  digits = number.decimal()
  proof digits_are_single_bytes(digits)
  digits.pad_start(width, '0')
}

// The numbers that are printed. The fraction is the digits after the point in the angle's own unit.
data Fields { degrees: u64, minutes: u64, seconds: u64, fraction: Nat }

fn fields_of(angle: Angle) -> Fields {
  spec scale = power(10, angle.precision.places)

  claim result.minutes < 60 and result.seconds < 60 and result.fraction.value() < scale

  // The fields add up to the angle exactly.
  claim angle.steps.value()
    == result.fraction.value()
      + scale * match angle.precision.unit {
        :degrees => result.degrees
        :minutes => result.degrees * 60 + result.minutes
        :seconds => result.degrees * 3600 + result.minutes * 60 + result.seconds
      }

  division =
    angle.steps.div_rem(angle.precision.steps_per_unit()) else panic("a unit has at least one step")

  whole = division.quotient.to_u64() else panic("a position's angles are within 180 degrees")
  fraction = division.remainder
  match angle.precision.unit {
    :degrees => Fields { degrees: whole, minutes: 0, seconds: 0, fraction }
    :minutes => Fields { degrees: whole / 60, minutes: whole % 60, seconds: 0, fraction }
    :seconds => {
      Fields { degrees: whole / 3600, minutes: whole / 60 % 60, seconds: whole % 60, fraction }
    }
  }
}

// Asking for a decimal comma turns each point into a comma, and changes no other byte.
pub proof fn comma_changes_only_the_point(
  position: Position,
  order: Order,
  style: Style,
  max_places: Size?,
) {
  claim if write_both(position, order, style, max_places, :point) returns (first, second)
      and write_both(position, order, style, max_places, :comma) returns (one, other) {
    one == with_commas(first) and other == with_commas(second)
  }

  spelling_with_comma(converted(position.latitude, style, max_places), :latitude, style)
  spelling_with_comma(converted(position.longitude, style, max_places), :longitude, style)
}

proof fn spelling_with_comma(angle: Angle, axis: Axis, style: Style) {
  claim spelling(angle, axis, style, :comma) == with_commas(spelling(angle, axis, style, :point))

  numeral_with_comma(angle, "")
  numeral_with_comma(angle, "°")
}

// The text is a position's two angles in the style's order, with a comma between them.
pub spec fn is_formatted(text: [u8], position: Position, style: Style, max_places: Size?) -> Bool {
  any comma in 0..text.size - 1 {
    first = text[..comma]
    second = text[comma + 2..]
    is_swapped = style is :signed(:longitude_first)
    text[comma..comma + 2] == ", "
      and is_written(
        if is_swapped { second } else { first },
        position.latitude,
        :latitude,
        style,
        max_places,
        :point,
      )
      and is_written(
        if is_swapped { first } else { second },
        position.longitude,
        :longitude,
        style,
        max_places,
        :point,
      )
  }
}

// The text is, to the byte, the original angle after one conversion.
pub spec fn is_written(
  text: [u8],
  original: Angle,
  axis: Axis,
  style: Style,
  max_places: Size?,
  mark: DecimalMark,
) -> Bool {
  opaque
  any shown: Angle {
    is_conversion(shown, original, style, max_places) and text == spelling(shown, axis, style, mark)
  }
}

spec fn is_conversion(shown: Angle, original: Angle, style: Style, max_places: Size?) -> Bool {
  before = original.precision.fineness()
  after = shown.precision.fineness()
  Precision { unit, places } = shown.precision
  is_last_unit = match style {
    :decimal_degrees | :signed(_) => unit == :degrees
    :degrees_minutes => unit == :minutes
    :degrees_minutes_seconds => unit == :seconds
  }

  shown.is_nearest_to(original)
    // Only the style's last unit has places, and a limit on them never costs a whole field.
    and (is_last_unit
      or (places == 0
        and (unit == :degrees or (unit == :minutes and style is :degrees_minutes_seconds))))
    and (after >= before or (is_last_unit and max_places == places))
    and places <= (max_places else places)
    // It would be too coarse without its last place, or without its last field.
    and (places == 0 or after < 10 * before)
    and (unit == :degrees or after < 60 * before)
    // Rounding never takes an angle over a pole or the date line.
    and (shown.is_at_most(90) or not original.is_at_most(90))
    and (shown.is_at_most(180) or not original.is_at_most(180))
}

spec fn spelling(angle: Angle, axis: Axis, style: Style, mark: DecimalMark) -> [u8] {
  decimal_mark = if mark == :comma { "," } else { "." }
  if style is :signed(_) {
    number = numeral(angle, decimal_mark, "")
    return if angle.is_negative { "-" + number } else { number }
  }

  numeral(angle, decimal_mark, "°") + match axis {
    :latitude => if angle.is_negative { "S" } else { "N" }
    :longitude => if angle.is_negative { "W" } else { "E" }
  }
}

// The text has a minus sign exactly if the angle is negative, or else ends with the right letter.
spec fn shows_side(text: [u8], angle: Angle, axis: Axis, style: Style) -> Bool {
  if text.size == 0 { return false }
  if style is :signed(_) { return (text[0] == '-') == angle.is_negative }
  text[text.size - 1] == match axis {
    :latitude => if angle.is_negative { 'S' } else { 'N' }
    :longitude => if angle.is_negative { 'W' } else { 'E' }
  }
}
