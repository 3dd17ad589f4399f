// Checks what's printed against plain fractions, with its own writer and reader.

import mapcoords { Style, rewrite }

type Places = Int where 0 <= it <= 9
type FieldCount = Int where 1 <= it <= 3
type Sixtieth = Int where 0 <= it < 60
type Degrees = Int where 0 <= it < 90

data Sample {
  is_negative: Bool,
  degrees: Degrees,
  minutes: Sixtieth,
  seconds: Sixtieth,
  field_count: FieldCount,
  places: Places,
  fraction: u32,
  // Makes every decimal a 9, which is where carries happen.
  is_all_nines: Bool,
}

fn written(sample: Sample, positive: Str, negative: Str) -> Text {
  scale = Int(10).pow(sample.places)
  fraction = if sample.is_all_nines { scale - 1 } else { Int(sample.fraction) % scale }
  decimals = if sample.places == 0 { "" } else { ".{fraction.zero_pad(sample.places)}" }
  number = match sample.field_count {
    1 => "{sample.degrees}{decimals}°"
    2 => "{sample.degrees}°{sample.minutes}{decimals}'"
    else => "{sample.degrees}°{sample.minutes}'{sample.seconds}{decimals}\""
  }

  "{number}{if sample.is_negative { negative } else { positive }}"
}

// The angle is steps / per_degree.
data Fraction { is_negative: Bool, steps: i128, per_degree: i128, places: Int, fields: List<Int> }

fn fraction_of(text: Str) -> Fraction {
  numbers = text.replace("°", " ").split_in(ascii_set(" '\"NSEW-")).filter(part => part != "")
  var steps: i128 = 0, per_degree: i128 = 1, places = 0, fields = List<Int>()
  for index, number in numbers {
    (whole, decimals) = number.cut('.')
    fields.push(whole.to_int() else panic("digits"))
    steps = steps * 60 + i128(fields[index])
    if index > 0 { per_degree *= 60 }
    for digit in (decimals else "").bytes {
      steps = steps * 10 + i128(digit - '0')
      per_degree *= 10
      places += 1
    }
  }

  is_negative = text.starts_with("-") or text.ends_with("S") or text.ends_with("W")
  Fraction { is_negative, steps, per_degree, places, fields }
}

fn is_faithful(before: Fraction, after: Fraction, max_places: Places?) -> Bool {
  error = (after.steps * before.per_degree - before.steps * after.per_degree).abs()
  2 * error <= before.per_degree
    and after.is_negative == before.is_negative
    and after.fields[1..].all(field => field < 60)
    and (after.per_degree >= before.per_degree or after.places == max_places)
    and (after.places == 0 or after.per_degree < 10 * before.per_degree)
    and after.places <= (max_places else after.places)
}

test "what's printed is the nearest value, with the right sign and a fitting precision" (
  latitude: Sample,
  longitude: Sample,
  is_longitude_first: Bool,
  max_places: Places?,
) {
  north = written(latitude, "N", "S")
  east = written(longitude, "E", "W")
  text = if is_longitude_first { "{east} {north}" } else { "{north} {east}" }
  styles: List<Style> = [
    :decimal_degrees,
    :degrees_minutes,
    :degrees_minutes_seconds,
    :signed(:latitude_first),
  ]

  for style in styles {
    printed = rewrite(text, style, max_places: max_places.map(places => Size(places))).text
    [new_north, new_east] = printed.split_text(", ") else panic("{text} wasn't rewritten")
    expect is_faithful(fraction_of(north), fraction_of(new_north), max_places)
    expect is_faithful(fraction_of(east), fraction_of(new_east), max_places)
  }
}

test "a pair that's rewritten twice is the same as one that's rewritten once" (
  latitude: Sample,
  longitude: Sample,
  style: Style,
) {
  once = rewrite("At {written(longitude, "E", "W")} {written(latitude, "N", "S")}.", style).text
  expect rewrite(once, style, style.order()).text == once
}
