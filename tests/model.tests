// Checks what's printed against plain fractions, with its own writer and reader.

import mapcoords { Order, Style, rewrite }

type Places = Int where 0 <= it <= 9
type FieldCount = Int where 1 <= it <= 3
type Sixtieth = Int where 0 <= it < 60
type Degrees = Int where 0 <= it <= 180

// What comes after the degrees. Drawn digits would seldom carry, tie or be exactly on a limit.
type Ending = drawn | nines | nines_throughout | five | zeros_throughout

data Sample {
  is_negative: Bool,
  degrees: Degrees,
  minutes: Sixtieth,
  seconds: Sixtieth,
  field_count: FieldCount,
  places: Places,
  fraction: u32,
  ending: Ending,
}

const styles: List<Style> = [
  :decimal_degrees,
  :degrees_minutes,
  :degrees_minutes_seconds,
  :signed(:latitude_first),
  :signed(:longitude_first),
]

fn Sample.number(self) -> Text {
  scale = Int(10).pow(@places)
  (minutes, seconds, fraction) = match @ending {
    :drawn => (Int(@minutes), Int(@seconds), Int(@fraction) % scale)
    :nines => (Int(@minutes), Int(@seconds), scale - 1)
    :nines_throughout => (59, 59, scale - 1)
    :five => (Int(@minutes), Int(@seconds), (Int(@fraction) * 10 + 5) % scale)
    :zeros_throughout => (0, 0, 0)
  }

  decimals = if @places == 0 { "" } else { ".{fraction.zero_pad(@places)}" }
  match @field_count {
    1 => "{@degrees}{decimals}°"
    2 => "{@degrees}°{minutes}{decimals}'"
    else => "{@degrees}°{minutes}'{seconds}{decimals}\""
  }
}

// The same sample, with its degrees brought under a limit.
fn Sample.under(self, limit: Int) -> Sample { Sample { ..self, degrees: @degrees % limit } }

fn written(sample: Sample, positive: Str, negative: Str) -> Text {
  "{sample.number()}{if sample.is_negative { negative } else { positive }}"
}

// The angle is steps / per_degree.
data Fraction { is_negative: Bool, steps: i128, per_degree: i128, places: Int, fields: List<Int> }

fn fraction_of(text: Str) -> Fraction {
  numbers = text.replace("°", " ").split_in(ascii_set(" '\"NSEW-")).filter(part => part != "")
  var steps: i128 = 0, per_degree: i128 = 1, places = 0, fields = List<Int>()
  for index, number in numbers {
    (whole, decimals) = number.cut('.')
    fields.push(whole.to_int() else panic("digits"))
    steps = steps * 60 + i128(fields[index])
    if index > 0 { per_degree *= 60 }
    for digit in (decimals else "").bytes {
      steps = steps * 10 + i128(digit - '0')
      per_degree *= 10
      places += 1
    }
  }

  is_negative = text.starts_with("-") or text.ends_with("S") or text.ends_with("W")
  Fraction { is_negative, steps, per_degree, places, fields }
}

fn is_faithful(before: Fraction, after: Fraction, max_places: Places?) -> Bool {
  error = (after.steps * before.per_degree - before.steps * after.per_degree).abs()
  2 * error <= before.per_degree
    and after.is_negative == before.is_negative
    and after.fields[1..].all(field => field < 60)
    and (after.per_degree >= before.per_degree or after.places == max_places)
    and (after.places == 0 or after.per_degree < 10 * before.per_degree)
    and after.places <= (max_places else after.places)
}

test "what's printed is the nearest value, with the right sign and a fitting precision" (
  latitude: Sample,
  longitude: Sample,
  is_longitude_first: Bool,
  max_places: Places?,
) {
  north = written(latitude.under(90), "N", "S")
  east = written(longitude.under(180), "E", "W")
  text = if is_longitude_first { "{east} {north}" } else { "{north} {east}" }
  for style in styles {
    printed = rewrite(text, style, max_places: max_places.map(places => Size(places))).text
    [first, second] = printed.split_text(", ") else panic("{text} wasn't rewritten")
    (new_north, new_east) = if style is :signed(:longitude_first) {
      (second, first)
    } else {
      (first, second)
    }

    expect is_faithful(fraction_of(north), fraction_of(new_north), max_places)
    expect is_faithful(fraction_of(east), fraction_of(new_east), max_places)
  }
}

test "a pair that's rewritten twice is the same as one that's rewritten once" (
  latitude: Sample,
  longitude: Sample,
  style: Style,
) {
  text = "At {written(longitude.under(180), "E", "W")} {written(latitude.under(90), "N", "S")}."
  once = rewrite(text, style).text
  expect once != text and rewrite(once, style, style.order()).text == once
}

// The rest of the file works out the whole of what a pair should become, however it's written.

table Axis  | label: Str | positive: Str | negative: Str {
  latitude  | "lat"      | "North"       | "South"
  longitude | "lon"      | "East"        | "West"
}

// @ is the number, # is its compass letter, and % is its compass word.
table Notation    | positive: Str | negative: Str | is_lettered: Bool {
  letter_after    | "@#"          | "@#"          | true
  letter_before   | "# @"         | "# @"         | true
  word            | "@ %"         | "@ %"         | true
  sign_and_letter | "+@#"         | "-@#"         | true
  hyphen          | "@"           | "-@"          | false
  plus_and_minus  | "+@"          | "\u{2212}@"   | false
}

type Hint = absent | states_order | vetoes_order

// A and B are the two halves, and < and > are their labels.
table Layout    | text: Str                 | hint: Hint {
  bare          | "at A, B."                | :absent
  labels        | "<: A; >: B"              | :states_order
  labels_after  | "A < and B >"             | :states_order
  labeled_lines | "< A\n> B"                | :states_order
  heading       | "</>: A, B"               | :states_order
  heading_after | "A, B (<, >)"             | :states_order
  heading_above | "<,>\npier\tA\tB"         | :vetoes_order
  column_names  | "gps_<;gps_>\npier; A; B" | :vetoes_order
}

fn axes_in(order: Order) -> (Axis, Axis) {
  if order == :latitude_first { (:latitude, :longitude) } else { (:longitude, :latitude) }
}

fn Layout.around(self, first: Str, second: Str, order: Order) -> Text {
  (one, other) = axes_in(order)
  @text.replace("<", one.label).replace(">", other.label).replace("A", first).replace("B", second)
}

fn Notation.of(self, sample: Sample, axis: Axis) -> Text {
  (form, word) = if sample.is_negative {
    (@negative, axis.negative)
  } else {
    (@positive, axis.positive)
  }

  form.replace("@", sample.number()).replace("#", word[..1]).replace("%", word)
}

// Adds fields and then places until it's as fine as the original, and rounds half away from zero.
fn printed(sample: Sample, axis: Axis, style: Style, max_places: Places?) -> Text {
  original = fraction_of(sample.number())
  most_fields = match style {
    :decimal_degrees | :signed(_) => 1
    :degrees_minutes => 2
    :degrees_minutes_seconds => 3
  }

  var fields = 1, places = 0, per_degree: i128 = 1
  while per_degree < original.per_degree and fields < most_fields {
    fields += 1
    per_degree *= 60
  }

  while per_degree < original.per_degree and places != max_places {
    places += 1
    per_degree *= 10
  }

  var steps = (2 * original.steps * per_degree + original.per_degree) / (2 * original.per_degree)
  var decimals = ""
  for _ in 0..places {
    decimals = "{steps % 10}{decimals}"
    steps /= 10
  }

  if places > 0 { decimals = ".{decimals}" }
  whole = Int(steps)
  if style is :signed(_) {
    return "{if sample.is_negative { "-" } else { "" }}{whole}{decimals}"
  }

  number = match fields {
    1 => "{whole}{decimals}°"
    2 => "{whole / 60}°{(whole % 60).zero_pad(2)}{decimals}'"
    else => "{whole / 3600}°{(whole / 60 % 60).zero_pad(2)}'{(whole % 60).zero_pad(2)}{decimals}\""
  }

  "{number}{(if sample.is_negative { axis.negative } else { axis.positive })[..1]}"
}

fn Sample.is_within(self, degrees: i128) -> Bool {
  value = fraction_of(@number())
  value.steps <= degrees * value.per_degree
}

// `order` is the one that the pair's letters, labels or heading name, if it has any.
data Pair { first: Sample, second: Sample, order: Order, notation: Notation, layout: Layout }

fn Pair.text(self) -> Text {
  (one, other) = axes_in(@order)
  @layout.around(@notation.of(@first, one), @notation.of(@second, other), @order)
}

fn Pair.fits(self, order: Order) -> Bool {
  (latitude, longitude) = if order == :latitude_first {
    (@first, @second)
  } else {
    (@second, @first)
  }

  latitude.is_within(90) and longitude.is_within(180)
}

type Fate = read(Order) | ambiguous | refused | passed_over

fn Pair.fate(self, convention: Order?) -> Fate {
  halves = [@first, @second]
  has_bare_whole =
    not @notation.is_lettered and halves.any(half => half.field_count == 1 and half.places == 0)

  if has_bare_whole and (@layout.hint != :states_order or @layout == :heading_after) {
    return :passed_over
  }

  if @notation.is_lettered or @layout.hint == :states_order {
    return if @fits(@order) { :read(@order) } else { :refused }
  }

  order = match Order.all.filter(order => @fits(order)) {
    [] => return if halves.all(half => half.field_count == 1) { :passed_over } else { :refused }
    [only] => only
    else => convention else return :ambiguous
  }

  if @layout.hint == :vetoes_order and order != @order { :refused } else { :read(order) }
}

fn Pair.rewritten(self, order: Order, style: Style, max_places: Places?) -> Text {
  (one, other) = axes_in(order)
  first = printed(@first, one, style, max_places)
  second = printed(@second, other, style, max_places)
  usual_order: Order = if style is :signed(chosen) { chosen } else { :latitude_first }
  if @layout == :bare and order != usual_order { return @layout.around(second, first, @order) }
  @layout.around(first, second, @order)
}

fn agrees_with_model(pair: Pair, style: Style, convention: Order?, max_places: Places?) {
  text = pair.text()
  limit = max_places.map(places => Size(places))
  result = rewrite(text, style, convention, limit, min_plain_places: 0)
  fate = pair.fate(convention)
  expect result.text
    == if fate is :read(order) { pair.rewritten(order, style, max_places) } else { text }

  expect (text, result.ambiguous.size, result.refused.size)
    == (text, Int(fate is :ambiguous), Int(fate is :refused))
}

test "a pair becomes just what the model says, in every notation and layout" (
  first: Sample,
  second: Sample,
  order: Order,
  style: Style,
  convention: Order?,
  max_places: Places?,
) {
  for notation in Notation.all {
    for layout in Layout.all {
      pair = Pair { first, second, order, notation, layout }
      agrees_with_model(pair, style, convention, max_places)
    }
  }
}

test "so does one at or near a limit, in every style" (
  sample: Sample,
  other: Sample,
  order: Order,
  notation: Notation,
  layout: Layout,
  max_places: Places?,
) {
  for degrees in [0, 89, 90, 179, 180] {
    near = Sample { ..sample, degrees }
    for style in styles {
      pair = Pair { first: near, second: other.under(90), order, notation, layout }
      agrees_with_model(pair, style, order, max_places)
    }
  }
}
