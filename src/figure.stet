// Reads one angle as it's written, such as -74.006 or 40° 42' 46", without its letter or label.

import big { Nat, power }
import ./angle { Angle, Precision, Unit }
import ./chars {
  char_at, char_before, is_dash, is_digit_at, is_word_char, skip_spaces, starts_decimals,
}
import ./marks { Mark, read_mark }

const digits = ascii_set("0123456789")

pub type Sign = absent | plus | minus

pub type Form =
  | whole            // 40
  | decimal          // 40.7
  | decimal_comma    // 40,7
  | unmarked_fields  // 40:42:46
  | marked           // 40.7° or 40°42'

// Only this module can make a field or a figure, so each one is proved to say what its text says.
pub type Field {
  pub readonly whole: Str,
  pub readonly fraction: Str,
  pub readonly end: Int,
  pub readonly has_decimal_comma: Bool = false,
  pub readonly source: ProofOnly<List<u8>>,
}
  claim is_digit_run(@source, @whole, @start())
  claim @fraction.size == 0
    or (is_digit_run(@source, @fraction, @end - @fraction.size)
      and @source.get(@end - @fraction.size - 1) is some('.' | ','))
  claim @fraction.size > 0 or (@whole.size > 0 and not @has_decimal_comma)

pub type Figure {
  pub readonly start: Int,
  pub readonly end: Int,
  pub readonly sign: Sign,
  pub readonly form: Form,
  // The degrees, and then any minutes and seconds.
  pub readonly fields: List<Field>,
  // The last field has no mark and follows a space, so it may be some other number.
  pub readonly ends_loosely: Bool = false,
  // The last field follows a space and its mark is out of place, as in 74°30' 5 min.
  pub readonly ends_oddly: Bool = false,
  // A seconds mark follows the degrees. Either it's mangled or the minutes were left out.
  pub readonly skips_minutes: Bool = false,
  // Decimals follow its last mark, as in 51°30'.5. They're in none of its fields.
  pub readonly has_late_decimals: Bool = false,
  // Only a comma parts its first digit from another, so it may be the rest of a longer number.
  pub readonly may_be_tail: Bool = false,
} where 1 <= fields.size <= 3
  claim (@sign == :minus) == @starts_with_minus()

// Returns none unless a number starts here and isn't part of something else, such as a date.
pub fn read_figure(text: Str, start: Int) -> Figure? {
  claim if result is some(figure) { figure.start == start and figure.fields[0].source == text }

  (sign, at) = read_sign(text, start)
  if sign == :absent and not is_digit_at(text, at) { return none }
  degrees = try read_field(text, at)
  form: Form = if degrees.fraction.is_empty() {
    :whole
  } else if degrees.has_decimal_comma {
    :decimal_comma
  } else {
    :decimal
  }

  may_be_tail = sign == :absent and text.get(start - 1) == ',' and is_digit_at(text, start - 2)
  var figure = Figure { start, end: degrees.end, sign, form, fields: [degrees], may_be_tail }
  if read_mark(text, degrees.end) is some(mark) and mark.unit == :degrees {
    figure.form = :marked
    figure.end = mark.end
    figure.read_marked_fields(text, has_spaced_marks: skip_spaces(text, degrees.end) > degrees.end)
  } else if has_typed_degree_sign(text, degrees.end) {
    figure.form = :marked
    figure.end += 1
    figure.read_marked_fields(text, has_spaced_marks: false)
  } else {
    figure.read_colon_fields(text)

    // In "12:30,40°42'", the 40 is the next figure's degrees.
    if figure.fields.size > 1
        and figure.last_field().has_decimal_comma
        and has_degree_sign(text, figure.end) {
      return none
    }
  }

  if figure.end > figure.last_field().end and starts_decimals(text, figure.end) {
    figure.has_late_decimals = true
    figure.end = text.bytes.skip(figure.end + 1, digits)
  }

  if runs_on(text, figure.end) { none } else { figure }
}

// Reads the 37 of "37,22.4194,10.5", which read_figure takes for the start of something longer.
pub fn read_first_of_three(text: Str, start: Int) -> Figure? {
  (_, at) = read_sign(text, start)
  if not is_digit_at(text, at) { return none }

  comma = text.bytes.skip(at, digits)
  var end = comma
  for _ in 0..2 {
    if text.get(end) != ',' { return none }
    end = (try read_figure(text, end + 1)).end
  }

  read_figure(text[..comma], start)
}

fn has_degree_sign(text: Str, at: Int) -> Bool {
  read_mark(text, at)?.unit == :degrees or has_typed_degree_sign(text, at)
}

// A keyboard's stand-ins for a degree sign mean too much else, so it takes marked minutes as well.
fn has_typed_degree_sign(text: Str, at: Int) -> Bool {
  if text.get(at) is not some('d' | 'o' | '*') { return false }
  start = skip_spaces(text, at + 1)
  minutes = read_field(text, start) else return false
  is_digit_at(text, start)
    and read_mark(text, minutes.end)?.unit == :minutes
    // "3d 20 min" is a duration.
    and text.get(skip_spaces(text, minutes.end)) is not some('m' | 'M')
}

fn read_sign(text: Str, at: Int) -> (Sign, Int) {
  claim (result.0 == :minus) == is_minus_at(text, at)

  match char_at(text, at) {
    some('+') => (:plus, at + 1)
    some(c) if is_dash(c) => (:minus, at + c.utf8_size())
    else => (:absent, at)
  }
}

fn read_field(text: Str, at: Int) -> Field? {
  claim if result is some(field) { field.source == text and field.start() == at }

  point = text.bytes.skip(at, digits)
  has_fraction =
    is_digit_at(text, point + 1) and (text[point] == '.' or (text[point] == ',' and point > at))

  if not has_fraction {
    return if point == at {
      none
    } else {
      Field { whole: text[at..point], fraction: "", end: point, source: proof_only(text.bytes) }
    }
  }

  end = text.bytes.skip(point + 1, digits)
  has_decimal_comma = text[point] == ','

  // This is 1,234,567 or a list of whole numbers.
  if has_decimal_comma and text.get(end) == ',' and is_digit_at(text, end + 1) { return none }
  Field {
    whole: text[at..point],
    fraction: text[point + 1..end],
    end,
    has_decimal_comma,
    source: proof_only(text.bytes),
  }
}

// A field's position gives its unit, since single and double quotes get mixed up.
fn Figure.read_marked_fields(edit self, text: Str, has_spaced_marks: Bool) {
  from text

  for _ in 0..2 {
    at = skip_spaces(text, @end)
    if not is_digit_at(text, at) { return }
    field = read_field(text, at) else return
    mark = read_mark(text, field.end, has_spaced_marks)
    if mark?.unit == :degrees { return }
    is_loose = mark is none and at > @end
    if is_loose and not @could_continue_with(field, text) { return }
    @skips_minutes = @fields.size == 1 and mark?.unit == :seconds
    @ends_loosely = is_loose
    @ends_oddly = at > @end and mark is some(last) and not @could_take(last, text)
    @end = mark?.end else field.end
    @fields.push(field)
  }
}

// Whether a mark is the next field's own, and is a word only if the one before it is.
fn Figure.could_take(self, mark: Mark, text: Str) -> Bool {
  Int(mark.unit) == @fields.size
    and (text[@end - 1].is_letter() or not text[mark.end - 1].is_letter())
}

fn Figure.could_continue_with(self, field: Field, text: Str) -> Bool {
  @places() == 0 and field.whole.size <= 2 and not runs_on(text, field.end)
}

fn Figure.read_colon_fields(edit self, text: Str) {
  from text

  for _ in 0..2 {
    if text.get(@end) != ':' or not is_digit_at(text, @end + 1) { return }
    field = read_field(text, @end + 1) else return
    @form = :unmarked_fields
    @end = field.end
    @fields.push(field)
  }
}

// Whether what ends here is the start of something longer, as in 1.2.3, 40-42, 1/2 or 12.5%.
fn runs_on(text: Str, end: Int) -> Bool {
  next = char_at(text, end) else return false
  if next is '0'..='9' | '_' | '%' { return true }
  after = end + next.utf8_size()
  if not is_digit_at(text, after) { return false }
  if next == '/' {
    return read_field(text, after)?.fraction == "" and is_digit_at(text, end - 1)
  }

  next is '.' | ':' or is_dash(next)
}

fn Figure.last_field(self) -> read Field { @fields[@fields.size - 1] }

pub fn Figure.last_mark(self, text: Str) -> Str {
  from text

  text[@last_field().end..@end]
}

// A spreadsheet doubles each quote in a cell.
pub fn Figure.has_doubled_mark(self, text: Str) -> Bool { @last_mark(text).ends_with(`""`) }

// Takes in the second quote of a seconds mark, where it's known that quotes are doubled.
pub fn Figure.read_doubled_mark(edit self, text: Str) {
  has_one_quote = @last_mark(text).ends_with(`"`) and not @has_doubled_mark(text)
  if has_one_quote and text.get(@end) == '"' { @end += 1 }
}

// The digits after a decimal comma at its end, as a whole number of their own.
pub fn Figure.tail(self) -> Figure? {
  last = @last_field()
  if not last.has_decimal_comma or @form == :marked { return none }
  Figure {
    start: last.end - last.fraction.size,
    end: last.end,
    sign: :absent,
    form: :whole,
    fields: [Field { whole: last.fraction, fraction: "", end: last.end, source: last.source }],
    may_be_tail: true,
  }
}

// One figure whose fields are these, as in "40 42 46".
pub fn Figure.joined(figures: [Figure]) -> Figure {
  Figure {
    start: figures[0].start,
    end: figures[figures.size - 1].end,
    sign: figures[0].sign,
    form: :unmarked_fields,
    fields: figures.map(figure => figure.fields[0]),
    ends_loosely: true,
    may_be_tail: figures[0].may_be_tail,
  }
}

pub fn Figure.places(self) -> Size { @last_field().fraction.size }

pub fn Figure.is_whole_degrees(self) -> Bool {
  @fields.size == 1 and @places() == 0 and not @has_late_decimals
}

pub fn Figure.precision(self) -> Precision {
  Precision { unit: Unit.all[@fields.size - 1], places: @places() }
}

// Returns the figure's exact value, or none if its fields don't make an angle.
pub fn Figure.angle(self, is_negative: Bool) -> Angle? {
  claim if result is some(angle) { angle.is_negative == is_negative and @has_size_of(angle) }

  if @skips_minutes or @has_late_decimals or not @has_valid_fields() { return none }
  var whole = Nat.zero()
  for index, field in @fields {
    invariant whole.value() == @whole_units(index)

    whole = whole.mul(Nat.from_u64(60)).add(value_of(field.whole))
  }

  precision = @precision()
  fraction = value_of(@last_field().fraction)
  Angle { is_negative, steps: whole.mul(precision.steps_per_unit()).add(fraction), precision }
}

fn Figure.has_valid_fields(self) -> Bool {
  // Four digits or more are degrees and minutes run together, as a receiver's 0042.767 is.
  if @fields[0].whole.size > 3 { return false }

  for index in 1..@fields.size {
    if not @fields[index - 1].fraction.is_empty() { return false }

    // Three digits are decimals with a mark for their point, as in 48°51'050.
    if @fields[index].whole.size > 2 { return false }
    whole = @fields[index].whole.to_int() else return false
    if whole > 60 or (whole == 60 and not @is_zero_after(index)) { return false }
  }

  true
}

fn Figure.is_zero_after(self, index: Int) -> Bool {
  is_zero(@fields[index].fraction)
    and @fields[index + 1..].all(field => is_zero(field.whole) and is_zero(field.fraction))
}

fn is_zero(number: Str) -> Bool { number.bytes.all(digit => digit == '0') }

fn value_of(number: Str) -> Nat {
  claim result.value() == value_of_digits(number, 10)

  if number.is_empty() { return Nat.zero() }
  Nat.parse_decimal(number, number.size) else panic("a field holds only digits")
}

// The angle is exactly what the digits say, and has just their precision.
pub spec fn Figure.has_size_of(self, angle: Angle) -> Bool {
  decimals = @fields[@fields.size - 1].fraction
  angle.precision.places == decimals.size
    and angle.precision.unit == match @fields.size {
      1 => Unit.degrees
      2 => Unit.minutes
      else => Unit.seconds
    }
    and angle.steps.value()
      == @whole_units(@fields.size) * power(10, decimals.size) + value_of_digits(decimals, 10)
    // There are no other decimals, which this sum would lose.
    and not @has_late_decimals
    and every index in 0..@fields.size - 1 { @fields[index].fraction.size == 0 }
}

// What the first few fields come to, in the unit of the last of them.
spec fn Figure.whole_units(self, count: Int) -> Int {
  values = @fields.map(field => value_of_digits(field.whole, 10))
  match min(count, @fields.size) {
    1 => values[0]
    2 => values[0] * 60 + values[1]
    3 => values[0] * 3600 + values[1] * 60 + values[2]
    else => 0
  }
}

// Whether the text that it was read from has a hyphen, a dash or a minus sign where it starts.
pub spec fn Figure.starts_with_minus(self) -> Bool { is_minus_at(@fields[0].source, @start) }

spec fn is_minus_at(text: [u8], at: Int) -> Bool {
  appears_at(text, "-", at)
    or appears_at(text, "\u{2010}", at)
    or appears_at(text, "\u{2011}", at)
    or appears_at(text, "\u{2012}", at)
    or appears_at(text, "\u{2013}", at)
    or appears_at(text, "\u{2014}", at)
    or appears_at(text, "\u{2212}", at)
}

spec fn Field.start(self) -> Int {
  @end - @whole.size - if @fraction.size == 0 { 0 } else { @fraction.size + 1 }
}

// These digits are in the text at this offset, and no more follow them.
spec fn is_digit_run(text: [u8], run: [u8], at: Int) -> Bool {
  0 <= at
    and at + run.size <= text.size
    and text[at..at + run.size] == run
    and (every c in run { '0' <= c <= '9' })
    and text.get(at + run.size) is not some('0'..='9')
}
