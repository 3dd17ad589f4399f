// Reads one angle as it's written, such as -74.006 or 40° 42' 46", without its letter or label.

import big { Nat }
import ./angle { Angle, Precision, Unit }
import ./chars { char_at, char_before, is_dash, is_digit_at, is_word_char, skip_spaces }
import ./marks { read_mark }

const digits = ascii_set("0123456789")

pub type Sign = absent | plus | minus

pub type Form =
  | whole            // 40
  | decimal          // 40.7
  | decimal_comma    // 40,7
  | unmarked_fields  // 40:42:46
  | marked           // 40.7° or 40°42'

pub data Field { whole: Str, fraction: Str, end: Int, has_decimal_comma: Bool = false }

pub data Figure {
  start: Int,
  end: Int,
  sign: Sign,
  form: Form,
  // The degrees, and then any minutes and seconds.
  fields: List<Field>,
  // The last field has no mark and follows a space, so it may be some other number.
  ends_loosely: Bool = false,
  // A seconds mark follows the degrees. Either it's mangled or the minutes were left out.
  skips_minutes: Bool = false,
  // Only a comma parts its first digit from another, so it may be the rest of a longer number.
  may_be_tail: Bool = false,
} where 1 <= fields.size <= 3

// Returns none unless a number starts here and isn't part of something else, such as a date.
pub fn read_figure(text: Str, start: Int) -> Figure? {
  (sign, at) = read_sign(text, start)
  if sign == :absent and not is_digit_at(text, at) { return none }
  degrees = try read_field(text, at)
  form: Form = if degrees.fraction.is_empty() {
    :whole
  } else if degrees.has_decimal_comma {
    :decimal_comma
  } else {
    :decimal
  }

  may_be_tail = sign == :absent and text.get(start - 1) == ',' and is_digit_at(text, start - 2)
  var figure = Figure { start, end: degrees.end, sign, form, fields: [degrees], may_be_tail }
  if read_mark(text, degrees.end, false) is some(mark) and mark.unit == :degrees {
    figure.form = :marked
    figure.end = mark.end
    figure.read_marked_fields(text, skip_spaces(text, degrees.end) > degrees.end)
  } else if has_typed_degree_sign(text, degrees.end) {
    figure.form = :marked
    figure.end += 1
    figure.read_marked_fields(text, false)
  } else {
    figure.read_colon_fields(text)

    // In "12:30,40°42'", the 40 is the next figure's degrees.
    if figure.fields.size > 1
        and figure.last_field().has_decimal_comma
        and has_degree_sign(text, figure.end) {
      return none
    }
  }

  if runs_on(text, figure.end) { none } else { figure }
}

fn has_degree_sign(text: Str, at: Int) -> Bool {
  read_mark(text, at, false)?.unit == :degrees or has_typed_degree_sign(text, at)
}

// A keyboard's stand-ins for a degree sign mean too much else, so it takes marked minutes as well.
fn has_typed_degree_sign(text: Str, at: Int) -> Bool {
  if text.get(at) is not some('d' | 'o' | '*') { return false }
  start = skip_spaces(text, at + 1)
  minutes = read_field(text, start) else return false
  is_digit_at(text, start)
    and read_mark(text, minutes.end, false)?.unit == :minutes
    // "3d 20 min" is a duration.
    and text.get(skip_spaces(text, minutes.end)) is not some('m' | 'M')
}

fn read_sign(text: Str, at: Int) -> (Sign, Int) {
  match char_at(text, at) {
    some('+') => (:plus, at + 1)
    some(c) if is_dash(c) => (:minus, at + c.utf8_size())
    else => (:absent, at)
  }
}

fn read_field(text: Str, at: Int) -> Field? {
  point = text.bytes.skip(at, digits)
  has_fraction =
    is_digit_at(text, point + 1) and (text[point] == '.' or (text[point] == ',' and point > at))

  if not has_fraction {
    return if point == at {
      none
    } else {
      Field { whole: text[at..point], fraction: "", end: point }
    }
  }

  end = text.bytes.skip(point + 1, digits)
  has_decimal_comma = text[point] == ','

  // This is 1,234,567 or a list of whole numbers.
  if has_decimal_comma and text.get(end) == ',' and is_digit_at(text, end + 1) { return none }
  Field { whole: text[at..point], fraction: text[point + 1..end], end, has_decimal_comma }
}

// A field's position gives its unit, since single and double quotes get mixed up.
fn Figure.read_marked_fields(edit self, text: Str, has_spaced_marks: Bool) {
  from text

  for _ in 0..2 {
    at = skip_spaces(text, @end)
    if not is_digit_at(text, at) { return }
    field = read_field(text, at) else return
    mark = read_mark(text, field.end, has_spaced_marks)
    if mark?.unit == :degrees { return }
    is_loose = mark is none and at > @end
    if is_loose and not @could_continue_with(field, text) { return }
    @skips_minutes = @fields.size == 1 and mark?.unit == :seconds
    @ends_loosely = is_loose
    @end = mark?.end else field.end
    @fields.push(field)
  }
}

fn Figure.could_continue_with(self, field: Field, text: Str) -> Bool {
  @places() == 0 and field.whole.size <= 2 and not runs_on(text, field.end)
}

fn Figure.read_colon_fields(edit self, text: Str) {
  from text

  for _ in 0..2 {
    if text.get(@end) != ':' or not is_digit_at(text, @end + 1) { return }
    field = read_field(text, @end + 1) else return
    @form = :unmarked_fields
    @end = field.end
    @fields.push(field)
  }
}

// Whether what ends here is the start of something longer, as in 1.2.3, 40-42, 1/2 or 12.5%.
fn runs_on(text: Str, end: Int) -> Bool {
  next = char_at(text, end) else return false
  if next is '0'..='9' | '_' | '%' { return true }
  after = end + next.utf8_size()
  if not is_digit_at(text, after) { return false }
  if next == '/' {
    return read_field(text, after)?.fraction == "" and is_digit_at(text, end - 1)
  }

  next is '.' | ':' or is_dash(next)
}

fn Figure.last_field(self) -> read Field { @fields[@fields.size - 1] }

// The digits after a decimal comma at its end, as a whole number of their own.
pub fn Figure.tail(self) -> Figure? {
  last = @last_field()
  if not last.has_decimal_comma or @form == :marked { return none }
  Figure {
    start: last.end - last.fraction.size,
    end: last.end,
    sign: :absent,
    form: :whole,
    fields: [Field { whole: last.fraction, fraction: "", end: last.end }],
    may_be_tail: true,
  }
}

pub fn Figure.places(self) -> Size { @last_field().fraction.size }

pub fn Figure.precision(self) -> Precision {
  Precision { unit: Unit.all[@fields.size - 1], places: @places() }
}

// Returns the figure's exact value, or none if its fields don't make an angle.
pub fn Figure.angle(self, is_negative: Bool) -> Angle? {
  if @skips_minutes or not @has_valid_fields() { return none }
  var whole = Nat.zero()
  for field in @fields {
    whole = whole.mul(Nat.from_u64(60)).add(value_of(field.whole))
  }

  precision = @precision()
  fraction = value_of(@last_field().fraction)
  Angle { is_negative, steps: whole.mul(precision.steps_per_unit()).add(fraction), precision }
}

fn Figure.has_valid_fields(self) -> Bool {
  // Four digits or more are degrees and minutes run together, as a receiver's 0042.767 is.
  if @fields[0].whole.size > 3 { return false }

  for index in 1..@fields.size {
    if not @fields[index - 1].fraction.is_empty() { return false }
    whole = @fields[index].whole.to_int() else return false
    if whole > 60 or (whole == 60 and not @is_zero_after(index)) { return false }
  }

  true
}

fn Figure.is_zero_after(self, index: Int) -> Bool {
  is_zero(@fields[index].fraction)
    and @fields[index + 1..].all(field => is_zero(field.whole) and is_zero(field.fraction))
}

fn is_zero(number: Str) -> Bool { number.bytes.all(digit => digit == '0') }

fn value_of(number: Str) -> Nat {
  if number.is_empty() { return Nat.zero() }
  Nat.parse_decimal(number, number.size) else panic("a field holds only digits")
}
