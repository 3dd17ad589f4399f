// Says, for claims, which digits stand for an angle, and proves that they read back as that angle.

import big { power }
import ./angle { Angle }

// The text of an angle without its side, such as 40°42'46.1".
pub spec fn numeral(angle: Angle, decimal_mark: [u8], degree_mark: [u8]) -> [u8] {
  Digits { degrees, minutes, seconds, decimals } = digits_of(angle)
  tail = if angle.precision.places == 0 { decimals } else { decimal_mark + decimals }
  match angle.precision.unit {
    :degrees => degrees + tail + degree_mark
    :minutes => degrees + degree_mark + minutes + tail + "'"
    :seconds => degrees + degree_mark + minutes + "'" + seconds + tail + "\""
  }
}

// A field that the angle doesn't have is empty.
pub spec data Digits { degrees: List<u8>, minutes: List<u8>, seconds: List<u8>, decimals: List<u8> }

pub spec fn digits_of(angle: Angle) -> Digits {
  places = angle.precision.places
  scale = power(10, places)
  units = angle.steps.value() / scale
  decimals = if places == 0 { [] } else { zero_padded(angle.steps.value() % scale, places) }
  match angle.precision.unit {
    :degrees => Digits { degrees: decimal(units), minutes: [], seconds: [], decimals }
    :minutes => Digits {
      degrees: decimal(units / 60),
      minutes: zero_padded(units % 60, 2),
      seconds: [],
      decimals,
    }
    :seconds => Digits {
      degrees: decimal(units / 3600),
      minutes: zero_padded(units / 60 % 60, 2),
      seconds: zero_padded(units % 60, 2),
      decimals,
    }
  }
}

// Somebody who reads the digits gets the angle exactly, and never sees sixty.
pub proof fn digits_read_back(angle: Angle) {
  spec digits = digits_of(angle)
  spec degrees = value_of_digits(digits.degrees, 10)
  spec minutes = value_of_digits(digits.minutes, 10)
  spec seconds = value_of_digits(digits.seconds, 10)

  claim every c in digits.degrees + digits.minutes + digits.seconds + digits.decimals {
    '0' <= c <= '9'
  }

  claim minutes < 60 and seconds < 60
  claim digits.decimals.size == angle.precision.places
  claim angle.steps.value()
    == value_of_digits(digits.decimals, 10)
      + power(10, digits.decimals.size) * match angle.precision.unit {
        :degrees => degrees
        :minutes => degrees * 60 + minutes
        :seconds => degrees * 3600 + minutes * 60 + seconds
      }

  scale = power(10, angle.precision.places)
  units = angle.steps.value() / scale
  padded_reads_back(units % 60, 2)
  padded_reads_back(units / 60 % 60, 2)
  if angle.precision.places > 0 {
    padded_reads_back(angle.steps.value() % scale, angle.precision.places)
  }
}

pub spec fn with_commas(text: [u8]) -> [u8] {
  text.map(byte => if byte == '.' { ',' } else { byte })
}

pub proof fn numeral_with_comma(angle: Angle, degree_mark: [u8]) {
  require not degree_mark.has('.')
  claim numeral(angle, ",", degree_mark) == with_commas(numeral(angle, ".", degree_mark))

  prove with_commas(degree_mark) == degree_mark
}

proof fn padded_reads_back(number: Int, width: Int) {
  require width >= 1, 0 <= number < power(10, width)
  decreases width
  claim zero_padded(number, width).size == width
  claim value_of_digits(zero_padded(number, width), 10) == number

  if width > 1 { padded_reads_back(number / 10, width - 1) }
}

pub proof fn digits_are_single_bytes(digits: [u8]) {
  require every c in digits { '0' <= c <= '9' }
  decreases digits.size
  claim digits.char_count() == digits.size

  if digits.size > 0 { digits_are_single_bytes(digits[..digits.size - 1]) }
}
