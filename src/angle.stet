// Exact angles that remember how precisely they were written.

import big { Nat, exponents_add, power }

pub table Unit | per_degree: u64 {
  degrees      | 1
  minutes      | 60
  seconds      | 3600
}

// The place of an angle's last digit. 40°42.767' is written to three places of minutes.
pub data Precision { unit: Unit, places: Size }

// A whole number of steps, each worth one in the last digit, so no angle is ever approximated. The
// sign is apart from the count, so that it survives when the degrees, or all of the digits, are 0.
pub data Angle { is_negative: Bool, steps: Nat, precision: Precision }

pub fn Precision.steps_per_unit(self) -> Nat {
  claim result.value() == power(10, @places)

  Nat.from_u64(10).pow(@places)
}

fn Precision.steps_per_degree(self) -> Nat {
  claim result.value() == @fineness()

  @steps_per_unit().mul(Nat.from_u64(@unit.per_degree))
}

// Returns the shortest precision that's at least as fine as this one, and whose unit is no smaller
// than `smallest`. Only that unit gets decimal places.
pub fn Precision.equivalent(self, smallest: Unit) -> Precision {
  claim result.fineness() >= @fineness()

  // It would be too coarse without its last place, or without its last field.
  claim if result.places > 0 { result.fineness() < 10 * @fineness() }
  claim if result.unit != :degrees { result.fineness() < 60 * @fineness() }

  claim result.unit == smallest
    or (result.places == 0 and result.unit.per_degree < smallest.per_degree)

  if @places == 0 and @unit.per_degree <= smallest.per_degree { return self }

  // A tenth of a degree is a whole number of minutes, so seconds would only add false precision.
  if @unit == :degrees and @places == 1 and smallest == :seconds {
    return Precision { unit: :minutes, places: 0 }
  }

  Precision { unit: smallest, places: max(@places + extra_places(@unit, smallest), 0) }
}

pub fn Precision.with_at_most(self, places: Size) -> Precision {
  claim result.fineness() <= @fineness()

  if @places <= places { return self }
  proof exponents_add(10, places, @places - places)
  Precision { unit: @unit, places }
}

// The base 10 logarithm of the ratio of two units, rounded up.
table extra_places(from: Unit, to: Unit) -> Int {
  :degrees | :degrees => 0
  :degrees | :minutes => -1
  :degrees | :seconds => -3
  :minutes | :degrees => 2
  :minutes | :minutes => 0
  :minutes | :seconds => -1
  :seconds | :degrees => 4
  :seconds | :minutes => 2
  :seconds | :seconds => 0
}

// Returns the nearest angle at another precision. A tie goes away from zero, so that the two
// hemispheres round alike.
pub fn Angle.rounded(self, precision: Precision) -> Angle {
  claim result.precision == precision and result.is_nearest_to(self)

  divisor = @precision.steps_per_degree()
  division = @steps.mul(precision.steps_per_degree()).div_rem(divisor)
    else panic("a degree has at least one step")

  rounds_up = division.remainder.add(division.remainder).compare(divisor) >= 0
  steps = if rounds_up { division.quotient.add(Nat.from_u64(1)) } else { division.quotient }
  Angle { is_negative: @is_negative, steps, precision }
}

// Whether the angle is no more than this many degrees from zero, on either side.
pub fn Angle.is_within(self, degrees: u64) -> Bool {
  claim result == @is_at_most(degrees)

  @steps.compare(@precision.steps_per_degree().mul(Nat.from_u64(degrees))) <= 0
}

// Returns the float that's nearest to the angle in degrees, or none if it's too large for a float.
pub fn Angle.to_degrees(self) -> F64? {
  size = try @steps.to_integer().divide_to_float(@precision.steps_per_degree().to_integer())
  if @is_negative { -size } else { size }
}

// How many steps make a degree. It's written apart from the Unit table, so that it checks the
// table.
pub spec fn Precision.fineness(self) -> Int {
  claim result >= 1

  power(10, @places) * match @unit {
    :degrees => 1
    :minutes => 60
    :seconds => 3600
  }
}

pub spec fn Angle.is_at_most(self, degrees: Int) -> Bool {
  @steps.value() <= degrees * @precision.fineness()
}

// It has the other's sign, and is within half of one of its own steps of it. If two are that near,
// it's the one further from zero.
pub spec fn Angle.is_nearest_to(self, other: Angle) -> Bool {
  scale = other.precision.fineness()
  error = @steps.value() * scale - other.steps.value() * @precision.fineness()
  @is_negative == other.is_negative and -scale < 2 * error <= scale
}
