// Places on the globe, and the rule for which of two angles is the latitude.

import ./angle { Angle }

pub table Axis | limit: u64 {
  latitude     | 90
  longitude    | 180
}

pub type Order = latitude_first | longitude_first

// South and west are negative.
pub type Position { pub readonly latitude: Angle, pub readonly longitude: Angle }
  claim fits(@latitude, @longitude)

pub Position is Equal

// Returns none if either angle is out of range.
pub fn Position.of(latitude: Angle, longitude: Angle) -> Position? {
  claim (result is not none) == fits(latitude, longitude)
  claim if result is some(position) { position.is_made_of(latitude, longitude, :latitude_first) }

  if not latitude.is_within(Axis.latitude.limit) { return none }
  if not longitude.is_within(Axis.longitude.limit) { return none }
  Position { latitude, longitude }
}

// What settled the order: compass letters or labels, the numbers' sizes, or the caller.
pub type Basis = clues | range | convention

// What two angles mean, once their order has been considered.
pub type Decision =
  | settled(position: Position, order: Order, basis: Basis)
  | ambiguous(latitude_first: Position, longitude_first: Position)
  | out_of_range

// `stated` is the order that the text itself gives. It's never overruled: if it doesn't fit, a
// number or a label is wrong, and nothing says which.
pub fn decide(first: Angle, second: Angle, stated: Order?, convention: Order?) -> Decision {
  spec either_fits = fits(first, second) and fits(second, first)

  claim (result is :ambiguous(_, _)) == (either_fits and stated is none and convention is none)
  claim (result is :out_of_range) == match stated {
    some(:latitude_first) => not fits(first, second)
    some(:longitude_first) => not fits(second, first)
    none => not fits(first, second) and not fits(second, first)
  }

  claim if result is :ambiguous(one, other) {
    one.is_made_of(first, second, :latitude_first)
      and other.is_made_of(first, second, :longitude_first)
  }

  // No guess: if the other order would have worked too, somebody asked for this one.
  claim if result is :settled(position, order, _) {
    position.is_made_of(first, second, order)
      and if either_fits { (stated else convention) == order }
  }

  claim if result is :settled(_, order, _) and stated is not none { stated == order }

  if stated is some(order) { return settle(first, second, order, :clues) }

  match (Position.of(first, second), Position.of(second, first)) {
    (none, none) => :out_of_range
    (some(position), none) => :settled(position, :latitude_first, :range)
    (none, some(position)) => :settled(position, :longitude_first, :range)
    (some(as_written), some(swapped)) => {
      order = convention else return :ambiguous(as_written, swapped)
      settle(first, second, order, :convention)
    }
  }
}

fn settle(first: Angle, second: Angle, order: Order, basis: Basis) -> Decision {
  position = match order {
    :latitude_first => Position.of(first, second)
    :longitude_first => Position.of(second, first)
  }

  :settled(position else return :out_of_range, order, basis)
}

spec fn fits(latitude: Angle, longitude: Angle) -> Bool {
  latitude.is_at_most(90) and longitude.is_at_most(180)
}

spec fn Position.is_made_of(self, first: Angle, second: Angle, order: Order) -> Bool {
  match order {
    :latitude_first => @latitude == first and @longitude == second
    :longitude_first => @latitude == second and @longitude == first
  }
}
