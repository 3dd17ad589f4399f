// Places on the globe, and the rule for which of two angles is the latitude.

import ./angle { Angle }

pub table Axis | limit: u64 {
  latitude     | 90
  longitude    | 180
}

pub type Order = latitude_first | longitude_first

// South and west are negative.
pub type Position { pub readonly latitude: Angle, pub readonly longitude: Angle }

pub Position is Equal

// Returns none if either angle is out of range.
pub fn Position.of(latitude: Angle, longitude: Angle) -> Position? {
  if not latitude.is_within(Axis.latitude.limit) { return none }
  if not longitude.is_within(Axis.longitude.limit) { return none }
  Position { latitude, longitude }
}

// What settled the order: compass letters or labels, the numbers' sizes, or the caller.
pub type Basis = clues | range | convention

// What two angles mean, once their order has been considered.
pub type Decision =
  | settled(position: Position, order: Order, basis: Basis)
  | ambiguous(latitude_first: Position, longitude_first: Position)
  | out_of_range

// `stated` is the order that the text itself gives. It's never overruled: if it doesn't fit, a
// number or a label is wrong, and nothing says which.
pub fn decide(first: Angle, second: Angle, stated: Order?, convention: Order?) -> Decision {
  if stated is some(order) { return settle(first, second, order, :clues) }

  match (Position.of(first, second), Position.of(second, first)) {
    (none, none) => :out_of_range
    (some(position), none) => :settled(position, :latitude_first, :range)
    (none, some(position)) => :settled(position, :longitude_first, :range)
    (some(as_written), some(swapped)) => {
      order = convention else return :ambiguous(as_written, swapped)
      settle(first, second, order, :convention)
    }
  }
}

fn settle(first: Angle, second: Angle, order: Order, basis: Basis) -> Decision {
  position = match order {
    :latitude_first => Position.of(first, second)
    :longitude_first => Position.of(second, first)
  }

  :settled(position else return :out_of_range, order, basis)
}
