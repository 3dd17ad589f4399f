// A figure with whatever clues belong to it, which may be half of a pair.

import ./clue { Clue }
import ./figure { Figure }
import ./position { Axis }

pub data Half {
  figure: Figure,
  compass: Clue? = none,
  label: Clue? = none,
  // A clue beside it may or may not be its own.
  is_unclear: Bool = false,
}

// The part that a rewrite replaces is the figure and its compass letter, but not its label.
pub fn Half.start(self) -> Int { min(@figure.start, @compass?.start else @figure.start) }

pub fn Half.end(self) -> Int { max(@figure.end, @compass?.end else @figure.end) }

pub fn Half.axis(self) -> Axis? { @compass?.axis else @label?.axis }

pub fn Half.has_clue(self) -> Bool { @axis() is not none or @is_unclear }
