// Short ways to make values in tests.

import big { Nat }
import ./angle { Angle, Precision, Unit }

// An angle of so many steps, where `angle(-405, :degrees, 1)` is -40.5°.
pub fn angle(steps: Int, unit: Unit = :degrees, places: Size = 0) -> Angle {
  Angle {
    is_negative: steps < 0,
    steps: Nat.from_u64(u64(steps.abs())),
    precision: Precision { unit, places },
  }
}
