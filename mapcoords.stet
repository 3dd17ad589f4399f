// Finds latitudes and longitudes in text, and rewrites them in one style.

pub module

import ./src/angle

pub type Angle = angle.Angle
pub type Precision = angle.Precision
pub type Unit = angle.Unit
