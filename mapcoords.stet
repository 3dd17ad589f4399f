// Finds latitudes and longitudes in text, and rewrites them in one style.

pub module

import ./src/angle
import ./src/position
import ./src/style

pub type Angle = angle.Angle
pub type Precision = angle.Precision
pub type Unit = angle.Unit
pub type Position = position.Position
pub type Order = position.Order
pub type Basis = position.Basis
pub type Style = style.Style
