// Rows, which are how data comes into an array and goes out again.

import ./label { Coordinate }

// A value, and the cell that it's for. The point names each axis once, in any order.
pub data Row<T: Owned + Copy> { point: List<Coordinate>, value: T }

pub fn Row.new(take point: List<Coordinate>, take value: T) -> Row<T> { Row { point, value } }
