import labeled { Array, Axis }

pub fn sales() -> Array<Int> {
  region = Axis("region", ["north", "south"])
  month = Axis("month", ["jan", "feb", "mar"])
  Array([region, month], [1, 2, 3, 40, 50, 60])
}

// Five of these have more choices of labels than an Int can count.
pub fn long_axis(name: Str) -> Axis { Axis(name, List.filled_by(10_000, n => n)) }
