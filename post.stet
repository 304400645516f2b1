// Posting rows to an array, each of which changes its own cell.

part of array

// Applies the rows in order. update makes a new cell from the old one and a row's value. Fails if a
// row has a label that the array lacks.
pub fn Array.post<T, V: Owned + Copy, E>(
  self,
  rows: [Row<V>],
  update: fn(T, V) -> T fails E,
) -> Array<T> fails Problem | E {
  offsets = locate_rows(@axes, rows)
  @updated(offsets, rows, update)
}

// The same, but a label that the array lacks goes at the end of its axis, and each new cell starts
// as fill. A folded axis gains only the pairs that the rows name, and refuses other labels.
pub fn Array.post_filled<T, V: Owned + Copy, E>(
  self,
  rows: [Row<V>],
  fill: T,
  update: fn(T, V) -> T fails E,
) -> Array<T> fails Problem | E {
  axes = grown_axes(@axes, rows)
  offsets = locate_rows(axes, rows)
  @gather_filled(axes, fill).updated(offsets, rows, update)
}

// Applies each row to the cell at its offset.
fn Array.updated<T, V: Owned + Copy, E>(
  take self,
  offsets: [Size],
  rows: [Row<V>],
  update: fn(T, V) -> T fails E,
) -> Array<T> fails E {
  for number, offset in offsets { @cells[offset] = update(@cells[offset], rows[number].value) }
  self
}
