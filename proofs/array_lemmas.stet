part of array

// Arrays that have the same axes, and agree at every point, are the same.
proof fn same_cells<T: Owned + Copy>(a: Array<T>, b: Array<T>) {
  claim if identical(a.axes, b.axes) and a.is_part_of(b) { identical(a, b) }

  if identical(a.axes, b.axes) and a.is_part_of(b) {
    prove every cell in 0..a.cells.size { identical(a.cells[cell], b.cells[cell]) } by {
      prove a.has(point_of(a.axes, cell))
    }
  }
}
