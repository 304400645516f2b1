part of array

// Arrays that have the same axes, and agree at every point, are the same.
proof fn same_cells<T: Owned + Copy>(a: Array<T>, b: Array<T>) {
  claim if identical(a.axes, b.axes) and a.is_part_of(b) { identical(a, b) }

  if identical(a.axes, b.axes) and a.is_part_of(b) {
    prove every cell in 0..a.cells.size { identical(a.cells[cell], b.cells[cell]) } by {
      prove a.has(point_of(a.axes, cell))
    }
  }
}

proof fn lined_up_axes_agree(left: [Axis], right: [Axis]) {
  require can_line_up(left, right)
  claim never_disagree(left, right)

  prove every mine in left {
    every theirs in right {
      every label: Label {
        every coordinate: Coordinate {
          if mine.name == theirs.name {
            mine.says(label, coordinate) == theirs.says(label, coordinate)
          }
        }
      }
    }
  } by {
    matching_folds_say_the_same(mine, theirs, label, coordinate)
  }
}
