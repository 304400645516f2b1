part of array

// Arrays that have the same axes, and agree at every point, are the same.
proof fn same_cells<T: Owned + Copy>(a: Array<T>, b: Array<T>) {
  claim if identical(a.axes, b.axes) and a.is_part_of(b) { identical(a, b) }

  if identical(a.axes, b.axes) and a.is_part_of(b) {
    prove every cell in 0..a.cells.size { identical(a.cells[cell], b.cells[cell]) } by {
      prove a.has(point_of(a.axes, cell))
    }
  }
}

proof fn lined_up_axes_agree(left: [Axis], right: [Axis]) {
  require can_line_up(left, right)
  claim never_disagree(left, right)

  prove every mine in left {
    every theirs in right {
      every label: Label {
        every coordinate: Coordinate {
          if mine.name == theirs.name {
            mine.says(label, coordinate) == theirs.says(label, coordinate)
          }
        }
      }
    }
  } by {
    matching_folds_say_the_same(mine, theirs, label, coordinate)
  }
}

// Giving a folded axis every pair of its parts loses no point.
proof fn every_pair_covers<T: Owned + Copy>(
  array: Array<T>,
  whole: Array<T>,
  index: Int,
  fold: Fold,
) {
  require 0 <= index < array.axes.size, whole.axes.size == array.axes.size
  require identical(whole.axes, array.axes.with_item_at(index, whole.axes[index]))
  require whole.axes[index].name == array.axes[index].name
  require identical(array.axes[index].fold(), some(fold)),
    identical(whole.axes[index].whole_fold(), some(fold))
  claim every point: List<Coordinate> {
    if array.has(point) { whole.has(point) }
  }

  claim every point: List<Coordinate> {
    every paired: List<Coordinate> {
      if array.unfolds_to(array.axes[index].name, paired, point) {
        whole.unfolds_to(array.axes[index].name, paired, point)
      }
    }
  }

  prove every label: Label {
    if array.axes[index].has(label) { whole.axes[index].has(label) }
  }
}

proof fn joined_names_differ(joined: [Axis], left: [Axis], right: [Axis]) {
  require names_differ(left), names_differ(right), joined.size == left.size
  require every index, axis in left { joined[index].name == axis.name }
  claim names_differ(joined + missing_from(right, left))

  prove names_differ(missing_from(right, left))
}
