// How a list of axes lays out cells: in one flat list, with the last axis changing fastest.

import ./axis { Axis, max_count }
import ./label { Coordinate }
import ./problem { Problem }

internal fn find_axis(axes: [Axis], name: Str) -> Size fails Problem {
  axes.find_where(axis => axis.name == name) else fail :no_such_axis(name)
}

internal fn replaced(axes: [Axis], index: Size, take axis: Axis) -> List<Axis> {
  var changed = copy axes
  changed[index] = axis
  changed
}

// Returns how many cells an array with these axes has, or fails if there can be no such array.
internal fn count_cells(axes: [Axis]) -> Size fails Problem {
  for index, axis in axes {
    if axes[..index].any(earlier => earlier.name == axis.name) { fail :duplicate_axis(axis.name) }
  }

  // An empty axis leaves no cells, however large the others are.
  if axes.any(axis => axis.size == 0) { return 0 }

  var count = 1
  for axis in axes {
    if count > max_count / axis.size { fail :too_large }
    count *= axis.size
  }

  count
}

// Fails unless the names are those of the axes, once each, in any order.
internal fn check_names(axes: [Axis], names: [Str]) fails Problem {
  for index, name in names {
    _ = find_axis(axes, name)
    if names[..index].has(name) { fail :duplicate_axis(name) }
  }

  for axis in axes {
    if not names.has(axis.name) { fail :axis_left_out(axis.name) }
  }
}

// Returns where the cell with these labels is in the flat list.
internal fn locate(axes: [Axis], point: [Coordinate]) -> Size fails Problem {
  check_names(axes, point.map(coordinate => coordinate.axis[..]))

  // Every label is looked up first, since the sizes before an empty axis could overflow.
  positions = axes.map(axis => {
    coordinate = point.first_where(given => given.axis == axis.name) else panic("it was checked")
    axis.locate(coordinate.label)
  })

  var offset = 0
  for index, axis in axes { offset = offset * axis.size + positions[index] }
  offset
}
