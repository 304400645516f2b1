// Combining two arrays, cell by cell. Axes are matched by name, and positions by label. If only one
// array has an axis, the other's cells are repeated along it.
//
// The result has this array's axes and labels first, in their order, and then the other's.

part of array

// Combines two arrays, keeping only the labels that both have on each axis that they share.
pub fn Array.combine_shared<T, U: Owned + Copy, V: Owned + Copy, E>(
  self,
  other: Array<U>,
  combine: fn(T, U) -> V fails E,
) -> Array<V> fails Problem | E {
  axes = joined_axes(@axes, other.axes, :shared)
  left = Alignment(@axes, axes)
  right = Alignment(other.axes, axes)
  cells = List.filled_by(left.cell_count, cell => {
    combine(@cells[left.known_source_of(cell)], other.cells[right.known_source_of(cell)])
  })

  Array { axes, cells }
}

// Combines two arrays, keeping every label that either has. Where this array has no cell, combine
// is given fill, and where the other has none, other_fill. It may be given both at once.
pub fn Array.combine_all<T, U: Owned + Copy, V: Owned + Copy, E>(
  self,
  other: Array<U>,
  fill: T,
  other_fill: U,
  combine: fn(T, U) -> V fails E,
) -> Array<V> fails Problem | E {
  axes = joined_axes(@axes, other.axes, :all)
  left = Alignment(@axes, axes)
  right = Alignment(other.axes, axes)
  cells = List.filled_by(left.cell_count, cell => {
    combine(
      if left.source_of(cell) is some(source) { @cells[source] } else { fill },
      if right.source_of(cell) is some(source) { other.cells[source] } else { other_fill },
    )
  })

  Array { axes, cells }
}

fn joined_axes(left: [Axis], right: [Axis], join: Join) -> List<Axis> fails Problem {
  joined = left.map(axis => {
    partner = right.first_where(other => other.name == axis.name) else return axis
    axis.joined(partner, join)
  })

  // If one array has an axis inside a fold and the other doesn't, repeating the cells along it
  // would combine those of different labels.
  added = unshared(right, left)
  left_names = unshared(left, right).flat_map(axis => axis.all_names())
  for name in added.flat_map(axis => axis.all_names()) {
    if left_names.has(name) { fail :folded_differently(name) }
  }

  joined + added
}

fn unshared(axes: [Axis], others: [Axis]) -> List<Axis> {
  axes.filter(axis => not others.any(other => other.name == axis.name))
}
