// Combining two arrays, cell by cell. Axes are matched by name, and positions by label. If only one
// array has an axis, the other's cells are repeated along it.
//
// The result has this array's axes and labels first, in their order, and then the other's.

part of array

// Combines two arrays, keeping only the labels that both have on each axis that they share.
pub fn Array.combine_shared<T, U: Owned + Copy, V: Owned + Copy, E>(
  self,
  other: Array<U>,
  combine: fn(T, U) -> V fails E,
) -> Array<V> fails Problem | E {
  claim if E is nothing and can_combine(@axes, other.axes, :shared) { succeeds }
  claim if succeeds {
    can_line_up(@axes, other.axes) and never_disagree(@axes, other.axes)
  }

  claim if succeeds { is_join(result.axes, @axes, other.axes, :shared) }
  claim if succeeds {
    every point: List<Coordinate> { result.has(point) == (@has(point) and other.has(point)) }
  }

  // Each cell comes from the two that have its labels.
  claim if succeeds {
    every point: List<Coordinate> {
      if result.has(point) {
        identical(result.at(point), combine(@at(point), other.at(point)))
      }
    }
  }

  axes = joined_axes(@axes, other.axes, :shared)
  left = Alignment(@axes, axes)
  right = Alignment(other.axes, axes)
  cells = List.filled_by(left.cell_count, cell => {
    combine(@cells[left.known_source_of(cell)], other.cells[right.known_source_of(cell)])
  })

  Array { axes, cells }
}

// Combines two arrays, keeping every label that either has. Where this array has no cell, combine
// is given fill, and where the other has none, other_fill. It may be given both at once.
pub fn Array.combine_all<T, U: Owned + Copy, V: Owned + Copy, E>(
  self,
  other: Array<U>,
  fill: T,
  other_fill: U,
  combine: fn(T, U) -> V fails E,
) -> Array<V> fails Problem | E {
  claim if E is nothing and can_combine(@axes, other.axes, :all) { succeeds }
  claim if succeeds {
    can_line_up(@axes, other.axes) and never_disagree(@axes, other.axes)
  }

  claim if succeeds { is_join(result.axes, @axes, other.axes, :all) }

  // Each cell comes from those that have its labels, and a fill never replaces one that exists.
  claim if succeeds {
    every point: List<Coordinate> {
      if result.has(point) {
        identical(result.at(point), combine(@at_or(point, fill), other.at_or(point, other_fill)))
      }
    }
  }

  axes = joined_axes(@axes, other.axes, :all)
  left = Alignment(@axes, axes)
  right = Alignment(other.axes, axes)
  cells = List.filled_by(left.cell_count, cell => {
    combine(
      if left.source_of(cell) is some(source) { @cells[source] } else { fill },
      if right.source_of(cell) is some(source) { other.cells[source] } else { other_fill },
    )
  })

  Array { axes, cells }
}

fn joined_axes(left: [Axis], right: [Axis], join: Join) -> List<Axis> fails Problem {
  spec are_arrays = names_differ(left) and names_differ(right)
  claim if are_arrays { succeeds == can_line_up(left, right) }
  claim if succeeds and are_arrays {
    never_disagree(left, right) and is_join(result, left, right, join)
  }

  claim if succeeds and are_arrays {
    names_differ(result) and has_names_of(result, left) and has_names_of(result, right)
  }

  claim if succeeds and are_arrays { total(result) == joined_total(left, right, join) }
  claim never panics except ["deep recursion", "deep values"]

  added = unshared(right, left)
  check_unrelated(unshared(left, right), right)
  check_unrelated(left, added)
  joined = left.map(axis => joined_axis(axis, right, join))

  prove if are_arrays { never_disagree(left, right) } by { lined_up_axes_agree(left, right) }
  prove if are_arrays { names_differ(joined + added) } by {
    // The added axes are just those whose names aren't on the left.
    joined_names_differ(joined, left, right)
  }

  proof total_is_product(joined, left.map(axis => joined_size(axis, right, join)))
  proof total_splits(joined + added, joined.size)
  joined + added
}

fn joined_axis(axis: Axis, others: [Axis], join: Join) -> Axis fails Problem {
  claim if names_differ(others) {
    succeeds == every other in others { other.name != axis.name or axis.folds_match(other) }
  }

  claim if succeeds and names_differ(others) { is_joined(result, axis, others, join) }
  claim if succeeds { result.size == joined_size(axis, others, join) }

  partner = others.first_where(other => other.name == axis.name) else return axis
  axis.joined(partner, join)
}

fn unshared(axes: [Axis], others: [Axis]) -> List<Axis> {
  claim identical(result, missing_from(axes, others))

  axes.filter(axis => not others.any(other => other.name == axis.name))
}

// Fails if a name is on both sides, even inside a fold. An axis that only one array has is checked
// against all of the other's, shared ones included, since repeating the cells along it would
// combine cells whose labels differ under that name.
fn check_unrelated(left: [Axis], right: [Axis]) fails Problem {
  claim succeeds == every mine in left {
    every theirs in right { are_unrelated(mine, theirs) }
  }

  left_names = left.flat_map(axis => axis.all_names())
  for name in right.flat_map(axis => axis.all_names()) {
    if left_names.has(name) { fail :folded_differently(name) }
  }
}

// Unless the caller's closure fails, these are the only reasons to refuse a combination.
spec fn can_combine(left: [Axis], right: [Axis], join: Join) -> Bool {
  can_line_up(left, right) and joined_total(left, right, join) <= 1 << 48
}

// How many cells a combination has.
spec fn joined_total(left: [Axis], right: [Axis], join: Join) -> Int {
  product(left.map(axis => joined_size(axis, right, join))) * total(missing_from(right, left))
}

spec fn joined_size(axis: Axis, others: [Axis], join: Join) -> Int {
  index = others.find_where(other => other.name == axis.name) else return axis.size
  axis.joined_size(others[index], join)
}

// Axes of one name have to be folded alike. Two others can only have a name in common if both
// arrays have both of them.
spec fn can_line_up(left: [Axis], right: [Axis]) -> Bool {
  every mine in left {
    every theirs in right {
      if mine.name == theirs.name {
        mine.folds_match(theirs)
      } else {
        are_unrelated(mine, theirs) or (has_axis(right, mine.name) and has_axis(left, theirs.name))
      }
    }
  }
}

spec fn are_unrelated(a: Axis, b: Axis) -> Bool {
  every name: Text { not (a.involves(name) and b.involves(name)) }
}

// This rules out the harm. If both arrays have regions, at any depth of folding, then no point
// picks a cell that's in the north from one, and a cell that isn't from the other.
spec fn never_disagree(left: [Axis], right: [Axis]) -> Bool {
  every point: List<Coordinate> {
    every coordinate: Coordinate {
      if involves(left, coordinate.axis) and involves(right, coordinate.axis) {
        says(left, point, coordinate) == says(right, point, coordinate)
      }
    }
  }
}

spec fn involves(axes: [Axis], name: Str) -> Bool {
  any axis in axes { axis.involves(name) }
}

spec fn says(axes: [Axis], point: [Coordinate], coordinate: Coordinate) -> Bool {
  any axis in axes {
    label_in(point, axis.name) is some(label) and axis.says(label, coordinate)
  }
}

// Whether the axes are those on the left, with the labels that the join keeps, and then those that
// are only on the right.
spec fn is_join(axes: [Axis], left: [Axis], right: [Axis], join: Join) -> Bool {
  axes.size >= left.size
    and (every index, axis in left { is_joined(axes[index], axis, right, join) })
    and identical(axes[left.size..], missing_from(right, left))
}

spec fn is_joined(joined: Axis, axis: Axis, others: [Axis], join: Join) -> Bool {
  joined.name == axis.name
    and joined.folds_match(axis)
    and (has_axis(others, axis.name) or identical(joined, axis))
    and every other in others {
      other.name != axis.name
        or (axis.folds_match(other)
          and joined.is_in_order_of(axis, other)
          and joined.has_parts_in_order_of(axis, other)
          and every label: Label {
            joined.has(label) == join.keeps(axis.has(label), other.has(label))
          })
    }
}

spec fn missing_from(axes: [Axis], others: [Axis]) -> [Axis] {
  axes.filter(axis => not has_axis(others, axis.name))
}
