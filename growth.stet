// Checking the rows that an array grows by, and adding their labels to its axes.

part of row

// Returns the axes with the rows' new labels at their ends, or refuses the first bad row.
internal fn grown_axes<T: Owned + Copy>(axes: [Axis], rows: [Row<T>]) -> List<Axis> fails Problem {
  spec first_bad = rows.find_where(row => not can_gain(axes, row.point))
  claim succeeds == (first_bad is none and grown_total(axes, rows) <= max_count)
  claim if first_bad is some(first) { fails :bad_row(number, _) and number == first }
  claim if succeeds { is_grown(result, axes, rows) and total(result) <= max_count }
  claim never panics except ["deep recursion", "deep values"]

  for number, row in rows {
    invariant every at in 0..number { can_gain(axes, rows[at].point) }

    check_new_point(axes, row.point) catch why { fail :bad_row(number, why) }
  }

  gains = axes.map(axis => labels_gained(rows, axis))

  // Too many cells are refused first, since growing a fold lists its pairs, which may fill memory.
  sizes = List.filled_by(axes.size, index => axes[index].size + gains[index].size)
  prove sizes == axes.map(axis => axis.size + new_labels(rows, axis).size)
  _ = count_choices(sizes)
  grown = List.filled_by(axes.size, index => axes[index].grown_by(gains[index]))
  proof total_is_product(grown, sizes)
  grown
}

fn labels_gained<T: Owned + Copy>(rows: [Row<T>], axis: Axis) -> List<Label> fails Problem {
  claim succeeds == every row in rows { label_in(row.point, axis.name) is not none }
  claim if succeeds { result == new_labels(rows, axis) }

  labels_used(rows, axis.name).filter(label => axis.find(label) is none)
}

fn check_new_point(axes: [Axis], point: [Coordinate]) fails Problem {
  claim succeeds == can_gain(axes, point)

  check_each_axis_once(axes, point.map(coordinate => coordinate.axis[..]))
  for axis in axes {
    label = label_on(point, axis.name)
    if not axis.can_hold(label) { fail :pair_needed(axis.name, label) }
  }
}

// The claims are written in terms of these definitions.

// The rows' labels that the axis lacks, in order of first appearance.
internal spec fn new_labels<T: Owned + Copy>(rows: [Row<T>], axis: Axis) -> [Label] {
  claim labels_differ(result)
  claim every label: Label {
    result.has(label)
      == (not axis.has(label) and any row in rows { label_in(row.point, axis.name) == label })
  }

  first_appearances(rows, axis.name).filter(label => not axis.has(label))
}

// Whether the point names each axis once, with a pair wherever there's a fold.
internal spec fn can_gain(axes: [Axis], point: [Coordinate]) -> Bool {
  names_each_once(axes, point.map(coordinate => coordinate.axis[..])) and every axis in axes {
    label_in(point, axis.name) is some(label) and axis.fits(label)
  }
}

internal spec fn grown_total<T: Owned + Copy>(axes: [Axis], rows: [Row<T>]) -> Int {
  product(axes.map(axis => axis.size + new_labels(rows, axis).size))
}

// Whether each axis has gained just the rows' new labels.
internal spec fn is_grown<T: Owned + Copy>(grown: [Axis], axes: [Axis], rows: [Row<T>]) -> Bool {
  grown.size == axes.size
    and every index, axis in axes { grown[index].extends(axis, new_labels(rows, axis)) }
}
