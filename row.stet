// Rows, which are how data comes into an array and goes out again.

part proofs/row_lemmas

import ./axis { Axis, max_count }
import ./label { Coordinate, Label }
import ./listing { labels_differ }
import ./problem { Problem }
import ./shape {
  check_names, check_names_differ, count_choices, label_in, label_on, locate, names_a_cell,
  names_each_once, offset_of, product, total, total_is_product, agree, covers, has_names_of,
  is_within, names_differ, same_offset,
}

// A value, and the cell that it's for. The point names each axis once, in any order.
pub data Row<T: Owned + Copy> { point: List<Coordinate>, value: T }

pub fn Row.new(take point: List<Coordinate>, take value: T) -> Row<T> { Row { point, value } }

// An axis to build on. A name makes a plain axis of the rows' labels, in order of first appearance.
// A whole axis is kept exactly, and a row can only have one of its labels.
pub type AxisPlan = named(Text) | whole(Axis)

// Whether a cell may have several rows.
internal type Repeats = refused | allowed

// Returns the axes that the plans make from these rows, or refuses the first bad row.
internal fn planned_axes<T: Owned + Copy>(
  plans: [AxisPlan],
  rows: [Row<T>],
  repeats: Repeats,
) -> List<Axis> fails Problem {
  bare_axes = plans.map(plan => plan.axis_for(rows[..0]))
  check_names_differ(bare_axes)

  // Cells are told apart by their labels, since there may be too many for an offset to count.
  var first_rows = Map<List<Label>, Size>()
  for number, row in rows {
    check_point(plans, bare_axes, row.point) catch why { fail :bad_row(number, why) }
    if repeats is :refused {
      labels = bare_axes.map(axis => copy label_on(row.point, axis.name))
      if first_rows.put(labels, number) is some(earlier) {
        fail :bad_row(number, :repeats_row(earlier))
      }
    }
  }

  plans.map(plan => plan.axis_for(rows))
}

fn check_point(plans: [AxisPlan], bare_axes: [Axis], point: [Coordinate]) fails Problem {
  check_names(bare_axes, point.map(coordinate => coordinate.axis[..]))
  for plan in plans {
    if plan is :whole(axis) { _ = axis.locate(label_on(point, axis.name)) }
  }
}

fn AxisPlan.axis_for<T: Owned + Copy>(self, rows: [Row<T>]) -> Axis fails Problem {
  match self {
    :whole(axis) => axis
    :named(name) => Axis(name, labels_used(rows, name))
  }
}

// Returns the axes with the rows' new labels at their ends, or refuses the first bad row.
internal fn grown_axes<T: Owned + Copy>(axes: [Axis], rows: [Row<T>]) -> List<Axis> fails Problem {
  spec first_bad = rows.find_where(row => not can_gain(axes, row.point))
  claim succeeds == (first_bad is none and grown_total(axes, rows) <= max_count)
  claim if first_bad is some(first) { fails :bad_row(number, _) and number == first }
  claim if succeeds { is_grown(result, axes, rows) and total(result) <= max_count }
  claim never panics except ["deep recursion", "deep values"]

  for number, row in rows {
    invariant every at in 0..number { can_gain(axes, rows[at].point) }

    check_new_point(axes, row.point) catch why { fail :bad_row(number, why) }
  }

  gains = axes.map(axis => labels_gained(rows, axis))

  // Too many cells are refused first, since growing a fold lists its pairs, which may fill memory.
  sizes = List.filled_by(axes.size, index => axes[index].size + gains[index].size)
  prove sizes == axes.map(axis => axis.size + new_labels(rows, axis).size)
  _ = count_choices(sizes)
  grown = List.filled_by(axes.size, index => axes[index].extended(gains[index]))
  proof total_is_product(grown, sizes)
  grown
}

fn labels_gained<T: Owned + Copy>(rows: [Row<T>], axis: Axis) -> List<Label> fails Problem {
  claim succeeds == every row in rows { label_in(row.point, axis.name) is not none }
  claim if succeeds { result == new_labels(rows, axis) }

  labels_used(rows, axis.name).filter(label => axis.find(label) is none)
}

fn check_new_point(axes: [Axis], point: [Coordinate]) fails Problem {
  claim succeeds == can_gain(axes, point)

  check_names(axes, point.map(coordinate => coordinate.axis[..]))
  for axis in axes {
    label = label_on(point, axis.name)
    if not axis.can_hold(label) { fail :pair_needed(axis.name, label) }
  }
}

// Returns the rows' labels on an axis that they all name, in order of first appearance.
internal fn labels_used<T: Owned + Copy>(rows: [Row<T>], name: Str) -> List<Label> fails Problem {
  claim succeeds == every row in rows { label_in(row.point, name) is not none }
  claim if succeeds { result == first_appearances(rows, name) }

  var labels = Set<Label>()
  for number, row in rows {
    invariant labels.keys() == first_appearances(rows[..number], name)

    labels.add(label_on(row.point, name))
  }

  labels.keys()
}

// Returns where each row's cell is in the flat list, or refuses the first row that has none.
internal fn locate_rows<T: Owned + Copy>(axes: [Axis], rows: [Row<T>]) -> List<Size> fails Problem {
  proved require total(axes) <= max_count
  claim succeeds == every row in rows { names_a_cell(axes, row.point) }
  claim if rows.find_where(row => not names_a_cell(axes, row.point)) is some(first) {
    fails :bad_row(number, _) and number == first
  }

  claim if succeeds {
    result.size == rows.size
      and every number, row in rows { result[number] == offset_of(axes, row.point) }
  }

  var offsets = List<Size>()
  for number, row in rows {
    invariant offsets.size == number
    invariant every at in 0..number {
      names_a_cell(axes, rows[at].point) and offsets[at] == offset_of(axes, rows[at].point)
    }

    offsets.push(locate(axes, row.point) catch why { fail :bad_row(number, why) })
  }

  offsets
}

// The claims are written in terms of these definitions.

// The values of the rows that have the point's labels, in the rows' order.
internal spec fn values_at<T: Owned + Copy>(
  axes: [Axis],
  rows: [Row<T>],
  point: [Coordinate],
) -> [T] {
  claim (result.size > 0) == any row in rows { agree(axes, row.point, point) }

  rows.filter(row => agree(axes, row.point, point)).map(row => row.value)
}

// The rows' labels on one axis, each where it first appears.
internal spec fn first_appearances<T: Owned + Copy>(rows: [Row<T>], name: Str) -> [Label] {
  claim labels_differ(result)
  claim every label: Label {
    result.has(label) == any row in rows { label_in(row.point, name) == label }
  }

  last = rows.last() else return []
  earlier = first_appearances(rows[..rows.size - 1], name)
  if label_in(last.point, name) is some(label) and not earlier.has(label) {
    earlier + [label]
  } else {
    earlier
  }
}

// Those of them that the axis lacks.
internal spec fn new_labels<T: Owned + Copy>(rows: [Row<T>], axis: Axis) -> [Label] {
  claim labels_differ(result)
  claim every label: Label {
    result.has(label)
      == (not axis.has(label) and any row in rows { label_in(row.point, axis.name) == label })
  }

  first_appearances(rows, axis.name).filter(label => not axis.has(label))
}

// Whether the point names each axis once, with a pair wherever there's a fold.
internal spec fn can_gain(axes: [Axis], point: [Coordinate]) -> Bool {
  names_each_once(axes, point.map(coordinate => coordinate.axis[..])) and every axis in axes {
    label_in(point, axis.name) is some(label) and axis.fits(label)
  }
}

internal spec fn grown_total<T: Owned + Copy>(axes: [Axis], rows: [Row<T>]) -> Int {
  product(axes.map(axis => axis.size + new_labels(rows, axis).size))
}

// Whether each axis has gained just the rows' new labels.
internal spec fn is_grown<T: Owned + Copy>(grown: [Axis], axes: [Axis], rows: [Row<T>]) -> Bool {
  grown.size == axes.size
    and every index, axis in axes { grown[index].extends(axis, new_labels(rows, axis)) }
}
