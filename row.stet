// Rows, which are how data comes into an array and goes out again.

import ./axis { Axis }
import ./label { Coordinate, Label }
import ./problem { Problem }
import ./shape { check_names, check_names_differ, count_choices, label_on, locate }

// A value, and the cell that it's for. The point names each axis once, in any order.
pub data Row<T: Owned + Copy> { point: List<Coordinate>, value: T }

pub fn Row.new(take point: List<Coordinate>, take value: T) -> Row<T> { Row { point, value } }

// An axis to build on. A name makes a plain axis of the rows' labels, in order of first appearance.
// A whole axis is kept exactly, and a row can only have one of its labels.
pub type AxisPlan = named(Text) | whole(Axis)

// Whether a cell may have several rows.
internal type Repeats = refused | allowed

// Returns the axes that the plans make from these rows, or refuses the first bad row.
internal fn planned_axes<T: Owned + Copy>(
  plans: [AxisPlan],
  rows: [Row<T>],
  repeats: Repeats,
) -> List<Axis> fails Problem {
  bare_axes = plans.map(plan => plan.axis_for(rows[..0]))
  check_names_differ(bare_axes)

  // Cells are told apart by their labels, since there may be too many for an offset to count.
  var first_rows = Map<List<Label>, Size>()
  for number, row in rows {
    check_point(plans, bare_axes, row.point) catch why { fail :bad_row(number, why) }
    if repeats is :refused {
      labels = bare_axes.map(axis => copy label_on(row.point, axis.name))
      if first_rows.put(labels, number) is some(earlier) {
        fail :bad_row(number, :repeats_row(earlier))
      }
    }
  }

  plans.map(plan => plan.axis_for(rows))
}

fn check_point(plans: [AxisPlan], bare_axes: [Axis], point: [Coordinate]) fails Problem {
  check_names(bare_axes, point.map(coordinate => coordinate.axis[..]))
  for plan in plans {
    if plan is :whole(axis) { _ = axis.locate(label_on(point, axis.name)) }
  }
}

fn AxisPlan.axis_for<T: Owned + Copy>(self, rows: [Row<T>]) -> Axis fails Problem {
  match self {
    :whole(axis) => axis
    :named(name) => Axis(name, labels_used(rows, name))
  }
}

// Returns the axes with the rows' new labels at their ends, or refuses the first bad row.
internal fn grown_axes<T: Owned + Copy>(axes: [Axis], rows: [Row<T>]) -> List<Axis> fails Problem {
  for number, row in rows {
    check_new_point(axes, row.point) catch why { fail :bad_row(number, why) }
  }

  gains = axes.map(axis => labels_used(rows, axis.name).filter(label => axis.find(label) is none))

  // Too many cells are refused first, since growing a fold lists its pairs, which may fill memory.
  _ = count_choices(List.filled_by(axes.size, index => axes[index].size + gains[index].size))
  List.filled_by(axes.size, index => axes[index].extended(gains[index]))
}

fn check_new_point(axes: [Axis], point: [Coordinate]) fails Problem {
  check_names(axes, point.map(coordinate => coordinate.axis[..]))
  for axis in axes {
    label = label_on(point, axis.name)
    if not axis.can_hold(label) { fail :pair_needed(axis.name, label) }
  }
}

// Returns the rows' labels on an axis that they all name, in order of first appearance.
internal fn labels_used<T: Owned + Copy>(rows: [Row<T>], name: Str) -> List<Label> fails Problem {
  var labels = Set<Label>()
  for row in rows { labels.add(label_on(row.point, name)) }
  labels.keys()
}

// Returns where each row's cell is in the flat list, or refuses the first row that has none.
internal fn locate_rows<T: Owned + Copy>(axes: [Axis], rows: [Row<T>]) -> List<Size> fails Problem {
  var offsets = List<Size>()
  for number, row in rows {
    offsets.push(locate(axes, row.point) catch why { fail :bad_row(number, why) })
  }

  offsets
}
