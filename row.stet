// Rows, which are how data comes into an array and goes out again.

part proofs/row_lemmas

import ./axis { Axis, lists_its_labels, max_count }
import ./label { Coordinate, Label }
import ./listing { labels_differ }
import ./problem { Problem }
import ./shape {
  check_names, check_names_differ, count_choices, label_in, label_on, locate, names_a_cell,
  names_each_once, offset_of, product, total, total_is_product, agree, covers, has_names_of,
  is_point_at, can_be_array, is_within, names_differ, same_offset, point_of,
}

// A value, and the cell that it's for. The point names each axis once, in any order.
pub data Row<T: Owned + Copy> { point: List<Coordinate>, value: T }

pub fn Row.new(take point: List<Coordinate>, take value: T) -> Row<T> { Row { point, value } }

// An axis to build on. A name makes a plain axis of the rows' labels, in order of first appearance.
// A whole axis is kept exactly, and a row can only have one of its labels.
pub type AxisPlan = named(Text) | whole(Axis)

// Whether a cell may have several rows.
internal type Repeats = refused | allowed

// Returns the axes that the plans make from these rows, or refuses the first bad row.
internal fn planned_axes<T: Owned + Copy>(
  plans: [AxisPlan],
  rows: [Row<T>],
  repeats: Repeats,
) -> List<Axis> fails Problem {
  claim succeeds == (have_own_names(plans) and first_bad_row(plans, rows, repeats) is none)
  claim if have_own_names(plans) and first_bad_row(plans, rows, repeats) is some(first) {
    fails :bad_row(number, _) and number == first
  }

  claim if succeeds { are_planned(result, plans, rows) }
  claim never panics except ["deep recursion", "deep values"]

  bare_axes = plans.map(plan => plan.axis_for(rows[..0]))
  prove have_names_of(bare_axes, plans)
  check_names_differ(bare_axes)

  // Cells are told apart by their labels, since there may be too many for an offset to count.
  var first_rows = Map<List<Label>, Size>()
  for number, row in rows {
    invariant every at in 0..number { is_good_row(plans, rows, at, repeats) }
    invariant if repeats is :refused {
      every labels: List<Label> {
        first_rows.has(labels)
          == any at in 0..number { labels_for(plans, rows[at].point) == labels }
      }
    }

    check_point(plans, bare_axes, row.point) catch why { fail :bad_row(number, why) }
    if repeats is :refused {
      labels = bare_axes.map(axis => copy label_on(row.point, axis.name))
      prove labels == labels_for(plans, row.point)
      prove every at in 0..number {
        (labels_for(plans, rows[at].point) == labels) == are_alike(plans, rows[at].point, row.point)
      } by {
        same_labels(plans, rows[at].point, row.point)
      }

      if first_rows.put(labels, number) is some(earlier) {
        fail :bad_row(number, :repeats_row(earlier))
      }
    }
  }

  plans.map(plan => plan.axis_for(rows))
}

fn check_point(plans: [AxisPlan], bare_axes: [Axis], point: [Coordinate]) fails Problem {
  claim if have_names_of(bare_axes, plans) { succeeds == suits(plans, point) }

  check_names(bare_axes, point.map(coordinate => coordinate.axis[..]))
  for plan in plans {
    if plan is :whole(axis) { _ = axis.locate(label_on(point, axis.name)) }
  }
}

fn AxisPlan.axis_for<T: Owned + Copy>(self, rows: [Row<T>]) -> Axis fails Problem {
  claim if (every row in rows { label_in(row.point, @axis_name()) is not none }) { succeeds }
  claim if succeeds { @makes(result, rows) }

  match self {
    :whole(axis) => axis
    :named(name) => Axis(name, labels_used(rows, name))
  }
}

// Returns the axes with the rows' new labels at their ends, or refuses the first bad row.
internal fn grown_axes<T: Owned + Copy>(axes: [Axis], rows: [Row<T>]) -> List<Axis> fails Problem {
  spec first_bad = rows.find_where(row => not can_gain(axes, row.point))
  claim succeeds == (first_bad is none and grown_total(axes, rows) <= max_count)
  claim if first_bad is some(first) { fails :bad_row(number, _) and number == first }
  claim if succeeds { is_grown(result, axes, rows) and total(result) <= max_count }
  claim never panics except ["deep recursion", "deep values"]

  for number, row in rows {
    invariant every at in 0..number { can_gain(axes, rows[at].point) }

    check_new_point(axes, row.point) catch why { fail :bad_row(number, why) }
  }

  gains = axes.map(axis => labels_gained(rows, axis))

  // Too many cells are refused first, since growing a fold lists its pairs, which may fill memory.
  sizes = List.filled_by(axes.size, index => axes[index].size + gains[index].size)
  prove sizes == axes.map(axis => axis.size + new_labels(rows, axis).size)
  _ = count_choices(sizes)
  grown = List.filled_by(axes.size, index => axes[index].extended(gains[index]))
  proof total_is_product(grown, sizes)
  grown
}

fn labels_gained<T: Owned + Copy>(rows: [Row<T>], axis: Axis) -> List<Label> fails Problem {
  claim succeeds == every row in rows { label_in(row.point, axis.name) is not none }
  claim if succeeds { result == new_labels(rows, axis) }

  labels_used(rows, axis.name).filter(label => axis.find(label) is none)
}

fn check_new_point(axes: [Axis], point: [Coordinate]) fails Problem {
  claim succeeds == can_gain(axes, point)

  check_names(axes, point.map(coordinate => coordinate.axis[..]))
  for axis in axes {
    label = label_on(point, axis.name)
    if not axis.can_hold(label) { fail :pair_needed(axis.name, label) }
  }
}

// Returns the rows' labels on an axis that they all name, in order of first appearance.
internal fn labels_used<T: Owned + Copy>(rows: [Row<T>], name: Str) -> List<Label> fails Problem {
  claim succeeds == every row in rows { label_in(row.point, name) is not none }
  claim if succeeds { result == first_appearances(rows, name) }

  var labels = Set<Label>()
  for number, row in rows {
    invariant labels.keys() == first_appearances(rows[..number], name)

    labels.add(label_on(row.point, name))
  }

  labels.keys()
}

// Returns where each row's cell is in the flat list, or refuses the first row that has none.
internal fn locate_rows<T: Owned + Copy>(axes: [Axis], rows: [Row<T>]) -> List<Size> fails Problem {
  proved require total(axes) <= max_count
  claim succeeds == every row in rows { names_a_cell(axes, row.point) }
  claim if rows.find_where(row => not names_a_cell(axes, row.point)) is some(first) {
    fails :bad_row(number, _) and number == first
  }

  claim if succeeds {
    result.size == rows.size
      and every number, row in rows { result[number] == offset_of(axes, row.point) }
  }

  var offsets = List<Size>()
  for number, row in rows {
    invariant offsets.size == number
    invariant every at in 0..number {
      names_a_cell(axes, rows[at].point) and offsets[at] == offset_of(axes, rows[at].point)
    }

    offsets.push(locate(axes, row.point) catch why { fail :bad_row(number, why) })
  }

  offsets
}

// The claims are written in terms of these definitions.

// The values of the rows that have the point's labels, in the rows' order.
internal spec fn values_at<T: Owned + Copy>(
  axes: [Axis],
  rows: [Row<T>],
  point: [Coordinate],
) -> [T] {
  claim (result.size > 0) == any row in rows { agree(axes, row.point, point) }

  rows.filter(row => agree(axes, row.point, point)).map(row => row.value)
}

// The rows' labels on one axis, each where it first appears.
internal spec fn first_appearances<T: Owned + Copy>(rows: [Row<T>], name: Str) -> [Label] {
  claim labels_differ(result)
  claim every label: Label {
    result.has(label) == any row in rows { label_in(row.point, name) == label }
  }

  last = rows.last() else return []
  earlier = first_appearances(rows[..rows.size - 1], name)
  if label_in(last.point, name) is some(label) and not earlier.has(label) {
    earlier + [label]
  } else {
    earlier
  }
}

// Those of them that the axis lacks.
internal spec fn new_labels<T: Owned + Copy>(rows: [Row<T>], axis: Axis) -> [Label] {
  claim labels_differ(result)
  claim every label: Label {
    result.has(label)
      == (not axis.has(label) and any row in rows { label_in(row.point, axis.name) == label })
  }

  first_appearances(rows, axis.name).filter(label => not axis.has(label))
}

internal spec fn AxisPlan.axis_name(self) -> Text {
  match self {
    :whole(axis) => axis.name
    :named(name) => name
  }
}

internal spec fn AxisPlan.makes<T: Owned + Copy>(self, axis: Axis, rows: [Row<T>]) -> Bool {
  claim if result { axis.name == @axis_name() }

  match self {
    :whole(whole) => identical(axis, whole)
    :named(name) =>
      axis.name == name and axis.fold() is none and axis.lists(first_appearances(rows, name))
  }
}

internal spec fn are_planned<T: Owned + Copy>(
  axes: [Axis],
  plans: [AxisPlan],
  rows: [Row<T>],
) -> Bool {
  axes.size == plans.size and every index, plan in plans { plan.makes(axes[index], rows) }
}

internal spec fn have_own_names(plans: [AxisPlan]) -> Bool {
  plans.all_distinct(plan => plan.axis_name())
}

// Whether the point names each axis once and no others, with a label that each whole axis has.
internal spec fn suits(plans: [AxisPlan], point: [Coordinate]) -> Bool {
  point.all_distinct(coordinate => coordinate.axis)
    and (every coordinate in point {
      any plan in plans { plan.axis_name() == coordinate.axis }
    })
    and every plan in plans {
      label_in(point, plan.axis_name()) is some(label)
        and if plan is :whole(axis) { axis.has(label) }
    }
}

internal spec fn are_alike(plans: [AxisPlan], a: [Coordinate], b: [Coordinate]) -> Bool {
  every plan in plans {
    label_in(a, plan.axis_name()) == label_in(b, plan.axis_name())
  }
}

internal spec fn is_good_row<T: Owned + Copy>(
  plans: [AxisPlan],
  rows: [Row<T>],
  number: Int,
  repeats: Repeats,
) -> Bool {
  require 0 <= number < rows.size

  suits(plans, rows[number].point)
    and (repeats is :allowed or every earlier in 0..number {
      not are_alike(plans, rows[earlier].point, rows[number].point)
    })
}

internal spec fn first_bad_row<T: Owned + Copy>(
  plans: [AxisPlan],
  rows: [Row<T>],
  repeats: Repeats,
) -> Int? {
  claim if result is some(first) {
    0 <= first < rows.size and not is_good_row(plans, rows, first, repeats)
  }

  claim every number in 0..(result else rows.size) { is_good_row(plans, rows, number, repeats) }

  range_list(0, rows.size).find_where(number => not is_good_row(plans, rows, number, repeats))
}

// The labels that a plan's axis will have.
internal spec fn AxisPlan.labels<T: Owned + Copy>(self, rows: [Row<T>]) -> [Label] {
  match self {
    :whole(axis) => axis.label_list()
    :named(name) => first_appearances(rows, name)
  }
}

// Whether a build is accepted, if it has a fill and the caller's closure doesn't fail.
internal spec fn can_build<T: Owned + Copy>(
  plans: [AxisPlan],
  rows: [Row<T>],
  repeats: Repeats,
) -> Bool {
  have_own_names(plans)
    and first_bad_row(plans, rows, repeats) is none
    and product(plans.map(plan => plan.labels(rows).size)) <= max_count
}

// Whether each choice of labels has a row.
internal spec fn has_no_gaps<T: Owned + Copy>(plans: [AxisPlan], rows: [Row<T>]) -> Bool {
  every point: List<Coordinate> {
    if is_choice(plans, rows, point) {
      any row in rows { are_alike(plans, row.point, point) }
    }
  }
}

internal spec fn is_choice<T: Owned + Copy>(
  plans: [AxisPlan],
  rows: [Row<T>],
  point: [Coordinate],
) -> Bool {
  every plan in plans {
    label_in(point, plan.axis_name()) is some(label) and plan.labels(rows).has(label)
  }
}

// Whether the point names each axis once, with a pair wherever there's a fold.
internal spec fn can_gain(axes: [Axis], point: [Coordinate]) -> Bool {
  names_each_once(axes, point.map(coordinate => coordinate.axis[..])) and every axis in axes {
    label_in(point, axis.name) is some(label) and axis.fits(label)
  }
}

internal spec fn grown_total<T: Owned + Copy>(axes: [Axis], rows: [Row<T>]) -> Int {
  product(axes.map(axis => axis.size + new_labels(rows, axis).size))
}

// Whether each axis has gained just the rows' new labels.
internal spec fn is_grown<T: Owned + Copy>(grown: [Axis], axes: [Axis], rows: [Row<T>]) -> Bool {
  grown.size == axes.size
    and every index, axis in axes { grown[index].extends(axis, new_labels(rows, axis)) }
}
