// Checking the rows that an array is built from, and making its axes.

part of row

// An axis to build on. A name makes a plain axis of the rows' labels, in order of first appearance.
// A whole axis is kept exactly, and a row can only have one of its labels.
pub type AxisPlan = named(Text) | whole(Axis)

// Whether a cell may have several rows.
internal type Repeats = refused | allowed

// Returns the axes that the plans make from these rows, or refuses the first bad row.
internal fn planned_axes<T: Owned + Copy>(
  plans: [AxisPlan],
  rows: [Row<T>],
  repeats: Repeats,
) -> List<Axis> fails Problem {
  claim succeeds == (have_own_names(plans) and first_bad_row(plans, rows, repeats) is none)
  claim if have_own_names(plans) and first_bad_row(plans, rows, repeats) is some(first) {
    fails :bad_row(number, _) and number == first
  }

  claim if succeeds { are_planned(result, plans, rows) }
  claim never panics except ["deep recursion", "deep values"]

  bare_axes = plans.map(plan => plan.axis_for(rows[..0]))
  prove have_names_of(bare_axes, plans)
  check_names_differ(bare_axes)

  // Cells are told apart by their labels, since there may be too many for an offset to count.
  var first_rows = Map<List<Label>, Size>()
  for number, row in rows {
    invariant every at in 0..number { is_good_row(plans, rows, at, repeats) }
    invariant if repeats is :refused {
      every labels: List<Label> {
        first_rows.has(labels)
          == any at in 0..number { labels_for(plans, rows[at].point) == labels }
      }
    }

    check_point(plans, bare_axes, row.point) catch why { fail :bad_row(number, why) }
    if repeats is :refused {
      labels = bare_axes.map(axis => copy label_on(row.point, axis.name))
      prove labels == labels_for(plans, row.point)
      prove every at in 0..number {
        (labels_for(plans, rows[at].point) == labels) == are_alike(plans, rows[at].point, row.point)
      } by {
        same_labels(plans, rows[at].point, row.point)
      }

      if first_rows.put(labels, number) is some(earlier) {
        fail :bad_row(number, :repeats_row(earlier))
      }
    }
  }

  plans.map(plan => plan.axis_for(rows))
}

fn check_point(plans: [AxisPlan], bare_axes: [Axis], point: [Coordinate]) fails Problem {
  claim if have_names_of(bare_axes, plans) { succeeds == suits(plans, point) }

  check_each_axis_once(bare_axes, point.map(coordinate => coordinate.axis[..]))
  for plan in plans {
    if plan is :whole(axis) { _ = axis.locate(label_on(point, axis.name)) }
  }
}

fn AxisPlan.axis_for<T: Owned + Copy>(self, rows: [Row<T>]) -> Axis fails Problem {
  claim if (every row in rows { label_in(row.point, @axis_name()) is not none }) { succeeds }
  claim if succeeds { @makes(result, rows) }

  match self {
    :whole(axis) => axis
    :named(name) => Axis(name, labels_used(rows, name))
  }
}

// The claims are written in terms of these definitions.

internal spec fn AxisPlan.axis_name(self) -> Text {
  match self {
    :whole(axis) => axis.name
    :named(name) => name
  }
}

internal spec fn AxisPlan.makes<T: Owned + Copy>(self, axis: Axis, rows: [Row<T>]) -> Bool {
  claim if result { axis.name == @axis_name() }

  match self {
    :whole(whole) => identical(axis, whole)
    :named(name) =>
      axis.name == name and axis.fold() is none and axis.lists(first_appearances(rows, name))
  }
}

internal spec fn are_planned<T: Owned + Copy>(
  axes: [Axis],
  plans: [AxisPlan],
  rows: [Row<T>],
) -> Bool {
  axes.size == plans.size and every index, plan in plans { plan.makes(axes[index], rows) }
}

internal spec fn have_own_names(plans: [AxisPlan]) -> Bool {
  plans.all_distinct(plan => plan.axis_name())
}

// Whether the point names each axis once and no others, with a label that each whole axis has.
internal spec fn suits(plans: [AxisPlan], point: [Coordinate]) -> Bool {
  point.all_distinct(coordinate => coordinate.axis)
    and (every coordinate in point {
      any plan in plans { plan.axis_name() == coordinate.axis }
    })
    and every plan in plans {
      label_in(point, plan.axis_name()) is some(label)
        and if plan is :whole(axis) { axis.has(label) }
    }
}

internal spec fn are_alike(plans: [AxisPlan], a: [Coordinate], b: [Coordinate]) -> Bool {
  every plan in plans {
    label_in(a, plan.axis_name()) == label_in(b, plan.axis_name())
  }
}

internal spec fn is_good_row<T: Owned + Copy>(
  plans: [AxisPlan],
  rows: [Row<T>],
  number: Int,
  repeats: Repeats,
) -> Bool {
  require 0 <= number < rows.size

  suits(plans, rows[number].point)
    and (repeats is :allowed or every earlier in 0..number {
      not are_alike(plans, rows[earlier].point, rows[number].point)
    })
}

internal spec fn first_bad_row<T: Owned + Copy>(
  plans: [AxisPlan],
  rows: [Row<T>],
  repeats: Repeats,
) -> Int? {
  claim if result is some(first) {
    0 <= first < rows.size and not is_good_row(plans, rows, first, repeats)
  }

  claim every number in 0..(result else rows.size) { is_good_row(plans, rows, number, repeats) }

  range_list(0, rows.size).find_where(number => not is_good_row(plans, rows, number, repeats))
}

// The labels that a plan's axis will have.
internal spec fn AxisPlan.labels<T: Owned + Copy>(self, rows: [Row<T>]) -> [Label] {
  match self {
    :whole(axis) => axis.label_list()
    :named(name) => first_appearances(rows, name)
  }
}

// Whether a build is accepted, if it has a fill and the caller's closure doesn't fail.
internal spec fn can_build<T: Owned + Copy>(
  plans: [AxisPlan],
  rows: [Row<T>],
  repeats: Repeats,
) -> Bool {
  have_own_names(plans)
    and first_bad_row(plans, rows, repeats) is none
    and product(plans.map(plan => plan.labels(rows).size)) <= max_count
}

// Whether each choice of labels has a row.
internal spec fn has_no_gaps<T: Owned + Copy>(plans: [AxisPlan], rows: [Row<T>]) -> Bool {
  every point: List<Coordinate> {
    if is_choice(plans, rows, point) {
      any row in rows { are_alike(plans, row.point, point) }
    }
  }
}

internal spec fn is_choice<T: Owned + Copy>(
  plans: [AxisPlan],
  rows: [Row<T>],
  point: [Coordinate],
) -> Bool {
  every plan in plans {
    label_in(point, plan.axis_name()) is some(label) and plan.labels(rows).has(label)
  }
}
