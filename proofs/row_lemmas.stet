part of row

// A row's value goes to its own cell, and to no other.
internal proof fn one_more_row<T: Owned + Copy>(axes: [Axis], rows: [Row<T>], number: Int) {
  require 0 <= number < rows.size, covers(axes, rows[number].point)
  claim every point: List<Coordinate> {
    if covers(axes, point) {
      identical(
        values_at(axes, rows[..number + 1], point),
        if offset_of(axes, rows[number].point) == offset_of(axes, point) {
          values_at(axes, rows[..number], point) + [rows[number].value]
        } else {
          values_at(axes, rows[..number], point)
        },
      )
    }
  } by {
    same_offset(axes, rows[number].point, point)
  }
}

// Grown axes have a cell for each old point and each row.
internal proof fn grown_has_room<T: Owned + Copy>(grown: [Axis], axes: [Axis], rows: [Row<T>]) {
  require names_differ(axes),
    is_grown(grown, axes, rows),
    every row in rows { can_gain(axes, row.point) }
  claim names_differ(grown) and has_names_of(grown, axes) and is_within(axes, grown)
  claim every row in rows { names_a_cell(grown, row.point) }

  prove every index, axis in axes { grown[index].name == axis.name }
  prove every index, axis in axes {
    every label: Label {
      grown[index].has(label) == (axis.has(label) or new_labels(rows, axis).has(label))
    }
  } by {
    prove if axis.has(label) { axis.label_list()[axis.place(label)] == label }
  }
}

spec fn have_names_of(axes: [Axis], plans: [AxisPlan]) -> Bool {
  axes.size == plans.size and every index, plan in plans { axes[index].name == plan.axis_name() }
}

// A point's labels in the plans' order. It's only used for points that name every axis.
spec fn labels_for(plans: [AxisPlan], point: [Coordinate]) -> [Label] {
  plans.map(plan => label_in(point, plan.axis_name()) else Label.number(0))
}

proof fn same_labels(plans: [AxisPlan], a: [Coordinate], b: [Coordinate]) {
  require suits(plans, a), suits(plans, b)
  claim (labels_for(plans, a) == labels_for(plans, b)) == are_alike(plans, a, b)
}

// What's said of the plans holds of the axes that they make.
internal proof fn plans_become_axes<T: Owned + Copy>(
  axes: [Axis],
  plans: [AxisPlan],
  rows: [Row<T>],
  repeats: Repeats,
) {
  require are_planned(axes, plans, rows),
    axes.size <= max_count,
    have_own_names(plans),
    first_bad_row(plans, rows, repeats) is none
  claim names_differ(axes) and total(axes) == product(plans.map(plan => plan.labels(rows).size))
  claim every row in rows { names_a_cell(axes, row.point) }
  claim has_no_gaps(plans, rows)
    == every cell in 0..total(axes) { values_in(axes, rows, cell).size > 0 }

  total_is_product(axes, plans.map(plan => plan.labels(rows).size))
  prove every number, row in rows { names_a_cell(axes, row.point) } by {
    row_has_a_cell(axes, plans, rows, number)
  }

  gaps_are_empty_cells(axes, plans, rows)
}

proof fn row_has_a_cell<T: Owned + Copy>(
  axes: [Axis],
  plans: [AxisPlan],
  rows: [Row<T>],
  number: Int,
) {
  require are_planned(axes, plans, rows), 0 <= number < rows.size, suits(plans, rows[number].point)
  claim names_a_cell(axes, rows[number].point)
}

proof fn gaps_are_empty_cells<T: Owned + Copy>(axes: [Axis], plans: [AxisPlan], rows: [Row<T>]) {
  require are_planned(axes, plans, rows),
    names_differ(axes),
    axes.size <= max_count,
    every row in rows { covers(axes, row.point) }
  claim has_no_gaps(plans, rows)
    == every cell in 0..total(axes) { values_in(axes, rows, cell).size > 0 }

  prove every index, plan in plans { axes[index].lists(plan.labels(rows)) } by {
    lists_its_labels(axes[index])
  }

  prove every point: List<Coordinate> { is_choice(plans, rows, point) == covers(axes, point) }
  prove every point: List<Coordinate> {
    every row in rows {
      are_alike(plans, row.point, point) == agree(axes, row.point, point)
    }
  }

  values_by_offset(axes, rows)
  prove every cell in 0..total(axes) {
    if has_no_gaps(plans, rows) { values_in(axes, rows, cell).size > 0 }
  } by {
    prove covers(axes, point_of(axes, cell))
  }
}

// The values of the rows whose cell is at this offset.
internal spec fn values_in<T: Owned + Copy>(axes: [Axis], rows: [Row<T>], cell: Int) -> [T] {
  last = rows.last() else return []
  earlier = values_in(axes, rows[..rows.size - 1], cell)
  if offset_of(axes, last.point) == cell { earlier + [last.value] } else { earlier }
}

internal proof fn values_by_offset<T: Owned + Copy>(axes: [Axis], rows: [Row<T>]) {
  require every row in rows { covers(axes, row.point) }
  claim every point: List<Coordinate> {
    if covers(axes, point) {
      identical(values_at(axes, rows, point), values_in(axes, rows, offset_of(axes, point)))
    }
  }

  if rows.size > 0 {
    values_by_offset(axes, rows[..rows.size - 1])
    one_more_row(axes, rows, rows.size - 1)
  }
}

internal proof fn no_repeats<T: Owned + Copy>(axes: [Axis], plans: [AxisPlan], rows: [Row<T>]) {
  require are_planned(axes, plans, rows), first_bad_row(plans, rows, :refused) is none
  claim every point: List<Coordinate> { values_at(axes, rows, point).size <= 1 }

  prove every point: List<Coordinate> { values_at(axes, rows, point).size <= 1 } by {
    one_row_at_most(axes, rows, point)
  }
}

proof fn one_row_at_most<T: Owned + Copy>(axes: [Axis], rows: [Row<T>], point: [Coordinate]) {
  require every later in 0..rows.size {
    every earlier in 0..later { not agree(axes, rows[earlier].point, rows[later].point) }
  }

  claim values_at(axes, rows, point).size <= 1

  if rows.size > 0 { one_row_at_most(axes, rows[..rows.size - 1], point) }
}

// A row for each cell leaves no bad row, no repeat and no gap.
internal proof fn own_rows_are_accepted<T: Owned + Copy>(
  axes: [Axis],
  plans: [AxisPlan],
  rows: [Row<T>],
) {
  require can_be_array(axes), axes.size <= max_count, plans.size == axes.size
  require every index, plan in plans { plan is :whole(axis) and identical(axis, axes[index]) }
  require rows.size == total(axes), every cell, row in rows { is_point_at(axes, cell, row.point) }
  claim can_build(plans, rows, :refused) and has_no_gaps(plans, rows)

  prove are_planned(axes, plans, rows) and have_names_of(axes, plans)
  prove every row in rows { suits(plans, row.point) }
  prove every later in 0..rows.size {
    every earlier in 0..later { not are_alike(plans, rows[earlier].point, rows[later].point) }
  } by {
    same_offset(axes, rows[earlier].point, rows[later].point)
  }

  plans_become_axes(axes, plans, rows, :refused)
  values_by_offset(axes, rows)
}
