// Listing an array's rows, and building an array from rows.

part of array

// Returns a row for each cell, in the cells' order. Each point is in the axes' order.
pub fn Array.rows(self) -> List<Row<T>> {
  claim result.size == @cells.size and every cell, row in result {
    is_point_at(@axes, cell, row.point) and identical(row.value, @cells[cell])
  }

  claim never panics except ["deep recursion"]

  List.filled_by(@cells.size, cell => Row(point_at(@axes, cell), @cells[cell]))
}

// Builds an array from rows in any order. Fails unless each cell has exactly one.
pub fn Array.from_rows(plans: [AxisPlan], rows: [Row<T>]) -> Array<T> fails Problem {
  claim succeeds == (can_build(plans, rows, :refused) and has_no_gaps(plans, rows))
  claim if succeeds {
    are_planned(result.axes, plans, rows) and every row in rows { result.has(row.point) }
  }

  claim if succeeds {
    every point: List<Coordinate> {
      values = values_at(result.axes, rows, point)
      if result.has(point) { identical(values, [result.at(point)]) }
    }
  }

  claim never panics except ["deep recursion", "deep values"]

  build(plans, rows, :refused, none, values => values[0])
}

// The same, but a cell with no row gets fill.
pub fn Array.from_rows_filled(plans: [AxisPlan], rows: [Row<T>], fill: T) -> Array<T>
    fails Problem {
  claim succeeds == can_build(plans, rows, :refused)
  claim if succeeds {
    are_planned(result.axes, plans, rows) and every row in rows { result.has(row.point) }
  }

  claim if succeeds {
    every point: List<Coordinate> {
      values = values_at(result.axes, rows, point)
      if result.has(point) {
        if values.size == 0 {
          identical(result.at(point), fill)
        } else {
          identical(values, [result.at(point)])
        }
      }
    }
  }

  claim never panics except ["deep recursion", "deep values"]

  build(plans, rows, :refused, some(fill), values => values[0])
}

// Builds an array in which each cell summarizes the values of its rows, which are given in the
// rows' order. Fails if a cell has no row.
pub fn Array.summarize_rows<T, V: Owned + Copy, E>(
  plans: [AxisPlan],
  rows: [Row<V>],
  summarize: fn([V]) -> T fails E,
) -> Array<T> fails Problem | E {
  claim if E is nothing {
    succeeds == (can_build(plans, rows, :allowed) and has_no_gaps(plans, rows))
  }

  claim if succeeds {
    are_planned(result.axes, plans, rows) and every row in rows { result.has(row.point) }
  }

  claim if succeeds {
    every point: List<Coordinate> {
      values = values_at(result.axes, rows, point)
      if result.has(point) {
        values.size > 0 and identical(result.at(point), summarize(values))
      }
    }
  }

  build(plans, rows, :allowed, none, summarize)
}

// The same, but a cell with no row gets fill, which isn't summarized.
pub fn Array.summarize_rows_filled<T, V: Owned + Copy, E>(
  plans: [AxisPlan],
  rows: [Row<V>],
  fill: T,
  summarize: fn([V]) -> T fails E,
) -> Array<T> fails Problem | E {
  claim if E is nothing { succeeds == can_build(plans, rows, :allowed) }
  claim if succeeds {
    are_planned(result.axes, plans, rows) and every row in rows { result.has(row.point) }
  }

  claim if succeeds {
    every point: List<Coordinate> {
      values = values_at(result.axes, rows, point)
      if result.has(point) {
        identical(result.at(point), if values.size == 0 { fill } else { summarize(values) })
      }
    }
  }

  build(plans, rows, :allowed, some(fill), summarize)
}

fn build<T: Owned + Copy, V: Owned + Copy, E>(
  plans: [AxisPlan],
  rows: [Row<V>],
  repeats: Repeats,
  fill: T?,
  summarize: fn([V]) -> T fails E,
) -> Array<T> fails Problem | E {
  claim if E is nothing {
    succeeds == (can_build(plans, rows, repeats) and (fill is not none or has_no_gaps(plans, rows)))
  }

  claim if have_own_names(plans) and first_bad_row(plans, rows, repeats) is some(first) {
    fails :bad_row(number, _) and number == first
  }

  claim if succeeds {
    are_planned(result.axes, plans, rows) and every row in rows { result.has(row.point) }
  }

  claim if succeeds {
    every point: List<Coordinate> {
      values = values_at(result.axes, rows, point)
      if result.has(point) {
        if values.size == 0 {
          identical(some(result.at(point)), fill)
        } else {
          identical(result.at(point), summarize(values))
        }
      }
    }
  }

  claim if succeeds and repeats is :refused {
    every point: List<Coordinate> { values_at(result.axes, rows, point).size <= 1 }
  } by {
    no_repeats(result.axes, plans, rows)
  }

  axes = planned_axes(plans, rows, repeats)
  proof plans_become_axes(axes, plans, rows, repeats)
  cell_count = count_cells(axes)
  groups = values_by_cell(axes, rows)
  if fill is none {
    for cell in 0..cell_count {
      invariant every earlier in 0..cell { groups.has(earlier) }

      if not groups.has(cell) { fail :missing_row(point_at(axes, cell)) }
    }
  }

  cells = List.filled_by(cell_count, cell => {
    if groups.get(cell) is some(values) { return summarize(values) }
    fill else panic("gaps were refused")
  })

  proof values_by_offset(axes, rows)
  Array { axes, cells }
}

// This only has the cells that have rows, since there may be no memory for all the gaps.
fn values_by_cell<V: Owned + Copy>(axes: [Axis], rows: [Row<V>]) -> Map<Int, List<V>>
    fails Problem {
  proved require total(axes) <= 1 << 48
  claim if (every row in rows { names_a_cell(axes, row.point) }) { succeeds }
  claim if succeeds { has_values(result, axes, rows) }

  var groups = Map<Int, List<V>>()
  for number, row in rows {
    invariant has_values(groups, axes, rows[..number])

    groups.get_or_insert(shape.locate(axes, row.point), []).push(row.value)
  }

  groups
}

spec fn has_values<V: Owned + Copy>(
  groups: Map<Int, List<V>>,
  axes: [Axis],
  rows: [Row<V>],
) -> Bool {
  every cell: Int {
    groups.has(cell) == (values_in(axes, rows, cell).size > 0)
      and identical(groups.get(cell) else [], values_in(axes, rows, cell))
  }
}
