// Listing an array's rows, and building an array from rows.

part of array

// Returns a row for each cell, in the cells' order. Each point is in the axes' order.
pub fn Array.rows(self) -> List<Row<T>> {
  claim result.size == @cells.size and every cell, row in result {
    is_point_at(@axes, cell, row.point) and identical(row.value, @cells[cell])
  }

  claim never panics except ["deep recursion"]

  List.filled_by(@cells.size, cell => Row(point_at(@axes, cell), @cells[cell]))
}

// Builds an array from rows in any order. Fails unless each cell has exactly one.
pub fn Array.from_rows(plans: [AxisPlan], rows: [Row<T>]) -> Array<T> fails Problem {
  build(plans, rows, :refused, none, values => values[0])
}

// The same, but a cell with no row gets fill.
pub fn Array.from_rows_filled(plans: [AxisPlan], rows: [Row<T>], fill: T) -> Array<T>
    fails Problem {
  build(plans, rows, :refused, some(fill), values => values[0])
}

// Builds an array in which each cell summarizes the values of its rows, which are given in the
// rows' order. Fails if a cell has no row.
pub fn Array.summarize_rows<T, V: Owned + Copy, E>(
  plans: [AxisPlan],
  rows: [Row<V>],
  summarize: fn([V]) -> T fails E,
) -> Array<T> fails Problem | E {
  build(plans, rows, :allowed, none, summarize)
}

// The same, but a cell with no row gets fill, which isn't summarized.
pub fn Array.summarize_rows_filled<T, V: Owned + Copy, E>(
  plans: [AxisPlan],
  rows: [Row<V>],
  fill: T,
  summarize: fn([V]) -> T fails E,
) -> Array<T> fails Problem | E {
  build(plans, rows, :allowed, some(fill), summarize)
}

fn build<T: Owned + Copy, V: Owned + Copy, E>(
  plans: [AxisPlan],
  rows: [Row<V>],
  repeats: Repeats,
  fill: T?,
  summarize: fn([V]) -> T fails E,
) -> Array<T> fails Problem | E {
  axes = planned_axes(plans, rows, repeats)
  cell_count = count_cells(axes)

  // Only cells that have rows are listed, since there may be no memory for all the gaps.
  var groups = Map<Int, List<V>>()
  for row in rows {
    groups.get_or_insert(shape.locate(axes, row.point), []).push(row.value)
  }

  if fill is none {
    for cell in 0..cell_count {
      if not groups.has(cell) { fail :missing_row(point_at(axes, cell)) }
    }
  }

  cells = List.filled_by(cell_count, cell => {
    if groups.get(cell) is some(values) { return summarize(values) }
    fill else panic("gaps were refused")
  })

  Array { axes, cells }
}
