// Posting rows to an array, each of which changes its own cell.

part of array

// Applies the rows in order. update makes a new cell from the old one and a row's value. Fails if a
// row has a label that the array lacks.
pub fn Array.post<T, V: Owned + Copy, E>(
  self,
  rows: [Row<V>],
  update: fn(T, V) -> T fails E,
) -> Array<T> fails Problem | E {
  spec first_bad = rows.find_where(row => not names_a_cell(@axes, row.point))
  claim if E is nothing { succeeds == (first_bad is none) }
  claim if first_bad is some(first) { fails :bad_row(number, _) and number == first }
  claim if succeeds { identical(result.axes, @axes) }

  // Each cell has one update for each of its own rows, in order.
  claim if succeeds {
    every point: List<Coordinate> {
      if result.has(point) {
        is_updated(result.at(point), @at(point), values_at(@axes, rows, point), update)
      }
    }
  }

  claim if succeeds { result.spares_unnamed_cells(self, rows) }

  offsets = locate_rows(@axes, rows)
  @updated(offsets, rows, update)
}

// The same, but a label that the array lacks goes at the end of its axis, and each new cell starts
// as fill. A folded axis gains only the pairs that the rows name, and refuses other labels.
pub fn Array.post_filled<T, V: Owned + Copy, E>(
  self,
  rows: [Row<V>],
  fill: T,
  update: fn(T, V) -> T fails E,
) -> Array<T> fails Problem | E {
  spec first_bad = rows.find_where(row => not can_gain(@axes, row.point))
  claim if E is nothing {
    succeeds == (first_bad is none and grown_total(@axes, rows) <= 1 << 48)
  }

  claim if first_bad is some(first) { fails :bad_row(number, _) and number == first }
  claim if succeeds {
    is_grown(result.axes, @axes, rows) and every row in rows { result.has(row.point) }
  }

  claim if succeeds {
    every point: List<Coordinate> {
      if result.has(point) {
        is_updated(
          result.at(point),
          @at_or(point, fill),
          values_at(result.axes, rows, point),
          update,
        )
      }
    }
  }

  claim if succeeds { result.spares_unnamed_cells(self, rows) }

  axes = grown_axes(@axes, rows)
  proof grown_has_room(axes, @axes, rows)
  offsets = locate_rows(axes, rows)
  @gather_filled(axes, fill).updated(offsets, rows, update)
}

// Applies each row to the cell at its offset.
fn Array.updated<T, V: Owned + Copy, E>(
  take self,
  offsets: [Size],
  rows: [Row<V>],
  update: fn(T, V) -> T fails E,
) -> Array<T> fails E {
  spec start = old self
  spec are_located = offsets.size == rows.size and every number, row in rows {
    start.has(row.point) and offsets[number] == offset_of(start.axes, row.point)
  }

  proved require are_located
  claim if succeeds {
    identical(result.axes, start.axes) and result.spares_unnamed_cells(start, rows)
  }

  claim if succeeds {
    every point: List<Coordinate> {
      if start.has(point) {
        is_updated(result.at(point), start.at(point), values_at(start.axes, rows, point), update)
      }
    }
  }

  for number, offset in offsets {
    invariant identical(@axes, start.axes) and @cells.size == start.cells.size
    invariant every point: List<Coordinate> {
      if start.has(point) and values_at(start.axes, rows[..number], point).size == 0 {
        identical(@cells[offset_of(start.axes, point)], start.at(point))
      }
    }

    invariant every point: List<Coordinate> {
      if start.has(point) {
        is_updated(
          @cells[offset_of(start.axes, point)],
          start.at(point),
          values_at(start.axes, rows[..number], point),
          update,
        )
      }
    }

    proof one_more_row(start.axes, rows, number)
    @cells[offset] = update(@cells[offset], rows[number].value)
  }

  self
}

// The claims are written in terms of these definitions.

// Whether a cell is the end of a chain of states, which goes from start with one update for each
// value, in order. Asking what each update `returns` lets this cover a closure that may panic, as a
// caller's sum does if it overflows. A spec function can't call one of those plainly.
pub spec fn is_updated<T: Owned + Copy, V: Owned + Copy, E>(
  cell: T,
  start: T,
  values: [V],
  update: fn(T, V) -> T fails E,
) -> Bool {
  every states: List<T> {
    if states.size > values.size
        and identical(states[0], start)
        and (every at, value in values {
          update(states[at], value) returns next and identical(states[at + 1], next)
        }) {
      identical(cell, states[values.size])
    }
  }
}

// This rules out the harm. Every cell of the original is still here, and has its old value unless a
// row has its labels.
pub spec fn Array.spares_unnamed_cells<T, V: Owned + Copy>(
  self,
  original: Array<T>,
  rows: [Row<V>],
) -> Bool {
  every point: List<Coordinate> {
    if original.has(point) {
      @has(point)
        and (identical(@at(point), original.at(point))
          or any row in rows { agree(@axes, row.point, point) })
    }
  }
}
