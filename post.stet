// Posting rows to an array, each of which changes its own cell.

part of array

// Applies the rows in order. update makes a new cell from the old one and a row's value. Fails if a
// row has a label that the array lacks.
pub fn Array.post<T, V: Owned + Copy, E>(
  self,
  rows: [Row<V>],
  update: fn(T, V) -> T fails E,
) -> Array<T> fails Problem | E {
  spec first_bad = rows.find_where(row => not names_a_cell(@axes, row.point))
  claim if E is nothing { succeeds == (first_bad is none) }
  claim if first_bad is some(first) { fails :bad_row(number, _) and number == first }
  claim if succeeds { identical(result.axes, @axes) }

  // Each cell goes through a chain of states, with one update for each of its own rows, in order.
  claim if succeeds {
    every point: List<Coordinate> {
      values = values_at(@axes, rows, point)
      every states: List<T> {
        if result.has(point)
            and states.size > values.size
            and identical(states[0], @at(point))
            and (every at, value in values {
              identical(states[at + 1], update(states[at], value))
            }) {
          identical(result.at(point), states[values.size])
        }
      }
    }
  }

  claim if succeeds { result.spares_unnamed_cells(self, rows) }

  offsets = locate_rows(@axes, rows)
  @updated(offsets, rows, update)
}

// The same, but a label that the array lacks goes at the end of its axis, and each new cell starts
// as fill. A folded axis gains only the pairs that the rows name, and refuses other labels.
pub fn Array.post_filled<T, V: Owned + Copy, E>(
  self,
  rows: [Row<V>],
  fill: T,
  update: fn(T, V) -> T fails E,
) -> Array<T> fails Problem | E {
  spec first_bad = rows.find_where(row => not can_gain(@axes, row.point))
  claim if E is nothing {
    succeeds == (first_bad is none and grown_total(@axes, rows) <= 1 << 48)
  }

  claim if first_bad is some(first) { fails :bad_row(number, _) and number == first }
  claim if succeeds {
    is_grown(result.axes, @axes, rows) and every row in rows { result.has(row.point) }
  }

  claim if succeeds {
    every point: List<Coordinate> {
      values = values_at(result.axes, rows, point)
      every states: List<T> {
        if result.has(point)
            and states.size > values.size
            and identical(states[0], @at_or(point, fill))
            and (every at, value in values {
              identical(states[at + 1], update(states[at], value))
            }) {
          identical(result.at(point), states[values.size])
        }
      }
    }
  }

  claim if succeeds { result.spares_unnamed_cells(self, rows) }

  axes = grown_axes(@axes, rows)
  proof grown_has_room(axes, @axes, rows)
  offsets = locate_rows(axes, rows)
  @gather_filled(axes, fill).updated(offsets, rows, update)
}

// Applies each row to the cell at its offset.
fn Array.updated<T, V: Owned + Copy, E>(
  take self,
  offsets: [Size],
  rows: [Row<V>],
  update: fn(T, V) -> T fails E,
) -> Array<T> fails E {
  spec start = old self
  spec are_located = offsets.size == rows.size and every number, row in rows {
    start.has(row.point) and offsets[number] == offset_of(start.axes, row.point)
  }

  proved require are_located
  claim if succeeds {
    identical(result.axes, start.axes) and result.spares_unnamed_cells(start, rows)
  }

  // This can't be a spec function, whose closure must never panic. A caller's sum may overflow.
  claim if succeeds {
    every point: List<Coordinate> {
      values = values_at(start.axes, rows, point)
      every states: List<T> {
        if start.has(point)
            and states.size > values.size
            and identical(states[0], start.at(point))
            and (every at, value in values {
              identical(states[at + 1], update(states[at], value))
            }) {
          identical(result.at(point), states[values.size])
        }
      }
    }
  }

  for number, offset in offsets {
    invariant identical(@axes, start.axes) and @cells.size == start.cells.size
    invariant every point: List<Coordinate> {
      if start.has(point) and values_at(start.axes, rows[..number], point).size == 0 {
        identical(@cells[offset_of(start.axes, point)], start.at(point))
      }
    }

    invariant every point: List<Coordinate> {
      values = values_at(start.axes, rows[..number], point)
      every states: List<T> {
        if start.has(point)
            and states.size > values.size
            and identical(states[0], start.at(point))
            and (every at, value in values {
              identical(states[at + 1], update(states[at], value))
            }) {
          identical(@cells[offset_of(start.axes, point)], states[values.size])
        }
      }
    }

    proof one_more_row(start.axes, rows, number)
    @cells[offset] = update(@cells[offset], rows[number].value)
  }

  self
}

// This rules out the harm. Every cell of the original is still here, and has its old value unless a
// row has its labels.
pub spec fn Array.spares_unnamed_cells<T, V: Owned + Copy>(
  self,
  original: Array<T>,
  rows: [Row<V>],
) -> Bool {
  every point: List<Coordinate> {
    if original.has(point) {
      @has(point)
        and (identical(@at(point), original.at(point))
          or any row in rows { agree(@axes, row.point, point) })
    }
  }
}
