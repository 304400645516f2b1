// Rows, which are how data comes into an array and goes out again.

part growth, plan, proofs/row_lemmas

import ./axis { Axis, lists_its_labels, max_count }
import ./label { Coordinate, Label }
import ./listing { labels_differ }
import ./problem { Problem }
import ./shape {
  agree, can_be_array, check_each_axis_once, check_names_differ, count_choices, covers,
  has_names_of, is_point_at, is_within, label_in, label_on, locate, names_a_cell, names_differ,
  names_each_once, offset_of, point_of, product, same_offset, total, total_is_product,
}

// A value, and the cell that it's for. The point names each axis once, in any order.
pub data Row<T: Owned + Copy> { point: List<Coordinate>, value: T }

pub fn Row.new(take point: List<Coordinate>, take value: T) -> Row<T> { Row { point, value } }

// Returns the rows' labels on an axis that they all name, in order of first appearance.
fn labels_used<T: Owned + Copy>(rows: [Row<T>], name: Str) -> List<Label> fails Problem {
  claim succeeds == every row in rows { label_in(row.point, name) is not none }
  claim if succeeds { result == first_appearances(rows, name) }

  var labels = Set<Label>()
  for number, row in rows {
    invariant labels.keys() == first_appearances(rows[..number], name)

    labels.add(label_on(row.point, name))
  }

  labels.keys()
}

// Returns where each row's cell is in the flat list, or refuses the first row that has none.
internal fn locate_rows<T: Owned + Copy>(axes: [Axis], rows: [Row<T>]) -> List<Size> fails Problem {
  proved require total(axes) <= max_count
  claim succeeds == every row in rows { names_a_cell(axes, row.point) }
  claim if rows.find_where(row => not names_a_cell(axes, row.point)) is some(first) {
    fails :bad_row(number, _) and number == first
  }

  claim if succeeds {
    result.size == rows.size
      and every number, row in rows { result[number] == offset_of(axes, row.point) }
  }

  var offsets = List<Size>()
  for number, row in rows {
    invariant offsets.size == number
    invariant every at in 0..number {
      names_a_cell(axes, rows[at].point) and offsets[at] == offset_of(axes, rows[at].point)
    }

    offsets.push(locate(axes, row.point) catch why { fail :bad_row(number, why) })
  }

  offsets
}

// The claims are written in terms of these definitions.

// The values of the rows that have the point's labels, in the rows' order.
internal spec fn values_at<T: Owned + Copy>(
  axes: [Axis],
  rows: [Row<T>],
  point: [Coordinate],
) -> [T] {
  claim (result.size > 0) == any row in rows { agree(axes, row.point, point) }

  rows.filter(row => agree(axes, row.point, point)).map(row => row.value)
}

// The rows' labels on one axis, each where it first appears.
internal spec fn first_appearances<T: Owned + Copy>(rows: [Row<T>], name: Str) -> [Label] {
  claim labels_differ(result)
  claim every label: Label {
    result.has(label) == any row in rows { label_in(row.point, name) == label }
  }

  last = rows.last() else return []
  earlier = first_appearances(rows[..rows.size - 1], name)
  if label_in(last.point, name) is some(label) and not earlier.has(label) {
    earlier + [label]
  } else {
    earlier
  }
}
