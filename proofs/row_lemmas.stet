part of row

// A row's value goes to its own cell, and to no other.
internal proof fn one_more_row<T: Owned + Copy>(axes: [Axis], rows: [Row<T>], number: Int) {
  require 0 <= number < rows.size, covers(axes, rows[number].point)
  claim every point: List<Coordinate> {
    if covers(axes, point) {
      identical(
        values_at(axes, rows[..number + 1], point),
        if offset_of(axes, rows[number].point) == offset_of(axes, point) {
          values_at(axes, rows[..number], point) + [rows[number].value]
        } else {
          values_at(axes, rows[..number], point)
        },
      )
    }
  } by {
    same_offset(axes, rows[number].point, point)
  }
}

// Grown axes have a cell for each old point and each row.
internal proof fn grown_has_room<T: Owned + Copy>(grown: [Axis], axes: [Axis], rows: [Row<T>]) {
  require names_differ(axes),
    is_grown(grown, axes, rows),
    every row in rows { can_gain(axes, row.point) }
  claim names_differ(grown) and has_names_of(grown, axes) and is_within(axes, grown)
  claim every row in rows { names_a_cell(grown, row.point) }

  prove every index, axis in axes { grown[index].name == axis.name }
  prove every index, axis in axes {
    every label: Label {
      grown[index].has(label) == (axis.has(label) or new_labels(rows, axis).has(label))
    }
  } by {
    prove if axis.has(label) { axis.label_list()[axis.place(label)] == label }
  }
}
