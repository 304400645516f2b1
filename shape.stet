// How a list of axes lays out cells: in one flat list, with the last axis changing fastest.

part proofs/shape_lemmas

import ./axis { Axis, max_count }
import ./label { Coordinate, Label }
import ./problem { Problem }

internal fn find_axis(axes: [Axis], name: Str) -> Size fails Problem {
  axes.find_where(axis => axis.name == name) else fail :no_such_axis(name)
}

internal fn replaced(axes: [Axis], index: Size, take axis: Axis) -> List<Axis> {
  var changed = copy axes
  changed[index] = axis
  changed
}

internal fn check_names_differ(axes: [Axis]) fails Problem {
  claim succeeds == names_differ(axes)

  for index, axis in axes {
    if axes[..index].any(earlier => earlier.name == axis.name) { fail :duplicate_axis(axis.name) }
  }
}

// Returns the first name that would be repeated, if axes with the new names took the place of the
// one at index. A call that names an axis asks this before it makes any cells, since `Array(…)`
// could only refuse once they had taken their memory.
internal fn taken_name(axes: [Axis], index: Size, new_names: [Str]) -> Text? {
  require index < axes.size
  claim (result is none) == every at, axis in axes { at == index or not new_names.has(axis.name) }

  for name in new_names {
    if axes[..index].any(axis => axis.name == name) { return name }
  }

  axes[index + 1..].first_where(axis => new_names.has(axis.name))?.name
}

// Fails if there can be no array with these axes, as when it would have too many cells.
internal fn check_can_be_array(axes: [Axis]) fails Problem { _ = count_cells(axes) }

// Returns how many cells an array with these axes has, or fails if there can be no such array.
internal fn count_cells(axes: [Axis]) -> Size fails Problem {
  claim succeeds == can_be_array(axes)
  claim if succeeds { result == total(axes) }

  check_names_differ(axes)
  proof total_is_product(axes, axes.map(axis => axis.size))
  count_choices(axes.map(axis => axis.size))
}

// Returns how many cells axes of these sizes make, or fails if that's too many.
internal fn count_choices(sizes: [Int]) -> Size fails Problem {
  require sizes.all(size => size >= 0)
  claim succeeds == (product(sizes) <= max_count)
  claim if succeeds { result == product(sizes) }

  // An empty axis leaves no cells, however large the others are.
  if sizes.has(0) { return 0 }

  var count = 1
  for index, size in sizes {
    invariant 1 <= count <= max_count and count == product(sizes[..index])

    proof product_grows(sizes, index + 1)
    if count > max_count / size { fail :too_large }
    count *= size
  }

  count
}

// Fails unless the names are those of the axes, once each, in any order.
internal fn check_each_axis_once(axes: [Axis], names: [Str]) fails Problem {
  claim succeeds == names_each_once(axes, names)

  for index, name in names {
    _ = find_axis(axes, name)
    if names[..index].has(name) { fail :duplicate_axis(name) }
  }

  for axis in axes {
    if not names.has(axis.name) { fail :axis_left_out(axis.name) }
  }
}

// Returns the label that a point gives on an axis.
internal fn label_on(point: [Coordinate], name: Str) -> read Label fails Problem {
  claim succeeds == (label_in(point, name) is not none)
  claim if succeeds { label_in(point, name) == result }

  coordinate = point.first_where(given => given.axis == name) else fail :axis_left_out(name)
  coordinate.label
}

// Returns where the cell with these labels is in the flat list.
internal fn locate(axes: [Axis], point: [Coordinate]) -> Size fails Problem {
  proved require total(axes) <= max_count
  claim succeeds == names_a_cell(axes, point)
  claim if succeeds { result == offset_of(axes, point) }
  claim never panics except ["deep recursion", "deep values"]

  check_each_axis_once(axes, point.map(coordinate => coordinate.axis[..]))

  // Every label is looked up first, since the sizes before an empty axis could overflow.
  positions = axes.map(axis => axis.locate(label_on(point, axis.name)))
  prove every index, axis in axes { positions[index] == place_on(axis, point) }
  prove covers(axes, point)

  var offset = 0
  for index, axis in axes {
    invariant offset == offset_of(axes[..index], point)

    proof total_splits(axes, index + 1)
    prove offset * axis.size + positions[index] == offset_of(axes[..index + 1], point)
    offset = offset * axis.size + positions[index]
  }

  offset
}

// Returns the labels of a cell in the flat list, in the axes' order.
internal fn point_at(axes: [Axis], cell: Size) -> List<Coordinate> {
  proved require names_differ(axes) and cell < total(axes)
  claim is_point_at(axes, cell, result)
  claim never panics except ["deep recursion"]

  var point = List<Coordinate>(), rest = cell
  point.reserve(axes.size)
  for index, axis in reverse axes {
    invariant point + point_of(axes[..index], rest) == point_of(axes, cell)

    point.push(Coordinate { axis: axis.name, label: axis.label_at(rest % axis.size) })
    rest /= axis.size
  }

  point.reverse()
  proof reversed_point(axes, cell, point)
  point
}

// The claims are written in terms of these definitions.

internal spec fn names_differ(axes: [Axis]) -> Bool { axes.all_distinct(axis => axis.name) }

internal spec fn has_axis(axes: [Axis], name: Str) -> Bool {
  any axis in axes { axis.name == name }
}

internal spec fn has_names_of(axes: [Axis], others: [Axis]) -> Bool {
  every other in others { has_axis(axes, other.name) }
}

// Whether these are the axes' names, once each, in any order.
internal spec fn names_each_once(axes: [Axis], names: [Str]) -> Bool {
  names.all_distinct(name => name)
    and (every name in names { has_axis(axes, name) })
    and every axis in axes { names.has(axis.name) }
}

internal spec fn can_be_array(axes: [Axis]) -> Bool {
  names_differ(axes) and total(axes) <= max_count
}

// The product of the axes' sizes.
internal spec fn total(axes: [Axis]) -> Int {
  claim result >= 0
  claim (result == 0) == any axis in axes { axis.size == 0 }

  last = axes.last() else return 1
  total(axes[..axes.size - 1]) * last.size
}

internal spec fn product(sizes: [Int]) -> Int {
  claim (result == 0) == sizes.has(0)

  last = sizes.last() else return 1
  product(sizes[..sizes.size - 1]) * last
}

internal spec fn label_in(point: [Coordinate], name: Str) -> Label? {
  index = try point.find_where(coordinate => coordinate.axis == name)
  point[index].label
}

// Whether two points give the same label on each of the axes.
internal spec fn agree(axes: [Axis], a: [Coordinate], b: [Coordinate]) -> Bool {
  every axis in axes { label_in(a, axis.name) == label_in(b, axis.name) }
}

// The same, apart from the axis with this name.
internal spec fn agree_except(axes: [Axis], name: Str, a: [Coordinate], b: [Coordinate]) -> Bool {
  every axis in axes {
    axis.name == name or label_in(a, axis.name) == label_in(b, axis.name)
  }
}

// The position that a point gives on an axis, or -1 if it gives none.
internal spec fn place_on(axis: Axis, point: [Coordinate]) -> Int {
  claim -1 <= result < axis.size

  if label_in(point, axis.name) is some(label) { axis.place(label) } else { -1 }
}

// Whether the point gives a position on each axis. It may name other axes too.
internal spec fn covers(axes: [Axis], point: [Coordinate]) -> Bool {
  every axis in axes { place_on(axis, point) >= 0 }
}

// Whether the point names each axis once and no others, with a label that the axis has.
internal spec fn names_a_cell(axes: [Axis], point: [Coordinate]) -> Bool {
  names_each_once(axes, point.map(coordinate => coordinate.axis[..])) and covers(axes, point)
}

// Whether each point that picks a cell from these axes also picks one from the others.
internal spec fn is_within(axes: [Axis], others: [Axis]) -> Bool {
  every point: List<Coordinate> {
    if covers(axes, point) { covers(others, point) }
  }
}

// Where a point's cell is in the flat list.
internal spec fn offset_of(axes: [Axis], point: [Coordinate]) -> Int {
  claim if covers(axes, point) { 0 <= result < total(axes) }

  last = axes.last() else return 0
  offset_of(axes[..axes.size - 1], point) * last.size + place_on(last, point)
}

// Whether the point names the axes in their order, and has the labels of this cell.
internal spec fn is_point_at(axes: [Axis], cell: Int, point: [Coordinate]) -> Bool {
  point.size == axes.size
    and (every index, axis in axes { point[index].axis == axis.name })
    and covers(axes, point)
    and offset_of(axes, point) == cell
}

// Whether the point gives a position on each axis but the one at index.
internal spec fn covers_others(axes: [Axis], index: Int, point: [Coordinate]) -> Bool {
  require 0 <= index < axes.size

  covers(axes[..index], point) and covers(axes[index + 1..], point)
}

// The same point, but at this position on the axis at index.
internal spec fn moved_to(
  axes: [Axis],
  index: Int,
  position: Int,
  point: [Coordinate],
) -> [Coordinate] {
  require names_differ(axes), 0 <= index < axes.size, 0 <= position < axes[index].size
  claim every at, axis in axes {
    place_on(axis, result) == if at == index { position } else { place_on(axis, point) }
  }

  claim covers(axes, result) == covers_others(axes, index, point)

  moved = [Coordinate { axis: axes[index].name, label: axes[index].label_of(position) }] + point
  prove every at, axis in axes {
    at == index or label_in(moved, axis.name) == label_in(point, axis.name)
  }

  moved
}

// Where a point's cell would be, if the axis at index had this size and the point this position.
internal spec fn grouped_offset(
  axes: [Axis],
  index: Int,
  size: Int,
  position: Int,
  point: [Coordinate],
) -> Int {
  require 0 <= index < axes.size
  claim if covers_others(axes, index, point) and 0 <= position < size {
    0 <= result < total(axes[..index]) * size * total(axes[index + 1..])
  }

  (offset_of(axes[..index], point) * size + position) * total(axes[index + 1..])
    + offset_of(axes[index + 1..], point)
}
