part of shape

internal proof fn total_splits(axes: [Axis], at: Int) {
  require 0 <= at <= axes.size
  claim total(axes) == total(axes[..at]) * total(axes[at..])
  claim if total(axes) > 0 {
    1 <= total(axes[..at]) <= total(axes) and 1 <= total(axes[at..]) <= total(axes)
  }

  if at < axes.size { total_splits(axes[..axes.size - 1], at) }
}

internal proof fn offset_splits(axes: [Axis], point: [Coordinate], at: Int) {
  require 0 <= at <= axes.size
  claim offset_of(axes, point)
    == offset_of(axes[..at], point) * total(axes[at..]) + offset_of(axes[at..], point)
  claim covers(axes, point) == (covers(axes[..at], point) and covers(axes[at..], point))

  if at < axes.size { offset_splits(axes[..axes.size - 1], point, at) }
}

// An offset is a number whose digits are the positions, and whose bases are the axes' sizes.
internal proof fn position_is_digit(axes: [Axis], point: [Coordinate], index: Int) {
  require 0 <= index < axes.size, covers(axes, point)
  claim total(axes[index + 1..]) > 0
    and axes[index].size > 0
    and offset_of(axes, point) / total(axes[index + 1..]) % axes[index].size
      == place_on(axes[index], point)

  after = axes[index + 1..]
  offset_splits(axes, point, index + 1)
  index_splits(offset_of(axes[..index + 1], point), offset_of(after, point), total(after))
}

// An offset depends only on sizes and positions.
internal proof fn same_places(
  axes: [Axis],
  point: [Coordinate],
  others: [Axis],
  other_point: [Coordinate],
) {
  require axes.size == others.size
  require every index, axis in axes {
    axis.size == others[index].size
      and place_on(axis, point) == place_on(others[index], other_point)
  }

  claim offset_of(axes, point) == offset_of(others, other_point)
  claim covers(axes, point) == covers(others, other_point)

  last = axes.size - 1
  if last >= 0 {
    same_places(axes[..last], point, others[..last], other_point)
  }
}

internal proof fn same_sizes(axes: [Axis], others: [Axis]) {
  require axes.size == others.size, every index, axis in axes { axis.size == others[index].size }
  claim total(axes) == total(others)

  last = axes.size - 1
  if last >= 0 { same_sizes(axes[..last], others[..last]) }
}

// On axes of the same sizes, the same offset has the same positions.
internal proof fn same_digits(
  axes: [Axis],
  point: [Coordinate],
  others: [Axis],
  other_point: [Coordinate],
) {
  require axes.size == others.size, every index, axis in axes { axis.size == others[index].size }
  require covers(axes, point), covers(others, other_point)
  require offset_of(axes, point) == offset_of(others, other_point)
  claim every index, axis in axes {
    place_on(axis, point) == place_on(others[index], other_point)
  }

  last = axes.size - 1
  if last >= 0 {
    index_splits(offset_of(axes[..last], point), place_on(axes[last], point), axes[last].size)
    index_splits(
      offset_of(others[..last], other_point),
      place_on(others[last], other_point),
      axes[last].size,
    )
    same_digits(axes[..last], point, others[..last], other_point)
  }
}

internal proof fn total_without(axes: [Axis], index: Int) {
  require 0 <= index < axes.size
  claim total(axes) == total(axes.without(index)) * axes[index].size

  total_splits(axes, index + 1)
  total_splits(axes.without(index), index)
}

// One axis can take the place of two neighbors, if its size is the product of theirs.
internal proof fn total_of_pair(apart: [Axis], folded: [Axis], index: Int) {
  require 0 <= index < folded.size, apart.size == folded.size + 1
  require identical(apart[..index], folded[..index]),
    identical(apart[index + 2..], folded[index + 1..])
  require folded[index].size == apart[index].size * apart[index + 1].size
  claim total(apart) == total(folded)
}

internal proof fn offset_of_pair(
  apart: [Axis],
  point: [Coordinate],
  folded: [Axis],
  paired: [Coordinate],
  index: Int,
) {
  require 0 <= index < folded.size, apart.size == folded.size + 1
  require identical(apart[..index], folded[..index]),
    identical(apart[index + 2..], folded[index + 1..])
  require folded[index].size == apart[index].size * apart[index + 1].size
  require every at, axis in folded {
    at == index or place_on(axis, paired) == place_on(axis, point)
  }

  claim if place_on(folded[index], paired)
      == place_on(apart[index], point) * apart[index + 1].size + place_on(apart[index + 1], point) {
    offset_of(apart, point) == offset_of(folded, paired)
  }

  claim if (place_on(folded[index], paired) >= 0)
      == (place_on(apart[index], point) >= 0 and place_on(apart[index + 1], point) >= 0) {
    covers(apart, point) == covers(folded, paired)
  }

  same_places(folded[..index], paired, apart[..index], point)

  // The axes after the pair are unchanged too, but one place further on.
  same_places(folded[index + 1..], paired, apart[index + 2..], point)
  offset_splits(folded, paired, index + 1)
  prove offset_of(apart[..index + 1], point)
    == offset_of(apart[..index], point) * apart[index].size + place_on(apart[index], point)
  prove offset_of(apart[..index + 2], point)
    == offset_of(apart[..index + 1], point) * apart[index + 1].size
      + place_on(apart[index + 1], point)
}

// An axis with one label makes no difference to where cells are.
internal proof fn offset_without(axes: [Axis], point: [Coordinate], index: Int) {
  require 0 <= index < axes.size, axes[index].size == 1, place_on(axes[index], point) == 0
  claim offset_of(axes.without(index), point) == offset_of(axes, point)
  claim covers(axes.without(index), point) == covers(axes, point)

  offset_splits(axes, point, index + 1)
  offset_splits(axes.without(index), point, index)
}

// Every cell has a point, so a claim about all points is about all cells.
internal spec fn point_of(axes: [Axis], cell: Int) -> [Coordinate] {
  require names_differ(axes), 0 <= cell < total(axes)
  claim result.size == axes.size
  claim every index, coordinate in result { coordinate.axis == axes[axes.size - 1 - index].name }
  claim covers(axes, result) and offset_of(axes, result) == cell

  last = axes.last() else return []
  earlier = axes[..axes.size - 1]
  rest = point_of(earlier, cell / last.size)
  coordinate = Coordinate { axis: last.name, label: last.label_of(cell % last.size) }
  point = [coordinate] + rest
  prove every axis in earlier { label_in(point, axis.name) == label_in(rest, axis.name) }
  proof same_places(earlier, point, earlier, rest)
  point
}

internal proof fn total_around(axes: [Axis], index: Int) {
  require 0 <= index < axes.size
  claim total(axes) == total(axes[..index]) * axes[index].size * total(axes[index + 1..])
}

internal proof fn offset_around(axes: [Axis], index: Int, point: [Coordinate]) {
  require 0 <= index < axes.size
  claim offset_of(axes, point)
    == grouped_offset(axes, index, axes[index].size, place_on(axes[index], point), point)
  claim covers(axes, point)
    == (covers_others(axes, index, point) and place_on(axes[index], point) >= 0)

  offset_splits(axes, point, index + 1)
}

internal proof fn dropping_an_axis(axes: [Axis], index: Int) {
  require 0 <= index < axes.size
  claim total(axes.without(index)) == total(axes[..index]) * total(axes[index + 1..])
  claim every point: List<Coordinate> {
    covers(axes.without(index), point) == covers_others(axes, index, point)
      and offset_of(axes.without(index), point) == grouped_offset(axes, index, 1, 0, point)
  } by {
    offset_splits(axes.without(index), point, index)
  }

  total_splits(axes.without(index), index)
}

internal proof fn changing_an_axis(axes: [Axis], changed: [Axis], index: Int) {
  require 0 <= index < axes.size, changed.size == axes.size
  require identical(changed, axes.with_item_at(index, changed[index]))
  claim total(changed) == total(axes[..index]) * changed[index].size * total(axes[index + 1..])
  claim every point: List<Coordinate> {
    covers(changed, point)
        == (covers_others(axes, index, point) and place_on(changed[index], point) >= 0)
      and offset_of(changed, point)
        == grouped_offset(axes, index, changed[index].size, place_on(changed[index], point), point)
  } by {
    offset_around(changed, index, point)
  }

  total_around(changed, index)
}

internal proof fn total_in_any_order(axes: [Axis], others: [Axis]) {
  require names_differ(axes), names_differ(others), has_names_of(axes, others)
  require every axis in axes {
    any other in others { identical(axis, other) }
  }

  claim total(axes) == total(others)

  if axes.last() is some(last)
      and others.find_where(other => other.name == last.name) is some(index) {
    total_without(others, index)
    total_in_any_order(axes[..axes.size - 1], others.without(index))
  }
}

internal proof fn shrinking_an_axis(axes: [Axis], changed: [Axis], index: Int) {
  require 0 <= index < axes.size, changed.size == axes.size
  require identical(changed, axes.with_item_at(index, changed[index]))
  claim if changed[index].size <= axes[index].size { total(changed) <= total(axes) }
  claim if changed[index].name == axes[index].name
      and (every label: Label { not changed[index].has(label) or axes[index].has(label) }) {
    is_within(changed, axes)
  }
}

internal proof fn total_is_product(axes: [Axis], sizes: [Int]) {
  require axes.size == sizes.size, every index, axis in axes { axis.size == sizes[index] }
  claim total(axes) == product(sizes)

  last = axes.size - 1
  if last >= 0 { total_is_product(axes[..last], sizes[..last]) }
}

proof fn product_grows(sizes: [Int], at: Int) {
  require 0 <= at <= sizes.size, every size in sizes { size > 0 }
  claim 1 <= product(sizes[..at]) <= product(sizes)

  if sizes.size > 0 {
    product_grows(sizes[..sizes.size - 1], min(at, sizes.size - 1))
  }
}

// `point_of` names the axes from last to first.
proof fn reversed_point(axes: [Axis], cell: Int, point: [Coordinate]) {
  require names_differ(axes), 0 <= cell < total(axes), point == point_of(axes, cell).reversed()
  claim is_point_at(axes, cell, point)

  backward = point_of(axes, cell)

  prove every index, axis in axes { label_in(point, axis.name) == point[index].label }
  same_places(axes, point, axes, backward)
}

// Two points have the same cell exactly when they have the same labels.
internal proof fn same_offset(axes: [Axis], a: [Coordinate], b: [Coordinate]) {
  require covers(axes, a), covers(axes, b)
  claim (offset_of(axes, a) == offset_of(axes, b)) == agree(axes, a, b)

  if axes.last() is some(last) {
    earlier = axes[..axes.size - 1]
    same_offset(earlier, a, b)
  }
}
