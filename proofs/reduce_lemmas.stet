part of array

spec fn Array.can_group(self, index: Int, groups: [List<Int>]) -> Bool {
  0 <= index < @axes.size and every group in groups {
    every position in group { 0 <= position < @axes[index].size }
  }
}

// The cells that go into one cell of `summaries`.
spec fn Array.members(self, index: Int, groups: [List<Int>], cell: Int) -> [T] {
  opaque

  require @can_group(index, groups)

  stride = total(@axes[index + 1..])
  if stride == 0 or groups.size == 0 or cell < 0 { return [] }
  row = cell / stride
  block = row / groups.size
  if block >= total(@axes[..index]) { return [] }
  groups[row % groups.size].map(position => @cell_in(index, block, position, cell % stride))
}

spec fn Array.cell_in(self, index: Int, block: Int, position: Int, rest: Int) -> T {
  require 0 <= index < @axes.size, 0 <= block < total(@axes[..index])
  require 0 <= position < @axes[index].size, 0 <= rest < total(@axes[index + 1..])

  proof digits_fit(self, index, block, position, rest)

  @cells[(block * @axes[index].size + position) * total(@axes[index + 1..]) + rest]
}

proof fn block_fits<T: Owned + Copy>(array: Array<T>, index: Int, block: Int) {
  require 0 <= index < array.axes.size, 0 <= block < total(array.axes[..index])
  claim total(array.axes[index + 1..]) == 0
    or 0
      <= block * array.axes[index].size
      <= block * array.axes[index].size * total(array.axes[index + 1..])
      <= array.cells.size

  total_around(array.axes, index)
}

proof fn digits_fit<T: Owned + Copy>(
  array: Array<T>,
  index: Int,
  block: Int,
  position: Int,
  rest: Int,
) {
  require 0 <= index < array.axes.size, 0 <= block < total(array.axes[..index])
  require 0 <= position < array.axes[index].size, 0 <= rest < total(array.axes[index + 1..])
  claim 0
    <= (block * array.axes[index].size + position) * total(array.axes[index + 1..]) + rest
    < array.cells.size

  total_around(array.axes, index)
}

proof fn members_at<T: Owned + Copy>(
  array: Array<T>,
  index: Int,
  groups: [List<Int>],
  block: Int,
  number: Int,
  rest: Int,
) {
  require array.can_group(index, groups), 0 <= block < total(array.axes[..index])
  require 0 <= number < groups.size, 0 <= rest < total(array.axes[index + 1..])
  claim identical(
    array.members(
      index,
      groups,
      (block * groups.size + number) * total(array.axes[index + 1..]) + rest,
    ),
    groups[number].map(position => array.cell_in(index, block, position, rest)),
  )

  // The cell's number has three digits: its block, its group and the rest.
  index_splits(block, number, groups.size)

  // The first two then count as one digit beside the rest.
  index_splits(block * groups.size + number, rest, total(array.axes[index + 1..]))
}

proof fn members_are_along<T: Owned + Copy>(
  array: Array<T>,
  index: Int,
  groups: [List<Int>],
  number: Int,
  point: [Coordinate],
) {
  require array.can_group(index, groups),
    0 <= number < groups.size,
    covers_others(array.axes, index, point)
  claim identical(
    array.members(index, groups, grouped_offset(array.axes, index, groups.size, number, point)),
    array.along(index, groups[number], point),
  )

  axes = array.axes
  block = offset_of(axes[..index], point)
  rest = offset_of(axes[index + 1..], point)
  members_at(array, index, groups, block, number, rest)
  prove every position in 0..axes[index].size {
    identical(
      array.at(moved_to(axes, index, position, point)),
      array.cell_in(index, block, position, rest),
    )
  } by {
    moved = moved_to(axes, index, position, point)
    offset_around(axes, index, moved)
    same_places(axes[..index], moved, axes[..index], point)
  }
}

proof fn one_more_member(grouping: [Label], position: Int) {
  require 0 <= position < grouping.size
  claim every group: Label {
    in_group(grouping[..position + 1], group)
      == in_group(grouping[..position], group)
        + if grouping[position] == group { [position] } else { [] }
  } by {
    filter_same(
      range_list(0, position),
      at => grouping[..position + 1][at] == group,
      at => grouping[..position][at] == group,
    )
  }
}
