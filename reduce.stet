// Summarizing the cells along an axis, either all together or in groups.

part of array

// Drops an axis. Each new cell summarizes the cells along it, which are given in the axis's order.
// If the axis is empty, so is each list that summarize gets.
pub fn Array.reduce<T, U: Owned + Copy, E>(
  self,
  name: Str,
  summarize: fn([T]) -> U fails E,
) -> Array<U> fails Problem | E {
  claim if E is nothing {
    succeeds == (@index_of(name) is some(at) and total(@axes.without(at)) <= 1 << 48)
  }

  claim if succeeds {
    @index_of(name) is some(at)
      and identical(result.axes, @axes.without(at))
      and every point: List<Coordinate> {
        if result.has(point) {
          identical(result.at(point), summarize(@along(at, range_list(0, @axes[at].size), point)))
        }
      }
  }

  index = find_axis(@axes, name)
  var axes = @axes
  axis = axes.remove(index)
  cell_count = count_cells(axes)

  // An array with no cells may have a folded axis whose positions wouldn't fit in memory.
  if cell_count == 0 { return Array(axes, List<U>()) }

  every_position = List.filled_by(axis.size, position => position)
  proof dropping_an_axis(@axes, index)
  Array(axes, @summaries(index, [every_position], cell_count, summarize))
}

// Replaces an axis with one that has a label for each group, such as months with quarters. Groups
// are in order of first appearance, and their members don't have to be neighbors.
pub fn Array.regroup<T, G: AsLabel, U: Owned + Copy, E>(
  self,
  name: Str,
  new_name: Str,
  group_of: fn(Label) -> G fails E,
  summarize: fn([T]) -> U fails E,
) -> Array<U> fails Problem | E {
  spec grouping = @labels_along(name).map(label => Label(group_of(label)))

  claim if E is nothing { succeeds == can_rename(@axes, name, new_name) }

  // Only that axis changes, and it has a label for each group.
  claim if succeeds {
    @index_of(name) is some(at)
      and at < result.axes.size
      and identical(result.axes, @axes.with_item_at(at, result.axes[at]))
      and result.axes[at].name == new_name
      and every group: Label { result.axes[at].has(group) == grouping.has(group) }
  }

  // Each new cell summarizes the cells of its own group, once each and in order.
  claim if succeeds {
    @index_of(name) is some(at) and every point: List<Coordinate> {
      if result.has(point) and label_in(point, new_name) is some(group) {
        identical(result.at(point), summarize(@along(at, in_group(grouping, group), point)))
      }
    }
  }

  index = find_axis(@axes, name)
  if taken_name(@axes, index, [new_name]) is some(taken) {
    // A failure of group_of comes before this refusal, but there's no need to keep its groups.
    for position in 0..@axes[index].size { _ = group_of(@axes[index].label_at(position)) }
    fail :duplicate_axis(taken)
  }

  groups = positions_by_group(@axes[index], group_of)
  axes = replaced(@axes, index, Axis(new_name, groups.keys()))
  proof changing_an_axis(@axes, axes, index)
  proof pigeonhole(groups.keys(), group => group, grouping)
  proof shrinking_an_axis(@axes, axes, index)
  prove every point: List<Coordinate> {
    if covers(axes, point) and label_in(point, new_name) is some(group) {
      0 <= place_on(axes[index], point) < groups.size
        and groups.values()[place_on(axes[index], point)] == in_group(grouping, group)
    }
  }

  Array(axes, @summaries(index, groups.values(), count_cells(axes), summarize))
}

fn positions_by_group<G: AsLabel, E>(
  axis: Axis,
  group_of: fn(Label) -> G fails E,
) -> Map<Label, List<Int>> fails E {
  spec grouping = axis.label_list().map(label => Label(group_of(label)))
  claim if succeeds { has_groups(result, grouping) }

  var groups = Map<Label, List<Int>>()
  for position in 0..axis.size {
    invariant has_groups(groups, grouping[..position])

    proof one_more_member(grouping, position)
    groups.get_or_insert(Label(group_of(axis.label_at(position))), []).push(position)
  }

  groups
}

// Returns the cells of an array in which groups of positions take the place of the axis at index.
fn Array.summaries<T, U: Owned + Copy, E>(
  self,
  index: Size,
  groups: [List<Int>],
  cell_count: Size,
  summarize: fn([T]) -> U fails E,
) -> List<U> fails Problem | E {
  require index < @axes.size and are_positions(groups, @axes[index].size)
  spec is_counted = cell_count == total(@axes[..index]) * groups.size * total(@axes[index + 1..])
  claim if E is nothing and is_counted and cell_count <= 1 << 48 { succeeds }
  claim if succeeds and is_counted { result.size == cell_count }
  claim if succeeds and is_counted {
    every point: List<Coordinate> {
      every number, group in groups {
        if covers_others(@axes, index, point) {
          identical(
            result[grouped_offset(@axes, index, groups.size, number, point)],
            summarize(@along(index, group, point)),
          )
        }
      }
    }
  }

  if cell_count == 0 { return [] }

  stride = count_cells(@axes[index + 1..])
  var cells = List<U>(), members = List<T>()
  cells.reserve(cell_count)
  for block in 0..count_cells(@axes[..index]) {
    invariant cells.size == block * groups.size * stride
    invariant every cell, summary in cells {
      identical(summary, summarize(@members(index, groups, cell)))
    }

    proof block_fits(self, index, block)
    start = block * @axes[index].size * stride
    for number, group in groups {
      invariant cells.size == (block * groups.size + number) * stride
      invariant every cell, summary in cells {
        identical(summary, summarize(@members(index, groups, cell)))
      }

      for first in start..start + stride {
        invariant cells.size == (block * groups.size + number) * stride + first - start
        invariant every cell, summary in cells {
          identical(summary, summarize(@members(index, groups, cell)))
        }

        proof members_at(self, index, groups, block, number, first - start)
        members.clear()
        for done, position in group {
          invariant identical(members, @members(index, groups, cells.size)[..done])

          proof digits_fit(self, index, block, position, first - start)
          members.push(@cells[first + position * stride])
        }

        prove identical(members, @members(index, groups, cells.size))
        cells.push(summarize(members))
      }
    }
  }

  prove every point: List<Coordinate> {
    every number, group in groups {
      if covers_others(@axes, index, point) {
        identical(
          @members(index, groups, grouped_offset(@axes, index, groups.size, number, point)),
          @along(index, group, point),
        )
      }
    }
  } by {
    members_are_along(self, index, groups, number, point)
  }

  cells
}

fn are_positions(groups: [List<Int>], size: Size) -> Bool {
  groups.all(group => group.all(position => 0 <= position < size))
}

// The cells at these positions of one axis, which have the point's labels on all the others.
pub spec fn Array.along(self, index: Int, positions: [Int], point: [Coordinate]) -> [T] {
  require 0 <= index < @axes.size, covers_others(@axes, index, point)
  require every position in positions { 0 <= position < @axes[index].size }
  claim result.size == positions.size

  positions.map(position => @at(moved_to(@axes, index, position, point)))
}

// The positions that are in a group, given the group of each.
spec fn in_group(grouping: [Label], group: Label) -> [Int] {
  claim every position in result { 0 <= position < grouping.size }
  claim (result.size > 0) == grouping.has(group)

  range_list(0, grouping.size).filter(position => grouping[position] == group)
}

spec fn has_groups(groups: Map<Label, List<Int>>, grouping: [Label]) -> Bool {
  every group: Label {
    groups.has(group) == grouping.has(group)
      and (groups.get(group) else []) == in_group(grouping, group)
  }
}
