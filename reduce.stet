// Summarizing the cells along an axis, either all together or in groups.

part of array

// Drops an axis. Each new cell summarizes the cells along it, which are given in the axis's order.
// If the axis is empty, so is each list that summarize gets.
pub fn Array.reduce<T, U: Owned + Copy, E>(
  self,
  name: Str,
  summarize: fn([T]) -> U fails E,
) -> Array<U> fails Problem | E {
  index = find_axis(@axes, name)
  var axes = @axes
  axis = axes.remove(index)
  every_position = List.filled_by(axis.size, position => position)
  Array(axes, @summaries(index, [every_position], count_cells(axes), summarize))
}

// Replaces an axis with one that has a label for each group, such as months with quarters. Groups
// are in order of first appearance, and their members don't have to be neighbors.
pub fn Array.regroup<T, G: AsLabel, U: Owned + Copy, E>(
  self,
  name: Str,
  new_name: Str,
  group_of: fn(Label) -> G fails E,
  summarize: fn([T]) -> U fails E,
) -> Array<U> fails Problem | E {
  index = find_axis(@axes, name)
  var groups = Map<Label, List<Int>>()
  for position in 0..@axes[index].size {
    group = Label(group_of(@axes[index].label_at(position)))
    groups.get_or_insert(group, []).push(position)
  }

  axes = replaced(@axes, index, Axis(new_name, groups.keys()))
  Array(axes, @summaries(index, groups.values(), count_cells(axes), summarize))
}

// Returns the cells of an array in which groups of positions take the place of the axis at index.
fn Array.summaries<T, U: Owned + Copy, E>(
  self,
  index: Size,
  groups: [List<Int>],
  cell_count: Size,
  summarize: fn([T]) -> U fails E,
) -> List<U> fails Problem | E {
  if cell_count == 0 { return [] }

  stride = count_cells(@axes[index + 1..])
  var cells = List<U>(), members = List<T>()
  cells.reserve(cell_count)
  for block in 0..count_cells(@axes[..index]) {
    start = block * @axes[index].size * stride
    for group in groups {
      for first in start..start + stride {
        members.clear()
        for position in group { members.push(@cells[first + position * stride]) }
        cells.push(summarize(members))
      }
    }
  }

  cells
}
