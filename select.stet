// Selecting by label or by position. `select` picks one and drops the axis, and `keep` picks any
// number and keeps the axis.

part of array

// Returns the cells at one label, without that axis.
pub fn Array.select(self, name: Str, label: any AsLabel) -> Array<T> fails Problem {
  claim succeeds == (@index_of(name) is some(at) and @axes[at].has(Label(label)))
  claim if succeeds { result.is_slice(self, name, Label(label)) }
  claim never panics except ["deep recursion", "deep values"]

  index = find_axis(@axes, name)
  kept = @keep(name, [Label(label)])
  var axes = @axes
  axes.remove(index)
  prove identical(axes, kept.axes.without(index))
  prove every point: List<Coordinate> {
    if label_in(point, name) == Label(label) {
      covers(axes, point) == kept.has(point)
        and kept.has(point) == @has(point)
        and offset_of(axes, point) == offset_of(kept.axes, point)
    }
  } by {
    offset_without(kept.axes, point, index)
  }

  proof total_without(kept.axes, index)
  Array(axes, kept.cells)
}

// Returns the cells at one position, counting from 0, without that axis.
pub fn Array.select_at(self, name: Str, position: Int) -> Array<T> fails Problem {
  claim succeeds == (@index_of(name) is some(at) and 0 <= position < @axes[at].size)
  claim if succeeds { result.is_slice(self, name, @labels_along(name)[position]) }
  claim never panics except ["deep recursion", "deep values"]

  @select(name, @axis(name).label(position))
}

// Keeps these labels of an axis, in this order. Fails if one is missing or repeated.
pub fn Array.keep(self, name: Str, labels: [any AsLabel]) -> Array<T> fails Problem {
  spec given = labels.map(label => Label(label))
  claim succeeds
    == (@index_of(name) is some(at)
      and labels_differ(given)
      and every label in given { @axes[at].has(label) })
  claim if succeeds { result.is_selection(self, name, given) }
  claim never panics except ["deep recursion", "deep values"]

  index = find_axis(@axes, name)
  kept = labels.map(label => Label(label))
  for label in kept { _ = @axes[index].locate(label) }
  proof no_more_than_size(@axes[index], kept)
  axes = replaced(@axes, index, @axes[index].narrowed_to(kept))
  proof shrinking_an_axis(@axes, axes, index)
  prove every label: Label {
    if axes[index].has(label) { @axes[index].has(label) }
  }

  prove is_within(axes, @axes)
  @gather(axes)
}

// Keeps these positions of an axis, in this order. Fails if one is out of range or repeated.
pub fn Array.keep_at(self, name: Str, positions: [Int]) -> Array<T> fails Problem {
  spec all = @labels_along(name)
  claim succeeds
    == (has_axis(@axes, name)
      and positions.all_distinct(position => position)
      and every position in positions { 0 <= position < all.size })
  claim if succeeds {
    result.is_selection(self, name, positions.map(position => all[position]))
  }

  claim never panics except ["deep recursion", "deep values"]

  axis = @axis(name)
  @keep(name, positions.map(position => axis.label(position)))
}

// Keeps the positions from start up to, but not including, end.
pub fn Array.keep_range(self, name: Str, start: Int, end: Int) -> Array<T> fails Problem {
  claim succeeds == (has_axis(@axes, name) and 0 <= start <= end <= @labels_along(name).size)
  claim if succeeds {
    result.is_selection(self, name, @labels_along(name)[start..end])
  }

  claim never panics except ["deep recursion", "deep values"]

  size = @axis(name).size
  if not (0 <= start <= end <= size) { fail :no_such_range(name, start, end) }
  @keep_at(name, List.filled_by(end - start, step => start + step))
}

// Keeps the labels of an axis that pass a test.
pub fn Array.keep_where<T, E>(self, name: Str, is_kept: fn(Label) -> Bool fails E) -> Array<T>
    fails Problem | E {
  claim if E is nothing { succeeds == has_axis(@axes, name) }
  claim if succeeds {
    result.is_selection(self, name, @labels_along(name).filter(is_kept))
  }

  @keep(name, @axis(name).labels().filter(is_kept))
}

// Whether this array has the original's cells at one label, and lacks that axis.
pub spec fn Array.is_slice(self, original: Array<T>, name: Str, label: Label) -> Bool {
  original.index_of(name) is some(index)
    and identical(@axes, original.axes.without(index))
    and every point: List<Coordinate> {
      if label_in(point, name) == label { @agrees_at(point, original, point) }
    }
}

// Whether this array is the original, with just these labels on one axis. If that's a fold, the
// labels that its parts keep are in their old order.
pub spec fn Array.is_selection(self, original: Array<T>, name: Str, labels: [Label]) -> Bool {
  @is_part_of(original) and @axes.size == original.axes.size and every at, axis in original.axes {
    if axis.name == name {
      @axes[at].folds_match(axis)
        and @axes[at].lists(labels)
        and @axes[at].has_parts_in_order_of(axis, axis)
    } else {
      identical(@axes[at], axis)
    }
  }
}
