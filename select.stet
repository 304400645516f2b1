// Selecting by label or by position. `select` picks one and drops the axis, and `keep` picks any
// number and keeps the axis.

part of array

// Returns the cells at one label, without that axis.
pub fn Array.select(self, name: Str, label: any AsLabel) -> Array<T> fails Problem {
  claim if succeeds { not has_axis(result.axes, name) }
  claim if succeeds {
    every point: List<Coordinate> {
      if label_in(point, name) == Label(label) { result.agrees_at(point, self, point) }
    }
  }

  index = find_axis(@axes, name)
  kept = @keep(name, [Label(label)])
  var axes = @axes
  axes.remove(index)
  prove identical(axes, kept.axes.without(index))
  prove every point: List<Coordinate> {
    if label_in(point, name) == Label(label) {
      covers(axes, point) == kept.has(point)
        and kept.has(point) == @has(point)
        and offset_of(axes, point) == offset_of(kept.axes, point)
    }
  } by {
    offset_without(kept.axes, point, index)
  }

  Array(axes, kept.cells)
}

// Returns the cells at one position, counting from 0, without that axis.
pub fn Array.select_at(self, name: Str, position: Int) -> Array<T> fails Problem {
  @select(name, @axis(name).label(position))
}

// Keeps these labels of an axis, in this order. Fails if one is missing or repeated.
pub fn Array.keep(self, name: Str, labels: [any AsLabel]) -> Array<T> fails Problem {
  claim if succeeds { result.is_part_of(self) and result.axes.size == @axes.size }
  claim if succeeds {
    every at, axis in @axes {
      if axis.name == name {
        result.axes[at].name == name and result.axes[at].lists(labels.map(label => Label(label)))
      } else {
        identical(result.axes[at], axis)
      }
    }
  }

  index = find_axis(@axes, name)
  kept = labels.map(label => Label(label))
  for label in kept { _ = @axes[index].locate(label) }
  @gather(replaced(@axes, index, @axes[index].with_labels(kept)))
}

// Keeps these positions of an axis, in this order. Fails if one is out of range or repeated.
pub fn Array.keep_at(self, name: Str, positions: [Int]) -> Array<T> fails Problem {
  axis = @axis(name)
  @keep(name, positions.map(position => axis.label(position)))
}

// Keeps the positions from start up to, but not including, end.
pub fn Array.keep_range(self, name: Str, start: Int, end: Int) -> Array<T> fails Problem {
  size = @axis(name).size
  if not (0 <= start <= end <= size) { fail :no_such_range(name, start, end) }
  @keep_at(name, List.filled_by(end - start, step => start + step))
}

// Keeps the labels of an axis that pass a test.
pub fn Array.keep_where<T, E>(self, name: Str, is_kept: fn(Label) -> Bool fails E) -> Array<T>
    fails Problem | E {
  @keep(name, @axis(name).labels().filter(is_kept))
}
