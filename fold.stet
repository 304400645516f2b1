// Folding two axes into one, and unfolding them again.

part of array

// Replaces two axes with one whose labels are pairs. It takes the outer axis's place, and the inner
// axis's label changes fastest.
pub fn Array.fold(self, outer_name: Str, inner_name: Str, name: Str) -> Array<T> fails Problem {
  inner_index = find_axis(@axes, inner_name)
  if outer_name == inner_name { fail :duplicate_axis(inner_name) }

  var axes = @axes
  inner = axes.remove(inner_index)
  index = find_axis(axes, outer_name)

  // Once the two axes are neighbors, the cells are in the order of the pairs.
  var neighbors = axes
  neighbors.insert(index + 1, inner)

  fold = Fold { outer: axes[index], inner, inner_shift: inner_index - index }
  axes[index] = Axis.of_fold(name, fold)
  Array(axes, @gather(neighbors).cells)
}

// Replaces a folded axis with the two that it was made of, as far apart as they were. If only some
// pairs are left, each axis gets the labels that those use, and this fails if that leaves a gap.
pub fn Array.unfold(self, name: Str) -> Array<T> fails Problem {
  index = find_axis(@axes, name)
  fold = @axes[index].fold() else fail :not_folded(name)
  whole = Axis.of_fold(name, fold)
  if whole.size != @axes[index].size { fail :missing_pairs(name) }
  @gather(replaced(@axes, index, whole)).split(index, fold)
}

// Unfolds an axis, and puts fill in any gaps.
pub fn Array.unfold_filled(self, name: Str, fill: T) -> Array<T> fails Problem {
  index = find_axis(@axes, name)
  fold = @axes[index].fold() else fail :not_folded(name)
  axes = replaced(@axes, index, Axis.of_fold(name, fold))
  alignment = Alignment(@axes, axes)
  cells = List.filled_by(alignment.cell_count, cell => {
    if alignment.source_of(cell) is some(source) { @cells[source] } else { fill }
  })

  Array { axes, cells }.split(index, fold)
}

// Unfolds the axis at index, which has every pair of the fold in order.
fn Array.split(take self, index: Size, fold: Fold) -> Array<T> fails Problem {
  var axes = replaced(@axes, index, fold.outer)
  var neighbors = axes
  neighbors.insert(index + 1, fold.inner)

  // If axes have been moved or dropped since the fold, the inner one goes as far as there's room.
  axes.insert((index + fold.inner_shift).clamp(0, axes.size), fold.inner)
  Array(neighbors, @cells).gather(axes)
}
