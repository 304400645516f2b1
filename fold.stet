// Folding two axes into one, and unfolding them again.

part of array

// Replaces two axes with one whose labels are pairs. It takes the outer axis's place, and the inner
// axis's label changes fastest.
pub fn Array.fold(self, outer_name: Str, inner_name: Str, name: Str) -> Array<T> fails Problem {
  claim if can_fold(@axes, outer_name, inner_name, name) { succeeds }
  claim never panics except ["deep recursion", "deep values"]
  claim if succeeds { result.is_fold_of(self, name) }

  // Each cell is found under the pair of its two labels.
  claim if succeeds {
    every point: List<Coordinate> {
      every paired: List<Coordinate> {
        if is_paired(paired, name, point, outer_name, inner_name)
            and agree_except(result.axes, name, paired, point) {
          result.agrees_at(paired, self, point)
        }
      }
    }
  }

  inner_index = find_axis(@axes, inner_name)
  if outer_name == inner_name { fail :duplicate_axis(inner_name) }

  var axes = @axes
  inner = axes.remove(inner_index)
  index = find_axis(axes, outer_name)

  // Once the two axes are neighbors, the cells are in the order of the pairs.
  var neighbors = axes
  neighbors.insert(index + 1, inner)

  proof total_without(@axes, inner_index)
  proof total_without(neighbors, index + 1)
  prove identical(neighbors.without(index + 1), axes)

  fold = Fold { outer: axes[index], inner, inner_shift: inner_index - index }
  axes[index] = Axis.of_fold(name, fold)

  // `Array(…)` would refuse this too, but only after the cells were gathered.
  if taken_name(axes, index, [name]) is some(taken) { fail :duplicate_axis(taken) }
  prove names_differ(axes)
  proof total_of_pair(neighbors, axes, index)
  prove every point: List<Coordinate> {
    every paired: List<Coordinate> {
      if names_differ(axes)
          and is_paired(paired, name, point, outer_name, inner_name)
          and agree_except(axes, name, paired, point) {
        covers(axes, paired) == covers(neighbors, point)
          and (not covers(axes, paired) or offset_of(axes, paired) == offset_of(neighbors, point))
      }
    }
  } by {
    offset_of_pair(neighbors, point, axes, paired, index)
  }

  prove is_within(neighbors, @axes)
  Array(axes, @gather(neighbors).cells)
}

// Replaces a folded axis with the two that it was made of, as far apart as they were. If only some
// pairs are left, each axis gets the labels that those use, and this fails if that leaves a gap.
pub fn Array.unfold(self, name: Str) -> Array<T> fails Problem {
  claim never panics except ["deep recursion", "deep values"]
  claim every original: Array<T> {
    if @is_fold_of(original, name) { succeeds and identical(result, original) }
  }

  claim if succeeds { result.has_unfolded_axes(self, name) }

  // Whatever has happened since the fold, each cell goes to the two labels of its pair.
  claim if succeeds {
    every point: List<Coordinate> {
      every paired: List<Coordinate> {
        if @unfolds_to(name, paired, point) { result.agrees_at(point, self, paired) }
      }
    }
  }

  index = find_axis(@axes, name)
  fold = @axes[index].fold() else fail :not_folded(name)
  whole = Axis.of_fold(name, fold)
  if whole.size != @axes[index].size { fail :missing_pairs(name) }
  if taken_name(@axes, index, fold.part_names()) is some(taken) { fail :duplicate_axis(taken) }
  proof same_size_has_all(@axes[index], whole)
  ordered = @gather(replaced(@axes, index, whole))
  proof same_cells(ordered, self)
  proof every_pair_covers(self, ordered, index, fold)
  ordered.split(index, fold)
}

// Unfolds an axis, and puts fill in any gaps.
pub fn Array.unfold_filled(self, name: Str, fill: T) -> Array<T> fails Problem {
  claim never panics except ["deep recursion", "deep values"]
  claim every original: Array<T> {
    if @is_fold_of(original, name) { succeeds and identical(result, original) }
  }

  claim if succeeds { result.has_unfolded_axes(self, name) }

  // No cell is lost or moved, and the fill only goes where there was none.
  claim if succeeds {
    every point: List<Coordinate> {
      every paired: List<Coordinate> {
        if @unfolds_to(name, paired, point) {
          (result.has(point) or not @has(paired))
            and identical(result.at_or(point, fill), @at_or(paired, fill))
        }
      }
    }
  }

  index = find_axis(@axes, name)
  fold = @axes[index].fold() else fail :not_folded(name)
  axes = replaced(@axes, index, Axis.of_fold(name, fold))

  // Too many cells are refused first, and then a taken name. Both come before the gaps are filled,
  // since those may not fit in memory.
  check_can_be_array(axes)
  if taken_name(@axes, index, fold.part_names()) is some(taken) { fail :duplicate_axis(taken) }
  filled = @gather_filled(axes, fill)
  proof every_pair_covers(self, filled, index, fold)
  prove every point: List<Coordinate> {
    if filled.has(point) { identical(filled.at(point), @at_or(point, fill)) }
  }

  // Straight after a fold, there's nothing to fill.
  prove if @axes[index].whole_fold() is not none { identical(filled, self) } by {
    same_cells(filled, self)
  }

  filled.split(index, fold)
}

// Unfolds the axis at index, which has every pair of the fold in order.
fn Array.split(take self, index: Size, fold: Fold) -> Array<T> fails Problem {
  require index < @axes.size
  spec is_whole = identical((old @axes)[index].whole_fold(), some(fold))
  claim every original: Array<T> {
    if (old self).is_folded_at(index, fold, original) { succeeds and identical(result, original) }
  }

  claim if succeeds {
    identical(result.axes, unfolded_axes(old @axes, index, fold))
  }

  claim if succeeds and is_whole {
    every point: List<Coordinate> {
      every paired: List<Coordinate> {
        if (old self).unfolds_to((old @axes)[index].name, paired, point) {
          result.agrees_at(point, old self, paired)
        }
      }
    }
  }

  var axes = replaced(@axes, index, fold.outer)
  var neighbors = axes
  neighbors.insert(index + 1, fold.inner)

  // If axes have been moved or dropped since the fold, the inner one goes as far as there's room.
  axes.insert((index + fold.inner_shift).clamp(0, axes.size), fold.inner)

  prove every point: List<Coordinate> {
    every paired: List<Coordinate> {
      if is_whole and @unfolds_to(@axes[index].name, paired, point) {
        covers(@axes, paired) == covers(neighbors, point)
          and (not covers(@axes, paired) or offset_of(@axes, paired) == offset_of(neighbors, point))
      }
    }
  } by {
    offset_of_pair(neighbors, point, @axes, paired, index)
  }

  prove is_within(axes, neighbors)
  unfolded = Array(neighbors, @cells).gather(axes)
  prove every original: Array<T> {
    if (old self).is_folded_at(index, fold, original) { identical(unfolded, original) }
  } by {
    same_cells(unfolded, original)
  }

  unfolded
}

// Two different axes can be folded if no third one has the new name, and their pairs can be
// counted.
spec fn can_fold(axes: [Axis], outer_name: Str, inner_name: Str, name: Str) -> Bool {
  outer = axes.find_where(axis => axis.name == outer_name) else return false
  inner = axes.find_where(axis => axis.name == inner_name) else return false
  outer != inner
    and (name == outer_name or name == inner_name or not has_axis(axes, name))
    and axes[outer].size * axes[inner].size <= 1 << 48
}

// Whether the first point's label for the folded axis is the pair of the second's for its parts. It
// takes two points, since the folded axis may have the name of one of its parts.
spec fn is_paired(
  paired: [Coordinate],
  name: Str,
  point: [Coordinate],
  outer_name: Str,
  inner_name: Str,
) -> Bool {
  label_in(paired, name) is some(:pair(outer, inner))
    and label_in(point, outer_name) == outer
    and label_in(point, inner_name) == inner
}

// Whether the second point is the first, with the pair on the named axis taken apart.
pub spec fn Array.unfolds_to(self, name: Str, paired: [Coordinate], point: [Coordinate]) -> Bool {
  index = @index_of(name) else return false
  @axes[index].fold() is some(fold)
    and is_paired(paired, name, point, fold.outer.name, fold.inner.name)
    and agree_except(@axes, name, paired, point)
}

// Whether this array is the original with two axes folded into one of this name. `fold` claims that
// of its result, and `unfold` claims to give back any such original.
pub spec fn Array.is_fold_of(self, original: Array<T>, name: Str) -> Bool {
  index = @index_of(name) else return false
  @axes[index].whole_fold() is some(fold) and @is_folded_at(index, fold, original)
}

spec fn Array.is_folded_at(self, index: Int, fold: Fold, original: Array<T>) -> Bool {
  inner_index = index + fold.inner_shift
  if not (0 <= index < @axes.size and 0 <= inner_index <= @axes.size) { return false }

  others = @axes.with_item_at(index, fold.outer)
  neighbors = side_by_side(@axes, index, fold)
  identical(original.axes, others[..inner_index] + [fold.inner] + others[inner_index..])
    and names_differ(neighbors)
    and has_names_of(original.axes, neighbors)
    and total(neighbors) == @cells.size
    and every point: List<Coordinate> {
      if covers(neighbors, point) {
        original.has(point) and identical(@cells[offset_of(neighbors, point)], original.at(point))
      }
    }
}

spec fn side_by_side(axes: [Axis], index: Int, fold: Fold) -> [Axis] {
  require 0 <= index < axes.size

  axes[..index] + [fold.outer, fold.inner] + axes[index + 1..]
}

// Whether this array has the other's axes, with the named one's parts in its place.
pub spec fn Array.has_unfolded_axes(self, folded: Array<T>, name: Str) -> Bool {
  index = folded.index_of(name) else return false
  folded.axes[index].fold() is some(fold)
    and identical(@axes, unfolded_axes(folded.axes, index, fold))
}

spec fn unfolded_axes(axes: [Axis], index: Int, fold: Fold) -> [Axis] {
  require 0 <= index < axes.size

  others = axes.with_item_at(index, fold.outer)
  inner_index = max(0, min(index + fold.inner_shift, axes.size))
  others[..inner_index] + [fold.inner] + others[inner_index..]
}

// Whether this array is the other with the named axis unfolded, and fill in any gaps.
pub spec fn Array.is_unfolding(self, folded: Array<T>, name: Str, fill: T) -> Bool {
  @has_unfolded_axes(folded, name) and every point: List<Coordinate> {
    every paired: List<Coordinate> {
      if folded.unfolds_to(name, paired, point) {
        identical(@at_or(point, fill), folded.at_or(paired, fill))
      }
    }
  }
}
