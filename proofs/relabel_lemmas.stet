part of array

// Unfolding an array and its relabeling gives another array and its relabeling.
pub proof fn unfolding_keeps_relabeling<T: Owned + Copy, L: AsLabel, E>(
  folded: Array<T>,
  new_folded: Array<T>,
  apart: Array<T>,
  new_apart: Array<T>,
  fold_name: Str,
  fill: T,
  name: Str,
  change: fn(Label) -> L fails E,
) {
  require new_folded.is_relabeling(folded, name, change)
  require apart.is_unfolding(folded, fold_name, fill)
  require new_apart.is_unfolding(new_folded, fold_name, fill)
  claim new_apart.is_relabeling(apart, name, change)

  if folded.index_of(fold_name) is some(index) and folded.axes[index].fold() is some(fold) {
    prove new_folded.index_of(fold_name) == index
    prove every at, axis in apart.axes { new_apart.axes[at].is_relabeling(axis, name, change) }
    same_sizes(new_apart.axes, apart.axes)
    prove every cell in 0..apart.cells.size {
      identical(new_apart.cells[cell], apart.cells[cell])
    } by {
      point = point_of(apart.axes, cell)
      new_point = point_of(new_apart.axes, cell)
      same_cell_has_new_labels(apart, new_apart.axes, point, new_point, name, change)
      paired = paired_up(folded.axes, index, fold, point)
      new_paired = paired_up(folded.axes, index, fold, new_point)
      pairs_have_new_labels(folded, apart, index, fold, point, new_point, name, change)
      same_names_unfold_alike(folded, new_folded, fold_name, new_paired, new_point)
      cell_or_gap_is_kept(folded, new_folded, index, paired, new_paired, name, change)
      unfolded_cell(folded, apart, fold_name, fill, paired, cell)
      unfolded_cell(new_folded, new_apart, fold_name, fill, new_paired, cell)
    }
  }
}

// The same cell of an array and its relabeling has the old labels in one, and their new ones in the
// other.
proof fn same_cell_has_new_labels<T: Owned + Copy, L: AsLabel, E>(
  array: Array<T>,
  new_axes: [Axis],
  point: [Coordinate],
  new_point: [Coordinate],
  name: Str,
  change: fn(Label) -> L fails E,
) {
  require new_axes.size == array.axes.size
  require every at, axis in array.axes { new_axes[at].is_relabeling(axis, name, change) }
  require array.has(point), covers(new_axes, new_point)
  require offset_of(new_axes, new_point) == offset_of(array.axes, point)
  claim array.relabels_to(point, new_point, name, change)

  same_digits(new_axes, new_point, array.axes, point)
}

// The same point on a folded array's axes, with the pair of its parts' labels on the one at index.
spec fn paired_up(axes: [Axis], index: Int, fold: Fold, point: [Coordinate]) -> [Coordinate] {
  require names_differ(axes), 0 <= index < axes.size
  claim result.size == axes.size
  claim if label_in(point, fold.outer.name) is not none
      and label_in(point, fold.inner.name) is not none {
    is_paired(result, axes[index].name, point, fold.outer.name, fold.inner.name)
  }

  claim every at, axis in axes {
    at == index or label_in(result, axis.name) == given_label(point, axis.name)
  }

  pair = Label.pair(given_label(point, fold.outer.name), given_label(point, fold.inner.name))
  paired = axes.map(axis => Coordinate {
    axis: axis.name,
    label: if axis.name == axes[index].name { pair } else { given_label(point, axis.name) },
  })

  prove every at, axis in axes { label_in(paired, axis.name) == paired[at].label }
  paired
}

// The claims only use this for an axis that the point names.
spec fn given_label(point: [Coordinate], name: Str) -> Label {
  label_in(point, name) else :number(0)
}

// If one point has the new labels of another, it still does once both are paired up.
proof fn pairs_have_new_labels<T: Owned + Copy, L: AsLabel, E>(
  folded: Array<T>,
  apart: Array<T>,
  index: Int,
  fold: Fold,
  point: [Coordinate],
  new_point: [Coordinate],
  name: Str,
  change: fn(Label) -> L fails E,
) {
  require 0 <= index < folded.axes.size, identical(folded.axes[index].fold(), some(fold))
  require identical(apart.axes, unfolded_axes(folded.axes, index, fold))
  require apart.has(point), apart.relabels_to(point, new_point, name, change)

  spec paired = paired_up(folded.axes, index, fold, point)
  spec new_paired = paired_up(folded.axes, index, fold, new_point)
  claim folded.relabels_to(paired, new_paired, name, change)
  claim every at, axis in folded.axes { at == index or place_on(axis, paired) >= 0 }
  claim label_in(paired, folded.axes[index].name) is some(pair) and fold.has(pair)
  claim folded.unfolds_to(folded.axes[index].name, paired, point)
  claim folded.unfolds_to(folded.axes[index].name, new_paired, new_point)

  prove any axis in apart.axes { identical(axis, fold.outer) }
  prove any axis in apart.axes { identical(axis, fold.inner) }
  prove every at, other in folded.axes {
    at == index or any axis in apart.axes { identical(axis, other) }
  }
}

proof fn unfolded_cell<T: Owned + Copy>(
  folded: Array<T>,
  apart: Array<T>,
  name: Str,
  fill: T,
  paired: [Coordinate],
  cell: Int,
) {
  require 0 <= cell < apart.cells.size, paired.size == folded.axes.size
  require apart.is_unfolding(folded, name, fill)
  require folded.unfolds_to(name, paired, point_of(apart.axes, cell))
  claim identical(apart.cells[cell], folded.at_or(paired, fill))

  prove identical(apart.at_or(point_of(apart.axes, cell), fill), folded.at_or(paired, fill))
}

proof fn same_names_unfold_alike<T: Owned + Copy>(
  a: Array<T>,
  b: Array<T>,
  name: Str,
  paired: [Coordinate],
  point: [Coordinate],
) {
  require a.axes.size == b.axes.size, every at, axis in a.axes { b.axes[at].folds_match(axis) }
  claim if a.unfolds_to(name, paired, point) { b.unfolds_to(name, paired, point) }

  prove b.index_of(name) == a.index_of(name)
}

// A pair of the parts' labels has a cell after relabeling just if it had one before.
proof fn cell_or_gap_is_kept<T: Owned + Copy, L: AsLabel, E>(
  array: Array<T>,
  relabeled: Array<T>,
  index: Int,
  point: [Coordinate],
  new_point: [Coordinate],
  name: Str,
  change: fn(Label) -> L fails E,
) {
  require relabeled.is_relabeling(array, name, change)
  require array.relabels_to(point, new_point, name, change)
  require 0 <= index < array.axes.size
  require every at, axis in array.axes { at == index or place_on(axis, point) >= 0 }
  require array.axes[index].fold() is some(fold)
    and label_in(point, array.axes[index].name) is some(pair)
    and fold.has(pair)
  claim relabeled.agrees_at(new_point, array, point)

  if label_in(point, array.axes[index].name) is some(pair) {
    pair_keeps_its_position(array.axes[index], relabeled.axes[index], pair, name, change)
  }

  same_places(relabeled.axes, new_point, array.axes, point)
}

// A pair of the parts' labels is missing after relabeling if it was before.
proof fn pair_keeps_its_position<L: AsLabel, E>(
  axis: Axis,
  relabeled: Axis,
  pair: Label,
  name: Str,
  change: fn(Label) -> L fails E,
) {
  require relabeled.is_relabeling(axis, name, change), axis.fold() is some(fold) and fold.has(pair)
  claim relabeled.place(axis.new_label(pair, name, change)) == axis.place(pair)

  position = relabeled.place(axis.new_label(pair, name, change))
  if position >= 0 {
    listed = axis.label_of(position)
    prove relabeled.place(axis.new_label(listed, name, change)) == position
    prove axis.new_label(listed, name, change) == axis.new_label(pair, name, change)
    prove listed == pair
  }
}

// `is_relabeling` leaves nothing open.
internal proof fn relabelings_are_equal<L: AsLabel, E>(
  a: Axis,
  b: Axis,
  original: Axis,
  name: Str,
  change: fn(Label) -> L fails E,
) {
  require a.is_relabeling(original, name, change), b.is_relabeling(original, name, change)
  claim identical(a, b)

  prove every position in 0..a.size { a.label_of(position) == b.label_of(position) } by {
    label = original.new_label(original.label_of(position), name, change)
    prove a.place(label) == position and b.place(label) == position
  }

  if a.fold() is some(mine) and b.fold() is some(theirs) and original.fold() is some(before) {
    relabelings_are_equal(mine.outer, theirs.outer, before.outer, name, change)
    relabelings_are_equal(mine.inner, theirs.inner, before.inner, name, change)
  }

  same_axis(a, b)
}
