// Joining two axes of one name, on the labels that they share or on all of them.

part of axis

// Which labels are kept when two axes of the same name are lined up.
internal type Join = shared | all

// This axis's labels come first, in their order, and then any that only the other has.
internal fn Axis.joined(self, other: Axis, join: Join) -> Axis fails Problem {
  claim succeeds == @folds_match(other)
  claim if succeeds {
    result.folds_match(self) and result.size == @joined_size(other, join)
  }

  claim if succeeds {
    every label: Label {
      result.has(label) == join.keeps(@has(label), other.has(label))
    }
  }

  claim if succeeds { result.is_in_order_of(self, other) }
  claim if succeeds { result.has_parts_in_order_of(self, other) }
  claim never panics except ["deep recursion", "deep values"]

  // The pair (Oslo, Rome) doesn't mean the same in a fold of from and to as in one of to and from.
  if not @is_folded_like(other) { fail :folded_differently(@name) }
  if @is_labeled_like(other) { return self }

  has_nothing_to_match = match join {
    :shared => @size == 0 or other.size == 0
    :all => @size == 0 and other.size == 0
  }

  // A fold of regions and no months has no pairs, but its regions still have to be lined up.
  if has_nothing_to_match and @fold() is some(mine) and other.fold() is some(theirs) {
    outer = mine.outer.joined(theirs.outer, join)
    inner = mine.inner.joined(theirs.inner, join)
    return Axis.without_pairs(@name, Fold { ..mine, outer, inner })
  }

  // Whole folds share each pair of the labels that their parts share, so none has to be listed.
  if join is :shared and @whole_fold() is some(mine) and other.whole_fold() is some(theirs) {
    outer = mine.outer.joined(theirs.outer, join)
    inner = mine.inner.joined(theirs.inner, join)
    if outer.size == 0 or inner.size == 0 {
      proof counts_shared(self, other, [])
      return pick_from_both([], self, other)
    }

    prove outer.size * inner.size <= mine.outer.size * mine.inner.size
    whole = Axis.of_fold(@name, Fold { ..mine, outer, inner })
    proof shared_parts_make_shared_pairs(whole, self, other)
    return whole
  }

  labels = match join {
    :shared => @shared_labels(other)
    :all => @labels() + other.labels().filter(label => @find(label) is none)
  }

  prove are_in_order(labels, self, other)
  pick_from_both(labels, self, other)
}

// Returns a folded axis with no labels. Its parts keep theirs, unless both have some, which would
// leave nothing but gaps to unfold.
fn Axis.without_pairs(name: Str, take fold: Fold) -> Axis fails Problem {
  claim succeeds and result.name == name and result.size == 0
  claim if succeeds {
    result.whole_fold() is some(kept)
      and kept.outer.folds_match(old fold.outer)
      and kept.inner.folds_match(old fold.inner)
      and kept.outer.is_in_order_of(old fold.outer, old fold.outer)
      and kept.inner.is_in_order_of(old fold.inner, old fold.inner)
      and kept.outer.has_parts_in_order_of(old fold.outer, old fold.outer)
      and kept.inner.has_parts_in_order_of(old fold.inner, old fold.inner)
  }

  // Neither part is favored, and labels are only dropped to avoid gaps.
  claim if succeeds and result.fold() is some(kept) {
    if old fold.outer.size * old fold.inner.size == 0 {
      identical(kept, old fold)
    } else {
      kept.outer.size == 0 and kept.inner.size == 0
    }
  }

  if fold.outer.size > 0 and fold.inner.size > 0 {
    fold.outer = fold.outer.narrowed_to([])
    fold.inner = fold.inner.narrowed_to([])
  }

  Axis.of_fold(name, fold)
}

// Returns the labels that both axes have, in this one's order. Only the shorter axis is listed,
// since the other may be a fold whose pairs wouldn't fit in memory.
fn Axis.shared_labels(self, other: Axis) -> List<Label> {
  claim labels_differ(result) and result.size == @joined_size(other, :shared)
  claim every label: Label { result.has(label) == (@has(label) and other.has(label)) }
  claim are_in_order(result, self, other)

  if @size <= other.size {
    return @labels().filter(label => other.find(label) is not none)
  }

  var labels = other.labels().filter(label => @find(label) is not none)
  labels.sort_by_int(label => @find(label) else panic("both axes have it"))
  proof counts_shared(self, other, labels)
  labels
}

// Whether both are plain, or both were folded from axes of the same names in the same order.
fn Axis.is_folded_like(self, other: Axis) -> Bool {
  claim result == @folds_match(other)

  @name == other.name and match (@fold(), other.fold()) {
    (some(mine), some(theirs)) =>
      mine.outer.is_folded_like(theirs.outer) and mine.inner.is_folded_like(theirs.inner)
    (none, none) => true
    else => false
  }
}

// The claims are written in terms of these definitions.

internal spec fn Axis.joined_size(self, other: Axis, join: Join) -> Int {
  match join {
    :shared => @label_list().count(label => other.has(label))
    :all => @size + other.label_list().count(label => not @has(label))
  }
}

internal spec fn Join.keeps(self, in_left: Bool, in_right: Bool) -> Bool {
  match self {
    :shared => in_left and in_right
    :all => in_left or in_right
  }
}
