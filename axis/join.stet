// Joining two axes of one name, on the labels that they share or on all of them.

part of axis

// Which labels are kept when two axes of the same name are lined up.
internal type Join = shared | all

// This axis's labels come first, in their order, and then any that only the other has.
internal fn Axis.joined(self, other: Axis, join: Join) -> Axis fails Problem {
  claim succeeds == @folds_match(other)
  claim if succeeds { result.is_join_of(self, other, join) }
  claim never panics except ["deep recursion", "deep values"]

  // The pair (Oslo, Rome) doesn't mean the same in a fold of from and to as in one of to and from.
  if not @is_folded_like(other) { fail :folded_differently(@name) }
  if @is_labeled_like(other) { return self }

  if @can_join_by_parts(other, join) { return @joined_by_parts(other, join) }

  labels = match join {
    :shared => @shared_labels(other)
    :all => @labels() + other.labels().filter(label => @find(label) is none)
  }

  prove are_in_order(labels, self, other)
  prove labels.size == @joined_size(other, join)
  pick_from_both(labels, self, other)
}

// Whole folds share each pair of the labels that their parts share, so none has to be listed. And a
// fold of regions and no months has no pairs to match, but its regions still have to be lined up.
fn Axis.can_join_by_parts(self, other: Axis, join: Join) -> Bool {
  @fold() is not none and match join {
    :shared => @size == 0
      or other.size == 0
      or (@whole_fold() is not none and other.whole_fold() is not none)
    :all => @size == 0 and other.size == 0
  }
}

fn Axis.joined_by_parts(self, other: Axis, join: Join) -> Axis fails Problem {
  proved require @folds_match(other) and @can_join_by_parts(other, join)
  claim succeeds and result.is_join_of(self, other, join)
  claim never panics except ["deep recursion", "deep values"]

  (some(mine), some(theirs)) = (@fold(), other.fold()) else fail :folded_differently(@name)
  outer = mine.outer.joined(theirs.outer, join)
  inner = mine.inner.joined(theirs.inner, join)
  had_pairs = @size > 0 and other.size > 0
  prove if had_pairs { outer.size * inner.size <= mine.outer.size * mine.inner.size }
  joined = Axis.of_joined_parts(@name, Fold { ..mine, outer, inner }, had_pairs)
  prove if joined.size > 0 {
    is_shared(joined, self, other) and joined.size == @joined_size(other, join)
  } by {
    shared_parts_make_shared_pairs(joined, self, other)
  }

  prove if had_pairs and joined.size == 0 { @joined_size(other, join) == 0 } by {
    counts_shared(self, other, [])
  }

  joined
}

// Returns an axis with every pair of these parts. In two cases it has none, and neither part keeps
// any labels: if there were pairs to match and all are lost, as after a selection of none, and if
// there were none and the parts would make some, which would leave nothing but gaps to unfold.
fn Axis.of_joined_parts(name: Str, take fold: Fold, had_pairs: Bool) -> Axis fails Problem {
  spec pair_count = old fold.outer.size * old fold.inner.size
  claim if not had_pairs or pair_count <= max_count { succeeds }
  claim if succeeds {
    result.name == name and result.size == if had_pairs { pair_count } else { 0 }
  }

  claim if succeeds {
    result.whole_fold() is some(kept)
      and kept.inner_shift == old fold.inner_shift
      and kept.outer.folds_match(old fold.outer)
      and kept.inner.folds_match(old fold.inner)
      and kept.outer.is_in_order_of(old fold.outer, old fold.outer)
      and kept.inner.is_in_order_of(old fold.inner, old fold.inner)
      and kept.outer.has_parts_in_order_of(old fold.outer, old fold.outer)
      and kept.inner.has_parts_in_order_of(old fold.inner, old fold.inner)
  }

  // Neither part is favored, and labels are only dropped in those two cases.
  claim if succeeds and result.fold() is some(kept) {
    if (pair_count > 0) == had_pairs {
      identical(kept, old fold)
    } else {
      kept.outer.size == 0 and kept.inner.size == 0
    }
  }

  has_pairs = fold.outer.size > 0 and fold.inner.size > 0
  if has_pairs != had_pairs {
    fold.outer = fold.outer.narrowed_to([])
    fold.inner = fold.inner.narrowed_to([])
  }

  Axis.of_fold(name, fold)
}

// Returns the labels that both axes have, in this one's order. Only the shorter axis is listed,
// since the other may be a fold whose pairs wouldn't fit in memory.
fn Axis.shared_labels(self, other: Axis) -> List<Label> {
  claim labels_differ(result) and result.size == @joined_size(other, :shared)
  claim every label: Label { result.has(label) == (@has(label) and other.has(label)) }
  claim are_in_order(result, self, other)

  if @size <= other.size {
    return @labels().filter(label => other.find(label) is not none)
  }

  var labels = other.labels().filter(label => @find(label) is not none)
  labels.sort_by_int(label => @find(label) else panic("both axes have it"))
  proof counts_shared(self, other, labels)
  labels
}

// Whether both are plain, or both were folded from axes of the same names in the same order.
fn Axis.is_folded_like(self, other: Axis) -> Bool {
  claim result == @folds_match(other)

  @name == other.name and match (@fold(), other.fold()) {
    (some(mine), some(theirs)) =>
      mine.outer.is_folded_like(theirs.outer) and mine.inner.is_folded_like(theirs.inner)
    (none, none) => true
    else => false
  }
}

// The claims are written in terms of these definitions.

// Whether this axis has just the labels that the join keeps, and it and its parts are in order.
spec fn Axis.is_join_of(self, first: Axis, second: Axis, join: Join) -> Bool {
  @folds_match(first)
    and @size == first.joined_size(second, join)
    and (every label: Label {
      @has(label) == join.keeps(first.has(label), second.has(label))
    })
    and @is_in_order_of(first, second)
    and @has_parts_in_order_of(first, second)
}

internal spec fn Axis.joined_size(self, other: Axis, join: Join) -> Int {
  match join {
    :shared => @label_list().count(label => other.has(label))
    :all => @size + other.label_list().count(label => not @has(label))
  }
}

internal spec fn Join.keeps(self, in_left: Bool, in_right: Bool) -> Bool {
  match self {
    :shared => in_left and in_right
    :all => in_left or in_right
  }
}
