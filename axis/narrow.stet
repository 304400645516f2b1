// Narrowing an axis to some of its labels. Joining and growing use this too, to narrow the labels
// of two axes to those that they keep.

part of axis

// Returns this axis with only these of its labels, in the order given.
internal fn Axis.with_labels(self, take labels: List<Label>) -> Axis fails Problem {
  @with_labels_of_either(labels, self)
}

// Returns an axis of the same name with these labels, each of which is from this axis or the other.
// A folded axis stays folded, and each of its parts keeps the labels that are still in use: first
// this axis's, in the order that it has them, and then the other's.
fn Axis.with_labels_of_either(self, take labels: List<Label>, other: Axis) -> Axis fails Problem {
  spec are_known = @folds_match(other)
    and every label in old labels { @has(label) or other.has(label) }
  claim if are_known { succeeds == labels_differ(old labels) }
  claim if succeeds { result.folds_match(self) and result.lists(old labels) }
  claim if succeeds and are_known { result.has_parts_in_order_of(self, other) }
  claim never panics except ["deep recursion", "deep values"]

  if @has_exactly(labels) { return self }
  mine = @fold() else return Axis(@name, labels)
  theirs = other.fold() else fail :folded_differently(@name)

  var outer = Set<Int>(), inner = Set<Int>()
  for position, label in labels {
    invariant every seen in labels[..position] {
      seen is :pair(a, b)
        and outer.has(rank_of(a, mine.outer, theirs.outer))
        and inner.has(rank_of(b, mine.inner, theirs.inner))
    }

    :pair(outer_label, inner_label) = label else fail :no_such_label(@name, label)
    outer.add(find_rank(outer_label, mine.outer, theirs.outer))
    inner.add(find_rank(inner_label, mine.inner, theirs.inner))
  }

  fold = Fold {
    outer: mine.outer.with_ranks(outer, theirs.outer),
    inner: mine.inner.with_ranks(inner, theirs.inner),
    inner_shift: mine.inner_shift,
  }

  // The same parts and pairs always get the same layout, or `==` would tell them apart.
  if fold.outer.size.checked_mul(fold.inner.size) == labels.size {
    whole = Axis.of_fold(@name, fold)
    if whole.has_exactly(labels) { return whole }
  }

  size = labels.size
  Axis { name: @name, size, layout: Frozen.of(:listed_pairs(fold, Listing(@name, labels))) }
}

// A label's rank is where it first appears, if the second axis's labels follow the first's.
fn find_rank(label: Label, first: Axis, second: Axis) -> Int fails Problem {
  claim succeeds == (first.has(label) or second.has(label))
  claim if succeeds {
    result == rank_of(label, first, second) and is_rank(result, first, second)
  }

  first.find(label) else (first.size + second.locate(label))
}

// Returns this axis with the labels of these ranks, lowest first. It lists no others, since it may
// be a fold whose pairs wouldn't fit in memory.
fn Axis.with_ranks(self, ranks: Set<Int>, other: Axis) -> Axis fails Problem {
  proved require every rank in ranks { is_rank(rank, self, other) }
  claim if @folds_match(other) {
    succeeds and result.is_in_order_of(self, other) and result.has_parts_in_order_of(self, other)
  }

  claim if succeeds {
    result.folds_match(self)
      and every label: Label { result.has(label) == ranks.has(rank_of(label, self, other)) }
  }

  claim never panics except ["deep recursion", "deep values"]

  var sorted = ranks.keys()
  sorted.sort_by_int(rank => rank)
  labels =
    sorted.map(rank => if rank < @size { @label_at(rank) } else { other.label_at(rank - @size) })
  prove every at, label in labels { rank_of(label, self, other) == sorted[at] }
  prove are_in_order(labels, self, other)
  @with_labels_of_either(labels, other)
}

fn Axis.has_exactly(self, labels: [Label]) -> Bool {
  claim if result { @lists(labels) }

  if labels.size != @size { return false }
  for position, label in labels {
    if @find(label) != position { return false }
  }

  prove every label: Label {
    if @has(label) { labels[@place(label)] == label }
  }

  true
}

// The claims are written in terms of these definitions.

// This is -1 if neither axis has the label.
spec fn rank_of(label: Label, first: Axis, second: Axis) -> Int {
  if first.has(label) or not second.has(label) {
    first.place(label)
  } else {
    first.size + second.place(label)
  }
}

// Whether some label has this rank.
spec fn is_rank(rank: Int, first: Axis, second: Axis) -> Bool {
  0 <= rank < first.size + second.size
    and (rank < first.size or not first.has(second.label_of(rank - first.size)))
}

// Whether a is before b, in a list of the first axis's labels and then those that only the second
// has.
spec fn comes_before(a: Label, b: Label, first: Axis, second: Axis) -> Bool {
  if first.has(b) {
    0 <= first.place(a) < first.place(b)
  } else {
    second.has(b) and (first.has(a) or 0 <= second.place(a) < second.place(b))
  }
}

spec fn are_in_order(labels: [Label], first: Axis, second: Axis) -> Bool {
  every later in 0..labels.size {
    every earlier in 0..later { comes_before(labels[earlier], labels[later], first, second) }
  }
}

// Whether this axis's labels from the first come in the first's order, and then those that only the
// second has, in the second's.
pub spec fn Axis.is_in_order_of(self, first: Axis, second: Axis) -> Bool {
  every a: Label {
    every b: Label {
      if 0 <= @place(a) < @place(b) { comes_before(a, b, first, second) }
    }
  }
}

// Whether each part inside this axis, at every depth, is in the order of the same part of those
// two, and is to be unfolded as far from its partner as the first's is.
pub spec fn Axis.has_parts_in_order_of(self, first: Axis, second: Axis) -> Bool {
  match @layout {
    :plain(_) => true
    :every_pair(fold) | :listed_pairs(fold, _) => first.fold() is some(a)
      and second.fold() is some(b)
      and fold.inner_shift == a.inner_shift
      and fold.outer.is_in_order_of(a.outer, b.outer)
      and fold.inner.is_in_order_of(a.inner, b.inner)
      and fold.outer.has_parts_in_order_of(a.outer, b.outer)
      and fold.inner.has_parts_in_order_of(a.inner, b.inner)
  }
}
