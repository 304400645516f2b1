// Narrowing an axis to some of its labels. Joining and growing share `pick_from_both`, which does
// that to the labels of two axes.

part of axis

// Returns this axis with only these of its labels, in the order given.
internal fn Axis.narrowed_to(self, take labels: List<Label>) -> Axis fails Problem {
  pick_from_both(labels, self, self)
}

// Returns an axis like the first with these labels, each of which is from one of the two. A folded
// axis stays folded, and each of its parts keeps the labels that are still in use: the first's, in
// the order that it has them, and then the second's.
fn pick_from_both(take labels: List<Label>, first: Axis, second: Axis) -> Axis fails Problem {
  spec are_known = first.folds_match(second)
    and every label in old labels { first.has(label) or second.has(label) }
  claim if are_known { succeeds == labels_differ(old labels) }
  claim if succeeds { result.folds_match(first) and result.lists(old labels) }
  claim if succeeds and are_known { result.has_parts_in_order_of(first, second) }
  claim never panics except ["deep recursion", "deep values"]

  if first.has_exactly(labels) { return first }
  mine = first.fold() else return Axis(first.name, labels)
  theirs = second.fold() else fail :folded_differently(first.name)

  var outer = Set<Int>(), inner = Set<Int>()
  for position, label in labels {
    invariant every seen in labels[..position] {
      seen is :pair(a, b)
        and outer.has(rank_of(a, mine.outer, theirs.outer))
        and inner.has(rank_of(b, mine.inner, theirs.inner))
    }

    :pair(outer_label, inner_label) = label else fail :no_such_label(first.name, label)
    outer.add(find_rank(outer_label, mine.outer, theirs.outer))
    inner.add(find_rank(inner_label, mine.inner, theirs.inner))
  }

  fold = Fold {
    outer: part_in_use(outer, mine.outer, theirs.outer),
    inner: part_in_use(inner, mine.inner, theirs.inner),
    inner_shift: mine.inner_shift,
  }

  Axis.of_pairs(first.name, fold, labels)
}

// A label's rank is where it first appears, if the second axis's labels follow the first's.
fn find_rank(label: Label, first: Axis, second: Axis) -> Int fails Problem {
  claim succeeds == (first.has(label) or second.has(label))
  claim if succeeds {
    result == rank_of(label, first, second) and is_rank(result, first, second)
  }

  first.find(label) else (first.size + second.locate(label))
}

// Makes a part for `pick_from_both`, with the labels of these ranks, lowest first. It lists no
// others, since it may be a fold whose pairs wouldn't fit in memory.
fn part_in_use(ranks: Set<Int>, first: Axis, second: Axis) -> Axis fails Problem {
  proved require every rank in ranks { is_rank(rank, first, second) }
  claim if first.folds_match(second) {
    succeeds
      and result.is_in_order_of(first, second)
      and result.has_parts_in_order_of(first, second)
  }

  claim if succeeds {
    result.folds_match(first) and every label: Label {
      result.has(label) == ranks.has(rank_of(label, first, second))
    }
  }

  claim never panics except ["deep recursion", "deep values"]

  var sorted = ranks.keys()
  sorted.sort_by_int(rank => rank)
  labels = sorted.map(rank => if rank < first.size {
    first.label_at(rank)
  } else {
    second.label_at(rank - first.size)
  })

  prove every at, label in labels { rank_of(label, first, second) == sorted[at] }
  prove are_in_order(labels, first, second)
  pick_from_both(labels, first, second)
}

// The claims are written in terms of these definitions.

// This is -1 if neither axis has the label.
spec fn rank_of(label: Label, first: Axis, second: Axis) -> Int {
  if first.has(label) or not second.has(label) {
    first.place(label)
  } else {
    first.size + second.place(label)
  }
}

// Whether some label has this rank.
spec fn is_rank(rank: Int, first: Axis, second: Axis) -> Bool {
  0 <= rank < first.size + second.size
    and (rank < first.size or not first.has(second.label_of(rank - first.size)))
}

// Whether a is before b, in a list of the first axis's labels and then those that only the second
// has.
spec fn comes_before(a: Label, b: Label, first: Axis, second: Axis) -> Bool {
  if first.has(b) {
    0 <= first.place(a) < first.place(b)
  } else {
    second.has(b) and (first.has(a) or 0 <= second.place(a) < second.place(b))
  }
}

spec fn are_in_order(labels: [Label], first: Axis, second: Axis) -> Bool {
  every later in 0..labels.size {
    every earlier in 0..later { comes_before(labels[earlier], labels[later], first, second) }
  }
}

// Whether this axis's labels from the first come in the first's order, and then those that only the
// second has, in the second's.
pub spec fn Axis.is_in_order_of(self, first: Axis, second: Axis) -> Bool {
  every a: Label {
    every b: Label {
      if 0 <= @place(a) < @place(b) { comes_before(a, b, first, second) }
    }
  }
}

// Whether each part inside this axis, at every depth, is in the order of the same part of those
// two, and is to be unfolded as far from its partner as the first's is.
pub spec fn Axis.has_parts_in_order_of(self, first: Axis, second: Axis) -> Bool {
  match @layout {
    :plain(_) => true
    :every_pair(fold) | :listed_pairs(fold, _) => first.fold() is some(a)
      and second.fold() is some(b)
      and fold.inner_shift == a.inner_shift
      and fold.outer.is_in_order_of(a.outer, b.outer)
      and fold.inner.is_in_order_of(a.inner, b.inner)
      and fold.outer.has_parts_in_order_of(a.outer, b.outer)
      and fold.inner.has_parts_in_order_of(a.inner, b.inner)
  }
}
