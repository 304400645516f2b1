part of axis

// No two labels have the same position.
proof fn place_leads_back(axis: Axis, label: Label) {
  about axis.place(label)
  claim if axis.place(label) >= 0 { axis.label_of(axis.place(label)) == label }

  if axis.has(label) and axis.layout is :every_pair(fold) and label is :pair(outer, inner) {
    place_leads_back(fold.outer, outer)
    place_leads_back(fold.inner, inner)
  }
}

proof fn matches_itself(axis: Axis) {
  about axis.folds_match(axis)
  claim axis.folds_match(axis)
}

proof fn matching_is_transitive(a: Axis, b: Axis, c: Axis) {
  about a.folds_match(b), b.folds_match(c)
  claim if a.folds_match(b) and b.folds_match(c) { a.folds_match(c) }

  if a.fold() is some(first) and b.fold() is some(second) and c.fold() is some(third) {
    matching_is_transitive(first.outer, second.outer, third.outer)
    matching_is_transitive(first.inner, second.inner, third.inner)
  }
}

internal proof fn matching_folds_say_the_same(
  a: Axis,
  b: Axis,
  label: Label,
  coordinate: Coordinate,
) {
  require a.folds_match(b)
  claim a.says(label, coordinate) == b.says(label, coordinate)

  if a.fold() is some(mine) and b.fold() is some(theirs) and label is :pair(outer, inner) {
    matching_folds_say_the_same(mine.outer, theirs.outer, outer, coordinate)
    matching_folds_say_the_same(mine.inner, theirs.inner, inner, coordinate)
  }
}

// If an axis's labels are all on another of the same size, then it has all of the other's.
internal proof fn same_size_has_all(axis: Axis, whole: Axis) {
  require axis.size == whole.size,
    every label: Label {
      if axis.has(label) { whole.has(label) }
    }

  claim every label: Label {
    if whole.has(label) { axis.has(label) }
  }

  places = range_list(0, axis.size).map(position => whole.place(axis.label_of(position)))

  pigeonhole_in_range(places, place => place, 0, whole.size)
  prove every label: Label {
    if whole.has(label) { axis.has(label) }
  } by {
    prove places.has(whole.place(label))
  }
}

proof fn has_its_own_order(axis: Axis, other: Axis) {
  about axis.has_parts_in_order_of(axis, other)
  claim if axis.folds_match(other) { axis.has_parts_in_order_of(axis, other) }

  if axis.fold() is some(mine) and other.fold() is some(theirs) {
    has_its_own_order(mine.outer, theirs.outer)
    has_its_own_order(mine.inner, theirs.inner)
  }
}

// Dropping labels from an axis's parts leaves the rest in order.
proof fn order_is_inherited(kept: Axis, axis: Axis, first: Axis, second: Axis) {
  about kept.has_parts_in_order_of(axis, axis), axis.has_parts_in_order_of(first, second)
  claim if kept.has_parts_in_order_of(axis, axis) and axis.has_parts_in_order_of(first, second) {
    kept.has_parts_in_order_of(first, second)
  }

  if kept.fold() is some(few)
      and axis.fold() is some(all)
      and first.fold() is some(a)
      and second.fold() is some(b) {
    order_is_inherited(few.outer, all.outer, a.outer, b.outer)
    order_is_inherited(few.inner, all.inner, a.inner, b.inner)
  }
}

// Different labels of an axis can't outnumber it.
internal proof fn no_more_than_size(axis: Axis, labels: [Label]) {
  claim if labels_differ(labels) and (every label in labels { axis.has(label) }) {
    labels.size <= axis.size
  }

  if labels_differ(labels) and (every label in labels { axis.has(label) }) {
    pigeonhole_in_range(labels, label => axis.place(label), 0, axis.size)
  }
}

// The labels that two axes share are as many, whatever order they're listed in.
proof fn counts_shared(a: Axis, b: Axis, labels: [Label]) {
  require labels_differ(labels)
  require every label: Label { labels.has(label) == (a.has(label) and b.has(label)) }
  claim labels.size == a.joined_size(b, :shared)

  in_order = a.label_list().filter(label => b.has(label))
  prove labels_differ(a.label_list())
  prove every label in labels { a.label_list()[a.place(label)] == label }
  pigeonhole(labels, label => label, in_order)
  pigeonhole(in_order, label => label, labels)
}

// Whether the axis has just the labels that those two share, in the first's order.
spec fn is_shared(axis: Axis, first: Axis, second: Axis) -> Bool {
  axis.is_in_order_of(first, second)
    and every label: Label { axis.has(label) == (first.has(label) and second.has(label)) }
}

proof fn shared_parts_make_shared_pairs(axis: Axis, first: Axis, second: Axis) {
  require axis.whole_fold() is some(fold)
    and first.whole_fold() is some(a)
    and second.whole_fold() is some(b)
    and is_shared(fold.outer, a.outer, b.outer)
    and is_shared(fold.inner, a.inner, b.inner)
  claim is_shared(axis, first, second) and axis.size == first.joined_size(second, :shared)

  prove every label: Label { axis.has(label) == (first.has(label) and second.has(label)) }
  prove every earlier: Label {
    every later: Label {
      if 0 <= axis.place(earlier) < axis.place(later) {
        0 <= first.place(earlier) < first.place(later)
      }
    }
  } by {
    pairs_are_in_order(axis, earlier, later)
    pairs_are_in_order(first, earlier, later)
  }

  lists_its_labels(axis)
  counts_shared(first, second, axis.label_list())
}

// A whole fold's pairs go by their outer labels, and then by their inner ones.
proof fn pairs_are_in_order(axis: Axis, a: Label, b: Label) {
  claim if axis.whole_fold() is some(Fold { outer, inner, .. })
      and a is :pair(a_outer, a_inner)
      and b is :pair(b_outer, b_inner)
      and axis.has(a)
      and axis.has(b) {
    (axis.place(a) < axis.place(b))
      == (outer.place(a_outer) < outer.place(b_outer)
        or (a_outer == b_outer and inner.place(a_inner) < inner.place(b_inner)))
  }
}

// Whatever an axis is joined with, its own parts' labels come first.
proof fn first_parts_lead(axis: Axis, first: Axis, second: Axis) {
  about axis.has_parts_in_order_of(first, second), axis.has_parts_grown_from(first)
  claim if axis.has_parts_in_order_of(first, second) { axis.has_parts_grown_from(first) }

  if axis.fold() is some(fold) and first.fold() is some(a) and second.fold() is some(b) {
    first_parts_lead(fold.outer, a.outer, b.outer)
    first_parts_lead(fold.inner, a.inner, b.inner)
  }
}

internal proof fn lists_its_labels(axis: Axis) {
  claim axis.lists(axis.label_list())

  prove every label: Label {
    if axis.has(label) { axis.label_list()[axis.place(label)] == label }
  }
}

proof fn extends_itself(axis: Axis, labels: [Label]) {
  about axis.extends(axis, labels)
  claim if labels.size == 0 { axis.extends(axis, labels) }

  lists_its_labels(axis)
}

// An axis is settled by its name, its labels and its fold, and whether that lists its pairs.
internal proof fn same_axis(a: Axis, b: Axis) {
  require a.name == b.name, a.size == b.size, identical(a.fold(), b.fold())
  require (a.whole_fold() is none) == (b.whole_fold() is none)
  require every position in 0..a.size { a.label_of(position) == b.label_of(position) }
  claim identical(a, b)

  if a.layout is :plain(listing) | :listed_pairs(_, listing)
      and b.layout is :plain(other) | :listed_pairs(_, other) {
    same_listing(listing, other)
  }
}
