// An axis: a name, and a different label for each position.

part relabel, proofs/axis_lemmas

import ./label { AsLabel, Coordinate, Label }
import ./listing { Listing, labels_differ, same_listing }
import ./problem { Problem }

// The most labels on an axis, or cells in an array. It's as many items as a List can hold.
internal const max_count = 1 << 48

// Copies of an axis share its labels, so they're cheap.
pub type Axis { pub readonly name: Text, pub readonly size: Size, layout: Frozen<Layout> }
  claim @size <= max_count
  claim @size == match @layout {
    :plain(listing) | :listed_pairs(_, listing) => listing.labels.size
    :every_pair(fold) => fold.outer.size * fold.inner.size
  }
  // Unfolding has a place for every cell.
  claim if @layout is :listed_pairs(fold, listing) {
    every label in listing.labels { fold.has(label) }
  }

Axis is Equal

// A folded axis can be as long as its array, so its labels are only worked out when they're needed.
// Selecting or combining may leave it with gaps, or out of order, and then its pairs are listed.
type Layout = plain(Listing) | every_pair(Fold) | listed_pairs(Fold, Listing)

// What a folded axis was made of. The inner axis's label changes fastest.
internal data Fold {
  outer: Axis,
  inner: Axis,
  inner_shift: Shift,  // The inner axis's old index in the array, less the folded axis's new one.
}

internal type Shift = Int where -max_count <= it <= max_count

// Fails if a label is given twice.
pub fn Axis.new(name: Str, labels: [any AsLabel]) -> Axis fails Problem {
  spec given = labels.map(label => label.as_label())
  claim succeeds == labels_differ(given)
  claim if succeeds { result.name == name and result.lists(given) }

  listing = Listing(name, labels.map(label => label.as_label()))
  Axis { name, size: labels.size, layout: Frozen.of(:plain(listing)) }
}

// Returns where a label is, counting from 0, or none if the axis doesn't have it.
pub fn Axis.position(self, label: any AsLabel) -> Size? { @find(label.as_label()) }

pub fn Axis.label(self, position: Int) -> Label fails Problem {
  if not (0 <= position < @size) { fail :no_such_position(@name, position) }
  @label_at(position)
}

pub fn Axis.labels(self) -> List<Label> {
  claim labels_differ(result)
  claim @lists(result) and result == @label_list()

  List.filled_by(@size, position => @label_at(position))
}

internal fn Axis.find(self, label: Label) -> Size? {
  claim (result else -1) == @place(label)

  match @layout {
    :plain(listing) | :listed_pairs(_, listing) => listing.find(label)
    :every_pair(fold) => {
      :pair(outer, inner) = label else return none
      (try fold.outer.find(outer)) * fold.inner.size + (try fold.inner.find(inner))
    }
  }
}

internal fn Axis.locate(self, label: Label) -> Size fails Problem {
  @find(label) else fail :no_such_label(@name, label)
}

// Returns where this axis has each of the other's labels.
internal fn Axis.find_each(self, other: Axis) -> List<Size?> {
  claim result.size == other.size
  claim every position in result { (position else -1) < @size }
  claim every label: Label {
    if other.has(label) { (result[other.place(label)] else -1) == @place(label) }
  }

  List.filled_by(other.size, position => @find(other.label_at(position)))
}

// If this is true, both have the same labels in the same order. It doesn't work out any pairs.
internal fn Axis.is_labeled_like(self, other: Axis) -> Bool {
  claim if result { @size == other.size }
  claim if result {
    every label: Label { @place(label) == other.place(label) }
  }

  match @layout {
    :plain(mine) => other.layout is :plain(theirs) and mine.labels == theirs.labels
    :listed_pairs(_, mine) =>
      other.layout is :listed_pairs(_, theirs) and mine.labels == theirs.labels
    :every_pair(mine) => other.layout is :every_pair(theirs)
      and mine.outer.is_labeled_like(theirs.outer)
      and mine.inner.is_labeled_like(theirs.inner)
  }
}

internal fn Axis.label_at(self, position: Int) -> Label {
  require 0 <= position < @size
  claim result == @label_of(position)

  match @layout {
    :plain(listing) | :listed_pairs(_, listing) => listing.labels[position]
    :every_pair(Fold { outer, inner, .. }) =>
      :pair(outer.label_at(position / inner.size), inner.label_at(position % inner.size))
  }
}

internal fn Axis.renamed(self, name: Str) -> Axis { Axis { ..self, name } }

// Returns this axis with only these of its labels, in the order given.
internal fn Axis.with_labels(self, take labels: List<Label>) -> Axis fails Problem {
  @with_labels_of_either(labels, self)
}

// Returns an axis of the same name with these labels, each of which is from this axis or the other.
// A folded axis stays folded, and each of its parts keeps the labels that are still in use: first
// this axis's, in the order that it has them, and then the other's.
fn Axis.with_labels_of_either(self, take labels: List<Label>, other: Axis) -> Axis fails Problem {
  spec are_known = @folds_match(other)
    and every label in old labels { @has(label) or other.has(label) }
  claim if are_known { succeeds == labels_differ(old labels) }
  claim if succeeds { result.folds_match(self) and result.lists(old labels) }
  claim if succeeds and are_known { result.has_parts_in_order_of(self, other) }
  claim never panics except ["deep recursion", "deep values"]

  if @has_exactly(labels) { return self }
  mine = @fold() else return Axis(@name, labels)
  theirs = other.fold() else fail :folded_differently(@name)

  var outer = Set<Int>(), inner = Set<Int>()
  for position, label in labels {
    invariant every seen in labels[..position] {
      seen is :pair(a, b)
        and outer.has(rank_of(a, mine.outer, theirs.outer))
        and inner.has(rank_of(b, mine.inner, theirs.inner))
    }

    :pair(outer_label, inner_label) = label else fail :no_such_label(@name, label)
    outer.add(find_rank(outer_label, mine.outer, theirs.outer))
    inner.add(find_rank(inner_label, mine.inner, theirs.inner))
  }

  fold = Fold {
    outer: mine.outer.with_ranks(outer, theirs.outer),
    inner: mine.inner.with_ranks(inner, theirs.inner),
    inner_shift: mine.inner_shift,
  }

  // The same parts and pairs always get the same layout, or `==` would tell them apart.
  if fold.outer.size.checked_mul(fold.inner.size) == labels.size {
    whole = Axis.of_fold(@name, fold)
    if whole.has_exactly(labels) { return whole }
  }

  size = labels.size
  Axis { name: @name, size, layout: Frozen.of(:listed_pairs(fold, Listing(@name, labels))) }
}

// A label's rank is where it first appears, if the second axis's labels follow the first's.
fn find_rank(label: Label, first: Axis, second: Axis) -> Int fails Problem {
  claim succeeds == (first.has(label) or second.has(label))
  claim if succeeds {
    result == rank_of(label, first, second) and is_rank(result, first, second)
  }

  first.find(label) else (first.size + second.locate(label))
}

// Returns this axis with the labels of these ranks, lowest first. It lists no others, since it may
// be a fold whose pairs wouldn't fit in memory.
fn Axis.with_ranks(self, ranks: Set<Int>, other: Axis) -> Axis fails Problem {
  proved require every rank in ranks { is_rank(rank, self, other) }
  claim if @folds_match(other) {
    succeeds and result.is_in_order_of(self, other) and result.has_parts_in_order_of(self, other)
  }

  claim if succeeds {
    result.folds_match(self)
      and every label: Label { result.has(label) == ranks.has(rank_of(label, self, other)) }
  }

  claim never panics except ["deep recursion", "deep values"]

  var sorted = ranks.keys()
  sorted.sort_by_int(rank => rank)
  labels =
    sorted.map(rank => if rank < @size { @label_at(rank) } else { other.label_at(rank - @size) })
  prove every at, label in labels { rank_of(label, self, other) == sorted[at] }
  prove are_in_order(labels, self, other)
  @with_labels_of_either(labels, other)
}

fn Axis.has_exactly(self, labels: [Label]) -> Bool {
  claim if result { @lists(labels) }

  if labels.size != @size { return false }
  for position, label in labels {
    if @find(label) != position { return false }
  }

  prove every label: Label {
    if @has(label) { labels[@place(label)] == label }
  }

  true
}

// Returns an axis that has every pair of the fold's labels.
internal fn Axis.of_fold(name: Str, take fold: Fold) -> Axis fails Problem {
  size = fold.outer.size.checked_mul(fold.inner.size) else fail :too_large
  if size > max_count { fail :too_large }
  Axis { name, size, layout: Frozen.of(:every_pair(fold)) }
}

// Returns a folded axis with no labels. Its parts keep theirs, unless both have some, which would
// leave nothing but gaps to unfold.
fn Axis.without_pairs(name: Str, take fold: Fold) -> Axis fails Problem {
  claim succeeds and result.name == name and result.size == 0
  claim if succeeds {
    result.whole_fold() is some(kept)
      and kept.outer.folds_match(old fold.outer)
      and kept.inner.folds_match(old fold.inner)
      and kept.outer.is_in_order_of(old fold.outer, old fold.outer)
      and kept.inner.is_in_order_of(old fold.inner, old fold.inner)
      and kept.outer.has_parts_in_order_of(old fold.outer, old fold.outer)
      and kept.inner.has_parts_in_order_of(old fold.inner, old fold.inner)
  }

  // Neither part is favored, and labels are only dropped to avoid gaps.
  claim if succeeds and result.fold() is some(kept) {
    if old fold.outer.size * old fold.inner.size == 0 {
      identical(kept, old fold)
    } else {
      kept.outer.size == 0 and kept.inner.size == 0
    }
  }

  if fold.outer.size > 0 and fold.inner.size > 0 {
    fold.outer = fold.outer.with_labels([])
    fold.inner = fold.inner.with_labels([])
  }

  Axis.of_fold(name, fold)
}

// Returns what this axis was made of, if it's a folded one.
internal fn Axis.fold(self) -> Fold? {
  match @layout {
    :plain(_) => none
    :every_pair(fold) | :listed_pairs(fold, _) => fold
  }
}

// The fold, if this axis has every one of its pairs in order.
internal fn Axis.whole_fold(self) -> Fold? {
  if @layout is :every_pair(fold) { fold } else { none }
}

// Whether both are plain, or both were folded from axes of the same names in the same order.
fn Axis.is_folded_like(self, other: Axis) -> Bool {
  claim result == @folds_match(other)

  @name == other.name and match (@fold(), other.fold()) {
    (some(mine), some(theirs)) =>
      mine.outer.is_folded_like(theirs.outer) and mine.inner.is_folded_like(theirs.inner)
    (none, none) => true
    else => false
  }
}

// Returns this axis's name, and those of all the axes that were folded into it.
internal fn Axis.all_names(self) -> List<Text> {
  claim every name: Text { result.has(name) == @involves(name) }

  var names: List<Text> = [@name]
  if @fold() is some(fold) { names += fold.outer.all_names() + fold.inner.all_names() }
  names
}

// Which labels are kept when two axes of the same name are lined up.
internal type Join = shared | all

// This axis's labels come first, in their order, and then any that only the other has.
internal fn Axis.joined(self, other: Axis, join: Join) -> Axis fails Problem {
  claim succeeds == @folds_match(other)
  claim if succeeds {
    result.folds_match(self) and result.size == @joined_size(other, join)
  }

  claim if succeeds {
    every label: Label {
      result.has(label) == join.keeps(@has(label), other.has(label))
    }
  }

  claim if succeeds { result.is_in_order_of(self, other) }
  claim if succeeds { result.has_parts_in_order_of(self, other) }
  claim never panics except ["deep recursion", "deep values"]

  // The pair (Oslo, Rome) doesn't mean the same in a fold of from and to as in one of to and from.
  if not @is_folded_like(other) { fail :folded_differently(@name) }
  if @is_labeled_like(other) { return self }

  has_nothing_to_match = match join {
    :shared => @size == 0 or other.size == 0
    :all => @size == 0 and other.size == 0
  }

  // A fold of regions and no months has no pairs, but its regions still have to be lined up.
  if has_nothing_to_match and @fold() is some(mine) and other.fold() is some(theirs) {
    outer = mine.outer.joined(theirs.outer, join)
    inner = mine.inner.joined(theirs.inner, join)
    return Axis.without_pairs(@name, Fold { ..mine, outer, inner })
  }

  // Whole folds share each pair of the labels that their parts share, so none has to be listed.
  if join is :shared and @whole_fold() is some(mine) and other.whole_fold() is some(theirs) {
    outer = mine.outer.joined(theirs.outer, join)
    inner = mine.inner.joined(theirs.inner, join)
    if outer.size == 0 or inner.size == 0 {
      proof counts_shared(self, other, [])
      return @with_labels_of_either([], other)
    }

    prove outer.size * inner.size <= mine.outer.size * mine.inner.size
    whole = Axis.of_fold(@name, Fold { ..mine, outer, inner })
    proof shared_parts_make_shared_pairs(whole, self, other)
    return whole
  }

  labels = match join {
    :shared => @shared_labels(other)
    :all => @labels() + other.labels().filter(label => @find(label) is none)
  }

  prove are_in_order(labels, self, other)
  @with_labels_of_either(labels, other)
}

// Returns the labels that both axes have, in this one's order. Only the shorter axis is listed,
// since the other may be a fold whose pairs wouldn't fit in memory.
fn Axis.shared_labels(self, other: Axis) -> List<Label> {
  claim labels_differ(result) and result.size == @joined_size(other, :shared)
  claim every label: Label { result.has(label) == (@has(label) and other.has(label)) }
  claim are_in_order(result, self, other)

  if @size <= other.size {
    return @labels().filter(label => other.find(label) is not none)
  }

  var labels = other.labels().filter(label => @find(label) is not none)
  labels.sort_by_int(label => @find(label) else panic("both axes have it"))
  proof counts_shared(self, other, labels)
  labels
}

// Whether the label is a pair wherever this axis has a fold, at any depth.
internal fn Axis.can_hold(self, label: Label) -> Bool {
  claim result == @fits(label)

  match @layout {
    :plain(_) => true
    :every_pair(fold) | :listed_pairs(fold, _) =>
      label is :pair(outer, inner) and fold.outer.can_hold(outer) and fold.inner.can_hold(inner)
  }
}

// Returns this axis with these new labels at its end. If a fold gains any, each of its parts has
// the labels in use: its own in their order, and then new ones in order of first appearance.
internal fn Axis.extended(self, labels: [Label]) -> Axis fails Problem {
  spec are_new = labels_differ(labels) and every label in labels { not @has(label) }
  claim if are_new and (every label in labels { @fits(label) }) { succeeds }
  claim if succeeds { result.extends(self, labels) }
  claim never panics except ["deep recursion", "deep values"]

  if labels.is_empty() { return self }
  @with_labels_of_either(@labels() + labels, @holding(labels))
}

// Returns an axis that's folded like this one, but has just these labels, in order of first
// appearance at every depth. It lists even a whole fold's pairs, so `==` can't be trusted on it.
fn Axis.holding(self, labels: [Label]) -> Axis fails Problem {
  claim if succeeds {
    @folds_match(result) and every label: Label { result.has(label) == labels.has(label) }
  }

  claim if (every label in labels { @fits(label) }) { succeeds }
  claim never panics except ["deep recursion", "deep values"]

  distinct = Set.of(labels).keys()
  mine = @fold() else return Axis(@name, distinct)

  var outer = List<Label>(), inner = List<Label>()
  for position, label in distinct {
    invariant outer.size == position and inner.size == position
    invariant every at in 0..position { distinct[at] == :pair(outer[at], inner[at]) }

    :pair(outer_label, inner_label) = label else fail :pair_needed(@name, label)
    outer.push(outer_label)
    inner.push(inner_label)
  }

  fold = Fold { ..mine, outer: mine.outer.holding(outer), inner: mine.inner.holding(inner) }
  size = distinct.size
  Axis { name: @name, size, layout: Frozen.of(:listed_pairs(fold, Listing(@name, distinct))) }
}

// The claims are written in terms of these definitions.

// A label's position, or -1 if the axis doesn't have it.
pub spec fn Axis.place(self, label: Label) -> Int {
  claim -1 <= result < @size

  match @layout {
    :plain(listing) | :listed_pairs(_, listing) => listing.place(label)
    :every_pair(fold) => {
      :pair(outer_label, inner_label) = label else return -1
      outer = fold.outer.place(outer_label)
      inner = fold.inner.place(inner_label)
      if outer < 0 or inner < 0 { -1 } else { outer * fold.inner.size + inner }
    }
  }
}

pub spec fn Axis.has(self, label: Label) -> Bool { @place(label) >= 0 }

// Whether the axis has just these labels, in this order.
pub spec fn Axis.lists(self, labels: [Label]) -> Bool {
  labels.size == @size
    and (every position, label in labels { @place(label) == position })
    and every label: Label { @has(label) == labels.has(label) }
}

// This is -1 if neither axis has the label.
spec fn rank_of(label: Label, first: Axis, second: Axis) -> Int {
  if first.has(label) or not second.has(label) {
    first.place(label)
  } else {
    first.size + second.place(label)
  }
}

// Whether some label has this rank.
spec fn is_rank(rank: Int, first: Axis, second: Axis) -> Bool {
  0 <= rank < first.size + second.size
    and (rank < first.size or not first.has(second.label_of(rank - first.size)))
}

// Whether a is before b, in a list of the first axis's labels and then those that only the second
// has.
spec fn comes_before(a: Label, b: Label, first: Axis, second: Axis) -> Bool {
  if first.has(b) {
    0 <= first.place(a) < first.place(b)
  } else {
    second.has(b) and (first.has(a) or 0 <= second.place(a) < second.place(b))
  }
}

spec fn are_in_order(labels: [Label], first: Axis, second: Axis) -> Bool {
  every later in 0..labels.size {
    every earlier in 0..later { comes_before(labels[earlier], labels[later], first, second) }
  }
}

// Whether this axis's labels from the first come in the first's order, and then those that only the
// second has, in the second's.
pub spec fn Axis.is_in_order_of(self, first: Axis, second: Axis) -> Bool {
  every a: Label {
    every b: Label {
      if 0 <= @place(a) < @place(b) { comes_before(a, b, first, second) }
    }
  }
}

// Whether each part inside this axis, at every depth, is in the order of the same part of those
// two, and is to be unfolded as far from its partner as the first's is.
pub spec fn Axis.has_parts_in_order_of(self, first: Axis, second: Axis) -> Bool {
  match @layout {
    :plain(_) => true
    :every_pair(fold) | :listed_pairs(fold, _) => first.fold() is some(a)
      and second.fold() is some(b)
      and fold.inner_shift == a.inner_shift
      and fold.outer.is_in_order_of(a.outer, b.outer)
      and fold.inner.is_in_order_of(a.inner, b.inner)
      and fold.outer.has_parts_in_order_of(a.outer, b.outer)
      and fold.inner.has_parts_in_order_of(a.inner, b.inner)
  }
}

// Whether this axis is the original with these labels at its end, and is unchanged if there are
// none.
pub spec fn Axis.extends(self, original: Axis, labels: [Label]) -> Bool {
  @folds_match(original)
    and @lists(original.label_list() + labels)
    and @has_parts_grown_from(original)
    and (labels.size > 0 or identical(self, original))
}

// Whether the labels that the original also has come first, in its order.
spec fn Axis.starts_like(self, original: Axis) -> Bool {
  every a: Label {
    every b: Label {
      if 0 <= @place(a) < @place(b) and original.has(b) {
        0 <= original.place(a) < original.place(b)
      }
    }
  }
}

// Whether that's so of each part inside this axis, at every depth, and each is to be unfolded as
// far from its partner as before.
pub spec fn Axis.has_parts_grown_from(self, original: Axis) -> Bool {
  match @layout {
    :plain(_) => true
    :every_pair(fold) | :listed_pairs(fold, _) => original.fold() is some(before)
      and fold.inner_shift == before.inner_shift
      and fold.outer.starts_like(before.outer)
      and fold.inner.starts_like(before.inner)
      and fold.outer.has_parts_grown_from(before.outer)
      and fold.inner.has_parts_grown_from(before.inner)
  }
}

// Whether the label is a pair wherever this axis has a fold.
pub spec fn Axis.fits(self, label: Label) -> Bool {
  match @layout {
    :plain(_) => true
    :every_pair(fold) | :listed_pairs(fold, _) =>
      label is :pair(outer, inner) and fold.outer.fits(outer) and fold.inner.fits(inner)
  }
}

// Whether this axis is the original under this name, with the same labels and folds.
pub spec fn Axis.is_renaming(self, original: Axis, name: Str) -> Bool {
  @name == name and identical(@layout, original.layout)
}

internal spec fn Axis.label_of(self, position: Int) -> Label {
  require 0 <= position < @size
  claim @place(result) == position

  match @layout {
    :plain(listing) | :listed_pairs(_, listing) => listing.labels[position]
    :every_pair(Fold { outer, inner, .. }) =>
      :pair(outer.label_of(position / inner.size), inner.label_of(position % inner.size))
  }
}

internal spec fn Axis.label_list(self) -> [Label] {
  claim result.size == @size

  range_list(0, @size).map(position => @label_of(position))
}

internal spec fn Axis.joined_size(self, other: Axis, join: Join) -> Int {
  match join {
    :shared => @label_list().count(label => other.has(label))
    :all => @size + other.label_list().count(label => not @has(label))
  }
}

internal spec fn Join.keeps(self, in_left: Bool, in_right: Bool) -> Bool {
  match self {
    :shared => in_left and in_right
    :all => in_left or in_right
  }
}

// Whether this axis has the name, or one that's inside it does, at any depth.
pub spec fn Axis.involves(self, name: Str) -> Bool {
  @name == name or match @layout {
    :plain(_) => false
    :every_pair(fold) | :listed_pairs(fold, _) =>
      fold.outer.involves(name) or fold.inner.involves(name)
  }
}

// Whether the two have the same name, and so do their parts at every depth.
pub spec fn Axis.folds_match(self, other: Axis) -> Bool {
  @name == other.name and match @layout {
    :plain(_) => other.fold() is none
    :every_pair(mine) | :listed_pairs(mine, _) => other.fold() is some(theirs)
      and mine.outer.folds_match(theirs.outer)
      and mine.inner.folds_match(theirs.inner)
  }
}

// Whether a cell with this label has the coordinate. On a fold of region and month, the label
// (north, jan) says that the region is north.
pub spec fn Axis.says(self, label: Label, coordinate: Coordinate) -> Bool {
  claim if result { @involves(coordinate.axis) }

  (@name == coordinate.axis and label == coordinate.label) or match @layout {
    :plain(_) => false
    :every_pair(fold) | :listed_pairs(fold, _) => label is :pair(outer, inner)
      and (fold.outer.says(outer, coordinate) or fold.inner.says(inner, coordinate))
  }
}

// Whether the label is a pair of labels that the parts have.
internal spec fn Fold.has(self, label: Label) -> Bool {
  label is :pair(outer, inner) and @outer.has(outer) and @inner.has(inner)
}
