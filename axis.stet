// An axis: a name, and a different label for each position. This file says what one is, and how
// to read it. Narrowing, joining, growing and relabeling one each have a file in axis/.

part axis/grow, axis/join, axis/narrow, axis/relabel, proofs/axis_lemmas

import ./label { AsLabel, Coordinate, Label }
import ./listing { Listing, labels_differ, same_listing }
import ./problem { Problem }

// The most labels on an axis, or cells in an array. It's as many items as a List can hold.
internal const max_count = 1 << 48

// Copies of an axis share its labels, so they're cheap.
pub type Axis { pub readonly name: Text, pub readonly size: Size, layout: Frozen<Layout> }
  claim @size <= max_count
  claim @size == match @layout {
    :plain(listing) | :listed_pairs(_, listing) => listing.labels.size
    :every_pair(fold) => fold.outer.size * fold.inner.size
  }
  // Unfolding has a place for every cell.
  claim if @layout is :listed_pairs(fold, listing) {
    every label in listing.labels { fold.has(label) }
  }

Axis is Equal

// A folded axis can be as long as its array, so its labels are only worked out when they're needed.
// Selecting or combining may leave it with gaps, or out of order, and then its pairs are listed.
type Layout = plain(Listing) | every_pair(Fold) | listed_pairs(Fold, Listing)

// What a folded axis was made of. The inner axis's label changes fastest.
internal data Fold {
  outer: Axis,
  inner: Axis,
  inner_shift: Shift,  // The inner axis's old index in the array, less the folded axis's new one.
}

internal type Shift = Int where -max_count <= it <= max_count

// Fails if a label is given twice.
pub fn Axis.new(name: Str, labels: [any AsLabel]) -> Axis fails Problem {
  spec given = labels.map(label => label.as_label())
  claim succeeds == labels_differ(given)
  claim if succeeds { result.name == name and result.lists(given) }

  listing = Listing(name, labels.map(label => label.as_label()))
  Axis { name, size: labels.size, layout: Frozen.of(:plain(listing)) }
}

// Returns where a label is, counting from 0, or none if the axis doesn't have it.
pub fn Axis.position(self, label: any AsLabel) -> Size? { @find(label.as_label()) }

pub fn Axis.label(self, position: Int) -> Label fails Problem {
  if not (0 <= position < @size) { fail :no_such_position(@name, position) }
  @label_at(position)
}

pub fn Axis.labels(self) -> List<Label> {
  claim labels_differ(result)
  claim @lists(result) and result == @label_list()

  List.filled_by(@size, position => @label_at(position))
}

internal fn Axis.find(self, label: Label) -> Size? {
  claim (result else -1) == @place(label)

  match @layout {
    :plain(listing) | :listed_pairs(_, listing) => listing.find(label)
    :every_pair(fold) => {
      :pair(outer, inner) = label else return none
      (try fold.outer.find(outer)) * fold.inner.size + (try fold.inner.find(inner))
    }
  }
}

internal fn Axis.locate(self, label: Label) -> Size fails Problem {
  @find(label) else fail :no_such_label(@name, label)
}

// Returns where this axis has each of the other's labels.
internal fn Axis.find_each(self, other: Axis) -> List<Size?> {
  claim result.size == other.size
  claim every position in result { (position else -1) < @size }
  claim every label: Label {
    if other.has(label) { (result[other.place(label)] else -1) == @place(label) }
  }

  List.filled_by(other.size, position => @find(other.label_at(position)))
}

// If this is true, both have the same labels in the same order. It doesn't work out any pairs.
internal fn Axis.is_labeled_like(self, other: Axis) -> Bool {
  claim if result { @size == other.size }
  claim if result {
    every label: Label { @place(label) == other.place(label) }
  }

  match @layout {
    :plain(mine) => other.layout is :plain(theirs) and mine.labels == theirs.labels
    :listed_pairs(_, mine) =>
      other.layout is :listed_pairs(_, theirs) and mine.labels == theirs.labels
    :every_pair(mine) => other.layout is :every_pair(theirs)
      and mine.outer.is_labeled_like(theirs.outer)
      and mine.inner.is_labeled_like(theirs.inner)
  }
}

internal fn Axis.label_at(self, position: Int) -> Label {
  require 0 <= position < @size
  claim result == @label_of(position)

  match @layout {
    :plain(listing) | :listed_pairs(_, listing) => listing.labels[position]
    :every_pair(Fold { outer, inner, .. }) =>
      :pair(outer.label_at(position / inner.size), inner.label_at(position % inner.size))
  }
}

internal fn Axis.renamed(self, name: Str) -> Axis { Axis { ..self, name } }

// Returns an axis that has every pair of the fold's labels.
internal fn Axis.of_fold(name: Str, take fold: Fold) -> Axis fails Problem {
  size = fold.outer.size.checked_mul(fold.inner.size) else fail :too_large
  if size > max_count { fail :too_large }
  Axis { name, size, layout: Frozen.of(:every_pair(fold)) }
}

// Returns an axis that has just these pairs of the fold's labels. The same parts and pairs always
// get the same layout, or `==` would tell them apart.
fn Axis.of_pairs(name: Str, take fold: Fold, take pairs: List<Label>) -> Axis fails Problem {
  proved require every pair in pairs { fold.has(pair) }
  claim succeeds == labels_differ(old pairs)
  claim if succeeds {
    result.name == name and result.lists(old pairs) and identical(result.fold(), some(old fold))
  }

  if fold.outer.size.checked_mul(fold.inner.size) == pairs.size {
    whole = Axis.of_fold(name, fold)
    if whole.has_exactly(pairs) { return whole }
  }

  size = pairs.size
  Axis { name, size, layout: Frozen.of(:listed_pairs(fold, Listing(name, pairs))) }
}

fn Axis.has_exactly(self, labels: [Label]) -> Bool {
  claim if result { @lists(labels) }

  if labels.size != @size { return false }
  for position, label in labels {
    if @find(label) != position { return false }
  }

  prove every label: Label {
    if @has(label) { labels[@place(label)] == label }
  }

  true
}

// Returns what this axis was made of, if it's a folded one.
internal fn Axis.fold(self) -> Fold? {
  match @layout {
    :plain(_) => none
    :every_pair(fold) | :listed_pairs(fold, _) => fold
  }
}

// The fold, if this axis has every one of its pairs in order.
internal fn Axis.whole_fold(self) -> Fold? {
  if @layout is :every_pair(fold) { fold } else { none }
}

internal fn Fold.part_names(self) -> [Str; 2] { [@outer.name, @inner.name] }

// Returns this axis's name, and those of all the axes that were folded into it.
internal fn Axis.all_names(self) -> List<Text> {
  claim every name: Text { result.has(name) == @involves(name) }

  var names: List<Text> = [@name]
  if @fold() is some(fold) { names += fold.outer.all_names() + fold.inner.all_names() }
  names
}

// The claims are written in terms of these definitions.

// A label's position, or -1 if the axis doesn't have it.
pub spec fn Axis.place(self, label: Label) -> Int {
  claim -1 <= result < @size

  match @layout {
    :plain(listing) | :listed_pairs(_, listing) => listing.place(label)
    :every_pair(fold) => {
      :pair(outer_label, inner_label) = label else return -1
      outer = fold.outer.place(outer_label)
      inner = fold.inner.place(inner_label)
      if outer < 0 or inner < 0 { -1 } else { outer * fold.inner.size + inner }
    }
  }
}

pub spec fn Axis.has(self, label: Label) -> Bool { @place(label) >= 0 }

// Whether the axis has just these labels, in this order.
pub spec fn Axis.lists(self, labels: [Label]) -> Bool {
  labels.size == @size
    and (every position, label in labels { @place(label) == position })
    and every label: Label { @has(label) == labels.has(label) }
}

// Whether this axis is the original under this name, with the same labels and folds.
pub spec fn Axis.is_renaming(self, original: Axis, name: Str) -> Bool {
  @name == name and identical(@layout, original.layout)
}

internal spec fn Axis.label_of(self, position: Int) -> Label {
  require 0 <= position < @size
  claim @place(result) == position

  match @layout {
    :plain(listing) | :listed_pairs(_, listing) => listing.labels[position]
    :every_pair(Fold { outer, inner, .. }) =>
      :pair(outer.label_of(position / inner.size), inner.label_of(position % inner.size))
  }
}

internal spec fn Axis.label_list(self) -> [Label] {
  claim result.size == @size

  range_list(0, @size).map(position => @label_of(position))
}

// Whether this axis has the name, or one that's inside it does, at any depth.
pub spec fn Axis.involves(self, name: Str) -> Bool {
  @name == name or match @layout {
    :plain(_) => false
    :every_pair(fold) | :listed_pairs(fold, _) =>
      fold.outer.involves(name) or fold.inner.involves(name)
  }
}

// Whether the two have the same name, and so do their parts at every depth.
pub spec fn Axis.folds_match(self, other: Axis) -> Bool {
  @name == other.name and match @layout {
    :plain(_) => other.fold() is none
    :every_pair(mine) | :listed_pairs(mine, _) => other.fold() is some(theirs)
      and mine.outer.folds_match(theirs.outer)
      and mine.inner.folds_match(theirs.inner)
  }
}

// Whether a cell with this label has the coordinate. On a fold of region and month, the label
// (north, jan) says that the region is north.
pub spec fn Axis.says(self, label: Label, coordinate: Coordinate) -> Bool {
  claim if result { @involves(coordinate.axis) }

  (@name == coordinate.axis and label == coordinate.label) or match @layout {
    :plain(_) => false
    :every_pair(fold) | :listed_pairs(fold, _) => label is :pair(outer, inner)
      and (fold.outer.says(outer, coordinate) or fold.inner.says(inner, coordinate))
  }
}

// Whether the label is a pair of labels that the parts have.
internal spec fn Fold.has(self, label: Label) -> Bool {
  label is :pair(outer, inner) and @outer.has(outer) and @inner.has(inner)
}
