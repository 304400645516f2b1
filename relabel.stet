// Giving the plain axes of one name new labels, wherever they are in a fold.

part of axis

// Returns this axis with new labels on each plain axis of that name, whether that's this one or a
// part of it. Every position stays where it was. Fails if two labels of one axis become the same.
internal fn Axis.relabeled<L: AsLabel, E>(self, name: Str, change: fn(Label) -> L fails E) -> Axis
    fails Problem | E {
  claim if E is nothing { succeeds == @stays_distinct(name, change) }
  claim if succeeds { result.is_relabeling(self, name, change) }

  proof others_are_unchanged(self, name, change)
  if not @has_plain(name) { return self }
  fold = @fold() else {
    labels = @labels().map(label => Label(change(label)))
    prove labels == @label_list().map(label => @new_label(label, name, change))
    return Axis(@name, labels)
  }

  outer = fold.outer.relabeled(name, change)
  inner = fold.inner.relabeled(name, change)
  @refolded(fold, Fold { ..fold, outer, inner })
}

// Returns this axis with other parts of the same sizes. Each of its pairs takes the labels that
// they have at the same positions.
fn Axis.refolded(self, before: Fold, after: Fold) -> Axis fails Problem {
  spec is_valid = identical(@fold(), some(before)) and after.is_sized_like(before)
  claim if is_valid { succeeds }
  claim if succeeds and is_valid {
    result.name == @name
      and result.size == @size
      and identical(result.fold(), some(after))
      and (result.whole_fold() is none) == (@whole_fold() is none)
      and every label: Label {
        if @has(label) {
          result.place(after.counterpart(label, before)) == @place(label)
        }
      }
  }

  :listed_pairs(_, listing) = @layout else return Axis.of_fold(@name, after)
  pairs = listing.labels.map(pair => after.pair_in_place_of(pair, before))
  Axis { ..self, layout: Frozen.of(:listed_pairs(after, Listing(@name, pairs))) }
}

// This goes by position, so that the caller's closure is only asked about each label once.
fn Fold.pair_in_place_of(self, pair: Label, original: Fold) -> Label {
  claim if @is_sized_like(original) { result == @counterpart(pair, original) }

  :pair(outer, inner) = pair else panic("a fold lists only pairs")
  outer_position = original.outer.find(outer) else panic("the part has each label that's in use")
  inner_position = original.inner.find(inner) else panic("the part has each label that's in use")
  :pair(@outer.label_at(outer_position), @inner.label_at(inner_position))
}

// Whether this is a plain axis of that name, or has one inside it, at any depth.
internal fn Axis.has_plain(self, name: Str) -> Bool {
  claim result == @involves_plain(name)

  fold = @fold() else return @name == name
  fold.outer.has_plain(name) or fold.inner.has_plain(name)
}

// The claims are written in terms of these definitions.

pub spec fn Axis.involves_plain(self, name: Str) -> Bool {
  match @layout {
    :plain(_) => @name == name
    :every_pair(fold) | :listed_pairs(fold, _) =>
      fold.outer.involves_plain(name) or fold.inner.involves_plain(name)
  }
}

// What one of this axis's labels becomes. Only its halves on plain axes of that name are changed.
// A failure of change ends the relabeling, so what this gives for one doesn't matter.
pub spec fn Axis.new_label<L: AsLabel, E>(
  self,
  label: Label,
  name: Str,
  change: fn(Label) -> L fails E,
) -> Label {
  match @layout {
    :plain(_) => if @name == name {
      Label(change(label)) catch _ { label }
    } else {
      label
    }
    :every_pair(fold) | :listed_pairs(fold, _) => {
      :pair(outer, inner) = label else return label
      :pair(fold.outer.new_label(outer, name, change), fold.inner.new_label(inner, name, change))
    }
  }
}

// Whether no plain axis of that name, here or inside, would have one label twice.
pub spec fn Axis.stays_distinct<L: AsLabel, E>(
  self,
  name: Str,
  change: fn(Label) -> L fails E,
) -> Bool {
  match @layout {
    :plain(_) =>
      @name != name or labels_differ(@label_list().map(label => @new_label(label, name, change)))
    :every_pair(fold) | :listed_pairs(fold, _) =>
      fold.outer.stays_distinct(name, change) and fold.inner.stays_distinct(name, change)
  }
}

// Whether this axis is folded as the original is, and has each label's new one in its position. So
// does each part, at every depth, and a fold that didn't list its pairs still doesn't.
pub spec fn Axis.is_relabeling<L: AsLabel, E>(
  self,
  original: Axis,
  name: Str,
  change: fn(Label) -> L fails E,
) -> Bool {
  claim if result { @folds_match(original) }

  @name == original.name
    and @size == original.size
    and (every label: Label {
      if original.has(label) {
        @place(original.new_label(label, name, change)) == original.place(label)
      }
    })
    and (@whole_fold() is none) == (original.whole_fold() is none)
    and match @layout {
      :plain(_) => original.fold() is none
      :every_pair(fold) | :listed_pairs(fold, _) => original.fold() is some(before)
        and fold.inner_shift == before.inner_shift
        and fold.outer.is_relabeling(before.outer, name, change)
        and fold.inner.is_relabeling(before.inner, name, change)
    }
}

// Whether some plain axis of that name, here or inside, has the replacement where the original's
// has the label.
pub spec fn Axis.replaces(
  self,
  original: Axis,
  name: Str,
  label: Label,
  replacement: Label,
) -> Bool {
  match original.layout {
    :plain(_) =>
      original.name == name and original.has(label) and @place(replacement) == original.place(label)
    :every_pair(before) | :listed_pairs(before, _) => @fold() is some(fold)
      and (fold.outer.replaces(before.outer, name, label, replacement)
        or fold.inner.replaces(before.inner, name, label, replacement))
  }
}

spec fn Fold.is_sized_like(self, other: Fold) -> Bool {
  @outer.size == other.outer.size and @inner.size == other.inner.size
}

// The pair of the labels that this fold's parts have where the original's have this pair's.
spec fn Fold.counterpart(self, pair: Label, original: Fold) -> Label {
  require @is_sized_like(original), original.has(pair)

  :pair(outer, inner) = pair else return pair
  :pair(@outer.label_of(original.outer.place(outer)), @inner.label_of(original.inner.place(inner)))
}
