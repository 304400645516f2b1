// Growing an axis by new labels at its end.

part of axis

// Returns this axis with these new labels at its end. If a fold gains any, each of its parts has
// the labels in use: its own in their order, and then new ones in order of first appearance.
internal fn Axis.grown_by(self, labels: [Label]) -> Axis fails Problem {
  spec are_new = labels_differ(labels) and every label in labels { not @has(label) }
  claim if are_new and (every label in labels { @fits(label) }) { succeeds }
  claim if succeeds { result.extends(self, labels) }
  claim never panics except ["deep recursion", "deep values"]

  if labels.is_empty() { return self }
  pick_from_both(@labels() + labels, self, fresh_axis_like(self, labels))
}

// Returns an axis that's folded like the original, but has just these labels. Its parts have
// theirs in order of first appearance, at every depth.
fn fresh_axis_like(original: Axis, labels: [Label]) -> Axis fails Problem {
  claim if succeeds {
    original.folds_match(result) and every label: Label { result.has(label) == labels.has(label) }
  }

  claim if labels_differ(labels) and (every label in labels { original.fits(label) }) { succeeds }
  claim never panics except ["deep recursion", "deep values"]

  fold = original.fold() else return Axis(original.name, labels)

  var outer = List<Label>(), inner = List<Label>()
  for position, label in labels {
    invariant outer.size == position and inner.size == position
    invariant every at in 0..position { labels[at] == :pair(outer[at], inner[at]) }

    :pair(outer_label, inner_label) = label else fail :pair_needed(original.name, label)
    outer.push(outer_label)
    inner.push(inner_label)
  }

  fresh = Fold {
    ..fold,
    outer: fresh_axis_like(fold.outer, Set.of(outer).keys()),
    inner: fresh_axis_like(fold.inner, Set.of(inner).keys()),
  }

  Axis.of_pairs(original.name, fresh, labels)
}

// Whether the label is a pair wherever this axis has a fold, at any depth.
internal fn Axis.can_hold(self, label: Label) -> Bool {
  claim result == @fits(label)

  match @layout {
    :plain(_) => true
    :every_pair(fold) | :listed_pairs(fold, _) =>
      label is :pair(outer, inner) and fold.outer.can_hold(outer) and fold.inner.can_hold(inner)
  }
}

// The claims are written in terms of these definitions.

// Whether this axis is the original with these labels at its end, and is unchanged if there are
// none.
pub spec fn Axis.extends(self, original: Axis, labels: [Label]) -> Bool {
  @folds_match(original)
    and @lists(original.label_list() + labels)
    and @has_parts_grown_from(original)
    and (labels.size > 0 or identical(self, original))
}

// Whether the labels that the original also has come first, in its order.
spec fn Axis.starts_like(self, original: Axis) -> Bool {
  every a: Label {
    every b: Label {
      if 0 <= @place(a) < @place(b) and original.has(b) {
        0 <= original.place(a) < original.place(b)
      }
    }
  }
}

// Whether that's so of each part inside this axis, at every depth, and each is to be unfolded as
// far from its partner as before.
pub spec fn Axis.has_parts_grown_from(self, original: Axis) -> Bool {
  match @layout {
    :plain(_) => true
    :every_pair(fold) | :listed_pairs(fold, _) => original.fold() is some(before)
      and fold.inner_shift == before.inner_shift
      and fold.outer.starts_like(before.outer)
      and fold.inner.starts_like(before.inner)
      and fold.outer.has_parts_grown_from(before.outer)
      and fold.inner.has_parts_grown_from(before.inner)
  }
}

// Whether the label is a pair wherever this axis has a fold.
pub spec fn Axis.fits(self, label: Label) -> Bool {
  match @layout {
    :plain(_) => true
    :every_pair(fold) | :listed_pairs(fold, _) =>
      label is :pair(outer, inner) and fold.outer.fits(outer) and fold.inner.fits(inner)
  }
}
