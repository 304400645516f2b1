// Giving the plain axes of one name new labels, wherever they are in a fold.

part of axis

// Returns this axis with new labels on each plain axis of that name, whether that's this one or a
// part of it. Every position stays where it was. Fails if two labels of one axis become the same.
internal fn Axis.relabeled<L: AsLabel, E>(self, name: Str, change: fn(Label) -> L fails E) -> Axis
    fails Problem | E {
  if not @has_plain(name) { return self }
  before = @fold() else return Axis(@name, @labels().map(label => Label(change(label))))

  outer = before.outer.relabeled(name, change)
  inner = before.inner.relabeled(name, change)
  after = Fold { ..before, outer, inner }
  :listed_pairs(_, listing) = @layout else return Axis.of_fold(@name, after)

  pairs = listing.labels.map(pair => after.pair_in_place_of(pair, before))
  Axis { ..self, layout: Frozen.of(:listed_pairs(after, Listing(@name, pairs))) }
}

// Returns the pair of the labels that this fold's parts have where the original's have this pair's.
fn Fold.pair_in_place_of(self, pair: Label, original: Fold) -> Label {
  :pair(outer, inner) = pair else panic("a fold lists only pairs")
  outer_position = original.outer.find(outer) else panic("the part has each label that's in use")
  inner_position = original.inner.find(inner) else panic("the part has each label that's in use")
  :pair(@outer.label_at(outer_position), @inner.label_at(inner_position))
}

// Whether this is a plain axis of that name, or has one inside it, at any depth.
internal fn Axis.has_plain(self, name: Str) -> Bool {
  fold = @fold() else return @name == name
  fold.outer.has_plain(name) or fold.inner.has_plain(name)
}
