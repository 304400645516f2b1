// Giving the plain axes of one name new labels, wherever they are in a fold.

part of axis

// One plain axis, before and after it was relabeled. A list of these holds the caller's answers so
// far, which costs nothing for each label, since an axis already has an index.
internal type RelabeledAxis { before: Axis, after: Axis } where before.size == after.size

// Returns this axis with new labels on each plain axis of that name, whether that's this one or a
// part of it. Every position stays where it was. Fails if two labels of one axis become the same.
// change is only asked about a label that has no answer yet.
internal fn Axis.relabeled<L: AsLabel, E>(
  self,
  name: Str,
  change: fn(Label) -> L fails E,
  edit answers: List<RelabeledAxis>,
) -> Axis fails Problem | E {
  claim if E is nothing and are_answers(old answers, change) {
    succeeds == @stays_distinct(name, change)
  }

  claim if succeeds and are_answers(old answers, change) {
    result.is_relabeling(self, name, change) and are_answers(answers, change)
  }

  // These hold even if change's answers vary.
  claim if succeeds { result.name == @name and result.size == @size }
  claim if succeeds {
    has_all_of(answers, old answers) and result.follows(self, name, answers)
  }

  if not @has_plain(name) { return self }
  fold = @fold() else {
    labels = @changed_labels(change, answers)
    prove if are_answers(answers, change) {
      labels == @label_list().map(label => @new_label(label, name, change))
    }

    after = Axis(@name, labels)
    answers.push(RelabeledAxis { before: self, after })
    return after
  }

  outer = fold.outer.relabeled(name, change, edit answers)
  inner = fold.inner.relabeled(name, change, edit answers)
  @refolded(fold, Fold { ..fold, outer, inner })
}

fn Axis.changed_labels<L: AsLabel, E>(
  self,
  change: fn(Label) -> L fails E,
  answers: [RelabeledAxis],
) -> List<Label> fails E {
  claim if succeeds { result.size == @size and @keeps_answers(result, answers) }
  claim if succeeds and are_answers(answers, change) {
    every position, label in result { label == changed(@label_of(position), change) }
  }

  var labels = List<Label>()
  labels.reserve(@size)
  for position in 0..@size {
    invariant labels.size == position and @keeps_answers(labels, answers)
    invariant if are_answers(answers, change) {
      every at, done in labels { done == changed(@label_of(at), change) }
    }

    label = @label_at(position)
    labels.push(find_answer(answers, label) else Label(change(label)))
  }

  labels
}

fn find_answer(answers: [RelabeledAxis], label: Label) -> Label? {
  claim result == answer_to(answers, label)

  for done in reverse answers {
    if done.before.find(label) is some(position) { return done.after.label_at(position) }
  }

  none
}

// Returns this axis with other parts of the same sizes. Each of its pairs takes the labels that
// they have at the same positions.
fn Axis.refolded(self, before: Fold, after: Fold) -> Axis fails Problem {
  proved require identical(@fold(), some(before)) and after.is_sized_like(before)
  claim succeeds
  claim if succeeds {
    result.name == @name
      and result.size == @size
      and identical(result.fold(), some(after))
      and (result.whole_fold() is none) == (@whole_fold() is none)
      and every label: Label {
        if @has(label) {
          result.place(after.counterpart(label, before)) == @place(label)
        }
      }
  }

  :listed_pairs(_, listing) = @layout else return Axis.of_fold(@name, after)
  pairs = listing.labels.map(pair => after.pair_in_place_of(pair, before))
  Axis { ..self, layout: Frozen.of(:listed_pairs(after, Listing(@name, pairs))) }
}

// This goes by position, so that the caller's closure is only asked about each label once.
fn Fold.pair_in_place_of(self, pair: Label, original: Fold) -> Label {
  claim if @is_sized_like(original) { result == @counterpart(pair, original) }

  :pair(outer, inner) = pair else panic("a fold lists only pairs")
  outer_position = original.outer.find(outer) else panic("the part has each label that's in use")
  inner_position = original.inner.find(inner) else panic("the part has each label that's in use")
  :pair(@outer.label_at(outer_position), @inner.label_at(inner_position))
}

// Whether this is a plain axis of that name, or has one inside it, at any depth.
internal fn Axis.has_plain(self, name: Str) -> Bool {
  claim result == @involves_plain(name)

  fold = @fold() else return @name == name
  fold.outer.has_plain(name) or fold.inner.has_plain(name)
}

// The claims are written in terms of these definitions.

pub spec fn Axis.involves_plain(self, name: Str) -> Bool {
  match @layout {
    :plain(_) => @name == name
    :every_pair(fold) | :listed_pairs(fold, _) =>
      fold.outer.involves_plain(name) or fold.inner.involves_plain(name)
  }
}

// A failure of change ends the relabeling, so what this gives for one doesn't matter.
spec fn changed<L: AsLabel, E>(label: Label, change: fn(Label) -> L fails E) -> Label {
  opaque

  Label(change(label)) catch _ { label }
}

// What one of this axis's labels becomes. Only its halves on plain axes of that name are changed.
pub spec fn Axis.new_label<L: AsLabel, E>(
  self,
  label: Label,
  name: Str,
  change: fn(Label) -> L fails E,
) -> Label {
  claim @involves_plain(name) or result == label

  match @layout {
    :plain(_) => if @name == name { changed(label, change) } else { label }
    :every_pair(fold) | :listed_pairs(fold, _) => {
      :pair(outer, inner) = label else return label
      :pair(fold.outer.new_label(outer, name, change), fold.inner.new_label(inner, name, change))
    }
  }
}

// Whether no plain axis of that name, here or inside, would have one label twice.
pub spec fn Axis.stays_distinct<L: AsLabel, E>(
  self,
  name: Str,
  change: fn(Label) -> L fails E,
) -> Bool {
  claim @involves_plain(name) or result

  match @layout {
    :plain(_) =>
      @name != name or labels_differ(@label_list().map(label => @new_label(label, name, change)))
    :every_pair(fold) | :listed_pairs(fold, _) =>
      fold.outer.stays_distinct(name, change) and fold.inner.stays_distinct(name, change)
  }
}

// Whether this axis is folded as the original is, and has each label's new one in its position. So
// does each part, at every depth, and a fold that didn't list its pairs still doesn't.
pub spec fn Axis.is_relabeling<L: AsLabel, E>(
  self,
  original: Axis,
  name: Str,
  change: fn(Label) -> L fails E,
) -> Bool {
  claim if result { @folds_match(original) }

  // An axis that has no plain one of the name in it is its own relabeling.
  claim if identical(self, original) and not @involves_plain(name) { result }

  @name == original.name
    and @size == original.size
    and (every label: Label {
      if original.has(label) {
        @place(original.new_label(label, name, change)) == original.place(label)
      }
    })
    and (@whole_fold() is none) == (original.whole_fold() is none)
    and match @layout {
      :plain(_) => original.fold() is none
      :every_pair(fold) | :listed_pairs(fold, _) => original.fold() is some(before)
        and fold.inner_shift == before.inner_shift
        and fold.outer.is_relabeling(before.outer, name, change)
        and fold.inner.is_relabeling(before.inner, name, change)
    }
}

// The latest new label that this one was given.
spec fn answer_to(answers: [RelabeledAxis], label: Label) -> Label? {
  last = try answers.last()
  if not last.before.has(label) { return answer_to(answers[..answers.size - 1], label) }
  last.after.label_of(last.before.place(label))
}

// Whether each of these new labels is the answer that its old one already has, if any.
spec fn Axis.keeps_answers(self, labels: [Label], answers: [RelabeledAxis]) -> Bool {
  require labels.size <= @size

  every position, label in labels {
    if answer_to(answers, @label_of(position)) is some(answer) { label == answer }
  }
}

// Whether each answer is the one that change gives.
internal spec fn are_answers<L: AsLabel, E>(
  answers: [RelabeledAxis],
  change: fn(Label) -> L fails E,
) -> Bool {
  every label: Label {
    if answer_to(answers, label) is some(answer) { answer == changed(label, change) }
  }
}

spec fn has_all_of(answers: [RelabeledAxis], earlier: [RelabeledAxis]) -> Bool {
  every label: Label {
    if answer_to(earlier, label) is some(answer) { answer_to(answers, label) == answer }
  }
}

// Whether each label that was replaced got its answer.
internal spec fn Axis.follows(self, original: Axis, name: Str, answers: [RelabeledAxis]) -> Bool {
  every label: Label {
    every replacement: Label {
      if @replaces(original, name, label, replacement) { answer_to(answers, label) == replacement }
    }
  }
}

// Whether some plain axis of that name, here or inside, has the replacement where the original's
// has the label.
pub spec fn Axis.replaces(
  self,
  original: Axis,
  name: Str,
  label: Label,
  replacement: Label,
) -> Bool {
  claim if result { original.involves_plain(name) }

  match original.layout {
    :plain(_) =>
      original.name == name and original.has(label) and @place(replacement) == original.place(label)
    :every_pair(before) | :listed_pairs(before, _) => @fold() is some(fold)
      and (fold.outer.replaces(before.outer, name, label, replacement)
        or fold.inner.replaces(before.inner, name, label, replacement))
  }
}

spec fn Fold.is_sized_like(self, other: Fold) -> Bool {
  @outer.size == other.outer.size and @inner.size == other.inner.size
}

// The pair of the labels that this fold's parts have where the original's have this pair's.
spec fn Fold.counterpart(self, pair: Label, original: Fold) -> Label {
  require @is_sized_like(original), original.has(pair)

  :pair(outer, inner) = pair else return pair
  :pair(@outer.label_of(original.outer.place(outer)), @inner.label_of(original.inner.place(inner)))
}
