// Giving an axis's positions new labels. No cell moves, so the work is done on each axis, in
// axis/relabel.stet.

part of array

// Gives each position of an axis a new label, which change makes from its old one. That's done to
// every plain axis of the name, even inside a fold. Fails if two labels of one become the same.
// change is asked about each different label once, and its answer is used in every place.
pub fn Array.relabel<T, L: AsLabel, E>(self, name: Str, change: fn(Label) -> L fails E) -> Array<T>
    fails Problem | E {
  claim if E is nothing {
    succeeds
      == ((any axis in @axes { axis.involves_plain(name) })
        and every axis in @axes { axis.stays_distinct(name, change) })
  }

  claim if succeeds { result.is_relabeling(self, name, change) }

  // Each value is found under the new labels of its own old ones.
  claim if succeeds {
    every point: List<Coordinate> {
      every new_point: List<Coordinate> {
        if @has(point) and @relabels_to(point, new_point, name, change) {
          result.agrees_at(new_point, self, point)
        }
      }
    }
  }

  // This rules out the harm. No label gets two new ones, even if change's answers vary.
  claim if succeeds {
    every label: Label {
      every a: Label {
        every b: Label {
          if result.replaces(self, name, label, a) and result.replaces(self, name, label, b) {
            a == b
          }
        }
      }
    }
  }

  if not @axes.any(axis => axis.has_plain(name)) {
    if @axes.any(axis => axis.all_names().has(name)) { fail :folded_axis(name) }
    fail :no_such_axis(name)
  }

  var axes = List<Axis>(), answers = List<RelabeledAxis>()
  for index, axis in @axes {
    invariant axes.size == index and every at, done in axes {
      done.name == @axes[at].name
        and done.size == @axes[at].size
        and done.follows(@axes[at], name, answers)
    }

    invariant are_answers(answers, change)
      and every at, done in axes { done.is_relabeling(@axes[at], name, change) }

    invariant if E is nothing {
      every done in @axes[..index] { done.stays_distinct(name, change) }
    }

    axes.push(axis.relabeled(name, change, edit answers))
  }

  prove every index, axis in @axes { axes[index].name == axis.name }
  prove names_differ(axes)
  proof same_sizes(axes, @axes)
  prove every point: List<Coordinate> {
    every new_point: List<Coordinate> {
      if @has(point) and @relabels_to(point, new_point, name, change) {
        covers(axes, new_point) and offset_of(axes, new_point) == offset_of(@axes, point)
      }
    }
  } by {
    same_places(axes, new_point, @axes, point)
  }

  Array(axes, @cells)
}

// The claims are written in terms of these definitions.

// Whether this array is the original, with only the labels of the plain axes of that name changed.
pub spec fn Array.is_relabeling<T, L: AsLabel, E>(
  self,
  original: Array<T>,
  name: Str,
  change: fn(Label) -> L fails E,
) -> Bool {
  identical(@cells, original.cells)
    and @axes.size == original.axes.size
    and every index, axis in original.axes { @axes[index].is_relabeling(axis, name, change) }
}

// Whether some plain axis of that name has the replacement where the original's has the label.
pub spec fn Array.replaces(
  self,
  original: Array<T>,
  name: Str,
  label: Label,
  replacement: Label,
) -> Bool {
  @axes.size == original.axes.size
    and any index, axis in original.axes { @axes[index].replaces(axis, name, label, replacement) }
}

// Whether the second point has what each of the first's labels becomes.
pub spec fn Array.relabels_to<T, L: AsLabel, E>(
  self,
  point: [Coordinate],
  new_point: [Coordinate],
  name: Str,
  change: fn(Label) -> L fails E,
) -> Bool {
  every axis in @axes {
    label_in(point, axis.name) is some(label)
      and label_in(new_point, axis.name) == axis.new_label(label, name, change)
  }
}
