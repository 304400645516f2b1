// An axis: a name, and a different label for each position.

import ./label { AsLabel, Label }
import ./problem { Problem }

// Copies of an axis share its labels, so they're cheap.
pub type Axis { pub readonly name: Text, pub readonly size: Size, listing: Frozen<Listing> }

Axis is Equal

// Labels in order. This isn't a Set, because `==` would then ignore their order.
type Listing { labels: List<Label>, positions: Map<Label, Size> }

Listing is Equal

fn Listing.new(axis_name: Str, take labels: List<Label>) -> Listing fails Problem {
  var positions = Map<Label, Size>()
  for position, label in labels {
    if positions.has(label) { fail :duplicate_label(axis_name, label) }
    positions[label] = position
  }

  Listing { labels, positions }
}

// Fails if a label is given twice.
pub fn Axis.new(name: Str, labels: [any AsLabel]) -> Axis fails Problem {
  listing = Listing(name, labels.map(label => label.as_label()))
  Axis { name, size: labels.size, listing: Frozen.of(listing) }
}

// Returns where a label is, counting from 0, or none if the axis doesn't have it.
pub fn Axis.position(self, label: any AsLabel) -> Size? { @find(label.as_label()) }

pub fn Axis.label(self, position: Int) -> Label fails Problem {
  if not (0 <= position < @size) { fail :no_such_position(@name, position) }
  @label_at(position)
}

pub fn Axis.labels(self) -> List<Label> { List.filled_by(@size, position => @label_at(position)) }

internal fn Axis.find(self, label: Label) -> Size? { @listing.positions.get(label) }

internal fn Axis.locate(self, label: Label) -> Size fails Problem {
  @find(label) else fail :no_such_label(@name, label)
}

// Returns where this axis has each of the other's labels.
internal fn Axis.find_each(self, other: Axis) -> List<Size?> {
  List.filled_by(other.size, position => @find(other.label_at(position)))
}

internal fn Axis.label_at(self, position: Int) -> Label {
  require 0 <= position < @size

  @listing.labels[position]
}

internal fn Axis.renamed(self, name: Str) -> Axis { Axis { ..self, name } }

internal fn Axis.with_labels(self, labels: [Label]) -> Axis fails Problem { Axis(@name, labels) }

// Which labels are kept when two axes of the same name are lined up.
internal type Join = shared | all

// This axis's labels come first, in their order, and then any that only the other has.
internal fn Axis.joined(self, other: Axis, join: Join) -> Axis fails Problem {
  @with_labels(match join {
    :shared => @labels().filter(label => other.find(label) is not none)
    :all => @labels() + other.labels().filter(label => @find(label) is none)
  })
}
