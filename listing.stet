// Labels that are written out, in order, with a quick way to find each.

import ./label { Label }
import ./problem { Problem }

// This isn't a Set, because `==` would then ignore the order.
internal type Listing { internal readonly labels: List<Label>, positions: Map<Label, Size> }

Listing is Equal

internal fn Listing.new(axis_name: Str, take labels: List<Label>) -> Listing fails Problem {
  var positions = Map<Label, Size>()
  for position, label in labels {
    if positions.has(label) { fail :duplicate_label(axis_name, label) }
    positions[label] = position
  }

  Listing { labels, positions }
}

internal fn Listing.find(self, label: Label) -> Size? { @positions.get(label) }
