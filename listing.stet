// Labels that are written out, in order, with a quick way to find each.

import ./label { Label }
import ./problem { Problem }

// This isn't a Set, because `==` would then ignore the order.
internal type Listing { internal readonly labels: List<Label>, positions: Map<Label, Size> }
  claim every position, label in @labels { @positions.get(label) == position }
  claim every label, position in @positions {
    position < @labels.size and @labels[position] == label
  }
  claim @positions.keys() == @labels

Listing is Equal

internal fn Listing.new(axis_name: Str, take labels: List<Label>) -> Listing fails Problem {
  claim succeeds == labels_differ(old labels)
  claim if succeeds { result.labels == old labels }

  var positions = Map<Label, Size>()
  for position, label in labels {
    invariant every seen, at in positions { at < position and labels[at] == seen }

    if positions.has(label) { fail :duplicate_label(axis_name, label) }
    positions[label] = position
  }

  Listing { labels, positions }
}

internal fn Listing.find(self, label: Label) -> Size? {
  claim (result else -1) == @place(label)

  @positions.get(label)
}

// A label's position, or -1 if it's missing.
internal spec fn Listing.place(self, label: Label) -> Int {
  claim -1 <= result < @labels.size
  claim every position, listed in @labels { (listed == label) == (position == result) }

  @positions.get(label) else -1
}

internal spec fn labels_differ(labels: [Label]) -> Bool { labels.all_distinct(label => label) }

internal proof fn same_listing(a: Listing, b: Listing) {
  require a.labels == b.labels
  claim identical(a, b)

  maps_go_by_entries()
}
