// A model of the labels on an axis and on each part inside it, with all of them written out.

import labeled { Label }
import ./trees { Tree }

// A plain axis has no parts, and a folded one has its outer and then its inner.
pub data Order { labels: List<Label>, parts: List<Order> = [] }

pub fn halves(label: Label) -> [Label; 2] {
  :pair(outer, inner) = label else panic("a folded axis has pairs")
  [outer, inner]
}

pub fn Order.keep(self, labels: [Label]) -> Order {
  if @labels.is_empty() { self } else { @narrowed(labels) }
}

// Strikes out the parts' labels that these don't use.
fn Order.narrowed(self, labels: [Label]) -> Order {
  parts = List.filled_by(@parts.size, side => {
    used = labels.map(label => halves(label)[side])
    @parts[side].narrowed(@parts[side].labels.filter(label => used.has(label)))
  })

  Order { labels, parts }
}

fn Order.followed_by(self, other: Order) -> Order {
  Order {
    labels: Set.of(@labels + other.labels).keys(),
    parts: List.filled_by(@parts.size, side => @parts[side].followed_by(other.parts[side])),
  }
}

pub fn Order.combine(self, other: Order, keeps_all: Bool) -> Order {
  sizes = [@labels.size, other.labels.size]
  if not @parts.is_empty() and if keeps_all { sizes == [0, 0] } else { sizes.has(0) } {
    parts = List.filled_by(2, side => @parts[side].combine(other.parts[side], keeps_all))
    empty = Order { labels: [], parts }
    return if parts.any(part => part.labels.is_empty()) { empty } else { empty.narrowed([]) }
  }

  both = @followed_by(other)
  shared = @labels.filter(label => other.labels.has(label))
  both.narrowed(if keeps_all { both.labels } else { shared })
}

// The order after rows with these labels are posted with a fill.
pub fn Order.grow(self, labels: [Label]) -> Order {
  var grown = self
  for label in labels { grown.add(label) }
  if grown.labels == @labels { self } else { grown.narrowed(grown.labels) }
}

fn Order.add(edit self, label: Label) {
  @labels.push_unique(label)
  for side in 0..@parts.size { @parts[side].add(halves(label)[side]) }
}

// What a label becomes, if the plain axes of this name have their labels changed.
pub fn new_label(label: Label, tree: Tree, name: Str, changes: Map<Label, Label>) -> Label {
  match tree {
    :plain(own_name) => if own_name == name { changes[label] } else { label }
    :folded(_, outer, inner) => {
      [first, second] = halves(label)
      :pair(new_label(first, outer, name, changes), new_label(second, inner, name, changes))
    }
  }
}

pub fn Order.relabel(self, tree: Tree, name: Str, changes: Map<Label, Label>) -> Order {
  labels = @labels.map(label => new_label(label, tree, name, changes))
  :folded(_, outer, inner) = tree else return Order { labels }
  Order {
    labels,
    parts: [@parts[0].relabel(outer, name, changes), @parts[1].relabel(inner, name, changes)],
  }
}

// The labels of each plain axis of this name, with an outer part's before an inner's.
pub fn Order.plain_labels(self, tree: Tree, name: Str) -> List<Label> {
  match tree {
    :plain(own_name) => if own_name == name { @labels } else { [] }
    :folded(_, outer, inner) =>
      @parts[0].plain_labels(outer, name) + @parts[1].plain_labels(inner, name)
  }
}

pub fn Order.has_repeats(self) -> Bool {
  Set.of(@labels).size < @labels.size or @parts.any(part => part.has_repeats())
}
