// A model of how an axis is folded, and of which arrays can be combined.

pub type Tree = plain(Text) | folded(Text, Tree, Tree)

pub fn Tree.name(self) -> Text {
  match self {
    :plain(name) | :folded(name, _, _) => name
  }
}

pub fn Tree.renamed(self, name: Str) -> Tree {
  if self is :folded(_, outer, inner) { :folded(name, outer, inner) } else { :plain(name) }
}

// Its own name, and those of the axes inside it.
pub fn Tree.names(self) -> List<Text> { @places("").map(place => place.name) }

pub fn Tree.plain_names(self) -> List<Text> {
  :folded(_, outer, inner) = self else return [@name()]
  outer.plain_names() + inner.plain_names()
}

// Where an axis is in an array. The path to one inside a fold is like "/entry/inner/month".
data Place { name: Text, path: Text }

fn Tree.places(self, above: Str) -> List<Place> {
  path = "{above}/{@name()}"
  var places: List<Place> = [Place { name: @name(), path }]
  if self is :folded(_, outer, inner) {
    places += outer.places("{path}/outer") + inner.places("{path}/inner")
  }

  places
}

// Whether the others have each name at the same place, if they have it at all.
fn are_matched(places: [Place], others: [Place]) -> Bool {
  places.all(place => others.has(place) or not others.any(other => other.name == place.name))
}

pub fn can_combine(mine: [Tree], theirs: [Tree]) -> Bool {
  here = mine.flat_map(tree => tree.places(""))
  there = theirs.flat_map(tree => tree.places(""))

  // A fold isn't lined up with a plain axis either, even if nothing else has its parts' names.
  mine.all(tree => theirs.all(other => tree.name() != other.name() or tree == other))
    and are_matched(here, there)
    and are_matched(there, here)
}
