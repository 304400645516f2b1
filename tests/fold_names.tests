// Which arrays can be combined, judged by where each has its axes' names. A name that both have has
// to be in the same places, however deep inside a fold.

import labeled { Array, Axis, Problem }

const names: List<Text> = ["top", "out", "in", "a", "b", "c", "d", "x"]

type Tree = plain(Text) | folded(Text, Tree, Tree)

fn Tree.name(self) -> Text {
  match self {
    :plain(name) | :folded(name, _, _) => name
  }
}

// Lists the way to each axis of this name, such as "/entry/inner/month".
fn Tree.places(self, name: Str, above: Str) -> List<Text> {
  here = "{above}/{@name()}"
  var places: List<Text> = if @name() == name { [here] } else { [] }
  if self is :folded(_, outer, inner) {
    places += outer.places(name, "{here}/outer") + inner.places(name, "{here}/inner")
  }

  places
}

// Lists every tree that differs from this one in one name, or by having a plain axis for a fold.
fn Tree.variants(self) -> List<Tree> {
  :folded(name, outer, inner) = self else return names.map(other => Tree.plain(other))
  names.map(other => Tree.folded(other, outer, inner))
    + outer.variants().map(changed => Tree.folded(name, changed, inner))
    + inner.variants().map(changed => Tree.folded(name, outer, changed))
    + [Tree.plain(name)]
}

// This is none if two axes that are side by side would have the same name.
fn axis_of(tree: Tree) -> Axis? {
  :folded(name, outer, inner) = tree else return Axis(tree.name(), [0])
  both = try array_of([outer, inner])
  both.fold(outer.name(), inner.name(), name).axes[0]
}

fn array_of(trees: [Tree]) -> Array<Int>? {
  var axes = List<Axis>()
  for tree in trees { axes.push(try axis_of(tree)) }
  Array.filled(axes, 1) catch Problem.duplicate_axis(_) { return none }
}

fn places_of(trees: [Tree], name: Str) -> Set<Text> {
  Set.of(trees.flat_map(tree => tree.places(name, "")))
}

fn deep_fold() -> Tree {
  :folded("top", :folded("out", :plain("a"), :plain("b")), :folded("in", :plain("c"), :plain("d")))
}

fn expect_verdict(mine: [Tree], theirs: [Tree]) {
  left = array_of(mine) else return
  right = array_of(theirs) else return

  // A fold isn't lined up with a plain axis either, even if nothing else has its parts' names.
  is_alike = mine.all(tree => theirs.all(other => tree.name() != other.name() or tree == other))
  is_misplaced = names.any(name => {
    (here, there) = (places_of(mine, name), places_of(theirs, name))
    not here.is_empty() and not there.is_empty() and here != there
  })

  if is_alike and not is_misplaced {
    expect left.combine_shared(right, (a, b) => a + b).cells == [2]
    expect left.combine_all(right, 0, 0, (a, b) => a + b).cells == [2]
  } else {
    expect left.combine_shared(right, (a, b) => a + b) fails :folded_differently(_)
    expect left.combine_all(right, 0, 0, (a, b) => a + b) fails :folded_differently(_)
  }
}

test "folds that differ anywhere, even by one name, aren't combined" {
  for changed in deep_fold().variants() {
    expect_verdict([deep_fold()], [changed])
    expect_verdict([changed], [deep_fold()])
  }
}

test "a name inside a fold is found, whichever array has the fold and the other axis" {
  var others = List<Tree>()
  for name in names {
    others.extend([:plain(name), :folded("y", :plain("z"), :plain(name))])
  }

  for other in others {
    choices: List<List<Tree>> = [[deep_fold()], [other], [deep_fold(), other], [other, deep_fold()]]
    for mine in choices {
      for theirs in choices { expect_verdict(mine, theirs) }
    }
  }
}
