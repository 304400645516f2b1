// Which arrays can be combined, judged by where each has its axes' names. A name that both have has
// to be in the same places, however deep inside a fold.

import labeled { Array, Axis, Problem }
import ./trees { Tree, can_combine }
import ./samples { add }

const names: List<Text> = ["top", "out", "in", "a", "b", "c", "d", "x"]

// Lists every tree that differs from this one in one name, or by having a plain axis for a fold.
fn variants(tree: Tree) -> List<Tree> {
  :folded(name, outer, inner) = tree else return names.map(other => Tree.plain(other))
  names.map(other => Tree.folded(other, outer, inner))
    + variants(outer).map(changed => Tree.folded(name, changed, inner))
    + variants(inner).map(changed => Tree.folded(name, outer, changed))
    + [Tree.plain(name)]
}

// This is none if two axes that are side by side would have the same name.
fn axis_of(tree: Tree) -> Axis? {
  :folded(name, outer, inner) = tree else return Axis(tree.name(), [0])
  both = try array_of([outer, inner])
  both.fold(outer.name(), inner.name(), name).axes[0]
}

fn array_of(trees: [Tree]) -> Array<Int>? {
  var axes = List<Axis>()
  for tree in trees { axes.push(try axis_of(tree)) }
  Array.filled(axes, 1) catch Problem.duplicate_axis(_) { return none }
}

fn deep_fold() -> Tree {
  :folded("top", :folded("out", :plain("a"), :plain("b")), :folded("in", :plain("c"), :plain("d")))
}

fn expect_verdict(mine: [Tree], theirs: [Tree]) {
  left = array_of(mine) else return
  right = array_of(theirs) else return

  if can_combine(mine, theirs) {
    expect left.combine_shared(right, add).cells == [2]
    expect left.combine_all(right, 0, 0, add).cells == [2]
  } else {
    expect left.combine_shared(right, add) fails :folded_differently(_)
    expect left.combine_all(right, 0, 0, add) fails :folded_differently(_)
  }
}

test "folds that differ anywhere, even by one name, aren't combined" {
  for changed in variants(deep_fold()) {
    expect_verdict([deep_fold()], [changed])
    expect_verdict([changed], [deep_fold()])
  }
}

test "a name inside a fold is found, whichever array has the fold and the other axis" {
  var others = List<Tree>()
  for name in names {
    others.extend([:plain(name), :folded("y", :plain("z"), :plain(name))])
  }

  for other in others {
    choices: List<List<Tree>> = [[deep_fold()], [other], [deep_fold(), other], [other, deep_fold()]]
    for mine in choices {
      for theirs in choices { expect_verdict(mine, theirs) }
    }
  }
}
