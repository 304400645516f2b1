// Combining folds that have no pairs, such as regions by no months. Their parts still have labels,
// which unfolding brings back.

import labeled { Array, Axis, Label }
import ./samples { add }

fn without_months(regions: [Str]) -> Array<Int> {
  Array.filled([Axis("region", regions), Axis("month", List<Text>())], 0)
    .fold("region", "month", "entry")
}

test "folds with no months keep the shared regions, or all of them" {
  sales = without_months(["north", "south"])
  targets = without_months(["south", "west"])
  expect sales.combine_shared(targets, add) == without_months(["south"])
  expect sales.combine_all(targets, 0, 0, add) == without_months(["north", "south", "west"])
}

test "a combination unfolds with its axes in the first array's order" {
  // Folds with no pairs, and those with some, are combined by different code.
  month = Axis("month", ["jan"][..each(0, 1)])
  sales = Array.filled([Axis("region", ["north", "south"]), month], 0)
  targets = Array.filled([month, Axis("region", ["south", "west"])], 0)
  (mine, theirs) =
    (sales.fold("region", "month", "entry"), targets.fold("region", "month", "entry"))
  expect mine.combine_all(theirs, 0, 0, add).unfold("entry").axes
    == [Axis("region", ["north", "south", "west"]), month]
  expect theirs.combine_all(mine, 0, 0, add).unfold("entry").axes
    == [month, Axis("region", ["south", "west", "north"])]
  expect mine.combine_shared(theirs, add).unfold("entry").axes == [Axis("region", ["south"]), month]
}

test "if combining empty folds would give both parts labels, neither keeps any" {
  (no_regions, no_months) = (Axis("region", List<Text>()), Axis("month", List<Text>()))
  january = Array.filled([no_regions, Axis("month", ["jan"])], 0).fold("region", "month", "entry")
  both = without_months(["north", "south"]).combine_all(january, 0, 0, add)
  expect both.unfold("entry").axes == [no_regions, no_months]
}

const label_choices: List<List<Int>> = [[], [1, 2], [3, 2]]

// A test that calls this runs for every choice of labels on each of three axes.
fn each_array() -> Array<Int> {
  Array.filled(["a", "b", "c"].map(name => Axis(name, each(label_choices))), 1)
}

// Puts all three axes in one fold, whose parts are c and a fold of a and b.
fn nested(array: Array<Int>, outer: Str, inner: Str) -> Array<Int> {
  array.fold("a", "b", "ab").fold(outer, inner, "top")
}

fn unnested(array: Array<Int>) -> Array<Int> {
  array.unfold_filled("top", 0).unfold_filled("ab", 0)
}

fn label_sets(array: Array<Int>) -> List<Set<Label>> {
  array.axes.map(axis => Set.of(axis.labels()))
}

fn added(left: Array<Int>, right: Array<Int>, keeps_all: Bool) -> Array<Int> {
  if keeps_all { left.combine_all(right, 0, 0, add) } else { left.combine_shared(right, add) }
}

test "folding never adds a label to a combination, or favors the first array's" {
  (left, right, keeps_all) = (each_array(), each_array(), each(false, true))
  (outer, inner) = each(("ab", "c"), ("c", "ab"))
  (mine, theirs) = (nested(left, outer, inner), nested(right, outer, inner))

  kept = label_sets(unnested(added(mine, theirs, keeps_all)))
  for index, allowed in label_sets(added(left, right, keeps_all)) {
    expect allowed.has_all(kept[index])
  }

  expect label_sets(unnested(added(theirs, mine, keeps_all))) == kept
}

test "folding never reorders the labels that a combination keeps" {
  (left, right, keeps_all) = (each_array(), each_array(), each(false, true))
  (outer, inner) = each(("ab", "c"), ("c", "ab"))
  kept = unnested(added(nested(left, outer, inner), nested(right, outer, inner), keeps_all))
  for axis in added(left, right, keeps_all).axes {
    labels = kept.axis(axis.name).labels()
    expect labels == axis.labels().filter(label => labels.has(label))
  }
}

fn expect_same_folded_or_not(left: Array<Int>, right: Array<Int>, keeps_all: Bool) {
  (outer, inner) = each(("ab", "c"), ("c", "ab"))
  (mine, theirs) = (nested(left, outer, inner), nested(right, outer, inner))
  expect unnested(added(mine, theirs, keeps_all)) == added(left, right, keeps_all)
}

test "an empty array shares the same labels with another, folded or not" {
  (left, right) = (each_array(), each_array())
  if left.cells.is_empty() or right.cells.is_empty() {
    expect_same_folded_or_not(left, right, keeps_all: false)
  }
}

test "arrays with the same empty axes keep all their labels, folded or not" {
  (left, right) = (each_array(), each_array())
  if left.axes.map(axis => axis.size == 0) == right.axes.map(axis => axis.size == 0) {
    expect_same_folded_or_not(left, right, keeps_all: true)
  }
}

test "combining never leaves a gap in a fold that has no pairs" {
  (mine, theirs) = (nested(each_array(), "ab", "c"), nested(each_array(), "ab", "c"))
  both = added(mine, theirs, each(false, true))
  if both.cells.is_empty() { expect both.unfold("top").cells.is_empty() }
}
