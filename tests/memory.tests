// Calls that have to fit in a set amount of memory.

import labeled { Array, Axis, Label, Problem, Row, at }
import sim
import ./model { shuffled }
import ./samples { add, within_memory }

// How an axis's labels compare with those of the first array.
type Overlap = same | reversed | shifted | fewer | more | apart

fn numbers(start: Int, end: Int) -> List<Int> { List.filled_by(end - start, step => start + step) }

table labels_for(overlap: Overlap) -> List<Int> {
  :same     => numbers(0, 14)
  :reversed => numbers(0, 14).reversed()
  :shifted  => numbers(1, 15)
  :fewer    => numbers(0, 13)
  :more     => numbers(-1, 14)
  :apart    => numbers(14, 28)
}

// A cell is one byte, so that even a position for each pair takes several times what the cells do.
fn block(overlaps: [Overlap; 4]) -> Array<u8> {
  axes = List.filled_by(4, index => Axis("{index}", labels_for(overlaps[index])))
  Array(axes, List.filled_by(Array.filled(axes, false).cells.size, cell => u8(cell % 251)))
}

// Each fold takes its outer part's name.
fn draw_folds() -> List<(Text, Text)> {
  var names: List<Text> = ["0", "1", "2", "3"]
  List.filled_by(3 - Sim.below(3), _ => {
    names = shuffled(names)
    inner = names.remove(1)
    (names[0], inner)
  })
}

fn after_folds(take array: Array<u8>, folds: [(Text, Text)]) -> Array<u8> {
  for (outer, inner) in folds { array = array.fold(outer, inner, outer) }
  array
}

fn cheap_difference(left: Array<u8>, right: Array<u8>) -> Array<u8> {
  within_memory(192 << 10, () => left.combine_shared(right, (a, b) => a -% b))
}

test "whole folds share their labels in the memory that it takes unfolded" (
  overlaps: [Overlap; 4],
) {
  (left, folds) = (block([:same; 4]), draw_folds())
  right = block(overlaps).transpose(shuffled(["0", "1", "2", "3"]))
  expected = after_folds(cheap_difference(left, right), folds)
  both = cheap_difference(after_folds(left, folds), after_folds(right, folds))
  expect both.cells == expected.cells

  // A fold that shares no pair keeps none of its parts' labels.
  if not overlaps.has(:apart) { expect both == expected }
}

// Has 100,000 pairs (i, i) on a fold of shop and item, by another axis called item.
fn diagonal_by_item() -> Array<Int> {
  rows = List.filled_by(100_000, i => Row([at("entry", Label.of_pair(i, i)), at("item", 0)], 1))
  Array<Int>.from_rows([:named("shop"), :named("item"), :named("other")], [])
    .fold("shop", "item", "entry")
    .rename("other", "item")
    .post_filled(rows, 0, add)
}

test "a taken name is refused before the gaps of a sparse fold are filled" {
  diagonal = diagonal_by_item()
  expect within_memory(256 << 10, () => diagonal.unfold_filled("entry", 0)) fails :duplicate_axis(
    "item"
  )
  expect diagonal.unfold("entry") fails :missing_pairs("entry")
}

// A cell that takes no memory.
data Blank {}

test "too many cells are refused before a part's taken name" {
  wide =
    Array.filled([diagonal_by_item().axis("entry"), Axis("item", numbers(0, 30_000))], Blank {})
  expect wide.unfold_filled("entry", Blank {}) fails :too_large
}

// Each call that gives an axis a name.
type Naming = rename | regroup | fold | unfold | unfold_filled | transpose | filled | build

// Tries to give the array a second axis of this name, which is also that of a part of "entry".
fn name_again(array: Array<Text>, call: Naming, name: Str, fill: Text) -> Array<Text> {
  axes = array.axes + [array.axis(name)]
  match call {
    :rename => array.rename("x", name)
    :regroup => array.regroup("x", name, label => label, cells => cells[0])
    :fold => array.fold("x", "entry", name)
    :unfold => array.unfold("entry")
    :unfold_filled => array.unfold_filled("entry", fill)
    :transpose => array.transpose(axes.map(axis => axis.name[..]))
    :filled => Array.filled(axes, fill)
    :build => Array.from_rows_filled(axes.map(axis => :whole(axis)), [], fill)
  }
}

test "no call takes memory for its cells to refuse a taken name" {
  (call, name) = (each(Naming.all), each("outer", "inner"))

  // Each result would have at least a megabyte of cells.
  cell = "x".repeat(16 << 10)
  axes = ["outer", "inner", "y"].map(axis => Axis(axis, [0, 1])) + [Axis("x", numbers(0, 16))]
  whole = Array.filled(axes, cell).fold("outer", "inner", "entry").rename("y", name)
  pairs: List<Int> = each([0, 1, 2, 3], [3, 2, 1, 0], [0, 3])
  array = whole.keep_at("entry", pairs)

  refusal: Problem = if call is :unfold and pairs.size < 4 {
    :missing_pairs("entry")
  } else {
    :duplicate_axis(name)
  }

  expect within_memory(64 << 10, () => {
    _ = name_again(array, call, name, cell) catch problem { return problem == refusal }
    false
  })
}

test "regrouping lists no cell's members to refuse a taken name" {
  array = Array.filled([Axis("id", numbers(0, 100_000)), Axis("group", [0])], 0)
  expect within_memory(64 << 10, () => {
    array.regroup("id", "group", id => id, cells => cells.sum())
  }) fails :duplicate_axis("group")
}
