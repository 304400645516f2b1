import labeled { Array, Axis, Label, at }
import ./samples { add, long_and_empty, stock }

test "a folded axis has every pair, with the inner label changing fastest" {
  folded = stock().fold("month", "region", "entry")
  expect folded.cells == [1, 4, 2, 5, 3, 6]
  expect "{folded.axis("entry").labels()[..3]}" == "[(jan, north), (jan, south), (feb, north)]"
  expect folded.get([at("entry", Label.of_pair("feb", "south"))]) == 5
  expect folded.get([at("entry", Label.of_pair("south", "feb"))]) fails :no_such_label(_, _)
}

// Makes an array with axes called 0, 1 and so on, in which no two cells are the same.
fn numbered(sizes: [Int]) -> Array<Int> {
  axes = List.filled_by(sizes.size, index => Axis("{index}", List.filled_by(sizes[index], n => -n)))
  Array(axes, List.filled_by(Array.filled(axes, 0).cells.size, cell => cell))
}

test "unfolding undoes folding any two axes, even empty ones" {
  original = numbered([each(0..4), each(0..3), 2, each(1, 3)])
  for outer in 0..4 {
    for inner in 0..4 {
      if outer == inner { continue }
      expect original.fold("{outer}", "{inner}", "both").unfold("both") == original
    }
  }
}

test "a folded axis can be folded again, or take the name of one of its parts" {
  original = numbered([2, 3, 2, 3])
  flat = original.fold("2", "0", "0").fold("1", "3", "odd").fold("odd", "0", "all")
  expect flat.axis("all").size == 36
  expect flat.unfold("all").unfold("odd").unfold("0") == original
}

test "an axis still unfolds after others are moved or dropped" {
  original = numbered([2, 3, 2])
  moved = original.fold("1", "2", "both").transpose(["both", "0"])
  expect moved.unfold("both") == original.transpose(["1", "2", "0"])

  (outer, inner) = each(("0", "2"), ("2", "0"))
  dropped = original.fold(outer, inner, "both").select_at("1", 2)
  expect dropped.unfold("both") == original.select_at("1", 2)
}

test "a fold keeps the distance between its parts when an axis between them is dropped" {
  dropped = numbered([2, 3, 2]).fold("0", "2", "both").select_at("1", 0)
  wider = dropped.combine_shared(Array([Axis("y", [0])], [0]), add)
  expect wider.unfold("both").axes.map(axis => axis.name) == ["0", "y", "2"]
}

test "folding needs two different axes, and a name that's free" {
  expect stock().fold("month", "month", "both") fails :duplicate_axis("month")
  expect stock().fold("year", "month", "both") fails :no_such_axis("year")
  expect stock().fold("month", "year", "both") fails :no_such_axis("year")
  expect numbered([1, 1, 1]).fold("0", "1", "2") fails :duplicate_axis("2")
}

test "unfolding needs a folded axis, whose parts' names are still free" {
  expect stock().unfold("month") fails :not_folded("month")
  expect stock().unfold_filled("month", 0) fails :not_folded("month")
  taken = numbered([1, 1, 1]).fold("0", "1", "both").rename("2", "0")
  expect taken.unfold("both") fails :duplicate_axis("0")
}

test "if both parts' names are taken, unfolding refuses the first that would be a repeat" {
  taken = numbered([1, 1, 1, 1]).fold("0", "1", "both").rename("2", "0").rename("3", "1")
  (order, repeat) = each(
    (["1", "0", "both"], "0"),
    (["1", "both", "0"], "1"),
    (["0", "both", "1"], "0"),
    (["both", "1", "0"], "1"),
  )
  expect taken.transpose(order).unfold("both") fails :duplicate_axis(name) and name == repeat
  expect taken.transpose(order).unfold_filled("both", 0) fails :duplicate_axis(name)
    and name == repeat
}

test "a fold with a part's name is matched by its pairs, like any other" {
  folded = stock().fold("region", "month", "region")
  expect folded.get([at("region", Label.of_pair("south", "feb"))]) == 5

  backward = folded.keep_at("region", [5, 4, 3, 2, 1, 0])
  expect folded.combine_shared(backward, add).unfold("region") == stock().map(cell => 2 * cell)
  expect folded.combine_shared(stock(), add) fails :folded_differently(_)
}

test "an empty array can't be folded into too many labels" {
  empty = long_and_empty(4)
  expect empty.fold("a", "b", "ab").fold("c", "d", "cd").fold("ab", "cd", "all") fails :too_large
}

test "folds that are unfolded in the order that they were made can reorder the axes" {
  axes = ["a", "b", "c", "d"].map(name => Axis(name, [0, 1]))
  original = Array(axes, List.filled_by(16, cell => cell))
  both = original.fold("a", "c", "ac").fold("b", "d", "bd")
  expect both.unfold("bd").unfold("ac") == original

  turned = both.unfold("ac").unfold("bd")
  expect turned.axes.map(axis => axis.name) == ["a", "b", "d", "c"]
  expect turned.cells == [0, 2, 1, 3, 4, 6, 5, 7, 8, 10, 9, 11, 12, 14, 13, 15]
  expect turned.transpose(["a", "b", "c", "d"]) == original
}
