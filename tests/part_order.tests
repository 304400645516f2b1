// The order of a fold's parts' labels, after its pairs are selected or combined.

import labeled { Array, Axis, Label }
import ./samples { add, folded, grid, stock }

fn pairs(given: [(Str, Str)]) -> List<Label> {
  given.map(((region, month)) => Label.of_pair(region, month))
}

test "dropping the first pair leaves the months in order" {
  rest = folded(stock()).keep_range("entry", 1, 6)
  expect rest.unfold_filled("entry", 0) == Array(stock().axes, [0, 2, 3, 4, 5, 6])
  expect rest.unfold("entry") fails :missing_pairs("entry")
}

test "reordering the pairs doesn't reorder the parts" {
  shuffled = folded(stock()).keep_at("entry", [5, 0, 4, 1, 2, 3])
  expect shuffled.cells == [6, 1, 5, 2, 3, 4]
  expect shuffled.unfold("entry") == stock()
}

test "a combined part has the first array's labels, and then the second's, each in their order" {
  mine = pairs([("north", "mar"), ("south", "jan")])
  theirs = pairs([("west", "may"), ("south", "apr")])
  spring = folded(grid(["west", "south"], ["apr", "may"], [10, 20, 30, 40]))
  both = folded(stock()).keep("entry", mine).combine_all(spring.keep("entry", theirs), 0, 0, add)
  expect both.axis("entry").labels() == mine + theirs and both.cells == [3, 4, 20, 30]

  cells = [0, 3, 0, 0, 4, 0, 30, 0, 0, 0, 0, 20]
  expect both.unfold_filled("entry", 0)
    == grid(["north", "south", "west"], ["jan", "mar", "apr", "may"], cells)
}

test "the parts of shared pairs are in the first array's order" {
  corners = pairs([("north", "mar"), ("south", "jan")])
  backward = folded(stock().keep("month", ["mar", "feb", "jan"])).keep("entry", corners)
  both = folded(stock()).combine_shared(backward, add)
  expect both.axis("entry").labels() == corners and both.cells == [6, 8]
  expect both.unfold_filled("entry", 0) == grid(["north", "south"], ["jan", "mar"], [0, 6, 8, 0])
}

test "a fold inside a fold keeps its order, and so do its parts" {
  item = Axis("item", ["tea", "jam"])
  axes = stock().keep_range("month", 0, 2).axes + [item]
  lines = folded(Array(axes, [1, 2, 3, 4, 5, 6, 7, 8])).fold("entry", "item", "line")
  ends = lines.keep_at("line", [7, 0])
  expect ends.cells == [8, 1]

  entries = ends.unfold_filled("line", 0)
  expect entries.axes[0].labels() == pairs([("north", "jan"), ("south", "feb")])
  expect entries.axes[1] == item and entries.cells == [1, 0, 0, 8]
  expect entries.unfold_filled("entry", 0) == Array(axes, [1, 0, 0, 0, 0, 0, 0, 8])
}

test "the first array's order counts even if it has no pairs" {
  empty = folded(grid(["south", "west", "north"], [], []))
  expect empty.combine_all(folded(stock()), 0, 0, add).unfold("entry")
    == stock().keep("region", ["south", "north"])
}

test "folds with the same pairs are equal only if they would unfold alike" {
  south_first = folded(stock()).keep_at("entry", [3, 4, 5, 0, 1, 2])
  turned = folded(stock().keep("region", ["south", "north"]))
  expect south_first.axis("entry").labels() == turned.axis("entry").labels()
  expect south_first.cells == turned.cells and south_first != turned
  expect south_first.keep_at("entry", [3, 4, 5, 0, 1, 2]) == folded(stock())
}
