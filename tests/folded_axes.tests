// Selecting and combining between a fold and its unfold.

import labeled { Array, Axis, Label }
import ./samples { add, entry, folded, grid, regions_twice, stock, targets }

test "labels that no pair uses any more are gone after unfolding" {
  south = folded(stock()).keep_range("entry", 3, 6)
  expect south.unfold("entry") == stock().keep("region", ["south"])
  expect south == stock().keep("region", ["south"]).fold("region", "month", "entry")
}

test "shuffled pairs unfold to the right cells" {
  shuffled = folded(stock()).keep_at("entry", [5, 0, 4, 1, 2, 3])
  expect shuffled.unfold("entry") == stock()
}

test "a folded axis has only pairs" {
  expect folded(stock()).axis("entry").position("north") is none
  expect folded(stock()).select("entry", "north") fails :no_such_label("entry", :text("north"))
  expect folded(stock()).keep_range("entry", 0, 4).keep("entry", [3]) fails :no_such_label(
    "entry",
    :number(3),
  )
}

test "a gap needs a fill value" {
  corners =
    folded(stock()).keep("entry", [Label.of_pair("north", "jan"), Label.of_pair("south", "mar")])
  expect corners.unfold("entry") fails :missing_pairs("entry")

  axes = stock().keep("month", ["jan", "mar"]).axes
  expect corners.unfold_filled("entry", -1) == Array(axes, [1, -1, -1, 6])
  expect folded(stock()).unfold_filled("entry", -1) == stock()
}

test "arrays that are folded alike combine by pair, and still unfold" {
  early = folded(stock()).keep_range("entry", 0, 4)
  late = folded(stock()).keep_at("entry", [5, 4, 3])
  expect early.combine_shared(late, add).unfold("entry").cells == [8]
  expect early.combine_all(late, 0, 0, add).unfold("entry").cells == [1, 2, 3, 8, 5, 6]
}

test "whole folds share the pairs of their parts' shared labels" {
  other = folded(grid(["west", "south"], ["mar", "jan"], [10, 20, 30, 40]))
  expect folded(stock()).combine_shared(other, add)
    == folded(grid(["south"], ["jan", "mar"], [44, 36]))

  april = folded(grid(["west", "south"], ["apr"], [10, 20]))
  expect folded(stock()).combine_shared(april, add).unfold("entry") == grid([], [], [])
}

test "pairs that look alike but were folded from other axes aren't combined" {
  trips = Array([Axis("from", ["Oslo", "Rome"]), Axis("to", ["Oslo", "Rome"])], [1, 2, 3, 4])
  out = trips.fold("from", "to", "route")
  back = trips.fold("to", "from", "route")
  expect out.combine_shared(back, add) fails :folded_differently("route")

  plain = Array([Axis("route", ["A1"])], [1])
  expect out.combine_all(plain, 0, 0, add) fails :folded_differently("route")
  expect plain.combine_all(out, 0, 0, add) fails :folded_differently("route")
}

test "a fold of region and month isn't added to a fold of region and weekday" {
  by_weekday = stock().rename("month", "weekday").fold("region", "weekday", "entry")
  expect folded(stock()).combine_shared(by_weekday, add) fails :folded_differently("entry")
}

test "an axis that's inside a fold isn't taken for one that the array lacks" {
  expect folded(stock()).combine_shared(stock(), add) fails :folded_differently("region")
  expect stock().combine_all(folded(stock()), 0, 0, add) fails :folded_differently("region")
  expect folded(stock())
    .combine_shared(folded(stock()).rename("entry", "row"), add) fails :folded_differently(_)
}

// Has the axes entry, which is a fold of region and month, and x, which has the labels of region.
fn entries_by_x() -> Array<Int> {
  stock()
    .combine_shared(Array([Axis("x", ["north", "south"])], [100, 200]), add)
    .fold("region", "month", "entry")
}

test "a fold that both arrays have can't hide an axis that only one has on its own" {
  selected = entries_by_x().select("x", "north")
  renamed = entries_by_x().rename("x", "region")
  (left, right) = each((selected, renamed), (renamed, selected))
  expect left.combine_shared(right, add) fails :folded_differently("region")
  expect left.combine_all(right, 0, 0, add) fails :folded_differently("region")
}

test "a name that's in the same two places in both arrays is matched in each" {
  renamed = entries_by_x().rename("x", "region")
  turned = renamed.transpose(["region", "entry"]).keep_at("region", [1, 0])
  expect renamed.combine_shared(turned, add) == renamed.map(cell => 2 * cell)
}

test "regrouping a folded axis gives a plain one" {
  expect folded(stock())
    .regroup("entry", "entry", pair => pair, cells => cells.sum())
    .unfold("entry") fails :not_folded("entry")
}

test "a regrouped fold's parts are no longer matched" {
  expect folded(stock()).combine_shared(targets(), (held, target) => held - target) fails problem
    and "{problem}" == "the axis region isn't folded the same way in both arrays"

  plain = folded(stock()).regroup("entry", "entry", pair => pair, cells => cells.sum())
  gaps = plain.combine_shared(targets(), (held, target) => held - target)
  expect gaps.axes == [Axis("entry", folded(stock()).axes[0].labels()), stock().axis("region")]
  expect gaps.cells == [-9, -39, -8, -38, -7, -37, -6, -36, -5, -35, -4, -34]
}

test "selecting acts on the axis that's on its own, and not on a part of the same name" {
  north = regions_twice(["north", "south"], ["south", "north"]).select("region", "north")
  expect north.rows() == [entry("north", "jan", 2), entry("south", "jan", 4)]
  expect north.unfold("entry") == grid(["north", "south"], ["jan"], [2, 4])
}
