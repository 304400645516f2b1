import labeled { Array, Axis, Label, Row, at }
import ./samples { Unwanted, add, entry, folded, grid, log, refuse, sale, stock, stock_corners }

fn news() -> List<Row<Int>> { [sale("west", "feb", 9), sale("north", "apr", 8)] }

test "rows are posted in order, each to its own cell" {
  expect stock().post(log(), add) == Array(stock().axes, [11, 2, 7, 24, 17, 6])
  expect stock().post(log(), (_, value) => value) == Array(stock().axes, [10, 2, 4, 20, 7, 6])
}

test "the values needn't have the cells' type" {
  history = stock().map(cell => "{cell}").post(log(), (cell, value) => "{cell}+{value}")
  expect history.cells == ["1+10", "2", "3+4", "4+20", "5+5+7", "6"]
}

test "with no fill, a label that the array lacks is refused" {
  expect stock().post(news(), add) fails :bad_row(0, :no_such_label("region", :text("west")))

  // The parts have both of these labels, but the fold lacks their pair.
  expect stock_corners().post([entry("north", "mar", 1)], add) fails :bad_row(
    0,
    :no_such_label("entry", _),
  )
}

test "a refused label keeps its newline, but not in the sentence" {
  expect stock().post([sale("we\nst", "feb", 9), sale("north", "apr", 8)], add) fails problem
    and problem == :bad_row(0, :no_such_label("region", :text("we\nst")))
    and "{problem}" == "in row 0, the axis region has no label we\u{fffd}st"
}

test "a posted row has to name each axis" {
  rows = log() + [Row([at("region", "north")], 1)]
  expect stock().post(rows, add) fails :bad_row(5, :axis_left_out("month"))
  expect stock().post_filled(rows, 0, add) fails :bad_row(5, :axis_left_out("month"))
}

test "an update's failure is passed on, unless a row is refused" {
  expect stock().post(log(), (_, value) => refuse(value)) fails Unwanted { .. }
  expect stock().post_filled(news(), 0, (_, value) => refuse(value)) fails Unwanted { .. }
  expect stock().post(log() + news(), (_, value) => refuse(value)) fails :bad_row(5, _)
}

test "with a fill, new labels go at the end, and new cells start as the fill" {
  cells = [1, 2, 3, 108, 4, 5, 6, 100, 100, 109, 100, 100]
  expect stock().post_filled(news(), 100, add)
    == grid(["north", "south", "west"], ["jan", "feb", "mar", "apr"], cells)
}

test "a fold gains only the pairs that rows name, and stays folded" {
  rows: List<Row<Int>> = [
    entry("west", "feb", 9),
    entry("north", "mar", 2),
    entry("south", "mar", 1),
  ]
  grown = stock_corners().post_filled(rows, 0, add)
  expect grown.rows() == [
    entry("south", "mar", 7),
    entry("north", "jan", 1),
    entry("west", "feb", 9),
    entry("north", "mar", 2),
  ]
  expect grown.unfold_filled("entry", 0)
    == grid(["north", "south", "west"], ["jan", "mar", "feb"], [1, 2, 0, 0, 7, 0, 0, 0, 9])
  expect stock_corners()
    .post_filled(rows + [Row([at("entry", "north")], 1)], 0, add) fails :bad_row(
      3,
      :pair_needed("entry", :text("north")),
    )
}

test "a fold that grows to have every pair in order equals a fresh one" {
  north = folded(stock().keep("region", ["north"]))
  expect north.post_filled(folded(stock()).rows()[3..], 0, add) == folded(stock())
}

test "an empty fold keeps its parts until it gains a pair, and then those in use" {
  empty = folded(grid(["north", "east", "south"], [], []))
  expect empty.post_filled(List<Row<Int>>(), 0, add) == empty

  rows = [entry("west", "jan", 1), entry("south", "jan", 2), entry("north", "jan", 3)]
  expect empty.post_filled(rows, 0, add).unfold("entry")
    == grid(["north", "south", "west"], ["jan"], [3, 2, 1])
}

test "a label needs a pair at each depth of a fold, on either side" {
  (outer, inner) = each(("entry", "item"), ("item", "entry"))
  lines = folded(Array.filled(stock().axes + [Axis("item", ["tea"])], 0)).fold(outer, inner, "line")
  shallow = Label.of_pair("tea", "tea")
  expect lines.post_filled([Row([at("line", shallow)], 1)], 0, add) fails problem
    and problem == :bad_row(0, :pair_needed("line", shallow))
    and "{problem}"
      == "in row 0, the label (tea, tea) isn't a pair wherever the axis line is folded"
}

test "a fold that has grown still unfolds its parts to their old places" {
  visits = stock().fold("month", "region", "visit")
  grown = visits.post_filled([Row([at("visit", Label.of_pair("feb", "west"))], 9)], 0, add)
  expect grown.unfold_filled("visit", 0) == stock().post_filled([sale("west", "feb", 9)], 0, add)
}

test "a row's pair is read by position, by the fold that receives it" {
  cities = ["Oslo", "Rome"]
  trips = Array([Axis("from", cities), Axis("to", cities)], [0, 7, 0, 0])
  (target, source) = (trips.fold("from", "to", "route"), trips.fold("to", "from", "route"))
  expect target.post(source.rows(), add).cells == [0, 7, 7, 0]
  expect target.post_filled(source.rows(), 0, add).cells == [0, 7, 7, 0]
  expect Array.from_rows([:whole(target.axis("route"))], source.rows()).cells == [0, 0, 7, 0]

  refolded = source.unfold("route").fold("from", "to", "route")
  expect target.post(refolded.rows(), add).cells == [0, 14, 0, 0]
}
