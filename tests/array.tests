import labeled { Array, Axis, at }
import ./samples { Unwanted, long_and_empty, long_axes, refuse, stock }

test "a cell is found by its labels, given in any order" {
  expect stock().get([at("region", "south"), at("month", "jan")]) == 4
  expect stock().get([at("month", "jan"), at("region", "south")]) == 4
}

test "a point has to name each axis once, with a label that it has" {
  north = at("region", "north")
  expect stock().get([north]) fails :axis_left_out("month")
  expect stock().get([north, at("month", "dec")]) fails :no_such_label("month", :text("dec"))
  expect stock().get([north, at("month", "jan"), at("year", 1)]) fails :no_such_axis("year")
  expect stock().get([north, at("month", "jan"), north]) fails :duplicate_axis("region")
}

test "the cells have to fit the axes" {
  count = each(0, 5, 7)
  expect Array(stock().axes, List.filled(count, 0)) fails :wrong_cell_count(6, _)
}

test "two axes can't share a name" {
  expect Array([Axis("x", [1]), Axis("x", [2])], [0]) fails :duplicate_axis("x")
}

test "an array with no axes has one cell" { expect Array<Int>([], [7]).get([]) == 7 }

test "too many cells are refused, unless an empty axis leaves none" {
  expect Array.filled(long_axes(), 0) fails :too_large

  empty = long_and_empty()
  expect empty.cells.is_empty()
  expect empty.get(empty.axes.map(axis => at(axis.name, 9999))) fails :no_such_label("day", _)
}

test "map changes the cells and keeps the axes" {
  shown = stock().map(cell => "${cell}")
  expect shown.axes == stock().axes and shown.cells[3] == "$4"
}

test "map passes on the closure's first failure" {
  expect stock().map(cell => if cell >= 3 { refuse(cell) } else { cell }) fails Unwanted {
    given: "3",
  }
}
