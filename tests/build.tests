// Listing rows, and building from them.

import labeled { Array, Axis, AxisPlan, Row, at }
import ./samples { Unwanted, entry, grid, log, long_axes, refuse, sale, stock, stock_corners }

const by_name: List<AxisPlan> = [:named("region"), :named("month")]

fn sum(values: [Int]) -> Int { values.sum() }

test "rows are in the cells' order, with points in the axes' order" {
  expect stock().keep_range("month", 0, 2).rows() == [
    sale("north", "jan", 1),
    sale("north", "feb", 2),
    sale("south", "jan", 4),
    sale("south", "feb", 5),
  ]
}

test "a row gives a folded axis by its own name, with a pair" {
  expect stock_corners().rows() == [entry("south", "mar", 6), entry("north", "jan", 1)]
}

test "an array with no axes has one row, with an empty point" {
  expect Array<Int>([], [7]).rows() == [Row([], 7)]
}

test "a name makes an axis of the rows' labels, in order of first appearance" {
  expect Array.summarize_rows_filled(by_name, log(), 0, sum)
    == grid(["south", "north"], ["feb", "jan", "mar"], [12, 20, 0, 0, 10, 4])
}

fn bracketed(values: [Int]) -> Text { "[{values.map(value => "{value}").join(" ")}]" }

test "a summary gets each cell's values in order, and never the fill" {
  expect Array<Text>.summarize_rows_filled(by_name, log(), "-", bracketed).cells
    == ["[5 7]", "[20]", "-", "-", "[10]", "[4]"]
}

test "a whole axis keeps its unused labels, and refuses any others" {
  month = Axis("month", ["jan", "feb", "mar", "apr"])
  expect Array.summarize_rows_filled([:whole(month), :named("region")], log(), 0, sum)
    == Array([month, Axis("region", ["south", "north"])], [20, 10, 12, 0, 0, 4, 0, 0])

  winter = Axis("month", ["jan", "feb"])
  expect Array.summarize_rows_filled(
    [:whole(winter), :named("region")],
    log(),
    0,
    sum,
  ) fails :bad_row(3, :no_such_label("month", :text("mar")))
}

test "with no summary, a repeat is refused, even if its value is equal" {
  expect Array.from_rows(by_name, log()) fails :bad_row(2, :repeats_row(0))
  expect Array.from_rows_filled(by_name, log(), 0) fails :bad_row(2, :repeats_row(0))
  expect Array.from_rows(by_name, [log()[1], log()[1]]) fails :bad_row(1, :repeats_row(0))
}

test "with no fill, the first gap is refused, unless there's a bad row" {
  expect Array.summarize_rows(by_name, log(), sum) fails :missing_row(point)
    and point == [at("region", "south"), at("month", "mar")]
  expect Array.summarize_rows(
    by_name,
    log() + [Row([at("region", "north")], 1)],
    sum,
  ) fails :bad_row(5, :axis_left_out("month"))
}

test "a row has to name each axis once, and the first bad row of any kind is reported" {
  (north, jan) = (at("region", "north"), at("month", "jan"))
  stray = Row([north, jan, at("year", 2026)], 1)
  expect Array.from_rows(by_name, [stray] + log()) fails :bad_row(0, :no_such_axis("year"))
  expect Array.from_rows(by_name, log() + [stray]) fails :bad_row(2, :repeats_row(0))
  expect Array.from_rows(by_name, [Row([north, jan, north], 1)]) fails :bad_row(
    0,
    :duplicate_axis("region"),
  )
}

test "a whole fold stays folded, and its name alone makes a plain axis of pairs" {
  corners = stock_corners()
  rebuilt = Array.from_rows(corners.axes.map(axis => :whole(axis)), corners.rows())
  expect rebuilt == corners
  expect rebuilt.unfold_filled("entry", 0) == grid(["north", "south"], ["jan", "mar"], [1, 0, 0, 6])

  plain = Array.from_rows([:named("entry")], corners.rows())
  expect plain == Array([Axis("entry", corners.axes[0].labels())], [6, 1])
  expect plain.unfold_filled("entry", 0) fails :not_folded("entry")
}

test "with no axes, the one cell needs a row or a fill" {
  expect Array.from_rows([], [Row([], 7)]) == Array<Int>([], [7])
  expect Array<Int>.from_rows([], []) fails :missing_row([])
  expect Array<Int>.from_rows_filled([], [], 3) == Array<Int>([], [3])
}

test "no rows make empty axes, which have no gaps" {
  empty = Array<Int>.from_rows(by_name, [])
  expect empty == grid([], [], []) and empty.rows().is_empty()
}

test "none is a fill like any other" {
  expect Array<Int?>.summarize_rows_filled(by_name, log(), none, values => values.max()).cells
    == [7, 20, none, none, 10, 4]
}

test "two axes of one name are refused before any row is read" {
  expect Array.from_rows(by_name + [:whole(stock().axes[0])], log()) fails :duplicate_axis("region")
}

test "too many cells are refused after bad rows, and before gaps" {
  axes = long_axes()
  plans = axes.map(axis => AxisPlan.whole(axis))
  last = Row(axes.map(axis => at(axis.name, 9999)), 1)
  expect Array.from_rows(plans, [last]) fails :too_large
  expect Array.from_rows_filled(plans, [last], 0) fails :too_large
  expect Array.from_rows(plans, [last, last]) fails :bad_row(1, :repeats_row(0))
}

test "a summary's failure is passed on, unless the call is refused first" {
  expect Array.summarize_rows_filled(
    by_name,
    log(),
    0,
    values => refuse(values[0]),
  ) fails Unwanted { .. }
  expect Array.summarize_rows(by_name, log(), values => refuse(values[0])) fails :missing_row(_)
}

test "cells are summarized in their own order, and not the rows'" {
  rows = [
    sale("south", "feb", 5),
    sale("north", "jan", 10),
    sale("south", "feb", 7),
    sale("south", "jan", 20),
  ]
  var given = List<List<Int>>()
  counted = Array.summarize_rows_filled(by_name, rows, 0, values => {
    given.push(values)
    Int(given.size)
  })

  expect given == [[5, 7], [20], [10]]
  expect counted == grid(["south", "north"], ["feb", "jan"], [1, 2, 0, 3])
}
