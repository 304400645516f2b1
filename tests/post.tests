import labeled { Array, Row, at }
import ./samples { entry, log, sale, stock, stock_corners }

fn add(cell: Int, value: Int) -> Int { cell + value }

fn news() -> List<Row<Int>> { [sale("west", "feb", 9), sale("north", "apr", 8)] }

test "rows are posted in order, each to its own cell" {
  expect stock().post(log(), add) == Array(stock().axes, [11, 2, 7, 24, 17, 6])
  expect stock().post(log(), (_, value) => value) == Array(stock().axes, [10, 2, 4, 20, 7, 6])
}

test "the values needn't have the cells' type" {
  history = stock().map(cell => "{cell}").post(log(), (cell, value) => "{cell}+{value}")
  expect history.cells == ["1+10", "2", "3+4", "4+20", "5+5+7", "6"]
}

test "with no fill, a label that the array lacks is refused" {
  expect stock().post(news(), add) fails :bad_row(0, :no_such_label("region", :text("west")))

  // The parts have both of these labels, but the fold lacks their pair.
  expect stock_corners().post([entry("north", "mar", 1)], add) fails :bad_row(
    0,
    :no_such_label("entry", _),
  )
}

test "a refused label keeps its newline, but not in the sentence" {
  expect stock().post([sale("we\nst", "feb", 9), sale("north", "apr", 8)], add) fails problem
    and problem == :bad_row(0, :no_such_label("region", :text("we\nst")))
    and "{problem}" == "in row 0, the axis region has no label we\u{fffd}st"
}

test "a posted row has to name each axis" {
  rows = log() + [Row([at("region", "north")], 1)]
  expect stock().post(rows, add) fails :bad_row(5, :axis_left_out("month"))
}

data Unwanted {}

fn refuse(_cell: Int, _value: Int) -> Int { fail Unwanted {} }

test "an update's failure is passed on, unless a row is refused" {
  expect stock().post(log(), refuse) fails Unwanted {}
  expect stock().post(log() + news(), refuse) fails :bad_row(5, _)
}
