// Listing rows, and building from them.

import labeled { Array, Row }
import ./samples { entry, sale, stock, stock_corners }

test "rows are in the cells' order, with points in the axes' order" {
  expect stock().keep_range("month", 0, 2).rows() == [
    sale("north", "jan", 1),
    sale("north", "feb", 2),
    sale("south", "jan", 4),
    sale("south", "feb", 5),
  ]
}

test "a row gives a folded axis by its own name, with a pair" {
  expect stock_corners().rows() == [entry("south", "mar", 6), entry("north", "jan", 1)]
}

test "an array with no axes has one row, with an empty point" {
  expect Array<Int>([], [7]).rows() == [Row([], 7)]
}
