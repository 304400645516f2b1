import labeled { Array, Axis }
import ./samples { Unwanted, add, grid, long_and_empty, refuse, stock, targets }

test "shapes that happen to fit are still lined up by name and label" {
  trips = Array([Axis("from", ["a", "b"]), Axis("to", ["a", "b"])], [1, 2, 3, 4])
  fares = Array([Axis("to", ["b", "a"]), Axis("from", ["a", "b"])], [20, 40, 10, 30])
  expected = Array(trips.axes, [11, 22, 33, 44])
  expect trips.combine_shared(fares, add) == expected
  expect trips.combine_all(fares, -1, -1, add) == expected
}

fn monthly_targets() -> Array<Int> {
  Array([Axis("month", ["mar", "jan"]), Axis("region", ["west", "south"])], [50, 60, 70, 80])
}

test "only the shared labels are kept, in the first array's order" {
  both = stock().combine_shared(monthly_targets(), (held, target) => (held, target))
  expect both.axes == [Axis("region", ["south"]), Axis("month", ["jan", "mar"])]
  expect both.cells == [(4, 80), (6, 60)]
}

test "all labels are kept, and each array's fill stands in for its missing cells" {
  either = stock().combine_all(monthly_targets(), -1, -2, (held, target) => (held, target))
  expect either.axes == [Axis("region", ["north", "south", "west"]), stock().axis("month")]
  expect either.select("region", "north").cells == [(1, -2), (2, -2), (3, -2)]
  expect either.select("region", "south").cells == [(4, 80), (5, -2), (6, 60)]
  expect either.select("region", "west").cells == [(-1, 70), (-1, -2), (-1, 50)]
}

test "cells are repeated along an axis that their array lacks" {
  prices = Array([Axis("month", ["mar", "feb", "jan"])], [20.0, 1.0, 0.25])
  worth = prices.combine_shared(stock(), (price, held) => price * F64(held))
  expect worth.axes == [prices.axis("month"), stock().axis("region")]
  expect worth.cells == [60.0, 120.0, 2.0, 5.0, 0.25, 1.0]
  expect stock().combine_shared(Array<Int>([], [1]), (a, b) => a * b) == stock()
}

test "an empty array shares nothing, and is all fill" {
  empty = stock().keep_range("month", 0, 0)
  expect stock().combine_shared(empty, add) == empty
  expect empty.combine_all(stock(), 0, -1, add) == stock()
}

test "a result with too many cells is refused" {
  expect long_and_empty().combine_all(Array([Axis("day", [1])], [1]), 0, 0, add) fails :too_large
}

data Overflow {}

test "the caller's own failure is passed on" {
  huge = Array<Int>([], [Int.max_value()])
  expect stock()
    .combine_shared(huge, (a, b) => a.checked_add(b) else fail Overflow {}) fails Overflow {}
}

test "an empty axis that only one array has leaves no cells, unless it's reduced first" {
  returns = Array.filled([stock().axis("region"), Axis("reason", List<Text>())], 0)
  expect stock().combine_all(returns, 0, 0, (held, back) => held - back).cells.is_empty()
  expect returns.combine_all(stock(), 0, 0, (back, held) => held - back).cells.is_empty()

  totals = returns.reduce("reason", cells => cells.sum())
  expect stock().combine_all(totals, 0, 0, (held, back) => held - back) == stock()
}

test "labels that differ only in case aren't matched" {
  other = Array([Axis("region", ["North", "south"])], [10, 40])
  months = ["jan", "feb", "mar"]
  expect stock().combine_shared(other, add) == grid(["south"], months, [44, 45, 46])
  expect stock().combine_all(other, 0, 0, add)
    == grid(["north", "south", "North"], months, [1, 2, 3, 44, 45, 46, 10, 10, 10])
}

test "combining passes on the closure's first failure" {
  north = targets().keep("region", ["north"])
  expect stock().combine_all(north, 0, 0, (held, target) => {
    if target == 0 { refuse(held) } else { held }
  }) fails Unwanted { given: "4" }
}
