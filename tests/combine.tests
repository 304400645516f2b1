import labeled { Array, Axis }
import ./samples { add, long_and_empty, sales }

test "shapes that happen to fit are still lined up by name and label" {
  trips = Array([Axis("from", ["a", "b"]), Axis("to", ["a", "b"])], [1, 2, 3, 4])
  fares = Array([Axis("to", ["b", "a"]), Axis("from", ["a", "b"])], [20, 40, 10, 30])
  expected = Array(trips.axes, [11, 22, 33, 44])
  expect trips.combine_shared(fares, add) == expected
  expect trips.combine_all(fares, -1, -1, add) == expected
}

fn targets() -> Array<Int> {
  Array([Axis("month", ["mar", "jan"]), Axis("region", ["west", "south"])], [5, 6, 7, 8])
}

test "only the shared labels are kept, in the first array's order" {
  both = sales().combine_shared(targets(), (sold, target) => (sold, target))
  expect both.axes == [Axis("region", ["south"]), Axis("month", ["jan", "mar"])]
  expect both.cells == [(40, 8), (60, 6)]
}

test "all labels are kept, and each array's fill stands in for its missing cells" {
  either = sales().combine_all(targets(), -1, -2, (sold, target) => (sold, target))
  expect either.axes == [Axis("region", ["north", "south", "west"]), sales().axis("month")]
  expect either.select("region", "north").cells == [(1, -2), (2, -2), (3, -2)]
  expect either.select("region", "south").cells == [(40, 8), (50, -2), (60, 6)]
  expect either.select("region", "west").cells == [(-1, 7), (-1, -2), (-1, 5)]
}

test "cells are repeated along an axis that their array lacks" {
  prices = Array([Axis("month", ["mar", "feb", "jan"])], [2.0, 1.0, 0.5])
  revenue = prices.combine_shared(sales(), (price, sold) => price * F64(sold))
  expect revenue.axes == [prices.axis("month"), sales().axis("region")]
  expect revenue.cells == [6.0, 120.0, 2.0, 50.0, 0.5, 20.0]
  expect sales().combine_shared(Array<Int>([], [1]), (a, b) => a * b) == sales()
}

test "an empty array shares nothing, and is all fill" {
  empty = sales().keep_range("month", 0, 0)
  expect sales().combine_shared(empty, add) == empty
  expect empty.combine_all(sales(), 0, -1, add) == sales()
}

test "a result with too many cells is refused" {
  expect long_and_empty().combine_all(Array([Axis("day", [1])], [1]), 0, 0, add) fails :too_large
}

data Overflow {}

test "the caller's own failure is passed on" {
  huge = Array<Int>([], [Int.max_value()])
  expect sales()
    .combine_shared(huge, (a, b) => a.checked_add(b) else fail Overflow {}) fails Overflow {}
}

test "an empty axis that only one array has leaves no cells, unless it's reduced first" {
  returns = Array.filled([sales().axis("region"), Axis("reason", List<Text>())], 0)
  expect sales().combine_all(returns, 0, 0, (sold, back) => sold - back).cells.is_empty()
  expect returns.combine_all(sales(), 0, 0, (back, sold) => sold - back).cells.is_empty()

  totals = returns.reduce("reason", cells => cells.sum())
  expect sales().combine_all(totals, 0, 0, (sold, back) => sold - back) == sales()
}
