// Combining folds that have no pairs, such as regions by no months. Their parts still have labels,
// which unfolding brings back.

import labeled { Array, Axis }

fn add(a: Int, b: Int) -> Int { a + b }

fn without_months(regions: [Str]) -> Array<Int> {
  Array.filled([Axis("region", regions), Axis("month", List<Text>())], 0)
    .fold("region", "month", "entry")
}

test "folds with no months keep the shared regions, or all of them" {
  sales = without_months(["north", "south"])
  targets = without_months(["south", "west"])
  expect sales.combine_shared(targets, add) == without_months(["south"])
  expect sales.combine_all(targets, 0, 0, add) == without_months(["north", "south", "west"])
}
