// A fold can have far more pairs than memory holds. A call that needs few of them mustn't list all.

import labeled { Array, Axis }
import ./samples { long_axis }

// Has a million million pairs on the axis "entry", and no days.
fn long_fold() -> Array<Int> {
  Array.filled(["a", "b", "c"].map(long_axis) + [Axis("day", List<Int>())], 0)
    .fold("a", "b", "ab")
    .fold("ab", "c", "entry")
}

fn add(a: Int, b: Int) -> Int { a + b }

test "a long fold can be reduced if there's nothing to summarize" {
  expect long_fold().reduce("entry", cells => cells.sum()).axes == [Axis("day", List<Int>())]
}

test "a long fold can be matched with a few of its pairs, on either side" {
  few = long_fold().keep_at("entry", [999_999_999_999, 5, 70_000])
  expect few.combine_shared(long_fold(), add) == few
  expect long_fold().combine_shared(few, add) == few.keep_at("entry", [1, 2, 0])
}
