// A fold can have far more pairs than memory holds. A call that needs few of them mustn't list all.

import labeled { Array, Axis, AxisPlan, Label, Row, at }
import ./samples { add, long_and_empty, within_memory }

// Has a million million pairs on the axis "entry", and no days.
fn long_fold() -> Array<Int> {
  long_and_empty(3).fold("a", "b", "ab").fold("ab", "c", "entry")
}

test "a long fold can be reduced if there's nothing to summarize" {
  expect long_fold().reduce("entry", cells => cells.sum()).axes == [Axis("day", List<Int>())]
}

test "a long fold can be matched with a few of its pairs, on either side" {
  few = long_fold().keep_at("entry", [999_999_999_999, 5, 70_000])
  expect few.combine_shared(long_fold(), add) == few
  expect long_fold().combine_shared(few, add) == few.keep_at("entry", [1, 2, 0])
}

type Position = Int where 0 <= it < 1_000_000_000_000

// This leaves out `keep_where` and `regroup`, whose closures have to see every label.
test "no call lists a long fold's pairs for an answer that has few" (chosen: Set<Position>) {
  (long, positions) = (long_fold(), chosen.keys())
  few = long.keep_at("entry", positions)
  expect long.keep("entry", few.axis("entry").labels()) == few

  days = few.reduce("entry", cells => cells.sum())
  expect long.reduce("entry", cells => cells.sum()) == days
  for position in positions {
    expect long.select_at("entry", position) == days
    expect long.keep_range("entry", position, position + 1) == long.keep_at("entry", [position])
  }

  expect few.combine_shared(long, add) == few
  expect long.combine_shared(few, add) == long.keep_at("entry", positions.sorted())
}

test "no call lists a long fold's pairs to leave them as they are" {
  long = long_fold()
  entry = long.axis("entry")
  expect long.transpose(["day", "entry"]).axis("entry") == entry
  expect long.rename("entry", "row").rename("row", "entry") == long
  expect long.keep_where("day", _ => true) == long
  expect long.regroup("day", "week", day => day, cells => cells.sum()).axis("entry") == entry
  expect long.combine_shared(long, add) == long and long.combine_all(long, 0, 0, add) == long
  expect long.unfold("entry").fold("ab", "c", "entry") == long
  expect long.unfold_filled("entry", 0) == long.unfold("entry")
}

fn next_number(label: Label) -> Int {
  :number(number) = label else panic("the labels are numbers")
  number + 1
}

test "a part of a long fold is relabeled without listing the pairs" {
  numbers = List.filled_by(100_000, n => n)
  shelves =
    Array.filled([Axis("shop", numbers), Axis("item", numbers), Axis("day", numbers[..0])], 0)
  entry = shelves.fold("shop", "item", "entry").relabel("shop", next_number).axis("entry")
  expect entry.size == 10_000_000_000
  expect entry.label(0) == Label.of_pair(1, 0)
  expect entry.label(entry.size - 1) == Label.of_pair(100_000, 99_999)
}

test "relabeling lists no pairs of a long fold that's above or beside the axis" {
  entry = long_fold().relabel("b", next_number).axis("entry")
  expect entry.label(0) == Label.of_pair(Label.of_pair(0, 1), 0)
  expect long_fold().relabel("day", next_number) == long_fold()
}

test "a long fold with no cells lists no rows" { expect long_fold().rows().is_empty() }

test "a gap or a bad row is found without a place for each of a long fold's cells" {
  entry = long_fold().axis("entry")
  plans: List<AxisPlan> = [:whole(entry)]
  first = Row([at("entry", entry.label(0))], 1)
  expect Array.from_rows_filled(plans, [first, first], 0) fails :bad_row(1, :repeats_row(0))
  expect Array.from_rows(plans, [first]) fails :missing_row(point)
    and point == [at("entry", entry.label(1))]
}

test "posting doesn't list a long fold's pairs for no rows, or for a call that's refused" {
  new_entry = Label.of_pair(Label.of_pair(-1, 0), 0)
  rows = List.filled_by(1000, day => Row([at("entry", new_entry), at("day", day)], 1))
  expect long_fold().post_filled(rows[..0], 0, add) == long_fold()
  expect long_fold().post_filled(rows, 0, add) fails :too_large
  expect long_fold().post_filled([rows[0], Row([], 1)], 0, add) fails :bad_row(1, _)
  expect long_fold().post_filled(rows + [Row([], 1)], 0, add) fails :bad_row(1000, _)
}

// Has ten thousand million pairs on the axis "entry", two years and no days.
fn long_shelves() -> Array<Int> {
  numbers = List.filled_by(100_000, n => n)
  axes = [
    Axis("shop", numbers),
    Axis("item", numbers),
    Axis("year", [2025, 2026]),
    Axis("day", numbers[..0]),
  ]
  Array.filled(axes, 0).fold("shop", "item", "entry")
}

fn shared_with_next_shops(array: Array<Int>) -> Array<Int> {
  within_memory(64 << 20, () => array.combine_shared(array.relabel("shop", next_number), add))
}

test "two long folds are combined on their shared labels without listing the pairs" {
  entry = shared_with_next_shops(long_shelves()).axis("entry")
  expect entry.size == 9_999_900_000
  expect entry.label(0) == Label.of_pair(1, 0)
  expect entry.label(entry.size - 1) == Label.of_pair(99_999, 99_999)
}

test "two folds of long folds are combined without listing the pairs at either depth" {
  line = shared_with_next_shops(long_shelves().fold("entry", "year", "line")).axis("line")
  expect line.size == 19_999_800_000
  expect line.label(0) == Label.of_pair(Label.of_pair(1, 0), 2025)
  expect line.label(line.size - 1) == Label.of_pair(Label.of_pair(99_999, 99_999), 2026)
}
