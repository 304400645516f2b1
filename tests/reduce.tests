import labeled { Array, Axis, Label }
import ./samples { Unwanted, long_and_empty, refuse, stock }

test "reducing drops the named axis" {
  expect stock().reduce("month", cells => cells.sum()) == Array([stock().axis("region")], [6, 15])
  expect stock().reduce("region", cells => "{cells}").cells == ["[1, 4]", "[2, 5]", "[3, 6]"]
  expect stock().reduce("year", cells => cells.sum()) fails :no_such_axis("year")
}

test "reducing an empty axis summarizes empty lists" {
  empty = stock().keep_range("month", 0, 0)
  expect empty.reduce("month", cells => cells.size).cells == [0, 0]
  expect empty.reduce("region", cells => cells.size).cells.is_empty()
}

test "dropping an empty axis can leave too many cells" {
  expect long_and_empty().reduce("day", cells => cells.size) fails :too_large
}

fn length_of(month: Label) -> Int {
  if month == Label("feb") { 28 } else { 31 }
}

test "groups come in order of first appearance, and gather labels that are apart" {
  grouped = stock().regroup("month", "days", length_of, cells => cells.sum())
  expect grouped == Array([stock().axis("region"), Axis("days", [31, 28])], [4, 2, 10, 5])
}

test "the groups' axis may keep the old name, but not take another axis's" {
  expect stock().regroup("month", "month", _ => "all", cells => cells.sum()).cells == [6, 15]
  expect stock().regroup("month", "region", length_of, cells => cells.sum()) fails :duplicate_axis(
    "region"
  )
}

test "the caller's own failure is passed on" {
  expect stock().reduce("month", cells => refuse(cells[0])) fails Unwanted { .. }
  expect stock()
    .regroup("month", "days", month => refuse(month), cells => cells.sum()) fails Unwanted { .. }
}

test "a failure to find a group comes before a taken name's refusal" {
  expect stock()
    .regroup("month", "region", month => refuse(month), cells => cells.sum()) fails Unwanted { .. }
}
