import labeled { Array, Axis, Label }
import ./samples { Unwanted, long_and_empty, refuse, sales }

test "reducing drops the named axis" {
  expect sales().reduce("month", cells => cells.sum()) == Array([sales().axis("region")], [6, 150])
  expect sales().reduce("region", cells => "{cells}").cells == ["[1, 40]", "[2, 50]", "[3, 60]"]
  expect sales().reduce("year", cells => cells.sum()) fails :no_such_axis("year")
}

test "reducing an empty axis summarizes empty lists" {
  empty = sales().keep_range("month", 0, 0)
  expect empty.reduce("month", cells => cells.size).cells == [0, 0]
  expect empty.reduce("region", cells => cells.size).cells.is_empty()
}

test "dropping an empty axis can leave too many cells" {
  expect long_and_empty().reduce("day", cells => cells.size) fails :too_large
}

fn length_of(month: Label) -> Int {
  if month == Label("feb") { 28 } else { 31 }
}

test "groups come in order of first appearance, and gather labels that are apart" {
  grouped = sales().regroup("month", "days", length_of, cells => cells.sum())
  expect grouped == Array([sales().axis("region"), Axis("days", [31, 28])], [4, 2, 100, 50])
}

test "the groups' axis may keep the old name, but not take another axis's" {
  expect sales().regroup("month", "month", _ => "all", cells => cells.sum()).cells == [6, 150]
  expect sales().regroup("month", "region", length_of, cells => cells.sum()) fails :duplicate_axis(
    "region"
  )
}

test "the caller's own failure is passed on" {
  expect sales().reduce("month", cells => refuse(cells[0])) fails Unwanted { .. }
  expect sales()
    .regroup("month", "days", month => refuse(month), cells => cells.sum()) fails Unwanted { .. }
}

test "a failure to find a group comes before a taken name's refusal" {
  expect sales()
    .regroup("month", "region", month => refuse(month), cells => cells.sum()) fails Unwanted { .. }
}
