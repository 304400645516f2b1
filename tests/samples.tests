import labeled { Array, Axis, Label, Row, at }
import tasks

// Fails the test if the work needs more than about this many bytes.
pub fn within_memory<R: Copy + Owned, E: Copy>(bytes: Size, work: concurrent fn() -> R fails E) -> R
    fails E | tasks.StopReport {
  tasks.isolated(limits: tasks.Limits { memory: bytes }, work)
}

pub fn add(a: Int, b: Int) -> Int { a + b }

// A failure of the caller's own, with what their closure was asked about.
pub data Unwanted { given: Text }

pub fn refuse(given: any Shown) -> Int { fail Unwanted { given: "{given}" } }

// Makes up to five axes, called a to e. Five have more choices of labels than an Int can count.
pub fn long_axes(count: Size = 5) -> List<Axis> {
  ["a", "b", "c", "d", "e"][..count].map(name => Axis(name, List.filled_by(10_000, n => n)))
}

// Has no cells, since an empty axis called day follows the long ones.
pub fn long_and_empty(count: Size = 5) -> Array<Int> {
  Array.filled(long_axes(count) + [Axis("day", List<Int>())], 0)
}

pub fn grid(regions: [Str], months: [Str], cells: [Int]) -> Array<Int> {
  Array([Axis("region", regions), Axis("month", months)], cells)
}

pub fn folded(array: Array<Int>) -> Array<Int> { array.fold("region", "month", "entry") }

pub fn stock() -> Array<Int> {
  grid(["north", "south"], ["jan", "feb", "mar"], [1, 2, 3, 4, 5, 6])
}

// Has just the entries (south, mar) and (north, jan).
pub fn stock_corners() -> Array<Int> { folded(stock()).keep_at("entry", [5, 0]) }

pub fn targets() -> Array<Int> { Array([Axis("region", ["north", "south"])], [10, 40]) }

// Has one axis called region inside the fold entry, and another on its own.
pub fn regions_twice(regions: [Str], origins: [Str]) -> Array<Int> {
  axes: List<Axis> = [Axis("region", regions), Axis("month", ["jan"]), Axis("origin", origins)]
  folded(Array(axes, [1, 2, 3, 4])).rename("origin", "region")
}

pub fn sale(region: Str, month: Str, value: Int) -> Row<Int> {
  Row([at("region", region), at("month", month)], value)
}

pub fn entry(region: Str, month: Str, value: Int) -> Row<Int> {
  Row([at("entry", Label.of_pair(region, month))], value)
}

// Row 2 repeats row 0, and names its month first.
pub fn log() -> List<Row<Int>> {
  [
    sale("south", "feb", 5),
    sale("north", "jan", 10),
    Row([at("month", "feb"), at("region", "south")], 7),
    sale("north", "mar", 4),
    sale("south", "jan", 20),
  ]
}
