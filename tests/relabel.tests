import labeled { Array, Axis, Label, at }
import ./samples { Unwanted, folded, grid, regions_twice, stock, stock_corners }

table shorten(region: Label) -> Str {
  :text("north") => "N"
  :text("south") => "S"
  else           => "other"
}

fn number(month: Label) -> Int {
  1 + (Axis("month", ["jan", "feb", "mar"]).position(month) else panic("it's one of the months"))
}

test "relabeled regions line up with another array's" {
  short = stock().relabel("region", shorten)
  expect short == grid(["N", "S"], ["jan", "feb", "mar"], [1, 2, 3, 4, 5, 6])
  expect short.get([at("region", "S"), at("month", "feb")]) == 5
  expect short.get([at("region", "south"), at("month", "feb")]) fails :no_such_label("region", _)

  targets = Array([Axis("region", ["S", "N"])], [40, 10])
  gaps = short.combine_shared(targets, (held, target) => held - target)
  expect gaps.cells == [-9, -8, -7, -36, -35, -34]
}

test "a new label may be of another kind" {
  numbered = stock().relabel("month", number)
  expect numbered.select("month", 2) == Array([stock().axis("region")], [2, 5])
  expect numbered.select("month", "2") fails :no_such_label("month", :text("2"))
}

test "changing each label to itself gives an equal array" {
  array = each(stock(), folded(stock()), stock_corners())
  expect array.relabel("month", month => month) == array
}

test "labels can trade places" {
  traded = stock_corners()
    .relabel("region", region => if region == Label("north") { "south" } else { "north" })
  expect traded.axis("entry").labels()
    == [Label.of_pair("north", "mar"), Label.of_pair("south", "jan")]
  expect traded.unfold_filled("entry", 0) == grid(["south", "north"], ["jan", "mar"], [1, 0, 0, 6])
}

test "a sparse fold keeps its gaps, and unfolds in the same order" {
  corners = stock_corners().relabel("month", number)
  expect corners.axis("entry").labels() == [Label.of_pair("south", 3), Label.of_pair("north", 1)]
  expect corners.cells == [6, 1]
  expect corners.unfold("entry") fails :missing_pairs("entry")
  expect corners.unfold_filled("entry", 0)
    == Array([stock().axis("region"), Axis("month", [1, 3])], [1, 0, 0, 6])
}

fn years(regions: [Str]) -> Array<Int> {
  axes: List<Axis> = [
    Axis("region", regions),
    Axis("month", ["jan", "feb"]),
    Axis("year", [2025, 2026]),
  ]
  Array(axes, [1, 2, 3, 4, 5, 6, 7, 8])
}

fn lines() -> Array<Int> {
  folded(years(["north", "south"])).fold("entry", "year", "line")
}

test "a part is relabeled inside a fold of a fold" {
  short = lines().relabel("region", shorten)
  last = Label.of_pair(Label.of_pair("S", "feb"), 2026)
  expect short.axis("line").label(7) == last and short.get([at("line", last)]) == 8
  expect short.unfold("line").unfold("entry") == years(["N", "S"])
}

test "a name that's missing, or that only a fold has, is refused" {
  expect stock_corners().relabel("entry", shorten) fails :folded_axis("entry")
  expect stock_corners().relabel("colour", shorten) fails :no_such_axis("colour")
  expect lines().relabel("entry", shorten) fails :folded_axis("entry")
  expect Array<Int>([], [1]).relabel("region", shorten) fails :no_such_axis("region")
}

test "a name is relabeled both inside a fold and on its own" {
  short = regions_twice(["north", "south"], ["south", "north"]).relabel("region", shorten)
  expect short.axis("entry").labels() == [Label.of_pair("N", "jan"), Label.of_pair("S", "jan")]
  expect short == regions_twice(["N", "S"], ["S", "N"])
}

test "a fold that has its own part's name isn't refused" {
  expect stock().fold("region", "month", "region").relabel("region", shorten)
    == stock().relabel("region", shorten).fold("region", "month", "region")
}

test "a regrouped fold is relabeled as a plain axis" {
  plain = stock_corners().regroup("entry", "entry", pair => pair, cells => cells.sum())
  expect plain.relabel("entry", pair => "{pair}")
    == Array([Axis("entry", ["(south, mar)", "(north, jan)"])], [6, 1])
  expect plain.relabel("region", shorten) fails :no_such_axis("region")
}

test "a fold with no pairs has its part relabeled" {
  empty = folded(grid(["north", "south"], [], []))
  expect empty.relabel("region", shorten).unfold("entry") == grid(["N", "S"], [], [])
}

test "two labels can't become the same, even if their pairs would differ" {
  array = each(stock(), folded(stock()), stock_corners(), folded(grid(["a", "b"], [], [])))
  expect array.relabel("region", _ => "all") fails :duplicate_label("region", :text("all"))
}

fn unless_feb(month: Label) -> Label {
  if month == Label("feb") { fail Unwanted { given: "{month}" } }
  month
}

test "the caller's own failure is passed on" {
  expect each(stock(), folded(stock()), lines()).relabel("month", unless_feb) fails Unwanted {
    given: "feb",
  }
}

test "the closure sees each label in use once, and its answer goes to each of that label's pairs" {
  var seen = List<Label>()
  counted = folded(stock()).keep_at("entry", [5, 0, 2]).relabel("month", month => {
    seen.push(month)
    seen.size
  })

  expect seen == [Label("jan"), Label("mar")]
  expect counted.axis("entry").labels()
    == [Label.of_pair("south", 2), Label.of_pair("north", 1), Label.of_pair("north", 2)]
}

// Numbers the regions from 1, and also returns the labels that the closure was asked about.
fn counted_regions(array: Array<Int>) -> (Array<Int>, List<Text>) {
  var asked = List<Text>()
  counted = array.relabel("region", region => {
    asked.push("{region}")
    asked.size
  })

  (counted, asked)
}

test "a counter gives a region one number, inside a fold and on its own" {
  (counted, asked) = counted_regions(regions_twice(["north", "south"], ["south", "north"]))
  expect counted.axis("entry").labels() == [Label.of_pair(1, "jan"), Label.of_pair(2, "jan")]
  expect counted.axis("region") == Axis("region", [2, 1])
  expect counted.cells == [1, 2, 3, 4]
  expect asked == ["north", "south"]
}

test "a label is asked about where it's first met" {
  (counted, asked) = counted_regions(regions_twice(["north", "south"], ["west", "north"]))
  expect counted.axis("region") == Axis("region", [3, 1])
  expect asked == ["north", "south", "west"]
}

test "a duplicate on one axis is refused before the next axis's labels are asked about" {
  array = regions_twice(["north", "south"], ["west", "north"])
  expect array.relabel("region", region => {
    if region == Label("west") { fail Unwanted { given: "{region}" } }
    "all"
  }) fails :duplicate_label("region", :text("all"))
}

test "a counter may give other labels after unfolding, since the axes are in another order" {
  line = regions_twice(["north", "south"], ["south", "north"])
    .transpose(["region", "entry"])
    .fold("entry", "region", "line")
  expect counted_regions(line).1 == ["north", "south"]
  expect counted_regions(line.unfold("line")).1 == ["south", "north"]
}
