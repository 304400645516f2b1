// Runs each operation on four million cells, checks a result of each, and prints how long it took.

import labeled { Array, Axis, AxisPlan, Label, Row, at }

data WrongAnswer { operation: Text }

fn timed<E>(operation: Str, is_right: fn() -> Bool fails E) fails WrongAnswer | E {
  start = Clock.monotonic()
  if not is_right() { fail WrongAnswer { operation } }
  Console.print("{operation}: {(Clock.monotonic() - start).ms()} ms")
}

fn numbered_axis(name: Str, size: Size) -> Axis {
  Axis(name, List.filled_by(size, number => "{name} {number}"))
}

fn time_rows() {
  shop_and_item: List<AxisPlan> = [:named("shop"), :named("item")]
  diagonal = List.filled_by(100_000, i => Row([at("shop", i), at("item", i)], 1))
  timed("find a gap among ten thousand million cells", () => {
    _ = Array.from_rows(shop_and_item, diagonal) catch :missing_row(point) {
      return point == [at("shop", 0), at("item", 1)]
    }

    false
  })

  pairs = List.filled_by(100_000, i => Row([at("shelf", Label.of_pair(i, i))], 1))
  timed("post 100,000 pairs to an empty fold", () => {
    empty = Array<Int>.from_rows(shop_and_item, []).fold("shop", "item", "shelf")
    empty.post_filled(pairs, 0, (cell, value) => cell + value).cells == List.filled(100_000, 1)
  })

  visits = List.filled_by(1_000_000, i => Row([at("shop", i % 1000), at("day", i % 7)], 1))
  timed("sum a million rows", () => {
    counts = Array.summarize_rows([:named("shop"), :named("day")], visits, values => values.sum())
    counts.cells.size == 7000
      and counts.cells.sum() == 1_000_000
      and counts.get([at("shop", 0), at("day", 0)]) == 143
  })
}

fn time_whole_folds() {
  axes = [numbered_axis("shop", 4000), numbered_axis("item", 4000)]
  shelves = Array(axes, List.filled_by(16_000_000, cell => cell))
  fewer = shelves.keep_range("item", 1, 4000).fold("shop", "item", "shelf")
  timed("combine two folds of sixteen million pairs", () => {
    gaps = shelves.fold("shop", "item", "shelf").combine_shared(fewer, (a, b) => a - b)
    gaps.axes == fewer.axes and gaps.cells.all(gap => gap == 0)
  })
}

fn main() {
  axes: List<Axis> = [
    numbered_axis("shop", 200),
    numbered_axis("item", 200),
    numbered_axis("day", 100),
  ]
  stock = Array(axes, List.filled_by(4_000_000, cell => cell))
  total = stock.cells.sum()
  turned = stock.transpose(["day", "item", "shop"])
  flat = stock.fold("shop", "item", "shelf").fold("shelf", "day", "entry")

  timed("transpose", () => turned.transpose(["shop", "item", "day"]) == stock)
  timed("select", () => stock.select("day", "day 7").cells.all(cell => cell % 100 == 7))
  timed("reduce", () => stock.reduce("shop", cells => cells.sum()).cells.sum() == total)
  timed("regroup", () => {
    stock.regroup("day", "width", day => "{day}".size, cells => cells.sum()).cells.sum() == total
  })

  timed(
    "combine, lined up",
    () => stock.combine_shared(stock, (a, b) => a - b).cells.all(gap => gap == 0),
  )
  timed(
    "combine, turned",
    () => stock.combine_all(turned, 1, 2, (a, b) => a - b).cells.all(gap => gap == 0),
  )
  timed(
    "combine, folded",
    () => flat.combine_shared(flat, (a, b) => a - b).cells.all(gap => gap == 0),
  )
  timed("fold and unfold", () => stock.fold("day", "shop", "visit").unfold("visit") == stock)
  timed("unfold a flat array", () => flat.unfold("entry").unfold("shelf") == stock)

  timed("reverse a million pairs, combine and unfold", () => {
    backward = flat.keep_at("entry", List.filled_by(1_000_000, step => 999_999 - step))
    both = backward.combine_all(flat.keep_range("entry", 1, 9), 0, 0, (a, _) => a)
    both.unfold("entry").unfold("shelf") == stock.keep_range("shop", 0, 50)
  })

  timed("relabel a part of a flat array", () => {
    shouted = flat.relabel("item", item => "{item}!")
    shouted.unfold("entry").unfold("shelf") == stock.relabel("item", item => "{item}!")
  })

  scattered = flat.keep_at("entry", List.filled_by(1_000_000, step => 3_999_999 - 3 * step))
  timed("relabel a part of a million listed pairs", () => {
    entry = scattered.relabel("shop", shop => "{shop}!").axis("entry")
    entry.size == 1_000_000
      and entry.label(0) == Label.of_pair(Label.of_pair("shop 199!", "item 199"), "day 99")
  })

  timed("relabel a million labels", () => {
    ids = List.filled_by(1_000_000, id => id)
    Array([Axis("id", ids)], ids).relabel("id", id => "#{id}").get([at("id", "#77")]) == 77
  })

  timed("get 40,000 cells", () => {
    first_day = axes[0].labels().flat_map(shop => {
      axes[1].labels()
        .map(item => stock.get([at("day", "day 0"), at("shop", shop), at("item", item)]))
    })

    first_day == stock.select_at("day", 0).cells
  })

  timed("match a million labels", () => {
    ids = List.filled_by(1_000_000, id => id)
    forward = Array([Axis("id", ids)], ids)
    backward = Array([Axis("id", ids.reversed())], ids.reversed())
    forward.combine_all(backward, 1, 2, (a, b) => a - b).cells.all(gap => gap == 0)
  })

  timed("list a million rows, build from them and post them", () => {
    quarter = stock.keep_range("shop", 0, 50)
    rows = quarter.rows()
    Array.from_rows(quarter.axes.map(axis => :whole(axis)), rows) == quarter
      and turned.post(rows, (cell, value) => cell - value).cells.sum()
        == total - quarter.cells.sum()
  })

  timed("post a new day", () => {
    row = Row([at("shop", "shop 0"), at("item", "item 0"), at("day", "day 100")], 1)
    stock.post_filled([row], 0, (cell, value) => cell + value).cells.sum() == total + 1
  })

  time_rows()
  time_whole_folds()
}
