// Runs each operation on four million cells, checks a result of each, and prints how long it took.

import labeled { Array, Axis, Label, at }

data WrongAnswer { operation: Text }

fn timed<E>(operation: Str, is_right: fn() -> Bool fails E) fails WrongAnswer | E {
  start = Clock.monotonic()
  if not is_right() { fail WrongAnswer { operation } }
  Console.print("{operation}: {(Clock.monotonic() - start).ms()} ms")
}

fn numbered_axis(name: Str, size: Size) -> Axis {
  Axis(name, List.filled_by(size, number => "{name} {number}"))
}

fn main() {
  axes: List<Axis> = [
    numbered_axis("shop", 200),
    numbered_axis("item", 200),
    numbered_axis("day", 100),
  ]
  stock = Array(axes, List.filled_by(4_000_000, cell => cell))
  total = stock.cells.sum()
  turned = stock.transpose(["day", "item", "shop"])
  flat = stock.fold("shop", "item", "shelf").fold("shelf", "day", "entry")

  timed("transpose", () => turned.transpose(["shop", "item", "day"]) == stock)
  timed("select", () => stock.select("day", "day 7").cells.all(cell => cell % 100 == 7))
  timed("reduce", () => stock.reduce("shop", cells => cells.sum()).cells.sum() == total)
  timed("regroup", () => {
    stock.regroup("day", "width", day => "{day}".size, cells => cells.sum()).cells.sum() == total
  })

  timed(
    "combine, lined up",
    () => stock.combine_shared(stock, (a, b) => a - b).cells.all(gap => gap == 0),
  )
  timed(
    "combine, turned",
    () => stock.combine_all(turned, 1, 2, (a, b) => a - b).cells.all(gap => gap == 0),
  )
  timed(
    "combine, folded",
    () => flat.combine_shared(flat, (a, b) => a - b).cells.all(gap => gap == 0),
  )
  timed("fold and unfold", () => stock.fold("day", "shop", "visit").unfold("visit") == stock)
  timed("unfold a flat array", () => flat.unfold("entry").unfold("shelf") == stock)

  timed("reverse a million pairs, combine and unfold", () => {
    backward = flat.keep_at("entry", List.filled_by(1_000_000, step => 999_999 - step))
    both = backward.combine_all(flat.keep_range("entry", 1, 9), 0, 0, (a, _) => a)
    both.unfold("entry").unfold("shelf") == stock.keep_range("shop", 0, 50)
  })

  timed("get 40,000 cells", () => {
    first_day = axes[0].labels().flat_map(shop => {
      axes[1].labels()
        .map(item => stock.get([at("day", "day 0"), at("shop", shop), at("item", item)]))
    })

    first_day == stock.select_at("day", 0).cells
  })

  timed("match a million labels", () => {
    ids = List.filled_by(1_000_000, id => id)
    forward = Array([Axis("id", ids)], ids)
    backward = Array([Axis("id", ids.reversed())], ids.reversed())
    forward.combine_all(backward, 1, 2, (a, b) => a - b).cells.all(gap => gap == 0)
  })
}
