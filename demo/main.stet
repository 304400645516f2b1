// Compares sales with targets that were laid out another way, and for a different set of regions.

import labeled { Array, Axis, Label, at }

fn quarter_of(month: Label) -> Text {
  if month == Label("apr") { "Q2" } else { "Q1" }
}

fn show(title: Str, array: Array<Int>) { Console.print("{title}\n{array}\n") }

fn main() {
  month = Axis("month", ["feb", "mar", "apr"])
  sales = Array([Axis("region", ["north", "south"]), month], [12, 15, 11, 20, 18, 25])
  targets = Array([month, Axis("region", ["south", "west"])], [19, 5, 21, 5, 22, 6])
  show("Sales", sales)
  show("Targets", targets)

  show(
    "Over target, where both are known",
    sales.combine_shared(targets, (sold, goal) => sold - goal),
  )
  show("Over target, everywhere", sales.combine_all(targets, 0, 0, (sold, goal) => sold - goal))
  show("Sales in March", sales.select("month", "mar"))
  show("Sales by month", sales.reduce("region", cells => cells.sum()))
  show("Sales by quarter", sales.regroup("month", "quarter", quarter_of, cells => cells.sum()))

  entries = sales.fold("region", "month", "entry")
  show("Sales on one axis", entries)
  show("Unfolded again", entries.unfold("entry"))

  Console.print("South in April: {sales.get([at("month", "apr"), at("region", "south")])}")
  _ = Axis("region", ["north", "north"]) catch problem { Console.print("Refused: {problem}") }
}
