#!/bin/sh
# A program that has a claim of its own proves the package's type claims and each `proved require`
# again, for its own labels and closures. This checks that those don't stop it, even when its
# closures can fail, panic or keep a count.
set -e
. test/importing.sh

check_importer 1 <<'STET'
import local/labeled { Array, AsLabel, Axis, Label }

data Unwanted {}
data Year { since_2000: Int }

Year is AsLabel {
  fn as_label(self) -> Label { Label(@since_2000 + 2000) }
}

fn accepted(label: Label) -> Label {
  if label == Label("bad") { fail Unwanted {} }
  label
}

fn count_left(sales: Array<Int>, year: Year) -> Int {
  claim if succeeds { result >= 0 }

  both = sales.combine_shared(sales, (a, b) => a.checked_add(b) else fail Unwanted {})
  folded = both.combine_all(sales, 0, 0, (a, b) => a - b).fold("year", "month", "entry")
  kept = folded.relabel("month", accepted).keep_where("entry", label => accepted(label) == label)
  whole = kept.unfold_filled("entry", 0).fold("year", "month", "entry").unfold("entry")
  months = whole.transpose(["month", "year"]).select("year", year).rename("month", "period")
  groups = months.regroup("period", "group", accepted, cells => cells.sum())

  var count = 0
  numbered = groups.relabel("group", _ => {
    count += 1
    Year { since_2000: count }
  })

  numbered.reduce("group", cells => cells.first() else fail Unwanted {}).cells.size
}

fn main() {
  sales = Array([Axis("year", [2001]), Axis("month", ["jan", "feb"])], [1, 2])
  Console.print("{count_left(sales, Year { since_2000: 1 })}")
}
STET
