#!/bin/sh
# The same check as test/importer.sh, for the calls that take rows. It takes about a minute, so the
# gate doesn't run it. Run it from the project's top.
set -e
. test/importing.sh

check_importer 2 <<'STET'
import local/labeled { Array, Axis, AxisPlan, Row }

data Unwanted {}

fn checked_sum(a: Int, b: Int) -> Int { a.checked_add(b) else fail Unwanted {} }

fn count_cells(plans: [AxisPlan], rows: [Row<Int>]) -> Int {
  claim if succeeds { result >= 0 }

  _ = Array.from_rows(plans, rows).post(rows, (cell, value) => cell + value)
  _ = Array.from_rows_filled(plans, rows, 0).post(rows, checked_sum)
  _ = Array.summarize_rows(plans, rows, values => values.sum()).post_filled(rows, 0, checked_sum)
  firsts = Array.summarize_rows_filled(plans, rows, 0, values => checked_sum(values[0], 1))
  firsts.post_filled(rows, 0, (cell, value) => cell / value).cells.size
}

fn main() {
  sales = Array([Axis("year", [2001]), Axis("month", ["jan", "feb"])], [1, 2])
  Console.print("{count_cells([:whole(sales.axes[0]), :named("month")], sales.rows())}")
}
STET
