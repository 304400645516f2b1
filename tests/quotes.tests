// A text label that looks like a number is shown in quotes.

import labeled { Array, Axis, Label, Problem, Row, at }
import sim
import ./samples { add }

test "the text 2026 is told from the number, in a refusal and in a table" {
  years = Array([Axis("year", [2026])], [12])
  rows = [Row([at("year", "2026")], 5)]
  expect years.post(rows, add) fails problem
    and problem == :bad_row(0, :no_such_label("year", :text("2026")))
    and "{problem}" == `in row 0, the axis year has no label "2026"`
  expect "{years.post_filled(rows, 0, add)}" == """
    year:  2026  "2026"
             12       5
    """
}

// Checks each place in which a label is printed.
fn expect_shown(label: Label, shown: Str) {
  (axis, other) = (Axis("x", [label]), Axis("y", ["z"]))
  expect "{Array<Text>([axis], [""])}".lines()[0].trim_end() == "x:  {shown}".trim_end()
  expect "{Array<Text>([axis, other], ["!"])}".lines()[1].starts_with("{shown}  ")

  expect "{Problem.duplicate_label("x", label)}" == "the label {shown} appears twice on the axis x"
  expect "{Problem.no_such_label("x", label)}" == "the axis x has no label {shown}"
  expect "{Problem.bad_row(0, :pair_needed("x", label))}"
    == "in row 0, the label {shown} isn't a pair wherever the axis x is folded"
  expect "{Problem.missing_row([at("x", label), at("y", label)])}"
    == "there's no row for the cell at x {shown}, y {shown}"
}

test "a text of digits has quotes, with or without a minus sign" {
  text = each("-3", "007", "-0", "99999999999999999999999")
  expect_shown(Label(text), "\"{text}\"")
}

test "a text that's only digits once its invisible marks are left out has quotes" {
  expect_shown(Label("12\u{200e}"), `"12"`)
  expect_shown(Label("\u{61c}-\u{200f}1\u{200e}2"), `"-12"`)
  expect_shown(Label("-\u{200e}"), "-")
  expect_shown(Label("12\n"), "12\u{fffd}")
}

test "other texts have no quotes" {
  text = each("1.5", "Q1", "-", "", "+1", "--1", "1-", "1 2", " 12", "12 ", "\u{661}")
  expect_shown(Label(text), text)
}

test "a text of digits has quotes inside a pair, at any depth" {
  expect_shown(Label.of_pair("1", 1), `("1", 1)`)
  expect_shown(Label.of_pair(Label.of_pair(-1, "-1"), "a"), `((-1, "-1"), a)`)
}

test "names, cells and a label's own text have no quotes" {
  expect "{Array<Text>([Axis("2026", ["a"])], ["2026"])}" == "2026:     a\n       2026"
  expect "{Array<Label>([], [Label("2026")])}" == "2026"
  expect "{Problem.no_such_axis("2026")}" == "there's no axis called 2026"

  years = Array([Axis("year", ["2026"])], [12])
  expect years.relabel("year", year => "FY{year}").axis("year") == Axis("year", ["FY2026"])
}

// Prints an array of each shape, and each refusal that has a label.
fn printed_with(label: Label) -> List<Text> {
  (axis, other) = (Axis("x", [label]), Axis("y", ["z"]))
  shapes: List<List<Axis>> = [[axis], [axis, other], [other, axis]]
  arrays = shapes.map(axes => Array.filled(axes, 0))
  problems: List<Problem> = [
    :duplicate_label("x", label),
    :no_such_label("x", label),
    :bad_row(0, :no_such_label("x", label)),
    :bad_row(0, :pair_needed("x", label)),
    :missing_row([at("y", "z"), at("x", label)]),
  ]
  (arrays + [arrays[1].fold("x", "y", "xy")]).map(array => "{array}")
    + problems.map(problem => "{problem}")
}

type Partner = before(Label) | after(Label)

fn paired(take label: Label, partners: [Partner]) -> Label {
  for partner in partners {
    label = match partner {
      :before(outer) => :pair(outer, label)
      :after(inner) => :pair(label, inner)
    }
  }

  label
}

fn draw_mark() -> Text { sim.one_of(["", "\u{200e}", "\u{200f}", "\u{61c}"]) }

test "a number never prints like a text" (number: Int, partners: List<Partner>) {
  var marked = draw_mark()
  for character in "{number}".chars { marked.add("{character}{draw_mark()}") }

  as_text = printed_with(paired(Label(marked), partners))
  for printed in printed_with(paired(Label(number), partners)) { expect not as_text.has(printed) }
}
