import labeled { Array, Axis, Label, Problem, at }
import ./samples { stock, stock_corners }

test "the last axis goes across, and the others down" {
  years = Array([Axis("year", [2025, 2026])], [1, 10])
  expect "{years.combine_shared(stock(), (a, b) => a * b)}" == """
    year  region  month:  jan  feb  mar
    2025  north             1    2    3
    2025  south             4    5    6
    2026  north            10   20   30
    2026  south            40   50   60
    """
}

test "an array prints with one axis, no axes or no cells" {
  expect "{stock().select("month", "jan")}" == "region:  north  south\n             1      4"
  expect "{Array<Int>([], [7])}" == "7"
  expect "{stock().keep_range("month", 0, 0)}" == "no cells (region: 2, month: 0)"
}

test "a newline is replaced in an array with no axes" {
  expect "{Array<Text>([], ["x\ny"])}" == "x\u{fffd}y"
}

test "a newline is replaced in an array with no cells" {
  expect "{Array.filled([Axis("re\ngion", List<Text>())], 0)}" == "no cells (re\u{fffd}gion: 0)"
}

// Reads back what a table shows for a cell with this text.
fn in_a_table(text: Str) -> Text {
  row = "{Array<Text>([Axis("x", [0])], ["<{text}>"])}".lines()[1]
  row.trim_start().trim_prefix("<").trim_suffix(">")
}

// Prints an array of each shape, with the text in all of its names, labels and cells.
fn printed_shapes(text: Str) -> List<Text> {
  (a, b, empty) = (Axis("a{text}", [text]), Axis("b{text}", [text]), Axis(text, List<Text>()))
  pairs = Array.filled([a, b], 0).fold(a.name, b.name, "c{text}").axes[0]
  shapes: List<List<Axis>> = [[], [a], [a, b], [pairs], [empty], [a, empty], [empty, pairs]]
  shapes.map(axes => "{Array<Text>.filled(axes, text)}")
}

const odd_texts: List<Text> = [
  "\n",
  "\r",
  "\t",
  "\u{1b}[2J",
  "\u{9b}",
  "\u{200e}",
  "\u{2028}",
  "\u{202e}",
  "\u{200d}",
  " ",
  "",
]

test "every shape of array replaces just what a table does" (before: Text, after: Text) {
  for odd in odd_texts {
    text = "{before}{odd}{after}"
    shown = in_a_table(text)
    expect not shown.chars.any(c => c.is_unsafe_to_print())
    expect printed_shapes(text) == printed_shapes(shown)
    expect "{Array<Text>([], [text])}" == shown
    expect "{Array.filled([Axis(text, List<Text>())], 0)}" == "no cells ({shown}: 0)"
  }
}

test "a problem says what was wrong, and where" {
  expect "{Problem.duplicate_label("month", Label("jan"))}"
    == "the label jan appears twice on the axis month"
  expect "{Problem.wrong_cell_count(6, 5)}" == "the axes need 6 cells, not 5"
  expect "{Problem.folded_axis("entry")}" == "the axis entry is folded, so name one of its parts"
  expect "{Problem.bad_row(2, :repeats_row(0))}" == "in row 2, the point is a repeat of row 0"
  expect "{Problem.missing_row([at("region", "south"), at("month", "mar")])}"
    == "there's no row for the cell at region south, month mar"
  expect "{Problem.missing_row([])}" == "there's no row for the only cell"
}

fn expect_refusal(sentence: Str, call: fn() -> Array<Int> fails Problem) {
  expect call() fails problem and "{problem}" == sentence
}

test "a refused call prints as a sentence" {
  expect_refusal("the axis month has no position -1", () => stock().select_at("month", -1))
  expect_refusal("the axis month has no range 2..1", () => stock().keep_range("month", 2, 1))
  expect_refusal("the axis month wasn't made by folding", () => stock().unfold("month"))
  expect_refusal("the axis region was left out", () => stock().transpose(["month"]))
  expect_refusal(
    "the axis entry lacks some pairs, so unfolding it needs a fill value",
    () => stock_corners().unfold("entry"),
  )
  expect_refusal("the axes need 1 cell, not 2", () => Array<Int>([], [1, 2]))
}

// Prints each problem that carries a name or a label, with one text in all of its names and another
// in its labels.
fn printed_problems(text: Str, label_text: Str) -> List<Text> {
  label = Label.of_pair(label_text, label_text)
  problems: List<Problem> = [
    :duplicate_axis(text),
    :duplicate_label(text, label),
    :no_such_axis(text),
    :no_such_label(text, label),
    :no_such_position(text, 0),
    :no_such_range(text, 0, 1),
    :axis_left_out(text),
    :not_folded(text),
    :folded_axis(text),
    :missing_pairs(text),
    :folded_differently(text),
    :bad_row(0, :no_such_label(text, label)),
    :bad_row(0, :pair_needed(text, label)),
    :missing_row([at(text, label), at(text, label_text)]),
  ]
  problems.map(problem => "{problem}")
}

test "every problem's sentence replaces just what a table does" (before: Text, after: Text) {
  for odd in odd_texts {
    text = "{before}{odd}{after}"
    shown = in_a_table(text)
    digits = shown.strip_prefix("-") else shown
    is_quoted = digits != "" and digits.chars.all(c => c is '0'..='9')
    forms = printed_problems("@", if is_quoted { `"@"` } else { "@" })
    expect printed_problems(text, text) == forms.map(line => line.replace("@", shown))
  }
}

test "a problem's label, and that label's own text, keep a newline" {
  expect stock().select("region", "we\nst") fails :no_such_label("region", :text("we\nst"))
  expect "{Label("we\nst")}" == "we\nst"
}
