# labeled
This Stet package has arrays whose axes have names and whose positions have labels. Two arrays line themselves up by label before they're combined, so sales by region and month can't be mismatched with targets by month and region just because the shapes fit.

## Getting started
Add the package to your project with `stet add DIR local/labeled`, where DIR is this folder. This program compares sales with targets that are laid out another way:

```stet
import local/labeled { Array, Axis, at }

fn main() {
  month = Axis("month", ["jan", "feb"])

  // Cells are listed with the last axis changing fastest.
  sales = Array([Axis("region", ["north", "south"]), month], [12, 15, 20, 18])
  targets = Array([month, Axis("region", ["south", "west"])], [19, 5, 21, 6])

  // This keeps every region, with 0 for a missing sale and 0 for a missing target.
  gaps = sales.combine_all(targets, 0, 0, (sold, target) => sold - target)
  Console.print("{gaps}")
  Console.print("{gaps.get([at("month", "feb"), at("region", "south")])}")
}
```
```text
region  month:  jan  feb
north            12   15
south             1   -3
west             -5   -6
-3
```

demo/main.stet shows more. Build it with `stet build demo/main.stet -o tmp/demo`, and run `tmp/demo`.

## Everyday calls
A cell can be of any type that's owned and can be copied. A label is a text, an Int or a `Label.of_pair(a, b)`, and your own types can serve as labels through the trait `AsLabel`. Positions count from 0. No call changes the array that it's given.

| Call | What it gives |
|-|-|
| `Axis(name, labels)` | An axis, which has `name`, `size`, `labels()`, `label(position)` and `position(label)` |
| `Array(axes, cells)`, `Array.filled(axes, value)` | An array, which has `axes`, `cells` and `axis(name)`, and prints as a table |
| `get([at(axis, label), …])` | One cell. Name each axis once, in any order |
| `combine_shared(other, combine)` | Two arrays combined, on the labels that both have |
| `combine_all(other, fill, other_fill, combine)` | The same on all labels. Each fill stands in for its array's missing cells |
| `select(axis, label)`, `select_at(axis, position)` | The cells at one label or position, without that axis |
| `keep(axis, labels)`, `keep_at(axis, positions)` | Only those labels or positions, in the order given |
| `keep_range(axis, start, end)`, `keep_where(axis, test)` | The positions from start to just before end, or the labels that pass |
| `reduce(axis, summarize)` | A summary of the cells along an axis, as in `reduce("month", cells => cells.sum())` |
| `regroup(axis, new_name, group_of, summarize)` | The same for each group of labels, such as the months of each quarter |
| `relabel(axis, change)` | The same cells, with a new label for each old one, as in `relabel("year", year => "FY{year}")` |
| `transpose(names)`, `rename(axis, new_name)`, `map(convert)` | The axes in another order, one with a new name, or new cells |

A call that's refused fails with a `Problem`, such as `:duplicate_label(axis, label)`, which prints as a sentence. problem.stet lists them. A failure of your own closure is passed on to you.

A combination has the first array's axes and labels in their order, and then the second's. If only one array has an axis, the other's cells are repeated along it. That can surprise you in two ways:
- **Arrays with no axis name in common give every pairing of their cells,** even if a name is only misspelled, as "regoin" is.
- **If only one array has some axis, and it's empty, the result has no cells,** even with `combine_all`. Reduce that axis first.

## From rows to a table and back
A `Row` is a `point` and a `value`. The point names each axis once, in any order. This program builds a table from rows, posts more to it, and lists them again:

```stet
import local/labeled { Array, Axis, Row, at }

fn sale(region: Str, month: Str, amount: Int) -> Row<Int> {
  Row([at("region", region), at("month", month)], amount)
}

fn main() {
  log = [sale("south", "feb", 5), sale("north", "jan", 10), sale("south", "feb", 7)]
  month = Axis("month", ["jan", "feb"])

  // The regions come from the rows. Repeats are summed, and a cell with no row is 0.
  sales = Array.summarize_rows_filled([:named("region"), :whole(month)], log, 0, sold => sold.sum())

  // More rows arrive. West is new, so its cells start as 0.
  today = [sale("west", "feb", 9), sale("north", "jan", 1)]
  totals = sales.post_filled(today, 0, (total, amount) => total + amount)
  Console.print("{totals}")

  for row in totals.rows() {
    Console.print("{row.point.map(coordinate => coordinate.label)} {row.value}")
  }
}
```
```text
region  month:  jan  feb
south             0   12
north            11    0
west              0    9
[south, jan] 0
[south, feb] 12
[north, jan] 11
[north, feb] 0
[west, jan] 0
[west, feb] 9
```

To build, give a plan for each axis, in order. `:named(name)` makes an axis of the rows' labels, in order of first appearance. `:whole(axis)` keeps that axis exactly, and refuses a row with any other label. The call that you choose says what happens to repeats and gaps:

| | A cell with no row is refused | It gets a fill |
|-|-|-|
| **A second row for a cell is refused** | `Array.from_rows(plans, rows)` | `Array.from_rows_filled(plans, rows, fill)` |
| **A cell's rows are summarized** | `Array.summarize_rows(plans, rows, summarize)` | `Array.summarize_rows_filled(plans, rows, fill, summarize)` |

A summary gets the values of each cell that has rows, even just one, in the rows' order, and may return another type. The fill isn't summarized.

`post(rows, update)` applies rows in order, where `update` makes a new cell from a cell and a row's value, which may be of another type. It refuses a label that the array lacks. `post_filled(rows, fill, update)` puts that label at the end of its axis instead, and starts each new cell as the fill. `rows()` lists a row for each cell, in the cells' order, with each point in the axes' order.

The first bad row is refused as `:bad_row(number, why)`, counting from 0, where `why` is a `Problem` too. If no row is bad, the first gap in the cells' order is refused as `:missing_row(point)`.

## Folds
`fold(outer, inner, name)` replaces two axes, its parts, with one whose labels are pairs. An axis that isn't a fold is called plain. `unfold(axis)` brings the parts back, as far apart as they were, or as far as there's room. It's refused if some pairs are missing, as after a selection, and `unfold_filled(axis, fill)` fills those gaps. Arrays that are folded differently have to be unfolded before they're combined.

A row gives a fold by the fold's own name, with a pair. `post_filled` adds only the pairs that rows name, so sparse data stays small. It refuses a label that isn't a pair wherever the axis is folded.

Folds can surprise you in these ways:
- **A pair doesn't name its parts.** It's read by position, outer part first, by the fold that receives it. Say that `target` folds from and to as route, and `source` folds to and from. Combining them is refused, but posting the source's rows to the target books trips from Oslo to Rome as Rome to Oslo. So does building on the target's whole axis. To be safe, first fold the source as the target is: `source.unfold("route").fold("from", "to", "route").rows()`.
- **Selecting acts on the axis of that name that stands on its own.** If an array also has region inside a fold, selecting north leaves the fold's southern cells in.
- **A regrouped fold is a plain axis,** even if its labels are still pairs. It can't be unfolded, and its parts are no longer matched, so its cell (north, jan) meets the south's in an array by region. The same goes for an axis that's built from a fold's rows with `:named`, so use `:whole`.
- **A fold may drop labels that no pair uses.** `combine_all` of a full fold and an empty one loses a region that only the empty one has, and posting (south, jan) to a fold of north and south by no months loses north. Unfold first to keep them.
- **Several folds are only sure to restore the axes' order when unfolded in reverse order.** Otherwise each value is still under its labels, and `transpose` puts the axes back.
- **A fold keeps the distance between its parts, even if an axis between them is dropped.** With a, x, b, folding a and b, selecting on x, combining with an array by y and unfolding gives a, y, b. In a fold of a fold, that can also change the order of the first array's own axes.

## Relabeling
`relabel` changes every plain axis of that name, on its own or inside a fold at any depth. A fold stays folded, with the same gaps and order. A name that only a fold has is refused, so name one of its parts. Giving two labels of an axis the same new one is refused too, even on a part whose pairs would still differ. To merge labels, use `regroup`. It can't reach a part of a fold, so unfold that first.

Your closure is asked about each different label just once, where it's first met, going through the axes in order, and a fold's outer part before its inner. Unfolding can change that order. So if your answers depend on it, as a counter's do, relabeling before and after unfolding may differ.

## Printing
A printed array and a `Problem`'s sentence show each control character as �. The names and labels that a `Problem` carries keep them, as does a `Label`'s own text, so pass untrusted ones through `printf.replace_control_chars` before you print them.

A table or a sentence puts double quotes round a text label that would show as only the digits 0 to 9, with or without a minus sign in front, even inside a pair. So the text 2026 shows as `"2026"`, and the number as `2026`. Names, cells and a `Label`'s own text get no quotes. Other labels can still print alike, such as the text `(a, b)` and that pair, two texts that differ only in control characters, or the number 12 and a text of 12 and a space.

## Limits
A result of more than 2^48 cells, or a fold of more than 2^48 pairs, is refused. A smaller one may still run out of memory, and folds or pairs that are nested very deeply can fill the stack.

A fold doesn't store its pairs, but filtering, reordering or regrouping it lists them, and so does posting a new pair to one, or `combine_all` of two that differ. That takes several hundred bytes a pair, so it's cheaper to unfold a large array first. If two folds both have every pair in order, `combine_shared` lists none, at any depth, and takes about as much memory as it does unfolded. Otherwise it lists those of the shorter. `relabel` only rewrites the pairs that are listed already.

## What's proved
The code is the same for any cells and closures, but it's proved for the samples in proved.stet. Their cells are Ints, or for some calls Texts or lists of Ints, and their closures collect what they're given or look a label up. The proofs don't cover turning your values into Labels or, except where it's said, a closure whose answer depends on earlier calls. These are the main results, and `stet prove --list-claims` lists them all.

- **Arrays are well formed.** No axis has a label twice, no array has two axes of one name, and there's one cell for each choice of labels.
- **Combining matches by label.** Each cell comes from the two with its labels, even inside folds, and a fill is used only where an array has no such cell. A shared axis keeps exactly the shared labels, or exactly all of them. On a fold, that means its pairs.
- **Values stay under their labels** in `get`, selections, `transpose` and `rename`, and under the matching pair or new labels in folding, unfolding and `relabel`. One `relabel` never gives a label two new ones, even with a counter.
- **Unfolding straight after a fold gives the original array,** and so does building from an array's rows on its own whole axes. Neither is ever refused.
- **Everything is counted once.** `reduce` and `regroup` give each summary just its own cells, in the axis's order. Building and posting use each row once, in order, for its own cell, and posting changes no other.
- **Labels stay in order.** Combining keeps the order of the first array's labels, posting keeps that of the old ones, and selecting keeps that of a fold's parts, all at every depth.
- **Valid calls are accepted,** within the limits on size, if your closure can't fail. A call is valid if it names just what it needs, repeats no name or label, and has no bad row or unfilled gap. Arrays to be combined also have to be folded alike, with any shared name in the same places. That's proved of each call in the next item, except for unfolding after other steps.
- **These calls can't panic:** `get`, the `select` and `keep` calls, `transpose`, `rename`, `relabel`, `reduce`, `regroup`, `fold`, the `unfold` and `combine` calls, `rows`, and the calls that build from rows or post them. That supposes that your own closure or `AsLabel` doesn't, and that memory and the stack don't run out.

## What's only tested
Indexes and arithmetic are checked at run time. These things are tested, and not proved:
- `map`, printing and an axis's `position` give the right answers, and making an array or an axis doesn't panic.
- A refusal gives the right `Problem`. Only a bad row's number is proved.
- Your closure's failure is passed on, and building and posting don't call it if they're refused.
- Finding a bad row or a gap takes no memory for each cell, and nor does refusing a taken name. Combining two folds that have every pair takes the memory that's given above.
- Groups are in the right order. So are the new labels on a grown fold's parts, which have only the labels in use.
- A renamed fold still unfolds, and a regrouped one doesn't. After other steps, unfolding is refused just when it should be, and the parts keep the right labels.
- `relabel` asks about each label once, in the order given above, and doesn't change whether unfolding is refused.

`stet test --scripts` runs the tests. Besides examples, tests/model.tests and tests/rows_model.tests compare random calls with plain models, test/large.stet runs on millions of cells, and test/importer.sh checks that a program with claims of its own can use the package. slow/rows_importer.sh does that for rows, and has to be run by hand.
