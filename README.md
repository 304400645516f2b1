# labeled
A Stet package of arrays whose axes have names and whose positions have labels. They line themselves up by label before any two are combined, so sales by region and month can't be mismatched with targets by month and region just because the shapes fit.

Add it to your project with `stet add DIR local/labeled`, where DIR is this folder.

```stet
import local/labeled { Array, Axis, at }

fn main() {
  month = Axis("month", ["jan", "feb"])

  // Cells are listed with the last axis changing fastest.
  sales = Array([Axis("region", ["north", "south"]), month], [12, 15, 20, 18])
  targets = Array([month, Axis("region", ["south", "west"])], [19, 5, 21, 6])

  // This keeps every region, with 0 for a missing sale and 0 for a missing target.
  gaps = sales.combine_all(targets, 0, 0, (sold, target) => sold - target)
  Console.print("{gaps}")
  Console.print("{gaps.get([at("month", "feb"), at("region", "south")])}")
}
```
```text
region  month:  jan  feb
north            12   15
south             1   -3
west             -5   -6
-3
```

demo/main.stet shows more. Build it with `stet build demo/main.stet -o tmp/demo`, and run `tmp/demo`.

## From rows to a table and back
A `Row` is a `point` and a `value`. The point names each axis once, in any order, and gives a folded axis by that axis's own name, with a pair.

**A pair doesn't name its parts.** It's read by position, outer part first, by the fold that receives it. Say that `target` folds from and to as route, and `source` folds to and from. Combining them is refused, but posting the source's rows to the target isn't, and books 7 trips from Oslo to Rome as Rome to Oslo. Building on the target's whole axis does the same. To be safe, first fold the source as the target is: `source.unfold("route").fold("from", "to", "route").rows()`.

This builds a table from rows, posts more to it, and lists them again:

```stet
import local/labeled { Array, Axis, Row, at }

fn sale(region: Str, month: Str, amount: Int) -> Row<Int> {
  Row([at("region", region), at("month", month)], amount)
}

fn main() {
  log = [sale("south", "feb", 5), sale("north", "jan", 10), sale("south", "feb", 7)]
  month = Axis("month", ["jan", "feb"])

  // The regions come from the rows. Repeats are summed, and a cell with no row is 0.
  sales = Array.summarize_rows_filled([:named("region"), :whole(month)], log, 0, sold => sold.sum())

  // More rows arrive. West is new, so its cells start as 0.
  today = [sale("west", "feb", 9), sale("north", "jan", 1)]
  totals = sales.post_filled(today, 0, (total, amount) => total + amount)
  Console.print("{totals}")

  for row in totals.rows() {
    Console.print("{row.point.map(coordinate => coordinate.label)} {row.value}")
  }
}
```
```text
region  month:  jan  feb
south             0   12
north            11    0
west              0    9
[south, jan] 0
[south, feb] 12
[north, jan] 11
[north, feb] 0
[west, jan] 0
[west, feb] 9
```

To build, give a plan for each axis, in order. `:named(name)` makes a plain axis of the rows' labels, in order of first appearance. `:whole(axis)` keeps that axis exactly, folded or not, and refuses a row with any other label. The call that you choose says what happens to repeats and gaps:

| | A cell with no row is refused | It gets a fill |
|-|-|-|
| **A second row for a cell is refused** | `Array.from_rows(plans, rows)` | `Array.from_rows_filled(plans, rows, fill)` |
| **A cell's rows are summarized** | `Array.summarize_rows(plans, rows, summarize)` | `Array.summarize_rows_filled(plans, rows, fill, summarize)` |

A summary gets the values of each cell that has rows, even just one, in the rows' order, and may return another type. The fill is the finished cell, and isn't summarized.

`post(rows, update)` applies rows in order, where `update` makes a new cell from a cell and a row's value, which may be of another type. It refuses a label that the array lacks. `post_filled(rows, fill, update)` puts that label at the end of its axis instead, and starts each new cell as the fill. A folded axis gains only the pairs that rows name, and stays folded, so sparse data stays small. Its labels have to be pairs wherever it has a fold.

| A refusal | What it means |
|-|-|
| `:bad_row(number, why)` | The first bad row, counting from 0. `why` is a `Problem` too: one that `get` would give, `:repeats_row(earlier)` or `:pair_needed(axis, label)` |
| `:missing_row(point)` | No row is bad, and this is the first gap in the cells' order |

## Calls
Cells can be of any type that's owned and can be copied. A label is a text, an Int or a `Label.of_pair(a, b)`, and your own types can serve as labels through the trait `AsLabel`. Positions count from 0. No call changes the array that it's given.

| Call | What it gives |
|-|-|
| `Axis(name, labels)` | An axis, which has `name`, `size`, `labels()`, `label(position)` and `position(label)` |
| `Array(axes, cells)`, `Array.filled(axes, value)` | An array, which has `axes`, `cells` and `axis(name)`, and prints as a table |
| `rows()` | A row for each cell, in the cells' order, with each point in the axes' order |
| `get([at(axis, label), …])` | One cell. Name each axis once, in any order |
| `select(axis, label)`, `select_at(axis, position)` | The cells at one label or position, without that axis |
| `keep(axis, labels)`, `keep_at(axis, positions)` | Only those labels or positions, in the order given |
| `keep_range(axis, start, end)`, `keep_where(axis, test)` | The positions from start to just before end, or the labels that pass |
| `reduce(axis, summarize)` | A summary of the cells along an axis, as in `reduce("month", cells => cells.sum())` |
| `regroup(axis, new_name, group_of, summarize)` | The same for each group of labels, such as the months of each quarter |
| `relabel(axis, change)` | The same cells, with a new label for each old one, as in `relabel("year", year => "FY{year}")` |
| `fold(outer, inner, name)` | One axis of pairs in place of two |
| `unfold(axis)`, `unfold_filled(axis, fill)` | The two axes again. If a selection has left gaps, the first fails and the second fills them |
| `combine_shared(other, combine)` | Two arrays combined, on the labels that both have |
| `combine_all(other, fill, other_fill, combine)` | The same on all labels. Each fill stands in for its array's missing cells |
| `transpose(names)`, `rename(axis, new_name)`, `map(convert)` | The axes in another order, one with a new name, or new cells |

If only one of two arrays has an axis, the other's cells are repeated along it. The result has the first array's axes and labels in their order, and then the second's. Arrays that are folded differently have to be unfolded before they're combined.

A fold's parts keep their labels in order, at every depth, however its pairs are selected or reordered. After combining, each part has the first array's labels and then the second's, as if they weren't folded.

`relabel` changes every plain axis of that name, on its own or inside a fold at any depth. A fold stays folded, with the same gaps and order. Naming only a fold is refused as `:folded_axis(name)`, so name one of its parts. Giving two labels of an axis the same new one is refused as `:duplicate_label(axis, label)`, even on a part whose pairs would still differ. To merge labels, use `regroup`. It can't reach a part of a fold, so unfold that first.

One `relabel` asks your closure about each different label just once, and uses that answer in every place. It asks where it first meets the label, going through the axes in order, and a fold's outer part before its inner. Unfolding can change that order. So if your answers depend on it, as a counter's do, relabeling before and after unfolding may differ.

A call that's refused fails with a `Problem`, such as `:duplicate_label(axis, label)`, which prints as a sentence. problem.stet lists them. A failure of your own closure is passed on to you.

A printed array shows each control character in a name, a label or a cell as �, even if it has no axes or no cells. So does a `Problem`'s sentence. The names and labels that a `Problem` carries keep them, as does the text of a `Label`, so pass those through `printf.replace_control_chars` before you print untrusted ones.

In a printed array and a `Problem`'s sentence, a text label that would show as just the digits 0 to 9, with or without a minus sign in front, is in double quotes, even inside a pair. So the text 2026 shows as `"2026"`, and the number as `2026`. Names, cells and a `Label`'s own text get no quotes. Other labels can still print alike, such as the text `(a, b)` and that pair, two texts that differ only in control characters, or the number 12 and a text of 12 and a space.

## What may surprise you
- **Arrays with no axis name in common give every pairing of their cells,** even if a name is only misspelled. Sales by "region" and targets by "regoin" combine into an array with both axes.
- **If only one array has some axis, and it's empty, a combination has no cells,** even with `combine_all`. Stock by region, combined with returns by region and no reasons, leaves none of the stock. Reduce that axis first, as in `returns.reduce("reason", cells => cells.sum())`.
- **Selecting acts on the axis of that name that stands on its own,** and not on one inside a fold. If an array has region in both places, selecting north leaves the fold's southern cells in.
- **A regrouped fold is a plain axis, and its parts are no longer matched,** even if its labels are still pairs. Combined with an array by region, its cell (north, jan) meets the south's too. The same goes for an axis that's built from a fold's rows with `:named`, so use `:whole`.
- **A folded combination may drop labels that no pair uses.** `combine_all` of a full fold and an empty one loses a region that only the empty one has. Unfold first to keep it.
- **Several folds are only sure to restore the axes' order when unfolded in reverse order.** Otherwise each value is still under its labels, and `transpose` puts the axes back.
- **A fold keeps the distance between its parts, even if an axis between them is dropped.** With a, x, b, folding a and b, selecting on x, combining with an array by y and unfolding gives a, y, b. In a fold of a fold, that can also change the order of the first array's own axes. Each value is still under its labels.
- **An empty fold that gains a pair drops the labels that no pair uses.** Posting (south, jan) to a fold of north and south by no months loses north.

## What's proved
The code is the same for any cells and closures, but it's proved for these samples (proved.stet): cells that are Ints (or, for some calls, Texts or lists of Ints), and closures that collect what they're given or look a label up in a table. So except where it's said, the proofs don't cover a closure whose answer depends on earlier calls, such as a counter. Nor do they cover turning your values into Labels.

Values stay under their labels:
- No axis has a label twice. Making one is refused exactly when a label is repeated.
- No array has two axes of one name, and each has one cell for each choice of labels. A cell that `get` returns is the one with the labels that were asked for.
- Each cell of a combination comes from the two cells with its labels, whatever order the axes and labels are in. A fill is used only where an array has no such cell. Each shared axis keeps exactly the shared labels, or exactly all of them. On a fold, that means its pairs, and not its parts' labels.
- Cells are matched inside folds too, at any depth. Two axes are only lined up if they were folded alike. If both arrays have an axis called region, on its own or in a fold, a cell in the north is never combined with one that isn't. A plain axis whose labels are pairs isn't a fold, so that doesn't hold for the regions in those.
- `transpose`, `rename` and every kind of selection leave each value under its own labels. `fold` puts it under the pair of them, even if the new axis has a part's name.
- `transpose` and `rename` keep the order of each axis's labels, and how it's folded.
- `relabel` leaves each value under the new labels of its own old ones. The cells, the names, and the order of the axes and their positions stay as they were, and so does how each axis is folded, at every depth.
- One `relabel` gives an old label the same new one on every plain axis of that name, on its own or in a fold. That's proved for a counter too.
- Relabeling and then unfolding, with or without a fill, gives the same array as unfolding and then relabeling, if neither is refused and your answers don't depend on the order of asking.
- Unfolding straight after a fold is never refused, with or without a fill, and gives the original array, with its axes, labels and cells in the same order. After any other steps, unfolding loses no cell, puts each under the two labels of its pair, and uses a fill only where there was no cell.
- `reduce` and `regroup` give each summary just the cells of its own group, once each and in the axis's order. Every group gets a label, so no cell is left out.
- `rows` gives each cell once, in order, with its own labels. Building from those on the array's own whole axes is never refused, and gives the same array.
- Building and posting have a cell for every row. A built cell is its one row's value, or the summary of just its own rows' values, once each and in order. It's the fill only if it has no row.
- Posting updates a cell once for each of its own rows, in order, starting from its old value, or from the fill if it's new. It loses no cell, and changes none that no row names.

Labels stay in order:
- After any selection that keeps a folded axis, the labels left on its parts are in their old order, at every depth.
- On each shared axis of a combination, and each part inside it, the first array's labels are in their old order. Those that only the second has come after them, in its order.
- A fold remembers which of its two axes came first, and how far apart they were. Selecting doesn't change that, and combining keeps the first array's.
- Unfolding leaves each part's labels in their order. It puts the outer part in the fold's place, and the inner as far from it as the fold remembers, or at the nearer end if there's no room.
- Building keeps a whole axis exactly. A named one is plain, and has just the rows' labels, in order of first appearance.
- Posting leaves each axis's labels where they were, and adds just the rows' new ones, in order of first appearance. An axis that gains nothing is unchanged. On each part of a fold, at every depth, the old labels that are left come first, in their old order.

Valid calls are accepted, if your closure is one that can't fail:
- An array can be made if its axes' names differ, and it has the right number of cells, up to 2^48.
- `get` and `transpose` are refused exactly when they don't name each axis once, or `get` is given a label that isn't there.
- A selection is refused exactly when its axis, a label, a position or its range isn't there, or it asks for one twice.
- Two arrays can be combined if the result has at most 2^48 cells, their shared axes are folded alike, and any name that both have is in the same places in both.
- Any two axes can be folded, if no third has the new name and they make at most 2^48 pairs.
- `rename` and `regroup` are refused exactly when the axis is missing or another has the new name. `reduce` is refused exactly when the axis is missing or there would be over 2^48 cells.
- `relabel` is refused exactly when no plain axis has the name, or one that does would get a label twice.
- Building is refused exactly when two axes have one name, a row is bad, there would be over 2^48 cells, or there's a gap and no fill. Posting is refused exactly when a row is bad or there would be over 2^48 cells. If the axes' names differ and any row is bad, the refusal gives the number of the first.

Once an array is made, none of those methods can panic, and nor can unfolding, listing rows or building from them, unless your own closure or `AsLabel` does, memory runs out, or folds or pairs are nested deeply enough to fill the stack.

## What's only tested
- Mapping, printing (quotes included) and an axis's `position`, and that making an array or an axis doesn't panic.
- Which `Problem` a refusal gives, apart from a bad row's number. That includes why the row is bad, which row it repeats, and which gap is first.
- That your closure's failure is passed on, and that building and posting don't call it if they're refused.
- That finding a bad row or a gap takes no memory for each cell, and nor does refusing a taken name.
- How much memory it takes to combine two whole folds.
- That a grown fold's parts have only the labels in use, and the order of their new ones.
- The order of groups.
- That a renamed axis still unfolds, and that a regrouped one doesn't.
- That `relabel` asks your closure about each different label once, and in which order, and that an unfolding is refused after it just as it was before.
- When unfolding is refused, if there have been other steps since the fold, and whether its parts then keep labels that no pair uses.

Besides examples, tests/model.tests compares random chains of operations with a plain model, and tests/rows_model.tests does the same for random rows on those arrays. Others in tests/ try folds that differ in one place, have no pairs, or have too many to list, and tests/memory.tests runs calls under a limit on memory. test/large.stet runs on four million cells, a million labels and a million rows. test/importer.sh checks that a program with claims of its own can use the package, and slow/rows_importer.sh, which `stet test` doesn't run, does that for rows.

Indexes and arithmetic are also checked at run time. A result of more than 2^48 cells is refused, but a smaller one may still run out of memory.

A fold doesn't store its pairs, but filtering, reordering or regrouping it lists them, and so does posting a new pair to one, or `combine_all` of two that differ. That takes several hundred bytes a pair, so it's cheaper to unfold a large array first. If two folds both have every pair in order, `combine_shared` lists none, at any depth, and takes about as much memory as it does unfolded. Otherwise it lists those of the shorter. `relabel` never lists a fold's pairs, though it rewrites those that are listed already.
