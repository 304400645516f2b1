# labeled
A Stet package of arrays whose axes have names and whose positions have labels. They line themselves up by label before any two are combined, so sales by region and month can't be mismatched with targets by month and region just because the shapes fit.

Add it to your project with `stet add DIR local/labeled`, where DIR is this folder.

```stet
import local/labeled { Array, Axis, at }

fn main() {
  month = Axis("month", ["jan", "feb"])

  // Cells are listed with the last axis changing fastest.
  sales = Array([Axis("region", ["north", "south"]), month], [12, 15, 20, 18])
  targets = Array([month, Axis("region", ["south", "west"])], [19, 5, 21, 6])

  // This keeps every region, with 0 for a missing sale and 0 for a missing target.
  gaps = sales.combine_all(targets, 0, 0, (sold, target) => sold - target)
  Console.print("{gaps}")
  Console.print("{gaps.get([at("month", "feb"), at("region", "south")])}")
}
```
```text
region  month:  jan  feb
north            12   15
south             1   -3
west             -5   -6
-3
```

demo/main.stet shows more. Build it with `stet build demo/main.stet -o tmp/demo`, and run `tmp/demo`.

## Calls
Cells can be of any type that's owned and can be copied. A label is a text, an Int or a `Label.of_pair(a, b)`, and your own types can serve as labels through the trait `AsLabel`. Positions count from 0. No call changes the array that it's given.

| Call | What it gives |
|-|-|
| `Axis(name, labels)` | An axis, which has `name`, `size`, `labels()`, `label(position)` and `position(label)` |
| `Array(axes, cells)`, `Array.filled(axes, value)` | An array, which has `axes`, `cells` and `axis(name)`, and prints as a table |
| `get([at(axis, label), …])` | One cell. Name each axis once, in any order |
| `select(axis, label)`, `select_at(axis, position)` | The cells at one label or position, without that axis |
| `keep(axis, labels)`, `keep_at(axis, positions)` | Only those labels or positions, in the order given |
| `keep_range(axis, start, end)`, `keep_where(axis, test)` | The positions from start to just before end, or the labels that pass |
| `reduce(axis, summarize)` | A summary of the cells along an axis, as in `reduce("month", cells => cells.sum())` |
| `regroup(axis, new_name, group_of, summarize)` | The same for each group of labels, such as the months of each quarter |
| `fold(outer, inner, name)` | One axis of pairs in place of two |
| `unfold(axis)`, `unfold_filled(axis, fill)` | The two axes again. If a selection has left gaps, the first fails and the second fills them |
| `combine_shared(other, combine)` | Two arrays combined, on the labels that both have |
| `combine_all(other, fill, other_fill, combine)` | The same on all labels. Each fill stands in for its array's missing cells |
| `transpose(names)`, `rename(axis, new_name)`, `map(convert)` | The axes in another order, one with a new name, or new cells |

If only one of two arrays has an axis, the other's cells are repeated along it. The result has the first array's axes and labels in their order, and then the second's. Arrays that are folded differently have to be unfolded before they're combined.

A call that's refused fails with a `Problem`, such as `:duplicate_label(axis, label)`, which prints as a sentence. problem.stet lists them. A failure of your own closure is passed on to you.

## What's proved
- No axis has a label twice. Making one is refused exactly when a label is repeated.
- No array has two axes of one name, and each has one cell for each choice of labels. A cell that `get` returns is the one with the labels that were asked for.
- Each cell of a combination comes from the two cells with its labels, whatever order the axes and labels are in. A fill is used only where an array has no such cell. Each shared axis keeps exactly the shared labels, or exactly all of them.
- Any two axes can be folded, if no third has the new name and they make at most 2^48 pairs. Unfolding the result is never refused, and gives the original array, with its axes, labels and cells in the same order.
- `transpose`, `select` and `keep` leave each value under its own labels. A fold with a new name puts it under the pair of them.

The proofs are about calls that return, so they don't rule out a panic. They're checked for arrays of Int, and for combining those with arrays of Text (proved.stet).

## What's only tested
Reducing, regrouping, renaming, mapping, printing, selecting by position or by a test, and unfolding after other steps or with a fill are only tested. So is when `get`, transposing, selecting and combining are refused. Besides examples, tests/model.tests compares random chains of operations with a plain model, and test/large.stet runs on four million cells and on a million labels.

Indexes and arithmetic are checked at run time. A result of more than 2^48 cells is refused, but a smaller one may still run out of memory.
