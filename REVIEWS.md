# Reviews

## 2027-01-08, at 6403375, after "Change an axis's labels"
**No bug found.** I tried these, from programs that import the package:
- 600,000 random chained calls, against a new model in Python. About 78,000 were accepted relabelings. They had nested, sparse and empty folds, one name in several places, and labels such as 1, "1", "", a pair and the lowest Int. The cells, the orders, each fold's parts, `==` and which calls were refused all agreed. Each result was also built again from its reversed rows.
- Relabeling a million labels to long texts, to pairs, to multiples of 2^42 and all to one label (each under 0.5 s). Also a sparse fold of a fold with 400,000 pairs (0.3 s), a whole fold of nearly 2^48 pairs (23 ms), and folds 4,000 deep (0.1 s).
- A program with a claim of its own, float cells, and closures that fail, panic or print. It ran, and was proved and released.
- Printing wide, empty and control-character labels, and both of README.md's examples.

### For the owner to decide
Each of these follows from README.md or NOTES.md, but could hurt a user. `stock` is north, south by jan, feb, mar, with the cells 1 to 6, and entry is its two axes folded.

1. **A fold that's rebuilt with `:named` lets north meet south.** Combining the folded `stock` with targets of north 10 and south 40 is refused. After `Array.from_rows([:named("entry")], folded.rows())` it has the same labels and cells, but is accepted. That gives 12 cells, among them -39, which is (north, jan) less the south's target. It's the same trap as a regrouped fold, which is already a rule.
2. **Two labels inside a fold can't be merged in one call.** Keep entry's positions 5 and 0, and change both regions to "all". It's refused as a duplicate, though (all, mar) and (all, jan) differ. README.md says to use `regroup`, but that says "there's no axis called region". Unfolding first fills the gaps, which the ticket wanted to avoid. This bears on NOTES.md's open question.
3. **A closure that keeps a count can give one region two labels.** On the array of the ticket's case 5, numbering the regions with a counter makes north 1 inside the fold and 4 on its own. One that remembers its answers can still break rule 12: with the origins first, and then folded in as the inner part of line, north is 1 if it's relabeled before unfolding line, and 2 if after.
4. **Posting new pairs one call at a time is slow,** since each call lists the fold's pairs again. 4,000 calls to `post_filled` took 2.3 s and 8,000 took 10 s. One call with all 8,000 rows took 6 ms.
5. **A whole fold is cheap to relabel, but not to combine with one that differs.** Take the ticket's case 8 with 2,000 shops and 2,000 items. `combine_shared` of the arrays before and after takes about 1 s, though neither has a cell. That grows with the pairs, and case 8 itself has 2,500 times as many. I didn't run it at that size.

I also saw these, which README.md warns of and the owner has already made rules: a misspelled axis gives every pairing, selecting north leaves a fold's southern cells in, an empty fold loses labels when it's combined or posted to, and folds that are unfolded in the order they were made can reorder the axes.

## 2027-01-08, at 58123fc, a second look
**No bug found.** I looked where the review above didn't, from programs that import the package:
- Ten other types of cell, such as optionals with a fill of none, bytes, empty records, decimals, sets and arrays. Transposing, folding, selecting, combining, summarizing, building and posting all agreed with the same calls on Ints.
- 16 tasks posting to one folded array at once, a post that fails partway, and a closure that reads the array that it's posted to. The original never changed.
- Changing an array's cells or axes, or an axis's size, from outside. The compiler refuses each.
- A call for each of 400,000 labels (`select`, `keep_range`, `get` and combining with a small array), printing that many rows or columns, and combining sparse folds of that size. Each took under 2 s in all. Posting 80,000 rows to four cells that are lists or sets took at most 20 ms. I also tried 64 axes.
- A program with its own claim and optional cells, `stet prove deps` in it, slow/rows_importer.sh and the demo. All passed.

### For the owner to decide
Each of these follows from README.md, NOTES.md or a ticket, but could hurt a user. `stock` is as above, and the numbers go on from that list.

6. **Rows from a fold that was made the other way round go to the wrong cells, with no refusal.** Take trips by from and to, each Oslo and Rome, with the cells 0, 7, 0, 0. Fold it as route once by from and to, and once by to and from. Combining the two is refused, but posting the second's rows to the first is accepted. Adding gives 7 from Oslo to Rome and 7 from Rome to Oslo, and not 14 and 0. Building on the first's axis with `:whole` turns them round too. A row's pair doesn't name its parts, and README.md doesn't warn of that. With `stock` and `post_filled`, the pair (jan, north) adds a region jan and a month north.
7. **`combine_all` gives no cells if only the other array has some axis, and it's empty.** On a day with no returns, build them from no rows, on the names region and reason. Combining `stock` with that on all labels, with fills of 0, gives "no cells (region: 2, month: 3, reason: 0)", so none of the stock is left.
8. **The number 2026 and the text "2026" differ, but print alike.** That's easy to meet when rows are read from text. Post ("2026", 5) to an array whose one year is the number 2026, with 12. `post` says "in row 0, the axis year has no label 2026", and `post_filled` gives a table with two columns headed 2026, of 12 and 5.
9. **Point 5 at the ticket's size ends the program.** `combine_shared` of case 8's arrays before and after relabeling runs out of memory at once, though neither has a cell. So does combining two arrays of 100,000 cells, by "customer" and by "Customer". That isn't a `Problem`, so `catch` doesn't get it.
10. **A taken name can be slow to refuse.** Take a fold of shop and item with only the 10,000 pairs (i, i), by another axis called item, with one label. `unfold_filled` took 9 s and 1.6 GB to say that item appears twice. With 100,000 pairs it runs out of memory instead, though that result wouldn't have fitted anyway.
