# Reviews

## 2027-01-08, at 6403375, after "Change an axis's labels"
**No bug found.** I tried these, from programs that import the package:
- 600,000 random chained calls, against a new model in Python. About 78,000 were accepted relabelings. They had nested, sparse and empty folds, one name in several places, and labels such as 1, "1", "", a pair and the lowest Int. The cells, the orders, each fold's parts, `==` and which calls were refused all agreed. Each result was also built again from its reversed rows.
- Relabeling a million labels to long texts, to pairs, to multiples of 2^42 and all to one label (each under 0.5 s). Also a sparse fold of a fold with 400,000 pairs (0.3 s), a whole fold of nearly 2^48 pairs (23 ms), and folds 4,000 deep (0.1 s).
- A program with a claim of its own, float cells, and closures that fail, panic or print. It ran, and was proved and released.
- Printing wide, empty and control-character labels, and both of README.md's examples.

### For the owner to decide
Each of these follows from README.md or NOTES.md, but could hurt a user. `stock` is north, south by jan, feb, mar, with the cells 1 to 6, and entry is its two axes folded.

1. **A fold that's rebuilt with `:named` lets north meet south.** Combining the folded `stock` with targets of north 10 and south 40 is refused. After `Array.from_rows([:named("entry")], folded.rows())` it has the same labels and cells, but is accepted. That gives 12 cells, among them -39, which is (north, jan) less the south's target. It's the same trap as a regrouped fold, which is already a rule.
2. **Two labels inside a fold can't be merged in one call.** Keep entry's positions 5 and 0, and change both regions to "all". It's refused as a duplicate, though (all, mar) and (all, jan) differ. README.md says to use `regroup`, but that says "there's no axis called region". Unfolding first fills the gaps, which the ticket wanted to avoid. This bears on NOTES.md's open question.
3. **A closure that keeps a count can give one region two labels.** On the array of the ticket's case 5, numbering the regions with a counter makes north 1 inside the fold and 4 on its own. One that remembers its answers can still break rule 12: with the origins first, and then folded in as the inner part of line, north is 1 if it's relabeled before unfolding line, and 2 if after.
4. **Posting new pairs one call at a time is slow,** since each call lists the fold's pairs again. 4,000 calls to `post_filled` took 2.3 s and 8,000 took 10 s. One call with all 8,000 rows took 6 ms.
5. **A whole fold is cheap to relabel, but not to combine with one that differs.** Take the ticket's case 8 with 2,000 shops and 2,000 items. `combine_shared` of the arrays before and after takes about 1 s, though neither has a cell. That grows with the pairs, and case 8 itself has 2,500 times as many. I didn't run it at that size.

I also saw these, which README.md warns of and the owner has already made rules: a misspelled axis gives every pairing, selecting north leaves a fold's southern cells in, an empty fold loses labels when it's combined or posted to, and folds that are unfolded in the order they were made can reorder the axes.
