# Notes

## Open questions
- **Should the text of a `Label` or a `Problem` replace control characters too?** Here only an
  array's does. Callers group and filter by a label's text, and a failure that ends `main` is
  already shown with escapes such as `\x1b`, which say exactly which label was wrong. But
  `Console.print("{problem}")` sends them to the terminal raw.
- **Does the fill value stand in for a missing input, or for the result?** Here it stands in for the
  input, so sales of 5 with no target and a fill of 0 give 5 - 0. Each array has its own fill, since
  their cells may be of different types.
- **What if only one of two arrays has an axis?** The other's cells are repeated along it. So arrays
  with no axis in common give every pairing of their cells.
- **Does "the original array" include the order of its axes?** Here it does, even if the folded axes
  weren't neighbors, or one of them was empty.
- **Does a fold of region and month line up with a fold of month and region?** Here combining them
  is refused. Once they're unfolded, they line up as usual.
- **May an array have an axis called region both inside a fold and on its own?** Here it may, as
  after a rename. Two arrays that both have it in both places can be combined, and it's matched in
  each place. So an array can always be combined with itself. But selecting north then leaves the
  fold's southern cells in. The alternative is to refuse the step that repeats the name.
- **Should a regrouped fold remember its parts' names?** Here it's a plain axis, even if its labels
  are still pairs. Combined with an array by region, its cell (north, jan) then meets the south's
  too. The alternative is to refuse that, as for a fold.
- **Should a part keep labels that no pair uses?** Here it mostly doesn't, since they'd be gaps. So
  `combine_all` of a full fold and an empty one drops a region that only the empty one has, and
  `combine_shared` of folds whose months all differ keeps no regions. Unfolded, both keep them.
- **Should two folds give back the original in whichever order they're unfolded?** Here only the
  reverse order is sure to. Folding a with c and then b with d, and unfolding them in that order,
  gives the axes a, b, d, c. Each value is still under its labels.

## Rules that must always hold
1. Two cells are combined only if their labels agree on every axis that the arrays share, whatever
   order the axes and the labels are in. That includes the axes inside a fold, at any depth.
2. Combining keeps exactly the shared labels, or exactly all of them. A fill value is used only
   where an array has no cell.
3. No axis has the same label twice, and no array has two axes of one name.
4. Folding two axes together and unfolding them gives back the original array.
5. An array has exactly one cell for each choice of labels, and selecting, reordering, renaming,
   folding or unfolding never moves a value to other labels.
6. Reducing or regrouping counts every cell once, in its own group.
7. Selecting on a folded axis never changes the order of the labels that its parts keep, and
   combining never changes the order of the first array's. That holds at every depth.

## Other rules
- The number 1 and the text "1" are different labels. Texts are compared exactly, including case.
- An axis may be empty, and an array with no axes has one cell.
- A negative position is refused, and doesn't count from the end.
- `==` on arrays also compares the order of their axes and labels, and how they would unfold.
- Groups are in order of first appearance, and a summary gets its cells in the axis's order.
  Reducing an empty axis summarizes empty lists.
- Where neither array has a cell, `combine_all` combines the two fills.
- A folded axis takes the outer axis's place, and the inner label changes fastest. Unfolding puts
  the inner axis as far from it as it was, or at the nearer end if there's no longer room.
- After a folded axis's labels have changed, unfolding gives each part only the labels that are
  still in use. It's refused if another axis has taken a part's name.
- The first array's parts set a combination's order, even if its fold has no pairs. A label that a
  selection has dropped from a part no longer counts as that array's.
- A fold with an empty part has no pairs, but its other part keeps its labels. `combine_shared`
  matches the parts one by one if either fold is empty, and `combine_all` does if both are. If that
  would give both parts labels, neither keeps any, so an empty fold never has gaps.
- A printed array of any shape leaves out the invisible marks U+200E, U+200F and U+061C. Other
  direction controls, and line and paragraph separators, become U+FFFD as control characters do.
- Only `fold` makes an axis that can be unfolded. Regrouping one gives a plain axis.
- Combining is refused if an axis is inside a fold in one array, and on its own or in a different
  fold in the other, even if both arrays have the fold. If an array has one name in several places,
  the other has to have it in all of those places and no others, or nowhere.
