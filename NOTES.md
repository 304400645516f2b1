# Notes

## Open questions
- Should a text of digits and blanks, such as "12 ", have quotes too? The ticket gives quotes to a
  text that shows as just digits, so this has none, and nor has one with a zero-width space. But a
  table's padding can hide the blank, and then it looks like the number 12, against rule 15's aim.

## Rules that must always hold
1. Two cells are combined only if their labels agree on every axis that the arrays share, whatever
   order the axes and the labels are in. That includes the axes inside a fold, at any depth.
2. Combining keeps exactly the shared labels, or exactly all of them. A fill value is used only
   where an array has no cell.
3. No axis has the same label twice, and no array has two axes of one name.
4. Folding two axes together and unfolding them gives back the original array. That includes the
   order of its axes, even if the two weren't neighbors, or one of them was empty.
5. An array has exactly one cell for each choice of labels, and selecting, reordering, renaming,
   folding or unfolding never moves a value to other labels.
6. Reducing or regrouping counts every cell once, in its own group.
7. Selecting on a folded axis never changes the order of the labels that its parts keep, and
   combining never changes the order of the first array's. That holds at every depth.
8. Unless building or posting is refused, every row's value is used exactly once, for the cell with
   that row's labels.
9. Building from an array's rows, on its own whole axes, gives an equal array, with no summary or
   fill needed.
10. Posting changes no existing cell that no row names, and never reorders existing labels, even
    inside a fold.
11. After an axis's labels are changed, every value is found under the new labels of its own old
    ones. The names, the order of the axes and of their positions, and the cells stay as they were.
12. Changing a part's labels and then unfolding gives the same as unfolding and then changing them,
    unless the caller's answers depend on the order of asking, which unfolding may change.
13. A pair is read by position, outer part first, by the fold that receives it. Nothing is guessed
    from its labels, or from the fold that it came from.
14. Two labels of an axis that change to one are refused, even on a part of a fold whose pairs would
    still differ.
15. A number and a text never show alike as labels, in a printed array or a refusal's sentence.
16. One change of labels gives an old label the same new one on every axis of that name.
17. Refusing a taken name never takes memory for the cells that the result would have had.

## Other rules
- The number 1 and the text "1" are different labels. Texts are compared exactly, including case.
- An axis may be empty, and an array with no axes has one cell.
- A negative position is refused, and doesn't count from the end.
- `==` on arrays also compares the order of their axes and labels, and how they would unfold.
- Groups are in order of first appearance, and a summary gets its cells in the axis's order.
  Reducing an empty axis summarizes empty lists.
- A fill stands in for a missing input, and not for the result, so sales of 5 with no target and a
  fill of 0 give 5 - 0. Each array has its own, and where neither has a cell, the two are combined.
- If only one of two arrays has an axis, the other's cells are repeated along it. So arrays with no
  axis in common give every pairing of their cells.
- A folded axis takes the outer axis's place, and the inner label changes fastest. Unfolding puts
  the inner axis as far from it as it was, or at the nearer end if there's no longer room.
- A fold keeps the distance between its parts, even if an axis that stood between them is dropped.
  So with a, x, b, folding a and b, selecting on x, combining with an array by y and unfolding gives
  a, y, b. In a fold of a fold, that room can also unfold the first array's own axes in another
  order than they'd have alone.
- Several folds are only sure to restore the axes' order when unfolded in reverse order. Folding a
  with c and then b with d, and unfolding them in that order, gives the axes a, b, d, c.
- After a folded axis has lost, gained or reordered pairs, unfolding gives each part only the labels
  that are still in use. So `combine_all` of a full fold and an empty one drops a region that only
  the empty one has, and `combine_shared` of folds whose months all differ keeps no regions.
- Unfolding is refused if another axis has taken a part's name. Too many cells, and gaps with no
  fill, are refused before that.
- Regrouping asks for each label's group before it refuses a taken name, so a failure of the
  caller's closure comes first.
- The first array's parts set a combination's order, even if its fold has no pairs. A label that a
  selection has dropped from a part no longer counts as that array's.
- A fold with an empty part has no pairs, but its other part keeps its labels. `combine_shared`
  matches the parts one by one if either fold is empty, and `combine_all` does if both are. If that
  would give both parts labels, neither keeps any, so an empty fold never has gaps.
- A printed array of any shape, and a refusal's sentence, leave out the invisible marks U+200E,
  U+200F and U+061C. Other direction controls, and line and paragraph separators, become U+FFFD as
  control characters do. What a refusal carries, and a label's own text, keep them all.
- Only `fold` makes an axis that can be unfolded. Regrouping one gives a plain axis, even if its
  labels are still pairs, so its parts are no longer matched.
- An array may have a name both inside a fold and on its own, as after a rename. Selecting acts on
  the one that's on its own. Combining matches each place, so an array always combines with itself.
- Combining a fold of region and month with a fold of month and region is refused.
- Combining is refused if an axis is inside a fold in one array, and on its own or in a different
  fold in the other, even if both arrays have the fold. If an array has one name in several places,
  the other has to have it in all of those places and no others, or nowhere.
- Building and posting refuse two axes of one name first, then the first bad row of any kind, then
  too many cells, and then the first gap. The caller's closure isn't called if any of those applies.
- Finding a bad row or a gap takes memory for the rows, and not for every cell of the result.
- A row with several faults is refused for its names before its labels, as `get` is, and for the
  first bad label in the axes' order.
- Building summarizes its cells in the cells' order.
- With no fill, posting refuses a label that isn't a pair as one that the fold lacks. With a fill,
  the refusal gives the row's own axis and whole label, however deep the missing pair is.
- A fold that gains a pair keeps only the labels in use on each part. So posting (south, jan) to an
  empty fold of north and south by no months drops north.
- Changing labels acts on every plain axis of the name, on its own or inside a fold. A folded axis
  that also has the name isn't refused then. If only folded axes have it, at any depth, the refusal
  says to name a part.
- The caller's closure isn't asked about a fold's pairs, or a label that a selection has dropped. An
  axis is checked for duplicates once all of its new labels are made, and before the next is begun.
