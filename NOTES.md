# Notes

## Open questions
None.

## Rules that must always hold
1. Two cells are combined only if their labels agree on every axis that the arrays share, whatever
   order the axes and the labels are in. That includes the axes inside a fold, at any depth.
2. Combining keeps exactly the shared labels, or exactly all of them. A fill value is used only
   where an array has no cell.
3. No array has two axes of one name, and no axis has the same label twice. So two labels can't be
   changed to one, even on a part of a fold whose pairs would still differ.
4. Folding two axes together and unfolding them gives back the original array. That includes the
   order of its axes, even if the two weren't neighbors, or one of them was empty.
5. An array has exactly one cell for each choice of labels, and selecting, reordering, renaming,
   folding or unfolding never moves a value to other labels. Relabeling puts each value under the
   new labels of its own old ones, and changes no name, order or cell.
6. Reducing or regrouping counts every cell once, in its own group.
7. Posting never reorders the labels that an array has, nor combining the first array's, nor
   selecting those that a fold's parts keep. That holds inside folds, at every depth.
8. Unless building or posting is refused, every row's value is used exactly once, for the cell with
   that row's labels. Posting changes no existing cell that no row names.
9. Building from an array's rows, on its own whole axes, gives an equal array, with no summary or
   fill needed.
10. One relabeling gives an old label the same new one on every axis of that name. Relabeling a part
    and then unfolding gives the same as unfolding and then relabeling, unless the caller's answers
    depend on the order of asking, which unfolding may change.
11. A pair is read by position, outer part first, by the fold that receives it. Nothing is guessed
    from its labels, or from the fold that it came from.
12. In a printed array or a refusal's sentence, a text label that would show as only digits, with or
    without a minus sign in front, is in quotes.
13. Refusing a taken name never takes memory for the cells that the result would have had.

## Other rules
Arrays and labels:
- The number 1 and the text "1" are different labels. Texts are compared exactly, including case.
- An axis may be empty, and an array with no axes has one cell.
- A negative position is refused, and doesn't count from the end.
- `==` on arrays also compares the order of their axes and labels, and how they would unfold.
- Groups are in order of first appearance. Reducing an empty axis summarizes empty lists.
- Where neither array has a cell, `combine_all` combines the two fills.
- Printing leaves out the invisible marks U+200E, U+200F and U+061C. Other direction controls, and
  line and paragraph separators, become U+FFFD as control characters do.

Folds:
- A folded axis takes the outer axis's place, and the inner label changes fastest.
- After a fold has lost, gained or reordered pairs, each part has only the labels that are still in
  use. So `combine_shared` of folds whose months all differ keeps no regions.
- A fold with an empty part has no pairs, but its other part keeps its labels. `combine_shared`
  matches the parts one by one if either fold is empty, and `combine_all` does if both are. If that
  would give both parts labels, neither keeps any, so an empty fold never has gaps.
- The first array's parts set a combination's order, even if its fold has no pairs. A label that a
  selection has dropped from a part no longer counts as that array's.
- If an array has one name in several places, such as inside a fold and on its own, combining
  matches each place. The other array has to have it in all of those and no others, or nowhere.

The order of refusals, and of calls to a closure:
- Unfolding is refused if another axis has taken a part's name. Too many cells, and gaps with no
  fill, are refused before that.
- Regrouping asks for each label's group before it refuses a taken name, so a failure of the
  caller's closure comes first.
- Relabeling doesn't ask about a fold's pairs, or a label that a selection has dropped. An axis is
  checked for duplicates once all of its new labels are made, and before the next is begun.
- Building and posting refuse two axes of one name first, then the first bad row of any kind, then
  too many cells, and then the first gap.
- A row with several faults is refused for its names before its labels, as `get` is, and for the
  first bad label in the axes' order.
- With no fill, posting refuses a label that isn't a pair as one that the fold lacks. With a fill,
  the refusal gives the row's own axis and whole label, however deep the missing pair is.
- Building summarizes its cells in the cells' order.
