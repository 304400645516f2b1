// This file is only here for its proofs, and the package's users can't import it.
//
// A generic function is proved for the types and closures that it's given. These pair the cells up,
// which shows exactly which two were combined. The claims about panics are here for the same
// reason, since a caller's own closure may panic.

import ./array { Array, relabelings_are_equal, unfolding_keeps_relabeling }
import ./label { Label }
import ./row { AxisPlan, Row, own_rows_are_accepted, values_at }

pub fn pair_shared(left: Array<Int>, right: Array<Text>) -> Array<(Int, Text)> {
  claim never panics except ["deep recursion", "deep values"]

  left.combine_shared(right, (mine, theirs) => (mine, theirs))
}

pub fn pair_all(
  left: Array<Int>,
  right: Array<Text>,
  fill: Int,
  other_fill: Text,
) -> Array<(Int, Text)> {
  claim never panics except ["deep recursion", "deep values"]

  left.combine_all(right, fill, other_fill, (mine, theirs) => (mine, theirs))
}

// These list the cells that each summary is given. Any grouping of an axis can be written as a Map.

pub fn list_along(array: Array<Int>, name: Str) -> Array<List<Int>> {
  claim never panics

  array.reduce(name, cells => copy cells)
}

pub fn list_groups(
  array: Array<Int>,
  name: Str,
  new_name: Str,
  groups: Map<Label, Label>,
) -> Array<List<Int>> {
  claim never panics except ["deep recursion", "deep values"]

  array.regroup(name, new_name, label => groups.get(label) else label, cells => copy cells)
}

pub fn list_rows(plans: [AxisPlan], rows: [Row<Int>]) -> Array<List<Int>> {
  claim never panics except ["deep recursion", "deep values"]

  Array.summarize_rows(plans, rows, values => copy values)
}

pub fn list_rows_filled(plans: [AxisPlan], rows: [Row<Int>], fill: List<Int>) -> Array<List<Int>> {
  claim never panics except ["deep recursion", "deep values"]

  Array.summarize_rows_filled(plans, rows, fill, values => copy values)
}

// Any test of an axis's labels can be written as a Set.
pub fn keep_members(array: Array<Int>, name: Str, members: Set<Label>) -> Array<Int> {
  claim never panics except ["deep recursion", "deep values"]

  array.keep_where(name, label => members.has(label))
}

// Any change of labels can be written as a Map.
pub fn swap_labels(array: Array<Int>, name: Str, changes: Map<Label, Label>) -> Array<Int> {
  claim never panics except ["deep recursion", "deep values"]

  array.relabel(name, label => changes.get(label) else label)
}

// A counter never gives the same answer twice.
pub fn count_labels(array: Array<Int>, name: Str) -> Array<Int> {
  var count = 0
  array.relabel(name, _ => {
    count += 1
    count
  })
}

// Relabeling and then unfolding gives the same as unfolding and then relabeling.
pub fn swap_around_unfold(
  array: Array<Int>,
  name: Str,
  changes: Map<Label, Label>,
  fold: Str,
  fill: Int?,
) -> (Array<Int>, Array<Int>) {
  claim if succeeds { identical(result.0, result.1) }

  in_both_orders(array, name, label => changes.get(label) else label, fold, fill)
}

// Both orders have to name the same closure, for the proof to know that it's the same.
fn in_both_orders(
  array: Array<Int>,
  name: Str,
  change: fn(Label) -> Label,
  fold: Str,
  fill: Int?,
) -> (Array<Int>, Array<Int>) {
  claim if succeeds { identical(result.0, result.1) }

  relabeled = array.relabel(name, change)
  unfolded = unfold_with(array, fold, fill)
  first = unfold_with(relabeled, fold, fill)
  second = unfolded.relabel(name, change)
  proof unfolding_keeps_relabeling(
    array,
    relabeled,
    unfolded,
    first,
    fold,
    fill else 0,
    name,
    change,
  )
  prove every index, axis in unfolded.axes { identical(first.axes[index], second.axes[index]) } by {
    relabelings_are_equal(first.axes[index], second.axes[index], axis, name, change)
  }

  (first, second)
}

fn unfold_with(array: Array<Int>, name: Str, fill: Int?) -> Array<Int> {
  claim if succeeds { result.is_unfolding(array, name, fill else 0) }

  if fill is some(value) { array.unfold_filled(name, value) } else { array.unfold(name) }
}

// Whatever can be folded can be unfolded, and then has the same axes, labels and cells as before,
// all in the same order.
pub fn fold_then_unfold(original: Array<Int>, outer: Str, inner: Str, name: Str) -> Array<Int>? {
  claim succeeds and if result is some(unfolded) { identical(unfolded, original) }

  folded = original.fold(outer, inner, name) catch _ { return none }
  folded.unfold(name)
}

// These keep each cell's history, which shows every value that it's been given.

pub fn post_history(array: Array<List<Int>>, rows: [Row<Int>]) -> Array<List<Int>> {
  claim never panics except ["deep recursion", "deep values"]

  array.post(rows, (cell, value) => cell + [value])
}

pub fn grow_history(
  array: Array<List<Int>>,
  rows: [Row<Int>],
  fill: List<Int>,
) -> Array<List<Int>> {
  claim never panics except ["deep recursion", "deep values"]

  array.post_filled(rows, fill, (cell, value) => cell + [value])
}

// An array's rows always build it again on its own axes, with no summary or fill.
pub fn list_then_build(original: Array<Int>) -> Array<Int> {
  claim succeeds and identical(result, original)

  plans = original.axes.map(axis => AxisPlan.whole(axis))
  rows = original.rows()
  proof own_rows_are_accepted(original.axes, plans, rows)
  rebuilt = Array.from_rows(plans, rows)
  prove identical(rebuilt.axes, original.axes)
  prove every cell, row in rows { rebuilt.cells[cell] == row.value } by {
    prove rebuilt.has(row.point)
  }

  rebuilt
}
