import ./label { Coordinate, Label }
import ./safe_text { as_in_table }

// Why a call was refused. Each Text is the name of an axis.
pub type Problem =
  | duplicate_axis(Text)
  | duplicate_label(Text, Label)
  | no_such_axis(Text)
  | no_such_label(Text, Label)
  | no_such_position(Text, Int)
  | no_such_range(Text, Int, Int)
  | axis_left_out(Text)
  | not_folded(Text)
  | folded_axis(Text)
  | missing_pairs(Text)
  | folded_differently(Text)
  | wrong_cell_count(Int, Int)  // How many were needed, and how many were given.
  | too_large
  | bad_row(Int, Problem)          // The first bad row, counting from 0, and what's wrong with it.
  | pair_needed(Text, Label)       // A bad row's reason, with a label that a fold can't gain.
  | repeats_row(Int)               // A bad row's reason, with the earlier row for the same cell.
  | missing_row(List<Coordinate>)  // The point of the first cell that has no row.

Problem is Shown {
  fn text(self) -> Text {
    sentence = match self {
      :duplicate_axis(axis) => "the axis {axis} appears twice"
      :duplicate_label(axis, label) =>
        "the label {label.printed()} appears twice on the axis {axis}"
      :no_such_axis(axis) => "there's no axis called {axis}"
      :no_such_label(axis, label) => "the axis {axis} has no label {label.printed()}"
      :no_such_position(axis, position) => "the axis {axis} has no position {position}"
      :no_such_range(axis, start, end) => "the axis {axis} has no range {start}..{end}"
      :axis_left_out(axis) => "the axis {axis} was left out"
      :not_folded(axis) => "the axis {axis} wasn't made by folding"
      :folded_axis(axis) => "the axis {axis} is folded, so name one of its parts"
      :missing_pairs(axis) => "the axis {axis} lacks some pairs, so unfolding it needs a fill value"
      :folded_differently(axis) => "the axis {axis} isn't folded the same way in both arrays"
      :wrong_cell_count(needed, given) =>
        "the axes need {needed.with_noun("cell", "cells")}, not {given}"
      :too_large => "there would be more cells or labels than a list can hold"
      :bad_row(row, why) => "in row {row}, {why}"
      :pair_needed(axis, label) =>
        "the label {label.printed()} isn't a pair wherever the axis {axis} is folded"
      :repeats_row(earlier) => "the point is a repeat of row {earlier}"
      :missing_row(point) => "there's no row for {describe_cell(point)}"
    }

    // Names and labels may come from outside.
    as_in_table(sentence)
  }
}

fn describe_cell(point: [Coordinate]) -> Text {
  if point.is_empty() { return "the only cell" }
  coordinates = point.map(coordinate => "{coordinate.axis} {coordinate.label.printed()}")
  "the cell at {coordinates.join(", ")}"
}
