// Arrays whose axes have names and whose positions have labels. They line themselves up by label
// before any two are combined.

pub module

import ./array
import ./axis
import ./label
import ./problem
import ./row

pub type Array<T: Owned + Copy> = array.Array<T>
pub type Axis = axis.Axis
pub type AxisPlan = row.AxisPlan
pub type Coordinate = label.Coordinate
pub type Label = label.Label
pub type Problem = problem.Problem
pub type Row<T: Owned + Copy> = row.Row<T>
pub trait AsLabel = label.AsLabel

// One part of a point, as in `sales.get([at("region", "north"), at("year", 2026)])`.
pub fn at(axis_name: Str, value: any AsLabel) -> Coordinate {
  Coordinate { axis: axis_name, label: Label(value) }
}
