// Arrays whose axes have names and whose positions have labels. They line themselves up by label
// before any two are combined.

pub module

import ./axis
import ./label
import ./problem

pub type Axis = axis.Axis
pub type Label = label.Label
pub type Problem = problem.Problem
pub trait AsLabel = label.AsLabel
