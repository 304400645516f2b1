// An array with named axes. Its methods return a new array, and leave the original as it was.

part build, combine, fold, post, reduce, relabel, select, show
part proofs/array_lemmas, proofs/reduce_lemmas, proofs/relabel_lemmas

import unicode
import ./alignment { Alignment }
import ./axis {
  RelabeledAxis, Axis, Fold, Join, are_answers, same_axis, matching_folds_say_the_same,
  no_more_than_size, same_size_has_all,
}
import ./label { AsLabel, Coordinate, Label }
import ./listing { labels_differ }
import ./problem { Problem }
import ./row {
  AxisPlan, Repeats, Row, are_planned, can_build, can_gain, first_bad_row, grown_axes,
  grown_has_room, grown_total, has_no_gaps, have_own_names, is_grown, locate_rows, no_repeats,
  one_more_row, planned_axes, plans_become_axes, values_at, values_by_offset, values_in,
}
import ./safe_text { as_in_table }
import ./shape {
  agree, agree_except, can_be_array, changing_an_axis, check_can_be_array, check_each_axis_once,
  count_cells, covers, covers_others, dropping_an_axis, find_axis, grouped_offset, has_axis,
  has_names_of, is_point_at, is_within, label_in, moved_to, names_a_cell, names_differ,
  names_each_once, offset_around, offset_of, offset_of_pair, offset_without, place_on, point_at,
  point_of, product, replaced, same_digits, same_offset, same_places, same_sizes, shrinking_an_axis,
  taken_name, total, total_around, total_in_any_order, total_is_product, total_of_pair,
  total_splits, total_without,
}

// There's one cell for each choice of labels, and the last axis changes fastest. An array with no
// axes has a single cell.
pub type Array<T: Owned + Copy> { pub readonly axes: List<Axis>, pub readonly cells: List<T> }
  claim names_differ(@axes)
  claim @cells.size == total(@axes)

// Equal arrays also have their axes and labels in the same order.
Array is Equal

// Fails if two axes have the same name, or there isn't one cell for each choice of labels.
pub fn Array.new(take axes: List<Axis>, take cells: List<T>) -> Array<T> fails Problem {
  claim succeeds == (names_differ(old axes) and (old cells).size == total(old axes))
  claim if succeeds {
    identical(result.axes, old axes) and identical(result.cells, old cells)
  }

  needed = count_cells(axes)
  if cells.size != needed { fail :wrong_cell_count(needed, cells.size) }
  Array { axes, cells }
}

pub fn Array.filled(take axes: List<Axis>, value: T) -> Array<T> fails Problem {
  claim succeeds == (names_differ(old axes) and total(old axes) <= 1 << 48)
  claim if succeeds {
    identical(result.axes, old axes) and every cell in result.cells { identical(cell, value) }
  }

  cells = List.filled(count_cells(axes), value)
  Array { axes, cells }
}

pub fn Array.axis(self, name: Str) -> Axis fails Problem { @axes[find_axis(@axes, name)] }

// Returns one cell. The point has to name each axis once, in any order.
pub fn Array.get(self, point: [Coordinate]) -> T fails Problem {
  claim succeeds
    == (names_each_once(@axes, point.map(coordinate => coordinate.axis[..])) and @has(point))
  claim if succeeds { identical(result, @at(point)) }
  claim never panics except ["deep recursion", "deep values"]

  @cells[shape.locate(@axes, point)]
}

pub fn Array.map<T, U: Owned + Copy, E>(self, convert: fn(T) -> U fails E) -> Array<U> fails E {
  Array { axes: @axes, cells: @cells.map(convert) }
}

pub fn Array.rename(self, name: Str, new_name: Str) -> Array<T> fails Problem {
  claim succeeds == can_rename(@axes, name, new_name)
  claim never panics
  claim if succeeds {
    @index_of(name) is some(at)
      and at < result.axes.size
      and identical(result.axes, @axes.with_item_at(at, result.axes[at]))
      and result.axes[at].is_renaming(@axes[at], new_name)
  }

  claim if succeeds {
    every point: List<Coordinate> {
      every new_point: List<Coordinate> {
        if label_in(new_point, new_name) == label_in(point, name)
            and agree_except(@axes, name, new_point, point) {
          result.agrees_at(new_point, self, point)
        }
      }
    }
  }

  index = find_axis(@axes, name)

  // `Array(…)` would refuse this too, but only after the cells were copied.
  if taken_name(@axes, index, [new_name]) is some(taken) { fail :duplicate_axis(taken) }
  axes = replaced(@axes, index, @axes[index].renamed(new_name))
  proof total_without(@axes, index)
  proof total_without(axes, index)
  prove identical(axes.without(index), @axes.without(index))
  prove every point: List<Coordinate> {
    every new_point: List<Coordinate> {
      if label_in(new_point, new_name) == label_in(point, name)
          and agree_except(@axes, name, new_point, point) {
        covers(axes, new_point) == @has(point)
          and offset_of(axes, new_point) == offset_of(@axes, point)
      }
    }
  } by {
    same_places(axes, new_point, @axes, point)
  }

  Array(axes, @cells)
}

// Puts the axes in another order. Each has to be named once.
pub fn Array.transpose(self, names: [Str]) -> Array<T> fails Problem {
  claim succeeds == names_each_once(@axes, names)
  claim if succeeds { result.is_part_of(self) and @is_part_of(result) }
  claim if succeeds {
    result.axes.size == names.size
      and every index, name in names { result.axes[index].name == name }
  }

  // Each axis keeps the order of its labels, and how it's folded.
  claim if succeeds {
    every moved in result.axes {
      any axis in @axes { identical(moved, axis) }
    }
  }

  claim never panics except ["deep recursion", "deep values"]

  check_each_axis_once(@axes, names)
  axes = names.map(name => @axis(name))
  proof total_in_any_order(axes, @axes)
  @gather(axes)
}

// Lays out the cells on other axes of the same names, all of whose labels this array has.
fn Array.gather(self, take axes: List<Axis>) -> Array<T> fails Problem {
  claim if can_be_array(old axes) and has_names_of(old axes, @axes) { succeeds }
  claim if succeeds { identical(result.axes, old axes) and result.is_part_of(self) }

  alignment = Alignment(@axes, axes)
  cells = List.filled_by(alignment.cell_count, cell => @cells[alignment.known_source_of(cell)])
  Array { axes, cells }
}

// The same for axes with any labels. A cell that this array lacks gets fill.
fn Array.gather_filled(self, take axes: List<Axis>, fill: T) -> Array<T> fails Problem {
  claim if can_be_array(old axes) and has_names_of(old axes, @axes) { succeeds }
  claim if succeeds {
    identical(result.axes, old axes) and every point: List<Coordinate> {
      if result.has(point) { identical(result.at(point), @at_or(point, fill)) }
    }
  }

  alignment = Alignment(@axes, axes)
  cells = List.filled_by(alignment.cell_count, cell => {
    if alignment.source_of(cell) is some(source) { @cells[source] } else { fill }
  })

  Array { axes, cells }
}

// The claims are written in terms of these definitions. Their points may also name axes that the
// array doesn't have, so that one point can pick a cell from each of several arrays.

pub spec fn Array.index_of(self, name: Str) -> Int? { @axes.find_where(axis => axis.name == name) }

pub spec fn Array.labels_along(self, name: Str) -> [Label] {
  index = @index_of(name) else return []
  @axes[index].label_list()
}

spec fn can_rename(axes: [Axis], name: Str, new_name: Str) -> Bool {
  has_axis(axes, name) and (new_name == name or not has_axis(axes, new_name))
}

// Whether the array has a cell with the point's labels.
pub spec fn Array.has(self, point: [Coordinate]) -> Bool { covers(@axes, point) }

pub spec fn Array.at(self, point: [Coordinate]) -> T {
  require @has(point)

  @cells[offset_of(@axes, point)]
}

pub spec fn Array.at_or(self, point: [Coordinate], fill: T) -> T {
  if @has(point) { @at(point) } else { fill }
}

// Whether both arrays have the same value at their points, or neither has a cell there.
pub spec fn Array.agrees_at(
  self,
  point: [Coordinate],
  other: Array<T>,
  other_point: [Coordinate],
) -> Bool {
  if @has(point) {
    other.has(other_point) and identical(@at(point), other.at(other_point))
  } else {
    not other.has(other_point)
  }
}

// Whether the other array has each of this one's cells, under the same labels.
pub spec fn Array.is_part_of(self, other: Array<T>) -> Bool {
  every point: List<Coordinate> {
    if @has(point) { other.has(point) and identical(@at(point), other.at(point)) }
  }
}
