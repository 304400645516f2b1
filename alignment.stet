// Lines up the cells of one list of axes, the source, with those of another, the target.
// Combining uses this, and so does each call that lays a whole array out on other axes. A single
// point, as `get` and each row have, is looked up by `shape.locate` instead.

part proofs/alignment_lemmas

import ./axis { Axis, max_count }
import ./label { Coordinate, Label }
import ./problem { Problem }
import ./shape {
  can_be_array, count_cells, covers, find_axis, has_axis, has_names_of, is_within, names_differ,
  offset_of, place_on, point_of, position_is_digit, same_places, total, total_splits,
}

internal type Alignment { internal readonly cell_count: Size, lookup: Lookup }
  claim if @lookup is :by_routes(routes) {
    every count in 0..=routes.size { span(routes[..count]) <= max_count }
  }

// How to find the source's cell for one of the target's.
type Lookup =
  | by_routes(List<Route>)  // One for each of the source's axes, or for each of its parts.
  | in_place                // No cell has to move.
  | empty_source            // There's no cell to find.

// Leads from a cell of the target to a position on one of the source's axes, or on a part of one.
type Route {
  stride: Size,  // How far apart the target's cells are, along its matching axis or part.
  target_size: Size,
  source_size: Size,
  labels: LabelMatch,
} where stride > 0 and target_size > 0
  claim if @labels is :differ(positions) {
    positions.size == @target_size
      and every position in positions { (position else -1) < @source_size }
  } else {
    @source_size == @target_size
  }

type LabelMatch =
  | same                 // Both have the same labels, in the same order.
  | differ(List<Size?>)  // Where the source has each of the target's labels, if it does.

// The target has to have each of the source's axes, with any labels, and may have others.
internal fn Alignment.new(source: [Axis], target: [Axis]) -> Alignment fails Problem {
  claim if can_be_array(source) and can_be_array(target) and has_names_of(target, source) {
    succeeds
  }

  claim if succeeds { names_differ(target) and result.cell_count == total(target) }
  claim if succeeds { result.lines_up(source, target) }
  claim if succeeds { result.stays_in(source, target) } by {
    leads_into_source(result, source, target)
  }

  cell_count = count_cells(target)
  if cell_count == 0 or is_lined_up(source, target) {
    return Alignment { cell_count, lookup: :in_place }
  }

  // An empty axis already rules out every cell, and the sizes before it could overflow an offset.
  if count_cells(source) == 0 { return Alignment { cell_count, lookup: :empty_source } }

  var routes = List<Route>()
  for index, axis in source {
    // The routes so far line up the axes so far.
    invariant are_right_for(routes, source[..index], target)

    added = find_routes(axis, target)
    proof one_more_axis(routes, added, source, index, target)
    routes += added
  }

  prove every count in 0..=routes.size { span(routes[..count]) <= total(source) } by {
    span_grows(routes, count)
  }

  Alignment { cell_count, lookup: :by_routes(routes) }
}

fn is_lined_up(source: [Axis], target: [Axis]) -> Bool {
  claim if result { source.size == target.size }
  claim if result {
    every index, axis in source {
      axis.size == target[index].size and every point: List<Coordinate> {
        place_on(axis, point) == place_on(target[index], point)
      }
    }
  }

  if source.size != target.size { return false }
  for index, axis in source {
    if axis.name != target[index].name or not axis.is_labeled_like(target[index]) { return false }
  }

  true
}

// Returns the routes to one of the source's axes, from the target's of the same name.
fn find_routes(axis: Axis, target: [Axis]) -> List<Route> fails Problem {
  proved require can_be_array(target) and total(target) > 0
  claim succeeds == has_axis(target, axis.name)
  claim if succeeds { span(result) == axis.size }
  claim if succeeds {
    every point: List<Coordinate> {
      if covers(target, point) {
        follow(result, offset_of(target, point)) == place_on(axis, point)
      }
    }
  }

  index = find_axis(target, axis.name)
  proof total_splits(target, index + 1)
  prove every point: List<Coordinate> {
    if covers(target, point) {
      total(target[index + 1..]) > 0
        and target[index].size > 0
        and offset_of(target, point) / total(target[index + 1..]) % target[index].size
          == place_on(target[index], point)
    }
  } by {
    position_is_digit(target, point, index)
  }

  match_labels(axis, target[index], count_cells(target[index + 1..]))
}

// Returns one route for two axes of one name. But whole folds that differ get routes for their
// parts, since one route would list every pair.
fn match_labels(source: Axis, target: Axis, stride: Size) -> List<Route> {
  proved require 0 < stride * target.size <= max_count
  claim span(result) == source.size
  claim every cell: Size {
    every label: Label {
      if target.place(label) == cell / stride % target.size {
        follow(result, cell) == source.place(label)
      }
    }
  }

  claim never panics except ["deep recursion", "deep values"]

  is_alike = source.is_labeled_like(target)
  if not is_alike and source.whole_fold() is some(from) and target.whole_fold() is some(to) {
    outer = match_labels(from.outer, to.outer, stride * to.inner.size)
    inner = match_labels(from.inner, to.inner, stride)
    proof routes_join(outer, inner)
    prove every cell: Size {
      every label: Label {
        if target.place(label) == cell / stride % target.size {
          follow(outer + inner, cell) == source.place(label)
        }
      }
    } by {
      pair_is_two_digits(target, label, cell, stride)
    }

    return outer + inner
  }

  labels: LabelMatch = if is_alike { :same } else { :differ(source.find_each(target)) }
  [Route { stride, target_size: target.size, source_size: source.size, labels }]
}

// Returns the source's cell that has the same labels as this cell of the target, if there is one.
internal fn Alignment.source_of(self, cell: Size) -> Size? {
  claim (result else -1) == @leads_to(cell)
  claim never panics

  routes = match @lookup {
    :in_place => return cell
    :empty_source => return none
    :by_routes(routes) => routes
  }

  var offset = 0
  for done, route in routes {
    invariant offset == follow(routes[..done], cell) and offset < span(routes[..done])

    prove span(routes[..done + 1]) == span(routes[..done]) * route.source_size

    // Dividing is slow, and the last axis doesn't need it.
    steps = if route.stride == 1 { cell } else { cell / route.stride }
    var position = steps % route.target_size
    if route.labels is :differ(positions) { position = try positions[position] }
    offset = offset * route.source_size + position
  }

  offset
}

// The same, for a target that has no label that the source lacks.
internal fn Alignment.known_source_of(self, cell: Size) -> Size {
  @source_of(cell) else panic("the source has each of the target's labels")
}

// The claims are written in terms of these definitions, in which -1 means that there's no such cell
// or position.

internal spec fn Alignment.lines_up(self, source: [Axis], target: [Axis]) -> Bool {
  every point: List<Coordinate> {
    if covers(target, point) {
      @leads_to(offset_of(target, point))
        == if covers(source, point) { offset_of(source, point) } else { -1 }
    }
  }
}

// Whether no cell leads past the source's end, or leads nowhere though the source has all the
// labels.
internal spec fn Alignment.stays_in(self, source: [Axis], target: [Axis]) -> Bool {
  every cell in 0..total(target) {
    @leads_to(cell) < total(source) and (@leads_to(cell) >= 0 or not is_within(target, source))
  }
}

internal spec fn Alignment.leads_to(self, cell: Int) -> Int {
  match @lookup {
    :in_place => cell
    :empty_source => -1
    :by_routes(routes) => follow(routes, cell)
  }
}

spec fn Route.leads_to(self, cell: Int) -> Int {
  if cell < 0 { return -1 }
  position = cell / @stride % @target_size
  if @labels is :differ(positions) { positions[position] else -1 } else { position }
}

spec fn follow(routes: [Route], cell: Int) -> Int {
  claim result >= -1
  claim (result >= 0) == every route in routes { route.leads_to(cell) >= 0 }

  last = routes.last() else return 0
  offset = follow(routes[..routes.size - 1], cell)
  if offset < 0 or last.leads_to(cell) < 0 {
    -1
  } else {
    offset * last.source_size + last.leads_to(cell)
  }
}

// How many cells the routes can lead to.
spec fn span(routes: [Route]) -> Int {
  last = routes.last() else return 1
  span(routes[..routes.size - 1]) * last.source_size
}

// Whether the routes lead from each of the target's cells to the source's that has its labels.
spec fn are_right_for(routes: [Route], source: [Axis], target: [Axis]) -> Bool {
  span(routes) == total(source) and every point: List<Coordinate> {
    if covers(target, point) {
      follow(routes, offset_of(target, point))
        == if covers(source, point) { offset_of(source, point) } else { -1 }
    }
  }
}
