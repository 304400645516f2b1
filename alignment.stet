// Lines up the cells of one list of axes, the source, with those of another, the target.
// Everything that moves or matches cells by label goes through here.

import ./axis { Axis, max_count }
import ./label { Coordinate }
import ./problem { Problem }
import ./shape {
  can_be_array, count_cells, covers, find_axis, has_axis, has_names_of, is_within, names_differ,
  offset_of, place_on, point_of, position_is_digit, same_places, total, total_splits,
}

// There's a route for each of the source's axes, or none if no cell has to move.
internal type Alignment { internal readonly cell_count: Size, routes: List<Route>? }
  claim if @routes is some(routes) {
    every count in 0..=routes.size { span(routes[..count]) <= max_count }
  }

// Leads from a cell of the target to a position on one of the source's axes.
type Route {
  stride: Size,            // How far apart the target's cells are, along its axis of the same name.
  positions: List<Size?>,  // Where the source's axis has each label of the target's.
  source_size: Size,
} where stride > 0 and positions.size > 0
  claim every position in @positions { (position else -1) < @source_size }

// The target has to have each of the source's axes, with any labels, and may have others.
internal fn Alignment.new(source: [Axis], target: [Axis]) -> Alignment fails Problem {
  claim if can_be_array(source) and can_be_array(target) and has_names_of(target, source) {
    succeeds
  }

  claim if succeeds { names_differ(target) and result.cell_count == total(target) }
  claim if succeeds { result.lines_up(source, target) }
  claim if succeeds { result.stays_in(source, target) } by {
    leads_into_source(result, source, target)
  }

  cell_count = count_cells(target)
  if cell_count == 0 or is_lined_up(source, target) {
    return Alignment { cell_count, routes: none }
  }

  // An empty axis already rules out every cell, and the sizes before it could overflow an offset.
  if count_cells(source) == 0 {
    empty =
      source.first_where(axis => axis.size == 0) else panic("only an empty axis leaves no cells")
    return Alignment { cell_count, routes: [Route(empty, target)] }
  }

  routes = source.map(axis => Route(axis, target))
  prove every count in 0..=routes.size { span(routes[..count]) <= total(source) } by {
    span_is_total(routes[..count], source[..count])
    total_splits(source, count)
  }

  prove every point: List<Coordinate> {
    if covers(target, point) {
      follow(routes, offset_of(target, point))
        == if covers(source, point) { offset_of(source, point) } else { -1 }
    }
  } by {
    routes_lead_to_point(routes, offset_of(target, point), source, point)
  }

  Alignment { cell_count, routes }
}

fn is_lined_up(source: [Axis], target: [Axis]) -> Bool {
  claim if result { source.size == target.size }
  claim if result {
    every index, axis in source {
      axis.size == target[index].size and every point: List<Coordinate> {
        place_on(axis, point) == place_on(target[index], point)
      }
    }
  }

  if source.size != target.size { return false }
  for index, axis in source {
    if axis.name != target[index].name or not axis.is_labeled_like(target[index]) { return false }
  }

  true
}

fn Route.new(axis: Axis, target: [Axis]) -> Route fails Problem {
  claim if can_be_array(target) and total(target) > 0 and has_axis(target, axis.name) { succeeds }
  claim if succeeds { result.source_size == axis.size }
  claim if succeeds {
    every point: List<Coordinate> {
      if covers(target, point) {
        result.leads_to(offset_of(target, point)) == place_on(axis, point)
      }
    }
  }

  index = find_axis(target, axis.name)
  proof total_splits(target, index + 1)
  prove every point: List<Coordinate> {
    if covers(target, point) {
      total(target[index + 1..]) > 0
        and target[index].size > 0
        and offset_of(target, point) / total(target[index + 1..]) % target[index].size
          == place_on(target[index], point)
    }
  } by {
    position_is_digit(target, point, index)
  }

  Route {
    stride: count_cells(target[index + 1..]),
    positions: axis.find_each(target[index]),
    source_size: axis.size,
  }
}

// Returns the source's cell that has the same labels as this cell of the target, if there is one.
internal fn Alignment.source_of(self, cell: Size) -> Size? {
  claim (result else -1) == @leads_to(cell)
  claim never panics

  routes = @routes else return cell
  var offset = 0
  for done, route in routes {
    invariant offset == follow(routes[..done], cell) and offset < span(routes[..done])

    prove span(routes[..done + 1]) == span(routes[..done]) * route.source_size
    position = try route.positions[cell / route.stride % route.positions.size]
    offset = offset * route.source_size + position
  }

  offset
}

// The same, for a target that has no label that the source lacks.
internal fn Alignment.known_source_of(self, cell: Size) -> Size {
  @source_of(cell) else panic("the source has each of the target's labels")
}

// The claims are written in terms of these definitions, in which -1 means that there's no such cell
// or position.

internal spec fn Alignment.lines_up(self, source: [Axis], target: [Axis]) -> Bool {
  every point: List<Coordinate> {
    if covers(target, point) {
      @leads_to(offset_of(target, point))
        == if covers(source, point) { offset_of(source, point) } else { -1 }
    }
  }
}

// Whether no cell leads past the source's end, or leads nowhere though the source has all the
// labels.
internal spec fn Alignment.stays_in(self, source: [Axis], target: [Axis]) -> Bool {
  every cell in 0..total(target) {
    @leads_to(cell) < total(source) and (@leads_to(cell) >= 0 or not is_within(target, source))
  }
}

internal spec fn Alignment.leads_to(self, cell: Int) -> Int {
  if @routes is some(routes) { follow(routes, cell) } else { cell }
}

spec fn Route.leads_to(self, cell: Int) -> Int {
  if cell < 0 or @stride == 0 or @positions.size == 0 { return -1 }
  @positions[cell / @stride % @positions.size] else -1
}

spec fn follow(routes: [Route], cell: Int) -> Int {
  claim result >= -1
  claim (result >= 0) == every route in routes { route.leads_to(cell) >= 0 }

  last = routes.last() else return 0
  offset = follow(routes[..routes.size - 1], cell)
  if offset < 0 or last.leads_to(cell) < 0 {
    -1
  } else {
    offset * last.source_size + last.leads_to(cell)
  }
}

// How many cells the routes can lead to.
spec fn span(routes: [Route]) -> Int {
  last = routes.last() else return 1
  span(routes[..routes.size - 1]) * last.source_size
}

proof fn span_is_total(routes: [Route], source: [Axis]) {
  require routes.size == source.size
  require every index, route in routes { route.source_size == source[index].size }
  claim span(routes) == total(source)

  last = routes.size - 1
  if last >= 0 { span_is_total(routes[..last], source[..last]) }
}

// What holds for every point of the target holds for each of its cells.
proof fn leads_into_source(alignment: Alignment, source: [Axis], target: [Axis]) {
  require names_differ(target), target.size <= max_count, alignment.lines_up(source, target)
  claim alignment.stays_in(source, target)

  prove every cell in 0..total(target) {
    alignment.leads_to(cell) < total(source)
      and (alignment.leads_to(cell) >= 0 or not is_within(target, source))
  } by {
    prove covers(target, point_of(target, cell))
  }
}

proof fn routes_lead_to_point(routes: [Route], cell: Int, source: [Axis], point: [Coordinate]) {
  require routes.size == source.size
  require every index, route in routes {
    route.source_size == source[index].size
      and route.leads_to(cell) == place_on(source[index], point)
  }

  claim follow(routes, cell) == if covers(source, point) { offset_of(source, point) } else { -1 }

  last = routes.size - 1
  if last >= 0 {
    routes_lead_to_point(routes[..last], cell, source[..last], point)
  }
}
