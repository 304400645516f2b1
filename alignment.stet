// Lines up the cells of one list of axes, the source, with those of another, the target.
// Everything that moves or matches cells by label goes through here.

import ./axis { Axis }
import ./problem { Problem }
import ./shape { count_cells, find_axis }

// There's a route for each of the source's axes, or none if no cell has to move.
internal type Alignment { internal readonly cell_count: Size, routes: List<Route>? }

// Leads from a cell of the target to a position on one of the source's axes.
type Route {
  stride: Size,            // How far apart the target's cells are, along its axis of the same name.
  positions: List<Size?>,  // Where the source's axis has each label of the target's.
  source_size: Size,
}

// The target has to have each of the source's axes, with any labels, and may have others.
internal fn Alignment.new(source: [Axis], target: [Axis]) -> Alignment fails Problem {
  cell_count = count_cells(target)
  if cell_count == 0 or is_lined_up(source, target) {
    return Alignment { cell_count, routes: none }
  }

  Alignment { cell_count, routes: source.map(axis => Route(axis, target)) }
}

fn is_lined_up(source: [Axis], target: [Axis]) -> Bool {
  if source.size != target.size { return false }
  for index, axis in source {
    if axis.name != target[index].name or not axis.is_labeled_like(target[index]) { return false }
  }

  true
}

fn Route.new(axis: Axis, target: [Axis]) -> Route fails Problem {
  index = find_axis(target, axis.name)
  Route {
    stride: count_cells(target[index + 1..]),
    positions: axis.find_each(target[index]),
    source_size: axis.size,
  }
}

// Returns the source's cell that has the same labels as this cell of the target, if there is one.
internal fn Alignment.source_of(self, cell: Size) -> Size? {
  routes = @routes else return cell
  var offset = 0
  for route in routes {
    position = try route.positions[cell / route.stride % route.positions.size]
    offset = offset * route.source_size + position
  }

  offset
}

// The same, for a target that has no label that the source lacks.
internal fn Alignment.known_source_of(self, cell: Size) -> Size {
  @source_of(cell) else panic("the source has each of the target's labels")
}
