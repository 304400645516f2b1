part of alignment

proof fn routes_join(first: [Route], second: [Route]) {
  claim span(first + second) == span(first) * span(second)
  claim every cell: Int {
    follow(first + second, cell)
      == if follow(first, cell) < 0 or follow(second, cell) < 0 {
        -1
      } else {
        follow(first, cell) * span(second) + follow(second, cell)
      }
  }

  if second.size > 0 {
    routes_join(first, second[..second.size - 1])
    prove identical(
      (first + second)[..first.size + second.size - 1],
      first + second[..second.size - 1],
    )
  }
}

proof fn span_grows(routes: [Route], count: Int) {
  require 0 <= count <= routes.size, span(routes) > 0
  claim span(routes[..count]) <= span(routes)

  if count < routes.size { span_grows(routes[..routes.size - 1], count) }
}

proof fn one_more_axis(
  routes: [Route],
  added: [Route],
  source: [Axis],
  index: Int,
  target: [Axis],
) {
  require 0 <= index < source.size,
    are_right_for(routes, source[..index], target),
    total(target) <= max_count
  require span(added) == source[index].size and every point: List<Coordinate> {
    if covers(target, point) {
      follow(added, offset_of(target, point)) == place_on(source[index], point)
    }
  }

  claim are_right_for(routes + added, source[..index + 1], target)

  routes_join(routes, added)
}

// A cell's position on a whole fold is made of one on each part, as if it weren't folded.
proof fn pair_is_two_digits(axis: Axis, label: Label, cell: Int, stride: Int) {
  require cell >= 0, stride > 0, axis.size > 0, axis.place(label) == cell / stride % axis.size
  claim if axis.whole_fold() is some(fold) {
    label is :pair(outer, inner)
      and fold.outer.place(outer) == cell / (stride * fold.inner.size) % fold.outer.size
      and fold.inner.place(inner) == cell / stride % fold.inner.size
  }

  if axis.whole_fold() is some(fold) and label is :pair(outer, inner) {
    rounds = cell / stride / axis.size
    above = rounds * fold.outer.size + fold.outer.place(outer)
    prove cell / stride == above * fold.inner.size + fold.inner.place(inner)
    prove cell / stride / fold.inner.size == above
    prove cell / (stride * fold.inner.size) == above
  }
}

// What holds for every point of the target holds for each of its cells.
proof fn leads_into_source(alignment: Alignment, source: [Axis], target: [Axis]) {
  require names_differ(target), target.size <= max_count, alignment.lines_up(source, target)
  claim alignment.stays_in(source, target)

  prove every cell in 0..total(target) {
    alignment.leads_to(cell) < total(source)
      and (alignment.leads_to(cell) >= 0 or not is_within(target, source))
  } by {
    prove covers(target, point_of(target, cell))
  }
}
