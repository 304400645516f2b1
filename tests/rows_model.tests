// Compares listing, building and posting with a model that searches the rows for each cell.

import labeled { Array, Axis, AxisPlan, Coordinate, Label, Problem, Row, at }
import sim
import ./model {
  Point, Step, Subject, after_steps, digest, labels_of, order_of, points_of, random_subject,
  shuffled,
}
import ./trees { Tree }

// Most of these have a fold, and many have a fold inside it.
fn draw_subject(steps: [Step]) -> Subject {
  after_steps(random_subject(), List.filled(Sim.below(4), Step.fold) + steps, "step")
}

// The subject's parts never have 3 or 4. A few of these lack a pair where the axis has a fold.
fn draw_label(tree: Tree) -> Label {
  if tree is :folded(_, outer, inner) and Sim.below(30) != 29 {
    return Label.of_pair(draw_label(outer), draw_label(inner))
  }

  Label(Sim.below(5))
}

// Starts from most of the array's own rows, or none, and adds repeats, new labels and bad names.
fn draw_rows(subject: Subject) -> List<Row<Int>> {
  var points = List<List<Coordinate>>()
  if Sim.below(2) == 1 {
    points = subject.array.rows().map(row => row.point).filter(_ => Sim.below(20) != 19)
  }

  for _ in 0..Sim.below(6) {
    var point = shuffled(subject.array.axes.map(axis => {
      is_known = axis.size > 0 and Sim.below(3) != 2
      at(
        axis.name,
        if is_known { sim.one_of(axis.labels()) } else { draw_label(subject.trees[axis.name]) },
      )
    }))

    match Sim.below(60) {
      57 => _ = point.pop()
      58 => point.push(at("stray", 0))
      59 => point += copy point.first_items(1)
      else => {}
    }

    points.push(point)
  }

  points = shuffled(points)
  List.filled_by(points.size, number => Row(shuffled(points[number]), 1000 + number))
}

fn point_of(row: Row<Int>) -> Point { Map.of(row.point, given => (given.axis, given.label)) }

fn values_at(rows: [Row<Int>], point: Point) -> List<Int> {
  rows.filter(row => point_of(row) == point).map(row => row.value)
}

fn labels_in(rows: [Row<Int>], name: Str) -> List<Label> {
  var labels = List<Label>()
  for row in rows { labels.push_unique(point_of(row)[name]) }
  labels
}

// What a call asks of its rows.
data Rules {
  names: List<Text>,
  fixed: Map<Text, List<Label>> = Map(),
  growing: Map<Text, Tree> = Map(),
  allows_repeats: Bool = true,
}

fn has_pairs_for(label: Label, tree: Tree) -> Bool {
  :folded(_, outer, inner) = tree else return true
  label is :pair(a, b) and has_pairs_for(a, outer) and has_pairs_for(b, inner)
}

fn Rules.fault(self, row: Row<Int>, earlier: [Row<Int>]) -> Problem? {
  for given in row.point {
    if not @names.has(given.axis) { return :no_such_axis(given.axis) }
    if row.point.count(other => other.axis == given.axis) > 1 { return :duplicate_axis(given.axis) }
  }

  point = point_of(row)
  if @names.first_where(name => not point.has(name)) is some(name) { return :axis_left_out(name) }
  for name in @names {
    label = point[name]
    if @fixed.get(name) is some(labels) and not labels.has(label) {
      return :no_such_label(name, label)
    }

    if @growing.get(name) is some(tree) and not has_pairs_for(label, tree) {
      return :pair_needed(name, label)
    }
  }

  if @allows_repeats { return none }
  :repeats_row(try earlier.find_where(other => point_of(other) == point))
}

fn Rules.first_bad_row(self, rows: [Row<Int>]) -> Problem? {
  for number, row in rows {
    if @fault(row, rows[..number]) is some(why) { return :bad_row(number, why) }
  }

  none
}

test "an array's rows are its cells, and build it again in any order" (steps: [Step; 3]) {
  array = draw_subject(steps).array
  rows = array.rows()
  expect rows.map(row => row.value) == array.cells
  expect rows.map(row => row.point) == points_of(labels_of(array.axes)).map(coordinates)
  expect Array.from_rows(array.axes.map(axis => :whole(axis)), shuffled(rows)) == array
}

fn coordinates(point: Point) -> List<Coordinate> { point.map((name, label) => at(name, label)) }

const fill = -7

fn build(plans: [AxisPlan], rows: [Row<Int>], has_summary: Bool, has_fill: Bool) -> Array<Int> {
  match (has_summary, has_fill) {
    (false, false) => Array.from_rows(plans, rows)
    (false, true) => Array.from_rows_filled(plans, rows, fill)
    (true, false) => Array.summarize_rows(plans, rows, digest)
    (true, true) => Array.summarize_rows_filled(plans, rows, fill, digest)
  }
}

test "building agrees with the model" (steps: [Step; 2]) {
  subject = draw_subject(steps)
  rows = draw_rows(subject)
  names = shuffled(subject.trees.keys())
  whole = subject.array.axes.filter(_ => Sim.below(3) == 2)
  for has_summary in [false, true] {
    for has_fill in [false, true] { check_building(names, whole, rows, has_summary, has_fill) }
  }
}

fn check_building(
  names: [Text],
  whole: [Axis],
  rows: [Row<Int>],
  has_summary: Bool,
  has_fill: Bool,
) {
  kept = Map.of(whole, axis => (axis.name, axis))
  plans = names.map(name => if kept.has(name) {
    AxisPlan.whole(kept[name])
  } else {
    AxisPlan.named(name)
  })

  rules = Rules { names, fixed: labels_of(whole), allows_repeats: has_summary }
  if rules.first_bad_row(rows) is some(expected) {
    expect build(plans, rows, has_summary, has_fill) fails problem and problem == expected
    return
  }

  axes = names.map(name => kept.get(name) else Axis(name, labels_in(rows, name)))
  var cells = List<Int>()
  for point in points_of(labels_of(axes)) {
    values = values_at(rows, point)
    if values.is_empty() and not has_fill {
      expect build(plans, rows, has_summary, has_fill) fails :missing_row(gap)
        and gap == coordinates(point)
      return
    }

    cells.push(
      if values.is_empty() { fill } else if has_summary { digest(values) } else { values[0] }
    )
  }

  expect build(plans, rows, has_summary, has_fill) == Array(axes, cells)
}

fn update(cell: Int, value: Int) -> Int { digest([cell, value]) }

// Returns the cells that posting gives on these axes.
fn posted(array: Array<Int>, rows: [Row<Int>], axes: [Axis]) -> List<Int> {
  points_of(labels_of(axes)).map(point => {
    var cell = array.get(coordinates(point)) catch :no_such_label(_, _) { fill }
    for value in values_at(rows, point) { cell = update(cell, value) }
    cell
  })
}

test "posting agrees with the model" (steps: [Step; 2]) {
  subject = draw_subject(steps)
  (array, rows) = (subject.array, draw_rows(subject))
  rules = Rules { names: labels_of(array.axes).keys(), fixed: labels_of(array.axes) }
  if rules.first_bad_row(rows) is some(expected) {
    expect array.post(rows, update) fails problem and problem == expected
  } else {
    expect array.post(rows, update) == Array(array.axes, posted(array, rows, array.axes))
  }
}

test "growing agrees with the model" (steps: [Step; 2]) {
  subject = draw_subject(steps)
  (array, rows) = (subject.array, draw_rows(subject))
  rules = Rules { names: labels_of(array.axes).keys(), growing: subject.trees }
  if rules.first_bad_row(rows) is some(expected) {
    expect array.post_filled(rows, fill, update) fails problem and problem == expected
    return
  }

  grown = array.post_filled(rows, fill, update)
  expect labels_of(grown.axes).keys() == rules.names
  expect grown.cells == posted(array, rows, grown.axes)
  for index, axis in grown.axes {
    before = subject.orders[axis.name]
    expected = before.grow(labels_in(rows, axis.name))
    expect order_of(axis, subject.trees[axis.name]) == expected
    if expected == before { expect axis == array.axes[index] }
  }
}
