// Compares each operation with a model that keeps each cell with its labels, and has no offsets or
// strides.

import labeled { Array, Axis, Label, at }
import sim
import ./orders { Order, halves, new_label }
import ./trees { Tree, can_combine }
import ./samples { add }

pub type Point = Map<Text, Label>

data Cell { point: Point, value: Int }

// Lists every choice of labels, with the last axis changing fastest.
pub fn points_of(labels: Map<Text, List<Label>>) -> List<Point> {
  var points: List<Point> = [Map()]
  for name, choices in labels {
    points = points.flat_map(point => choices.map(label => having(point, name, label)))
  }

  points
}

fn having(take point: Point, name: Str, label: Label) -> Point {
  point[name] = label
  point
}

fn lacking(point: Point, name: Str) -> Point { point.filter((key, _) => key != name) }

pub fn labels_of(axes: [Axis]) -> Map<Text, List<Label>> {
  Map.of(axes, axis => (axis.name, axis.labels()))
}

fn cells_of(array: Array<Int>) -> List<Cell> {
  points = points_of(labels_of(array.axes))
  expect points.size == array.cells.size
  List.filled_by(points.size, index => Cell { point: points[index], value: array.cells[index] })
}

fn checked(take array: Array<Int>, expected: [Cell]) -> Array<Int> {
  cells = cells_of(array)
  expect cells.size == expected.size
  for cell in cells {
    expect expected.has(cell)
    expect array.get(cell.point.map((name, label) => at(name, label)).reversed()) == cell.value
  }

  array
}

// A value that's lost, repeated or out of order changes the answer.
pub fn digest(values: [Int]) -> Int {
  var hash = 17
  for value in values { hash = hash *% 1_000_003 +% value }
  hash
}

fn group_of(label: Label) -> Label { Label("{label}".bytes.sum(byte => Int(byte)) % 2) }

fn summaries(points: [Point], cells: [Cell], key: fn(Point) -> Point) -> List<Cell> {
  points.map(point => {
    members = cells.filter(cell => key(cell.point) == point)
    Cell { point, value: digest(members.map(cell => cell.value)) }
  })
}

pub fn shuffled<T: Copy>(items: [T]) -> List<T> {
  var mixed = List<T>()
  for item in items { mixed.insert(Sim.below(mixed.size + 1), item) }
  mixed
}

pub type Step = transpose | select | keep | reduce | regroup | rename | relabel | fold | unfold

// An array, and the model's record of how each of its axes is folded and labeled.
pub data Subject { array: Array<Int>, trees: Map<Text, Tree>, orders: Map<Text, Order> }

// Takes a step on a random axis, and checks its result. No axis has had fresh_name yet.
fn Subject.take_step(edit self, step: Step, fresh_name: Str) {
  array = copy @array
  cells = cells_of(array)
  var labels = labels_of(array.axes)
  names = shuffled(labels.keys())
  name = names.first() else return

  match step {
    :transpose => @array = checked(array.transpose(names.map(each => each[..])), cells)
    :select => {
      label = shuffled(labels[name]).first() else return
      chosen = cells.filter(cell => cell.point[name] == label)
      @array = checked(
        array.select(name, label),
        chosen.map(cell => Cell { ..cell, point: lacking(cell.point, name) }),
      )
      @replace([name], [])
    }
    :keep => {
      kept = shuffled(labels[name]).filter(_ => Sim.below(5) != 4)
      @array = checked(array.keep(name, kept), cells.filter(cell => kept.has(cell.point[name])))
      @orders[name] = @orders[name].keep(kept)
    }
    :reduce => {
      labels.swap_remove(name)
      @array = checked(
        array.reduce(name, digest),
        summaries(points_of(labels), cells, point => lacking(point, name)),
      )
      @replace([name], [])
    }
    :regroup => @regroup(name, @draw_name([name], fresh_name))
    :rename => @rename(name, @draw_name([name], fresh_name))
    :relabel => @relabel(sim.one_of(@trees[name].names() + first_names), draw_changes())
    :fold => {
      inner = names.get(1) else return
      @fold(name, inner, @draw_name([name, inner], fresh_name))
    }
    :unfold => @unfold(names.first_where(each => @trees[each] is :folded(_, _, _)) else return)
  }
}

// Draws a name for an axis that replaces these. It's one of theirs, a fresh one, or one of the
// first array's, which may be inside a fold by now.
fn Subject.draw_name(self, replaced: [Text], fresh_name: Str) -> Text {
  free = first_names.filter(name => not @trees.has(name))
  sim.one_of(replaced + free + [fresh_name])
}

fn Subject.other_names(self, replaced: [Text]) -> List<Text> {
  @trees.keys().filter(name => not replaced.has(name))
}

fn Subject.replace(edit self, names: [Text], axes: [(Tree, Order)]) {
  for name in names {
    @trees.swap_remove(name)
    @orders.swap_remove(name)
  }

  for (tree, order) in axes {
    @trees[tree.name()] = tree
    @orders[tree.name()] = order
  }
}

// Reads the labels at every depth, by unfolding an array that has only this axis.
pub fn order_of(axis: Axis, tree: Tree) -> Order {
  :folded(_, outer, inner) = tree else return Order { labels: axis.labels() }
  unfolded = Array.filled([axis], 0).unfold_filled(axis.name, 0)
  parts = [outer, inner].map(part => order_of(unfolded.axis(part.name()), part))
  Order { labels: axis.labels(), parts }
}

fn Subject.check_orders(self) {
  for axis in @array.axes {
    expect order_of(axis, @trees[axis.name]) == @orders[axis.name]
  }
}

fn Subject.regroup(edit self, name: Str, new_name: Str) {
  for taken in @other_names([name]) {
    expect @array.regroup(name, taken, group_of, digest) fails :duplicate_axis(_)
  }

  var labels = labels_of(@array.axes)
  members = labels.swap_remove(name) else panic("the array has the axis")
  labels[new_name] = Set.of(members.map(group_of)).keys()
  expected = summaries(points_of(labels), cells_of(@array), point => {
    having(lacking(point, name), new_name, group_of(point[name]))
  })

  @array = checked(@array.regroup(name, new_name, group_of, digest), expected)
  expect @array.axis(new_name).labels() == labels[new_name]
  @replace([name], [(:plain(new_name), Order { labels: labels[new_name] })])
}

fn Subject.rename(edit self, name: Str, new_name: Str) {
  for taken in @other_names([name]) { expect @array.rename(name, taken) fails :duplicate_axis(_) }

  expected = cells_of(@array).map(cell => {
    Cell { ..cell, point: having(lacking(cell.point, name), new_name, cell.point[name]) }
  })

  @array = checked(@array.rename(name, new_name), expected)
  @replace([name], [(@trees[name].renamed(new_name), @orders[name])])
}

// Draws a new label for each that a plain axis can have. Now and then, two get the same one.
fn draw_changes() -> Map<Label, Label> {
  labels = [Label(0), Label(1), Label(2), Label("1"), Label.of_pair(0, 1)]
  var changed = shuffled(labels)
  if Sim.below(4) == 3 { changed[0] = changed[1] }
  Map.of_pairs(List.filled_by(labels.size, index => (labels[index], changed[index])))
}

fn Subject.relabel(edit self, name: Str, changes: Map<Label, Label>) {
  trees = @trees.values()
  if not trees.any(tree => tree.plain_names().has(name)) {
    is_a_fold = trees.any(tree => tree.names().has(name))
    expect @array.relabel(name, label => changes[label]) fails problem
      and problem == if is_a_fold { :folded_axis(name) } else { :no_such_axis(name) }
    return
  }

  orders = Map.of(trees, tree => (tree.name(), @orders[tree.name()].relabel(tree, name, changes)))
  if orders.any((_, order) => order.has_repeats()) {
    expect @array.relabel(name, label => changes[label]) fails :duplicate_label(axis, _)
      and axis == name
    return
  }

  expected = cells_of(@array).map(cell => {
    point = cell.point.map((axis, label) => (axis, new_label(label, @trees[axis], name, changes)))
    Cell { ..cell, point: Map.of_pairs(point) }
  })

  changed = checked(@array.relabel(name, label => changes[label]), expected)
  expect changed.cells == @array.cells
  expect changed.axes.map(axis => axis.name) == @array.axes.map(axis => axis.name)
  for fold in @trees.keys() { expect_same_unfolding(@array, changed, fold, name, changes) }
  @array = changed
  @orders = orders
}

// Unfolding after the change is refused just as before it, or gives what changing afterward does.
fn expect_same_unfolding(
  before: Array<Int>,
  after: Array<Int>,
  fold: Str,
  name: Str,
  changes: Map<Label, Label>,
) {
  for fill in [some(-1), none] {
    unfolded = unfold_with(before, fold, fill) catch refusal {
      expect unfold_with(after, fold, fill) fails problem and problem == refusal
      continue
    }

    expect unfold_with(after, fold, fill) == unfolded.relabel(name, label => changes[label])
  }
}

fn unfold_with(array: Array<Int>, name: Str, fill: Int?) -> Array<Int> {
  if fill is some(value) { array.unfold_filled(name, value) } else { array.unfold(name) }
}

fn Subject.fold(edit self, outer: Str, inner: Str, name: Str) {
  for taken in @other_names([outer, inner]) {
    expect @array.fold(outer, inner, taken) fails :duplicate_axis(_)
  }

  expected = cells_of(@array).map(cell => {
    pair = Label.of_pair(cell.point[outer], cell.point[inner])
    Cell { ..cell, point: having(lacking(lacking(cell.point, outer), inner), name, pair) }
  })

  folded = checked(@array.fold(outer, inner, name), expected)
  expect folded.unfold(name) == @array
  @array = folded

  pairs = @orders[outer].labels.flat_map(a => @orders[inner].labels.map(b => Label.of_pair(a, b)))
  order = Order { labels: pairs, parts: [@orders[outer], @orders[inner]] }
  @replace([outer, inner], [(:folded(name, @trees[outer], @trees[inner]), order)])
}

fn Subject.unfold(edit self, name: Str) {
  :folded(_, outer_tree, inner_tree) = copy @trees[name] else panic("the axis is folded")
  (outer, inner) = (outer_tree.name(), inner_tree.name())
  if @other_names([name]).any(other => other == outer or other == inner) {
    expect @array.unfold_filled(name, -1) fails :duplicate_axis(_)
    expect @array.unfold(name) fails :duplicate_axis(_) | :missing_pairs(_)
    return
  }

  var labels = labels_of(@array.axes)
  pairs = labels.swap_remove(name) else panic("the array has the axis")
  parts = @orders[name].parts
  labels[outer] = parts[0].labels
  labels[inner] = parts[1].labels
  if pairs.size < labels[outer].size * labels[inner].size {
    expect @array.unfold(name) fails :missing_pairs(_)
  } else {
    expect @array.unfold(name) == @array.unfold_filled(name, -1)
  }

  cells = cells_of(@array).map(cell => {
    [first, second] = halves(cell.point[name])
    Cell { ..cell, point: having(having(lacking(cell.point, name), outer, first), inner, second) }
  })

  expected = points_of(labels).map(point => Cell { point, value: matching(cells, point) else -1 })
  @array = checked(@array.unfold_filled(name, -1), expected)
  expect labels_of(@array.axes) == labels
  @replace([name], [(outer_tree, parts[0]), (inner_tree, parts[1])])
}

// Returns the value of the cell that agrees with the point on all of the cell's axes.
fn matching(cells: [Cell], point: Point) -> Int? {
  cells.first_where(cell => cell.point.all((name, label) => point[name] == label))?.value
}

pub fn after_steps(take subject: Subject, steps: [Step], prefix: Str) -> Subject {
  subject.check_orders()
  for number, step in steps {
    subject.take_step(step, "{prefix}{number}")
    subject.check_orders()
  }

  subject
}

const first_names: List<Text> = ["a", "b", "c", "d"]

// Empty axes come about when a step keeps none of their labels.
pub fn random_subject() -> Subject {
  axes = first_names.map(name => Axis(name, shuffled([0, 1, 2])[Sim.below(3)..]))
  Subject {
    array: Array(axes, List.filled_by(points_of(labels_of(axes)).size, cell => cell)),
    trees: Map.of(first_names, name => (name, Tree.plain(name))),
    orders: Map.of(axes, axis => (axis.name, Order { labels: axis.labels() })),
  }
}

test "each step of a chain agrees with the model" (steps: List<Step>) {
  _ = after_steps(random_subject(), steps, "step")
}

test "unfolding after other steps agrees with the model" (first: Step, second: Step) {
  _ = after_steps(random_subject(), [:fold, first, :keep, second, :unfold, :unfold], "step")
}

test "relabeling nested, sparse and empty folds agrees with the model" (between: [Step; 2]) {
  steps = List.filled(each(1..=3), Step.fold) + between + [:relabel, :keep, :relabel, :unfold]
  _ = after_steps(random_subject(), steps, "step")
}

test "a counter is asked about each label once, however many axes have it" (steps: [Step; 3]) {
  // Each round folds the axis a away, and gives its name to another.
  var subject = random_subject()
  for round, step in steps {
    partner = shuffled(subject.other_names(["a"])).first() else break
    if subject.trees.has("a") {
      parts = shuffled<Text>(["a", partner])
      subject.fold(parts[0], parts[1], "fold{round}")
    }

    subject.rename(sim.one_of(subject.trees.keys()), "a")
    subject = after_steps(subject, [step], "round{round}")
  }

  Subject { array, trees, orders } = subject
  if not trees.any((_, tree) => tree.plain_names().has("a")) { return }

  var asked = List<Label>()
  counted = array.relabel("a", label => {
    asked.push(label)
    asked.size - 1
  })

  met = array.axes.flat_map(axis => orders[axis.name].plain_labels(trees[axis.name], "a"))
  expect asked == Set.of(met).keys()
  expect counted == array.relabel("a", label => asked.find(label) else panic("it was asked about"))
}

fn keeps_folds(step: Step) -> Bool { step != :fold and step != :unfold }

test "combining agrees with the model" (common: [Step; 2], mine: [Step; 2], theirs: [Step; 2]) {
  // Any folds come before the two arrays part ways, so that most of these can be combined.
  check_combining(common, mine.filter(keeps_folds), theirs.filter(keeps_folds))
}

test "folded arrays are combined or refused as in the model" (mine: [Step; 2], theirs: [Step; 2]) {
  check_combining([:fold, each(Step.fold, :rename, :keep)], mine, theirs)
}

// Relabeling makes two folds differ, and leaves them whole.
test "whole folds of whole or sparse parts are combined as in the model" {
  check_combining([:fold, each(Step.keep, :relabel), :fold], [:relabel], [:relabel, :relabel])
}

fn check_combining(common: [Step], mine: [Step], theirs: [Step]) {
  base = after_steps(random_subject(), common, "common")
  negated = Subject { ..base, array: base.array.map(value => ~value) }
  Subject { array: left, trees: left_trees, orders: left_orders } =
    after_steps(base, mine + [:keep, :transpose], "left")
  Subject { array: right, trees: right_trees, orders: right_orders } =
    after_steps(negated, theirs + [:keep, :transpose], "right")

  if not can_combine(left_trees.values(), right_trees.values()) {
    expect left.combine_shared(right, add) fails :folded_differently(_)
    expect left.combine_all(right, 0, 0, add) fails :folded_differently(_)
    return
  }

  var shared = labels_of(left.axes), all = labels_of(left.axes)
  for name, labels in labels_of(right.axes) {
    shared.get_or_insert(name, labels).retain(label => labels.has(label))
    edit union = all.get_or_insert(name, [])
    for label in labels { union.push_unique(label) }
  }

  common_cells = checked(
    left.combine_shared(right, (a, b) => digest([a, b])),
    expected_combination(left, right, shared),
  )
  all_cells = checked(
    left.combine_all(right, 1000, 2000, (a, b) => digest([a, b])),
    expected_combination(left, right, all),
  )

  expect labels_of(common_cells.axes) == shared and labels_of(all_cells.axes) == all

  // The results are still folded as their sources were.
  var trees = left_trees
  for name, tree in right_trees { trees[name] = tree }
  for (array, keeps_all) in [(common_cells, false), (all_cells, true)] {
    var orders = left_orders
    for name, order in right_orders {
      orders[name] = left_orders.get(name).map(first => first.combine(order, keeps_all)) else order
    }

    _ = after_steps(Subject { array, trees, orders }, [:unfold, :unfold], "result")
  }
}

fn expected_combination(
  left: Array<Int>,
  right: Array<Int>,
  labels: Map<Text, List<Label>>,
) -> List<Cell> {
  left_cells = cells_of(left)
  right_cells = cells_of(right)
  points_of(labels).map(point => {
    value = digest([matching(left_cells, point) else 1000, matching(right_cells, point) else 2000])
    Cell { point, value }
  })
}
