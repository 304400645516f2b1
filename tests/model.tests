// Compares each operation with a model that keeps a row for each cell, and has no offsets or
// strides.

import labeled { Array, Axis, Label, at }
import sim

type Point = Map<Text, Label>

data Row { point: Point, value: Int }

// Lists every choice of labels, with the last axis changing fastest.
fn points_of(labels: Map<Text, List<Label>>) -> List<Point> {
  var points: List<Point> = [Map()]
  for name, choices in labels {
    points = points.flat_map(point => choices.map(label => having(point, name, label)))
  }

  points
}

fn having(take point: Point, name: Str, label: Label) -> Point {
  point[name] = label
  point
}

fn lacking(point: Point, name: Str) -> Point { point.filter((key, _) => key != name) }

fn labels_of(axes: [Axis]) -> Map<Text, List<Label>> {
  Map.of(axes, axis => (axis.name, axis.labels()))
}

fn rows_of(array: Array<Int>) -> List<Row> {
  points = points_of(labels_of(array.axes))
  expect points.size == array.cells.size
  List.filled_by(points.size, cell => Row { point: points[cell], value: array.cells[cell] })
}

fn checked(take array: Array<Int>, expected: [Row]) -> Array<Int> {
  rows = rows_of(array)
  expect rows.size == expected.size
  for row in rows {
    expect expected.has(row)
    expect array.get(row.point.map((name, label) => at(name, label)).reversed()) == row.value
  }

  array
}

// A value that's lost, repeated or out of order changes the answer.
fn digest(values: [Int]) -> Int {
  var hash = 17
  for value in values { hash = hash *% 1_000_003 +% value }
  hash
}

fn group_of(label: Label) -> Label { Label("{label}".bytes.sum(byte => Int(byte)) % 2) }

fn summaries(points: [Point], rows: [Row], key: fn(Point) -> Point) -> List<Row> {
  points.map(point => {
    members = rows.filter(row => key(row.point) == point)
    Row { point, value: digest(members.map(row => row.value)) }
  })
}

fn shuffled<T: Copy>(items: [T]) -> List<T> {
  var mixed = List<T>()
  for item in items { mixed.insert(Sim.below(mixed.size + 1), item) }
  mixed
}

type Step = transpose | select | keep | reduce | regroup | fold | unfold

// Takes a step on a random axis, and checks its result. No axis has had new_name yet.
fn after_step(array: Array<Int>, step: Step, new_name: Str) -> Array<Int> {
  rows = rows_of(array)
  var labels = labels_of(array.axes)
  names = shuffled(labels.keys())
  name = names.first() else return array

  match step {
    :transpose => checked(array.transpose(names.map(each => each[..])), rows)
    :select => {
      label = shuffled(labels[name]).first() else return array
      chosen = rows.filter(row => row.point[name] == label)
      checked(
        array.select(name, label),
        chosen.map(row => Row { ..row, point: lacking(row.point, name) }),
      )
    }
    :keep => {
      kept = shuffled(labels[name]).filter(_ => Sim.below(5) != 4)
      checked(array.keep(name, kept), rows.filter(row => kept.has(row.point[name])))
    }
    :reduce => {
      labels.swap_remove(name)
      checked(
        array.reduce(name, digest),
        summaries(points_of(labels), rows, point => lacking(point, name)),
      )
    }
    :regroup => {
      labels[new_name] = Set.of(labels[name].map(group_of)).keys()
      labels.swap_remove(name)
      expected = summaries(points_of(labels), rows, point => {
        having(lacking(point, name), new_name, group_of(point[name]))
      })

      checked(array.regroup(name, new_name, group_of, digest), expected)
    }
    :fold => {
      inner = names.get(1) else return array

      // The new axis's name records its parts' names, around a separator that neither contains.
      both = "{new_name}={name}<{new_name}>{inner}"
      expected = rows.map(row => {
        pair = Label.of_pair(row.point[name], row.point[inner])
        Row { ..row, point: having(lacking(lacking(row.point, name), inner), both, pair) }
      })

      folded = checked(array.fold(name, inner, both), expected)
      expect folded.unfold(both) == array
      folded
    }
    :unfold => after_unfold(array, names.first_where(each => each.has('=')) else return array)
  }
}

fn after_unfold(array: Array<Int>, name: Str) -> Array<Int> {
  (id, some(parts)) = name.cut('=') else panic("a folded axis's name has its parts")
  (outer, some(inner)) = parts.cut_text("<{id}>") else panic("there are two parts")

  var labels = labels_of(array.axes)
  labels[outer] = Set.of(labels[name].map(pair => halves(pair).0)).keys()
  labels[inner] = Set.of(labels[name].map(pair => halves(pair).1)).keys()
  if labels[name].size < labels[outer].size * labels[inner].size {
    expect array.unfold(name) fails :missing_pairs(_)
  } else {
    expect array.unfold(name) == array.unfold_filled(name, -1)
  }

  rows = rows_of(array).map(row => {
    (first, second) = halves(row.point[name])
    Row { ..row, point: having(having(lacking(row.point, name), outer, first), inner, second) }
  })

  labels.swap_remove(name)
  expected = points_of(labels).map(point => Row { point, value: matching(rows, point) else -1 })
  checked(array.unfold_filled(name, -1), expected)
}

fn halves(label: Label) -> (Label, Label) {
  :pair(outer, inner) = label else panic("a folded axis has pairs")
  (outer, inner)
}

// Returns the value of the row that agrees with the point on all of the row's axes.
fn matching(rows: [Row], point: Point) -> Int? {
  rows.first_where(row => row.point.all((name, label) => point[name] == label))?.value
}

fn after_steps(take array: Array<Int>, steps: [Step], prefix: Str) -> Array<Int> {
  for number, step in steps { array = after_step(array, step, "{prefix}{number}") }
  array
}

// Empty axes come about when a step keeps none of their labels.
fn random_array() -> Array<Int> {
  axes = ["a", "b", "c", "d"].map(name => Axis(name, shuffled([0, 1, 2])[Sim.below(3)..]))
  Array(axes, List.filled_by(points_of(labels_of(axes)).size, cell => cell))
}

test "each step of a chain agrees with the model" (steps: List<Step>) {
  _ = after_steps(random_array(), steps, "step")
}

test "unfolding after other steps agrees with the model" (first: Step, second: Step) {
  _ = after_steps(random_array(), [:fold, first, :keep, second, :unfold, :unfold], "step")
}

test "combining agrees with the model" (common: [Step; 2], mine: [Step; 2], theirs: [Step; 2]) {
  // Any folds come before the two arrays part ways, so that they're folded alike.
  base = after_steps(random_array(), common, "common")
  left = variation(base, mine, "left")
  right = variation(base.map(value => ~value), theirs, "right")

  var shared = labels_of(left.axes), all = labels_of(left.axes)
  for name, labels in labels_of(right.axes) {
    shared.get_or_insert(name, labels).retain(label => labels.has(label))
    edit union = all.get_or_insert(name, [])
    for label in labels { union.push_unique(label) }
  }

  _ = checked(left.combine_shared(right, (a, b) => digest([a, b])), combined(left, right, shared))
  _ = checked(
    left.combine_all(right, 1000, 2000, (a, b) => digest([a, b])),
    combined(left, right, all),
  )
}

fn variation(base: Array<Int>, steps: [Step], prefix: Str) -> Array<Int> {
  var chosen = steps.filter(step => step != :fold and step != :unfold)
  chosen.extend([:keep, :transpose])
  after_steps(base, chosen, prefix)
}

fn combined(left: Array<Int>, right: Array<Int>, labels: Map<Text, List<Label>>) -> List<Row> {
  left_rows = rows_of(left)
  right_rows = rows_of(right)
  points_of(labels).map(point => {
    value = digest([matching(left_rows, point) else 1000, matching(right_rows, point) else 2000])
    Row { point, value }
  })
}
