test "labels and positions lead to each other" {
  month = Axis("month", ["jan", "feb"])
  expect month.name == "month" and month.size == 2
  expect month.position("feb") == 1 and month.position("mar") is none
  expect month.label(1) == Label("feb")
  expect month.label(each(-1, 2, Int.max_value())) fails :no_such_position("month", _)
}

test "a repeated label is refused, and named" {
  expect Axis("year", [2025, 2026, 2025]) fails :duplicate_label("year", :number(2025))
}

test "labels that only print alike are different" {
  labels = [Label(1), Label("1"), Label.of_pair("a", "b"), Label("(a, b)")]
  expect "{labels}" == "[1, 1, (a, b), (a, b)]"
  expect Axis("mixed", labels).size == 4
}

test "axes with their labels in different orders aren't equal" {
  expect Axis("x", [1, 2]) == Axis("x", [1, 2])
  expect Axis("x", [1, 2]) != Axis("x", [2, 1])
}

test "any labels are kept in order, unless two are the same" (labels: List<Label>) {
  if Set.of(labels).size == labels.size {
    expect Axis("x", labels).labels() == labels
  } else {
    expect Axis("x", labels) fails :duplicate_label("x", _)
  }
}
