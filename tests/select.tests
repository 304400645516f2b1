import labeled { Array, Axis, Label }
import ./samples { Unwanted, refuse, stock }

test "selecting one label or position drops the axis" {
  february = Array([stock().axis("region")], [2, 5])
  expect stock().select("month", "feb") == february
  expect stock().select_at("month", 1) == february
  expect february.select("region", "south") == Array<Int>([], [5])
}

test "a label that's a number isn't taken for a position" {
  floors = Array([Axis("floor", [1, 0])], [10, 20])
  expect floors.select("floor", 0).cells == [20]
  expect floors.select_at("floor", 0).cells == [10]
}

test "labels are kept in the order that they're asked for" {
  expected = Array([stock().axis("region"), Axis("month", ["mar", "jan"])], [3, 1, 6, 4])
  expect stock().keep("month", ["mar", "jan"]) == expected
  expect stock().keep_at("month", [2, 0]) == expected
}

test "a range leaves out its end, and has to fit the axis" {
  expect stock().keep_range("month", 1, 3) == stock().keep("month", ["feb", "mar"])
  expect stock().keep_range("month", 3, 3).cells.is_empty()

  (start, end) = each((-1, 2), (2, 1), (0, 4), (Int.min_value(), Int.max_value()))
  expect stock().keep_range("month", start, end) fails :no_such_range("month", _, _)
}

test "a test can choose the labels" {
  expect stock().keep_where("month", month => month != Label("feb"))
    == stock().keep("month", ["jan", "mar"])
  expect stock().keep_where("month", _ => false).axes.map(axis => axis.size) == [2, 0]
}

test "what isn't there can't be selected" {
  expect stock().select("year", 2026) fails :no_such_axis("year")
  expect stock().select("month", "dec") fails :no_such_label("month", :text("dec"))
  expect stock().keep("month", ["jan", "dec"]) fails :no_such_label("month", :text("dec"))
  expect stock().select_at("month", each(-1, 3)) fails :no_such_position("month", _)
}

test "a selection can't repeat a label" {
  expect stock().keep("month", ["jan", "jan"]) fails :duplicate_label("month", :text("jan"))
  expect stock().keep_at("month", [0, 0]) fails :duplicate_label("month", :text("jan"))
}

test "keeping by a test passes on its first failure" {
  expect stock()
    .keep_where("month", month => month == Label("jan") or refuse(month) > 0) fails Unwanted {
      given: "feb",
    }
}
