import labeled { Array, Axis }
import ./samples { long_and_empty, sales }

test "transposing moves the cells with their labels" {
  by_month = sales().transpose(["month", "region"])
  expect by_month == Array(sales().axes.reversed(), [1, 40, 2, 50, 3, 60])
  expect by_month.transpose(["region", "month"]) == sales()
}

test "transposing needs each axis once" {
  expect sales().transpose(["month"]) fails :axis_left_out("region")
  expect sales().transpose(["month", "month"]) fails :duplicate_axis("month")
  expect sales().transpose(["month", "year"]) fails :no_such_axis("year")
}

test "an empty array with long axes can be transposed" {
  empty = long_and_empty()
  expect empty.transpose(["day", "e", "d", "c", "b", "a"]).axes == empty.axes.reversed()
}

test "renaming changes only the name, to one that's free" {
  area = Axis("area", ["north", "south"])
  expect sales().rename("region", "area") == Array([area, sales().axis("month")], sales().cells)
  expect sales().rename("region", "region") == sales()
  expect sales().rename("region", "month") fails :duplicate_axis("month")
}
