import labeled { Array, Axis }
import ./samples { long_and_empty, stock }

test "transposing moves the cells with their labels" {
  by_month = stock().transpose(["month", "region"])
  expect by_month == Array(stock().axes.reversed(), [1, 4, 2, 5, 3, 6])
  expect by_month.transpose(["region", "month"]) == stock()
}

test "transposing needs each axis once" {
  expect stock().transpose(["month"]) fails :axis_left_out("region")
  expect stock().transpose(["month", "month"]) fails :duplicate_axis("month")
  expect stock().transpose(["month", "year"]) fails :no_such_axis("year")
}

test "an empty array with long axes can be transposed" {
  empty = long_and_empty()
  expect empty.transpose(["day", "e", "d", "c", "b", "a"]).axes == empty.axes.reversed()
}

test "renaming changes only the name, to one that's free" {
  area = Axis("area", ["north", "south"])
  expect stock().rename("region", "area") == Array([area, stock().axis("month")], stock().cells)
  expect stock().rename("region", "region") == stock()
  expect stock().rename("region", "month") fails :duplicate_axis("month")
}
