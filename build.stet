// Listing an array's rows, and building an array from rows.

part of array

// Returns a row for each cell, in the cells' order. Each point is in the axes' order.
pub fn Array.rows(self) -> List<Row<T>> {
  List.filled_by(@cells.size, cell => Row(point_at(@axes, cell), @cells[cell]))
}
