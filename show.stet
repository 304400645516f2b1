// Printing an array as a table. The last axis goes across, and the others go down.

part of array

Array<T: Owned + Copy + Shown> is Shown {
  fn text(self) -> Text {
    across = @axes.last() else return as_in_table("{@cells[0]}")
    if @cells.is_empty() {
      return "no cells ({@axes.map(axis => "{as_in_table(axis.name)}: {axis.size}").join(", ")})"
    }

    down = @axes[..@axes.size - 1]
    names = down.map(axis => axis.name)
    var rows: List<List<Text>> = [
      names + ["{across.name}:"] + across.labels().map(label => label.printed()),
    ]
    for number, heading in row_headings(down) {
      cells = @cells.chunk(number, across.size)
      rows.push(heading + [""] + cells.map(cell => "{cell}"))
    }

    alignments =
      List.filled(@axes.size, unicode.Align.left) + List.filled(across.size, unicode.Align.right)
    unicode.format_table(rows, alignments).trim_suffix("\n")
  }
}

fn row_headings(axes: [Axis]) -> List<List<Text>> {
  var headings: List<List<Text>> = [[]]
  for axis in axes {
    labels = axis.labels().map(label => label.printed())
    headings = headings.flat_map(heading => labels.map(label => heading + [label]))
  }

  headings
}
