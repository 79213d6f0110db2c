import ./pictures { drawn, drawn_box }

// Each cell as (row, column, row span, column span).
fn Table.spans(self) -> List<(Int, Int, Int, Int)> {
  @cells.map(cell => (cell.span.row, cell.span.column, cell.span.row_span, cell.span.column_span))
}

test "merged cells get their row and column spans" {
  [found] = rebuild(drawn(`
    +--+-----+
    |  |     |
    |  +--+--+
    |  |  |  |
    +--+--+--+
    `)).tables
    else panic("one table")

  expect found.box == drawn_box(0, 0, 9, 4)
  expect found.rows == [Row { top: 8, bottom: 40 }, Row { top: 40, bottom: 72 }]
  expect found.columns.map(column => column.left) == [4, 28, 52]
  expect found.spans() == [(0, 0, 2, 1), (0, 1, 1, 2), (1, 1, 1, 1), (1, 2, 1, 1)]
}

test "tables come in reading order, and a lone rule isn't one" {
  tables = rebuild(drawn(`
    ------  +--+
    +--+    |  |
    |  |    +--+
    +--+
    `)).tables

  expect tables.map(each => (each.id, each.box))
    == [(0, drawn_box(8, 0, 11, 2)), (1, drawn_box(0, 1, 3, 3))]
}
