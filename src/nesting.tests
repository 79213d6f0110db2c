import ./pictures { drawn, drawn_box }
import ./rebuild
import ./report { CellId }

test "a table inside a cell is nested in it, and keeps its own words" {
  tables = rebuild.rebuild(drawn(`
    +---+---------------+
    | a | b             |
    |   | +---+-------+ |
    |   | | c | +---+ | |
    |   | |   | | d | | |
    |   | |   | +---+ | |
    |   | +---+-------+ |
    +---+---------------+
    `)).tables

  expect tables.map(each => each.parent)
    == [none, CellId { table_id: 0, cell: 1 }, CellId { table_id: 1, cell: 1 }]
  expect tables.map(each => each.cells.map(cell => cell.text)) == [["a", "b"], ["c", ""], ["d"]]
  expect tables.map(each => each.cells.map(cell => cell.nested_tables))
    == [[[], [1]], [[], [2]], [[]]]
  expect tables.all(each => each.doubts.is_empty())
}

test "a table that is partly in another's open corner overlaps it" {
  tables = rebuild.rebuild(drawn(`
    +---+
    | a |
    |   | +-------+
    |   | | b   c |
    |   | +-------+
    +---+---+
    | d | e |
    +---+---+
    `)).tables

  expect tables.map(each => each.parent) == [none, none]
  expect tables.map(each => each.cells.sum(cell => cell.words.size)) == [3, 2]
  for each in tables {
    expect each.doubts.filter(doubt => doubt.kind is :overlapping_table).map(doubt => doubt.box)
      == [drawn_box(6, 2, 8, 4)]
  }
}
