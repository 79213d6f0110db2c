import ./listing
import ./pictures { drawn, drawn_box }
import ./rebuild
import ./report { CellId }
import ./typesetting { across, in_columns, line, sides_of, typeset, uprights }

test "a table inside a cell is nested in it, and keeps its own words" {
  tables = rebuild.rebuild(drawn(`
    +---+---------------+
    | a | b             |
    |   | +---+-------+ |
    |   | | c | +---+ | |
    |   | |   | | d | | |
    |   | |   | +---+ | |
    |   | +---+-------+ |
    +---+---------------+
    `)).tables

  expect tables.map(each => each.parent)
    == [none, CellId { table_id: 0, cell: 1 }, CellId { table_id: 1, cell: 1 }]
  expect tables.map(each => each.cells.map(cell => cell.text)) == [["a", "b"], ["c", ""], ["d"]]
  expect tables.map(each => each.cells.map(cell => cell.nested_tables))
    == [[[], [1]], [[], [2]], [[]]]
  expect tables.all(each => each.doubts.is_empty())
}

test "a table that is partly in another's open corner overlaps it" {
  tables = rebuild.rebuild(drawn(`
    +---+
    | a |
    |   | +-------+
    |   | | b   c |
    |   | +-------+
    +---+---+
    | d | e |
    +---+---+
    `)).tables

  expect tables.map(each => each.parent) == [none, none]
  expect tables.map(each => each.cells.sum(cell => cell.words.size)) == [3, 2]
  for each in tables {
    expect each.doubts.filter(doubt => doubt.kind is :overlapping_table).map(doubt => doubt.box)
      == [drawn_box(6, 2, 8, 4)]
  }
}

test "a table with only horizontal rules is nested in a page's border" {
  var input = typeset(
    300,
    [0, 20, 40, 60],
    [
      line(-40, [(0, "Annual report")]),
      line(5, [(5, "Product"), (165, "Units"), (260, "Revenue")]),
      line(25, [(5, "Alpha"), (180, "12"), (270, "1,340")]),
      line(45, [(5, "Beta"), (185, "7"), (280, "980")]),
    ],
  )

  input.rules += sides_of(Rect { left: -40, top: -60, right: 400, bottom: 300 })
  expect listing.write(rebuild.rebuild(input)) == `
    Table 0: 1 row, 1 column, at (-40, -60)-(400, 300)
      row 0, column 0: Annual report <table 1>

    Table 1: 3 rows, 3 columns, at (0, 0)-(300, 60), nested in table 0
      row 0, column 0: Product  (header)
      row 0, column 1: Units  (header)
      row 0, column 2: Revenue  (header)
      row 1, column 0: Alpha  (header)
      row 1, column 1: 12  [Alpha; Units]
      row 1, column 2: 1,340  [Alpha; Revenue]
      row 2, column 0: Beta  (header)
      row 2, column 1: 7  [Beta; Units]
      row 2, column 2: 980  [Beta; Revenue]
      Doubt at (0, 0)-(0, 60): No rule closes all of this side, so the table was ended here.
      Doubt at (300, 0)-(300, 60): No rule closes all of this side, so the table was ended here.
    `
}

test "rules that are spread over two cells aren't a table" {
  tables = rebuild.rebuild(drawn(`
    +--------+
    | ------ |
    | a    b |
    | ------ |
    +--------+
    | c    d |
    | ------ |
    | e    f |
    | ------ |
    +--------+
    `)).tables

  expect tables.size == 1
  expect tables[0].doubts.count(doubt => doubt.kind is :loose_rule) == 4
}

test "a box that reaches into a table's missing corner overlaps it, and keeps its word" {
  var input =
    typeset(200, [40, 60], [line(15, [(10, "Item"), (160, "Draft")])] + in_columns(40, ["Tea 30"]))
  input.rules += across([0], 0, 100) + uprights([0, 100], 0, 60) + uprights([200], 40, 60)
  input.rules += sides_of(Rect { left: 150, top: 10, right: 260, bottom: 30 })
  expect listing.write(rebuild.rebuild(input)) == `
    Table 0: 2 rows, 2 columns, at (0, 0)-(200, 60)
      row 0, column 0: Item  (header)
      row 0, column 1:  (header)
      row 1, column 0: Tea  (header)
      row 1, column 1: 30  [Tea]
      Doubt at (0, 0)-(200, 0): No rule closes all of this side, so the table was ended here.
      Doubt at (200, 0)-(200, 60): No rule closes all of this side, so the table was ended here.
      Doubt at (150, 10)-(200, 30): Another table overlaps this one without being inside one cell. The smaller table got the words here.

    Table 1: 1 row, 1 column, at (150, 10)-(260, 30)
      row 0, column 0: Draft
      Doubt at (150, 10)-(200, 30): Another table overlaps this one without being inside one cell. The smaller table got the words here.
    `
}
