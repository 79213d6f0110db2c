import ./pictures { drawn, drawn_box }
import ./geometry
import ./report { Row }
import ./sketches { sketch }

// Each cell as (row, column, row span, column span).
fn Table.spans(self) -> List<(Int, Int, Int, Int)> {
  @cells.map(cell => (cell.span.row, cell.span.column, cell.span.row_span, cell.span.column_span))
}

test "merged cells get their row and column spans" {
  [found] = rebuild(drawn(`
    +--+-----+
    |  |     |
    |  +--+--+
    |  |  |  |
    +--+--+--+
    `)).tables
    else panic("one table")

  expect found.box == drawn_box(0, 0, 9, 4)
  expect found.rows == [Row { top: 8, bottom: 40 }, Row { top: 40, bottom: 72 }]
  expect found.columns.map(column => column.left) == [4, 28, 52]
  expect found.spans() == [(0, 0, 2, 1), (0, 1, 1, 2), (1, 1, 1, 1), (1, 2, 1, 1)]
}

test "tables come in reading order, and a lone rule isn't one" {
  tables = rebuild(drawn(`
    ------  +--+
    +--+    |  |
    |  |    +--+
    +--+
    `)).tables

  expect tables.map(each => (each.id, each.box))
    == [(0, drawn_box(8, 0, 11, 2)), (1, drawn_box(0, 1, 3, 3))]
}

test "words go in the cell that they are in, and the rest are unplaced" {
  found = rebuild(drawn(`
    Table 1
    +---------+-----+
    | Big red | 12  |
    | pen     +-----+ note
    |         |     |
    +---------+-----+
    `))

  expect found.tables.map(each => sketch(each)) == [["Big red\npen|12", ""]]
  expect found.unplaced_words.map(word => word.text) == ["Table", "1", "note"]
}

test "a word that is centered on a rule goes to the right of it, once" {
  var input = drawn(`
    +---+---+
    |   |   |
    +---+---+
    `)

  input.words = [Word { id: 0, text: "on", box: drawn_box(3, 1, 5, 1) }]
  expect rebuild(input).tables.map(each => sketch(each)) == [["|on"]]
}

fn sketches_of(input: Page) -> List<List<Text>> { rebuild(input).tables.map(each => sketch(each)) }

test "a table with no outer border ends where its rules do" {
  expect sketches_of(drawn(`
       |   |
     a | b | c
    ---+---+---
     d | e | f
       |   |
    `))
    == [["a|b|c", "d|e|f"]]
}

test "rules that end unevenly at an open side still divide its rows" {
  var input = drawn(`
    ----+---
      a | b
     ---+---
      c | d
    ----+---
    `)

  input.rules.push(geometry.Rect { left: 6, top: 40, right: 20, bottom: 40 })
  expect sketches_of(input) == [["a|b", "c|d"]]
}

test "a table doesn't grow where one rule runs on, or where there are no words" {
  expect sketches_of(drawn(`
    ---+---+------
       | a | note
    ---+---+
    `))
    == [["a"]]
}

test "a chart's axes aren't a table" {
  expect sketches_of(drawn(`
    |
    | rising
    +--------
    `))
    .is_empty()
}
