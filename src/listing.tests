import ./page { Page, Word }
import ./pictures { drawn }
import ./rebuild

test "a listing has cells, paths, nesting, doubts and words" {
  input = drawn(`
    Stock
    +------+-------+
    | Item | Size  |
    +------+-------+
    | Big  | 1     |
    | box  +-------+
    |      | +---+ |
    |      | |abcde|
    |      | +---+ |
    +------+-------+
    `)

  expect write(rebuild.rebuild(input)) == `
    Table 0: 3 rows, 2 columns, at (4, 24)-(124, 152)
      row 0, column 0: Item  (header)
      row 0, column 1: Size  (header)
      rows 1-2, column 0: Big / box  (header)
      row 1, column 1: 1  [Big box; Size]
      row 2, column 1: <table 1>  [Big box; Size]

    Table 1: 1 row, 1 column, at (76, 104)-(108, 136), nested in table 0
      row 0, column 0: abcde
      Doubt at (108, 104)-(108, 136): No rule closes all of this side, so the table was ended here.

    Doubtful words
      abcde (word 6, table 1): It reaches past the border of its cell. It was put in the cell that has its center.

    Unplaced words
      Stock
    `
}

test "a word can't send the terminal a command" {
  word = Word { id: 0, text: "a\u{1b}[2J\nb", box: Rect { left: 0, top: 0, right: 1, bottom: 1 } }
  written = write(rebuild.rebuild(Page { rules: [], words: [word] }))
  expect written.starts_with("No tables were found.\n\nUnplaced words\n  a")
  expect written.lines().size == 4 and not written.contains("\u{1b}")
}
