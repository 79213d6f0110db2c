import ./page { Page, Word }
import ./pictures { drawn }
import ./random_pages { Options, scrawled_page }
import ./rebuild

test "a listing has cells, paths, nesting, doubts and words" {
  input = drawn(`
    Stock
    +------+-------+
    | Item | Size  |
    +------+-------+
    | Big  | 1     |
    | box  +-------+
    |      | +---+ |
    |      | |abcde|
    |      | +---+ |
    +------+-------+
    `)

  expect write(rebuild.rebuild(input)) == `
    Table 0: 3 rows, 2 columns, at (4, 24)-(124, 152)
      row 0, column 0: Item  (header)
      row 0, column 1: Size  (header)
      rows 1-2, column 0: Big / box  (header)
      row 1, column 1: 1  [Big box; Size]
      row 2, column 1: <table 1>  [Big box; Size]

    Table 1: 1 row, 1 column, at (76, 104)-(108, 136), nested in table 0
      row 0, column 0: abcde
      Doubt at (108, 104)-(108, 136): No rule closes all of this side, so the table was ended here.

    Doubtful words
      abcde (word 6, table 1): It reaches past the border of its cell. It was put in the cell that has its center.

    Unplaced words
      Stock
    `
}

test "a word can't send the terminal a command" {
  word = Word { id: 0, text: "a\u{1b}[2J\nb", box: Rect { left: 0, top: 0, right: 1, bottom: 1 } }
  written = write(rebuild.rebuild(Page { rules: [], words: [word] }))
  expect written.starts_with("No tables were found.\n\nUnplaced words\n  a")
  expect written.lines().size == 4 and not written.contains("\u{1b}")
}

// The words on a cell's line, without its place, its nested tables and its paths.
fn words_shown(line: Str) -> List<Str> {
  (_, some(after_place)) = line.cut(':') else panic("a cell's line has a colon")
  own = after_place.cut_text("  ").0.cut('<').0
  own.words().filter(word => word != "/")
}

test "on any page, each word is listed once, on its cell's line or among the unplaced" (
  seed: u64,
  options: Options,
) {
  input = scrawled_page(seed)
  found = rebuild.rebuild(input, options.settings())
  written = write(found)
  lines = written.lines()
  in_cells = lines.filter(line => line.starts_with("  row")).map(line => words_shown(line).sorted())
  cells = found.tables.flat_map(each => each.cells)
  expect in_cells == cells.map(cell => cell.words.map(word => word.text[..]).sorted())

  unplaced = written.cut_text("Unplaced words\n").1 else ""
  expect (in_cells.flat_map(words => words) + unplaced.words().list()).sorted()
    == input.words.map(word => word.text[..]).sorted()
}
