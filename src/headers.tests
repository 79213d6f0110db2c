import ./listing
import ./pictures { drawn }
import ./rebuild
import ./report { Table }
import ./settings { Settings }
import ./sketches { doubt_kinds, first_table }
import ./typesetting { in_columns, line, typeset, uprights }

fn table_in(picture: Str, settings: Settings = Settings {}) -> Table {
  first_table(drawn(picture), settings)
}

// Each body cell, as "row path / column path = text".
fn Table.facts(self) -> List<Text> {
  @cells.filter(cell => cell.role is :body).map(cell => {
    "{cell.row_path.join(">")} / {cell.column_path.join(">")} = {cell.text}"
  })
}

const sales = `
  +-------+------+---------+-----+
  | Area  | Town | Sales   | All |
  |       |      +----+----+ tax |
  |       |      | Q1 | Q2 |     |
  +-------+------+----+----+-----+
  | North | Oslo | 1  | 2  | 3   |
  |       +------+----+----+-----+
  |       | Alta | 4       | 5   |
  +-------+------+---------+-----+
  `

test "a cell's paths have the headings that cover all of it" {
  found = table_in(sales)
  expect (found.header_rows, found.header_columns) == (2, 2)
  expect found.facts() == [
    "North>Oslo / Sales>Q1 = 1",
    "North>Oslo / Sales>Q2 = 2",
    "North>Oslo / All tax = 3",
    "North>Alta / Sales = 4",
    "North>Alta / All tax = 5",
  ]

  expect doubt_kinds(found) == [:header_columns]
}

test "the counts of headers can be given, even if a table is smaller" {
  found = table_in(sales, Settings { header_rows: 0, header_columns: 1 })
  expect found.facts().last() == "North /  = 5"
  expect found.doubts.is_empty()

  all_headers = table_in(sales, Settings { header_rows: 9, header_columns: 9 })
  expect (all_headers.header_rows, all_headers.header_columns) == (4, 5)
}

fn under_a_wide_heading(second_row: Str) -> Table {
  table_in(
    `
      +---+-------------+
      |   | Price       |
      +---+------+------+
      |   | second_row_ |
      +---+------+------+
      | a | 7    | 8    |
      +---+------+------+
      `.replace("second_row_", second_row)
  )
}

test "labels and years under a wide heading are headers, figures aren't, and either is a doubt" {
  expect under_a_wide_heading("low  | high").facts() == ["a / Price>low = 7", "a / Price>high = 8"]
  expect under_a_wide_heading("2025 | 2026").header_rows == 2
  expect under_a_wide_heading("$1.5 | 3000").header_rows == 1
  expect doubt_kinds(under_a_wide_heading(each("low  | high", "$1.5 | 3000"))) == [:header_rows]
}

test "a short title doesn't hide the headings below it" {
  found = table_in(`
    +------+------+
    | Shop |      |
    +------+------+
    | Item | Cost |
    +------+------+
    | Pen  |   12 |
    +------+------+
    `)

  expect found.facts() == ["Pen / Cost = 12"]
}

test "a table always keeps a row and a column for its body" {
  expect table_in("+---+\n| a |\n+---+").facts() == [" /  = a"]
  expect table_in(`
    +---+---+
    | a | b |
    |   +---+
    |   | c |
    +---+---+
    `)
      .facts()
    == ["a / b = c"]
}

test "figures that become headings, because no rule is above the real ones, are a doubt" {
  rows = in_columns(0, ["Item Qty Cost", "Tea 2 30", "Cake 3 40", "Jam 1 9", "Oil 4 25"])
  expect listing.write(rebuild.rebuild(typeset(300, [20, 40, 60, 80], rows))) == `
    Table 0: 3 rows, 3 columns, at (0, 20)-(300, 80)
      row 0, column 0: Tea  (header)
      row 0, column 1: 2  (header)
      row 0, column 2: 30  (header)
      row 1, column 0: Cake  (header)
      row 1, column 1: 3  [Cake; 2]
      row 1, column 2: 40  [Cake; 30]
      row 2, column 0: Jam  (header)
      row 2, column 1: 1  [Jam; 2]
      row 2, column 2: 9  [Jam; 30]
      Doubt at (0, 20)-(0, 80): No rule closes all of this side, so the table was ended here.
      Doubt at (300, 20)-(300, 80): No rule closes all of this side, so the table was ended here.
      Doubt at (0, 20)-(300, 40): These rows were taken as headers from their spans and text, but there may be more or fewer.

    Unplaced words
      Item Qty Cost Oil 4 25
    `
}

test "given counts put a spanning heading in every path, and leave no row headers" {
  var input = typeset(
    200,
    [0, 20, 40, 60],
    [
      line(5, [(85, "Prices")]),
      line(25, [(10, "Low"), (150, "High")]),
      line(45, [(10, "12"), (150, "30")]),
    ],
  )

  input.rules += uprights([0, 200], 0, 60)
  expect listing.write(rebuild.rebuild(input, Settings { header_rows: 2, header_columns: 0 })) == `
    Table 0: 3 rows, 2 columns, at (0, 0)-(200, 60)
      row 0, columns 0-1: Prices  (header)
      row 1, column 0: Low  (header)
      row 1, column 1: High  (header)
      row 2, column 0: 12  [Prices > Low]
      row 2, column 1: 30  [Prices > High]
      Doubt at (0, 0)-(200, 20): This was taken as a heading over all the unruled columns below it, but may name just one.
    `
}
