import ./listing
import ./page { Page }
import ./rebuild
import ./settings { Settings }
import ./typesetting { across, in_columns, line, typeset, uprights }

// Whether a line with these cells is doubted in one row with an entry. Two more entries, in rows of
// their own, keep the table from being split.
fn counts_as_entry(first: Str, second: Str, third: Str) -> Bool {
  var input = typeset(
    300,
    [0, 20, 40, 74],
    [
      line(5, [(5, "A"), (205, "1")]),
      line(25, [(5, "B"), (205, "2")]),
      line(45, [(5, "C"), (205, "3")]),
      line(59, [(5, first), (105, second), (205, third)]),
    ],
  )

  input.rules += uprights([0, 100, 200, 300], 0, 74)
  for edit word in input.words { word.text = word.text.replace("_", " ") }
  has_joined_entries(input)
}

fn has_joined_entries(input: Page) -> Bool {
  rebuild.rebuild(input).tables[0].doubts.any(doubt => doubt.kind is :joined_entries)
}

test "an entry has a figure right of a label, or of any text in the first column" {
  expect counts_as_entry("Rent", "", "(4.5%)")
  expect counts_as_entry("", "Rent", "800")
  expect counts_as_entry("17", "800", "paid")
  expect not counts_as_entry("", "17", "800")
  expect not counts_as_entry("", "800", "Rent")
  expect not counts_as_entry("17", "Rent", "paid")
  expect not counts_as_entry("Rent 800", "", "")
}

test "a year is a label, and a blank part is neither a label nor a figure" {
  expect counts_as_entry("", "2026", "800")
  expect not counts_as_entry("Rent", "2026", "2025")
  expect not counts_as_entry("Rent", "_", "")
  expect not counts_as_entry("_", "17", "800")
}

fn counts_in_whole_cell(text: Str, left: Int) -> Bool {
  has_joined_entries(
    typeset(
      200,
      [0, 20, 40, 88],
      [
        line(5, [(5, "A"), (150, "1")]),
        line(25, [(5, "B"), (150, "2")]),
        line(45, [(5, "C"), (150, "3")]),
        line(59, [(5, "a note that runs right across the table")]),
        line(73, [(5, text), (left, "4")]),
      ],
    )
  )
}

test "a crossed gap divides only the lines that have room there" {
  expect counts_in_whole_cell("D", 150)
  expect not counts_in_whole_cell("a label that runs right across it", 180)
}

test "entries whose labels are in a cell that spans rows are a doubt, except with `ruled`" {
  var input =
    typeset(300, [0, 20, 80], in_columns(0, ["Item _ Cost", "Tea _ 30", "Cake _ 40", "Total _ 70"]))
  input.rules += uprights([0, 200, 300], 0, 80) + across([60], 200, 300)
  expect rebuild.rebuild(input, Settings { rows: :ruled }).tables[0].doubts.is_empty()
  expect listing.write(rebuild.rebuild(input)) == `
    Table 0: 3 rows, 2 columns, at (0, 0)-(300, 80)
      row 0, column 0: Item  (header)
      row 0, column 1: Cost  (header)
      rows 1-2, column 0: Tea / Cake / Total  (header)
      row 1, column 1: 30 / 40  [Tea Cake Total; Cost]
      row 2, column 1: 70  [Tea Cake Total; Cost]
      Doubt at (0, 20)-(300, 60): This row has several lines with figures. They were kept together, but may be separate rows.
    `
}
