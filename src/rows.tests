import ./page { Page }
import ./rebuild { Settings }
import ./report { Table }
import ./typesetting { line, typeset, uprights }

fn first_table(input: Page, mode: Mode = :auto) -> Table {
  rebuild.rebuild(input, Settings { rows: mode }).tables[0]
}

// Each row's cells, with a `>` for each further column that one spans.
fn Table.sketch(self) -> List<Text> {
  @cells.chunks_by(cell => cell.span.row).map(row => {
    row.map(cell => cell.text + ">".repeat(cell.span.column_span - 1)).join("|")
  })
}

// The kind, the top and the bottom of each doubt that isn't about an open side.
fn Table.doubted(self) -> List<(Kind, Int, Int)> {
  @doubts
    .filter(doubt => doubt.kind is not :open_side)
    .map(doubt => (doubt.kind, doubt.box.top, doubt.box.bottom))
}

fn products(rule_ys: [Int], tops: [Int]) -> Page {
  typeset(300, rule_ys, [
    line(5, [(5, "Product"), (165, "Units"), (260, "Revenue")]),
    line(tops[0], [(5, "Alpha"), (180, "12"), (270, "1,340")]),
    line(tops[1], [(5, "Beta"), (185, "7"), (280, "980")]),
    line(tops[2], [(5, "Gamma"), (180, "31"), (270, "2,115")]),
    line(tops[3], [(5, "Delta"), (185, "5"), (280, "410")]),
  ])
}

test "a table isn't split if only half of its entries share a row, but that row is a doubt" {
  var input = products([0, 20, 40, 74, 94], [25, 45, 59, 79])
  input.rules += uprights([0, 100, 200, 300], 0, 94)
  found = first_table(input)
  expect found.sketch()
    == ["Product|Units|Revenue", "Alpha|12|1,340", "Beta\nGamma|7\n31|980\n2,115", "Delta|5|410"]
  expect found.doubted() == [(:joined_entries, 40, 74)]
}

test "`ruled` keeps the ruled rows, and doesn't look for entries" {
  found = first_table(products([0, 20, 84], [25, 39, 53, 67]), :ruled)
  expect found.sketch()
    == ["Product|Units|Revenue", "Alpha\nBeta\nGamma\nDelta|12\n7\n31\n5|1,340\n980\n2,115\n410"]
  expect found.doubted() == [(:unruled_rows, 20, 84)]
}

fn glossary() -> Page {
  typeset(
    200,
    [0, 20, 56],
    [
      line(5, [(5, "Code"), (100, "Meaning")]),
      line(25, [(5, "n/a"), (100, "missing")]),
      line(40, [(5, "est"), (100, "estimated")]),
    ],
  )
}

test "`lines` starts a row at every line, and the break is an unruled side" {
  found = first_table(glossary(), :lines)
  expect found.sketch() == ["Code|Meaning", "n/a|missing", "est|estimated"]
  expect found.rows.map(row => row.top) == [0, 20, 37]
  expect found.cells[3].unruled_sides == [:left, :right, :bottom]
  expect found.cells[5].unruled_sides == [:left, :top, :right]
  expect found.cells[4..].map(cell => cell.after_break) == [false, true]
  expect found.cells[5].row_path == ["est"] and found.cells[5].column_path == ["Meaning"]
  expect found.doubted().is_empty()
}

test "`lines` leaves a table of one column alone" {
  var input = typeset(200, [0, 40], [line(5, [(5, "One")]), line(25, [(5, "Two")])])
  input.rules += uprights([0, 200], 0, 40)
  expect first_table(input, :lines).sketch() == ["One\nTwo"]
}

test "a word from outside the table stops a break that would cut it, but not one that touches it" {
  var input = glossary()
  right = each(0, 1)
  input.words.push(Word {
    id: 6,
    text: "note",
    box: Rect { left: -30, top: 32, right, bottom: 42 },
  })

  expect first_table(input, :lines).rows.size == 3 - right
}

test "the header rows that are given count the new rows" {
  found = rebuild.rebuild(glossary(), Settings { rows: :lines, header_rows: 2 }).tables[0]
  expect found.cells[5].column_path == ["Meaning", "missing"]
}
