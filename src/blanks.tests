// Tests of blank cells, where vertical rules run through only some rows.

import ./geometry { Rect }
import ./listing
import ./page { Page }
import ./rebuild
import ./sketches { doubted, first_table, sketch }
import ./typesetting { in_columns, line, sides_of, tabulated, typeset, uprights, with_dots }

test "a blank corner in a row that is taken in is a cell of its own" {
  var input = tabulated(["_ Q1 Q2", "North 120 135", "South 98 101", "West 70 75"])
  input.rules += uprights([0, 100, 200, 300], 20, 80)
  expect listing.write(rebuild.rebuild(input)) == `
    Table 0: 4 rows, 3 columns, at (0, 0)-(300, 80)
      row 0, column 0:  (header)
      row 0, column 1: Q1  (header)
      row 0, column 2: Q2  (header)
      row 1, column 0: North  (header)
      row 1, column 1: 120  [North; Q1]
      row 1, column 2: 135  [North; Q2]
      row 2, column 0: South  (header)
      row 2, column 1: 98  [South; Q1]
      row 2, column 2: 101  [South; Q2]
      row 3, column 0: West  (header)
      row 3, column 1: 70  [West; Q1]
      row 3, column 2: 75  [West; Q2]
      Doubt at (0, 0)-(0, 80): No rule closes all of this side, so the table was ended here.
      Doubt at (300, 0)-(300, 80): No rule closes all of this side, so the table was ended here.
    `
}

test "amounts beside an empty column keep their heading" {
  var input = tabulated(["Item Out In", "Pay _ 900", "Gift _ 50", "Sale _ 12"])
  input.rules += uprights([0, 100, 200, 300], 0, 20)
  expect listing.write(rebuild.rebuild(input)) == `
    Table 0: 4 rows, 3 columns, at (0, 0)-(300, 80)
      row 0, column 0: Item  (header)
      row 0, column 1: Out  (header)
      row 0, column 2: In  (header)
      row 1, column 0: Pay  (header)
      row 1, column 1:  [Pay; Out]
      row 1, column 2: 900  [Pay; In]
      row 2, column 0: Gift  (header)
      row 2, column 1:  [Gift; Out]
      row 2, column 2: 50  [Gift; In]
      row 3, column 0: Sale  (header)
      row 3, column 1:  [Sale; Out]
      row 3, column 2: 12  [Sale; In]
      Doubt at (0, 0)-(0, 80): No rule closes all of this side, so the table was ended here.
      Doubt at (300, 0)-(300, 80): No rule closes all of this side, so the table was ended here.
    `
}

test "a total that is boxed right across its table is split on the drawn lines" {
  var input = tabulated(["Item Qty Cost", "Tea 2 30", "Cake 3 40", "Total _ 70"])
  input.rules += uprights([0, 300], 0, 80) + uprights([100, 200], 0, 60)
  expect listing.write(rebuild.rebuild(input)) == `
    Table 0: 4 rows, 3 columns, at (0, 0)-(300, 80)
      row 0, column 0: Item  (header)
      row 0, column 1: Qty  (header)
      row 0, column 2: Cost  (header)
      row 1, column 0: Tea  (header)
      row 1, column 1: 2  [Tea; Qty]
      row 1, column 2: 30  [Tea; Cost]
      row 2, column 0: Cake  (header)
      row 2, column 1: 3  [Cake; Qty]
      row 2, column 2: 40  [Cake; Cost]
      row 3, column 0: Total  (header)
      row 3, column 1:  [Total; Qty]
      row 3, column 2: 70  [Total; Cost]
    `
}

// Three rows of prices, and a fourth with these phrases.
fn prices_above(phrases: [(Int, Str)]) -> Page {
  rows = in_columns(0, ["Item Qty Cost", "Tea _ 30", "Cake _ 40"])
  typeset(300, [0, 20, 40, 60, 80], rows + [line(65, phrases)])
}

// The same in a box, whose inner vertical rules stop at the last row.
fn boxed_above(phrases: [(Int, Str)]) -> Page {
  var input = prices_above(phrases)
  input.rules += uprights([0, 300], 0, 80) + uprights([100, 200], 0, 60)
  input
}

test "a row that is taken in stays whole just where a phrase is in the way" {
  var input = prices_above([(10, "Total of all before tax"), (210, "70")])
  input.rules += uprights([0, 100, 200, 300], 0, each(20, 60))
  found = first_table(input)
  expect sketch(found)[3] == "Total of all before tax>|70"
    and doubted(found) == [(:crossed_gap, 100, 60, 100, 80)]
}

test "a wide ruled cell isn't split on the drawn lines unless its words show columns" {
  found = first_table(boxed_above([(10, "Tax included")]))
  expect sketch(found)[3] == "Tax included>>" and found.doubts.is_empty()
}

test "nor is it if a word, a phrase or a nested table lies across one" {
  var with_box = boxed_above([(10, "Paid"), (130, "5")])
  with_box.rules += sides_of(Rect { left: 195, top: 65, right: 205, bottom: 75 })
  found =
    first_table(each(with_box, boxed_above([(10, "Paid"), (184, each("yesterday", "the rest"))])))
  expect found.cells[9..].map(cell => cell.span.column_span) == [1, 2]
  expect found.doubts.is_empty()
}

test "a title and a note stay whole, in a box whose total is split" {
  var input = tabulated(["Prices", "Item Qty Cost", "Tea 2 30", "Total _ 30", "Estimated"])
  input.rules += uprights([0, 300], 0, 100) + uprights([100, 200], 20, 60)
  found = first_table(input)
  expect [0, 3, 4].map(row => sketch(found)[row]) == ["Prices>>", "Total||30", "Estimated>>"]
  expect doubted(found) == [(:header_rows, 0, 0, 300, 40)]
}

test "a leader across one drawn line leaves a wide ruled cell whole at that line alone" {
  found = first_table(with_dots(boxed_above([(10, "Total"), (210, "70")]), [(65, 38, 190)]))
  expect found.cells.last()?.column_path == ["Cost"]
    and doubted(found) == [(:crossed_gap, 100, 60, 100, 80)]
}

test "a gap that no drawn line runs through is still unclear" {
  found = first_table(boxed_above([(10, "Total"), (210, "70"), (260, "net")]))
  expect sketch(found)[3] == "Total||70 net"
    and doubted(found) == [(:unclear_gap, 240, 60, 240, 80)]
}

test "a ruled table with no clear gap stays as drawn, though a wide cell's words show columns" {
  var input = boxed_above([(10, "Note"), (60, "net")])
  expect sketch(first_table(input))[3] == "Note net>>"
  expect doubted(first_table(input)) == [(:unclear_gap, 45, 60, 45, 80)]

  input = tabulated(["Item Qty Cost", "Tea 2 30", "Total _ 30", "Note net"])
  input.words[9].box = Rect { left: 60, top: 65, right: 75, bottom: 75 }
  input.rules += uprights([0, 300], 0, 80) + uprights([100, 200], 0, 40)
  expect first_table(input).cells.last()?.span.column_span == 1
}

test "a table reaches over a blank corner to take in its body" {
  var input = tabulated(["_ Q1 Q2", "North 120 135", "South 98 101", "West 70 75"])
  input.rules += uprights([100, 200], 0, 20)
  expect listing.write(rebuild.rebuild(input)) == `
    Table 0: 4 rows, 3 columns, at (0, 0)-(300, 80)
      row 0, column 0:  (header)
      row 0, column 1: Q1  (header)
      row 0, column 2: Q2  (header)
      row 1, column 0: North  (header)
      row 1, column 1: 120  [North; Q1]
      row 1, column 2: 135  [North; Q2]
      row 2, column 0: South  (header)
      row 2, column 1: 98  [South; Q1]
      row 2, column 2: 101  [South; Q2]
      row 3, column 0: West  (header)
      row 3, column 1: 70  [West; Q1]
      row 3, column 2: 75  [West; Q2]
      Doubt at (0, 0)-(0, 80): No rule closes all of this side, so the table was ended here.
      Doubt at (300, 0)-(300, 80): No rule closes all of this side, so the table was ended here.
    `
}

test "a table reaches over an empty last column to take in its headings" {
  var input = tabulated(["Item Out In", "Pay 900 _", "Gift 50 _", "Sale 12 _"])
  input.rules += uprights([100, 200], 20, 80)
  expect listing.write(rebuild.rebuild(input)) == `
    Table 0: 4 rows, 3 columns, at (0, 0)-(300, 80)
      row 0, column 0: Item  (header)
      row 0, column 1: Out  (header)
      row 0, column 2: In  (header)
      row 1, column 0: Pay  (header)
      row 1, column 1: 900  [Pay; Out]
      row 1, column 2:  [Pay; In]
      row 2, column 0: Gift  (header)
      row 2, column 1: 50  [Gift; Out]
      row 2, column 2:  [Gift; In]
      row 3, column 0: Sale  (header)
      row 3, column 1: 12  [Sale; Out]
      row 3, column 2:  [Sale; In]
      Doubt at (0, 0)-(0, 80): No rule closes all of this side, so the table was ended here.
      Doubt at (300, 0)-(300, 80): No rule closes all of this side, so the table was ended here.
    `
}

fn boxes_of(input: Page) -> List<(Int, Int, Int, Int)> {
  rebuild.rebuild(input).tables
    .map(each => (each.box.left, each.box.top, each.box.right, each.box.bottom))
}

test "a table reaches out on just the sides that a row needs" {
  var input = tabulated(["_ _ Q1 Q2", "_ _ 120 135"])
  (left, right) = (each(0, 200), each(400, 500))
  for edit rule in input.rules { rule.right = 500 }
  input.rules[2] = Rect { left, top: 40, right, bottom: 40 }
  input.rules += uprights([200, 300, 400], 0, 20)
  expect boxes_of(input) == [(left, 0, right, 40)]
}

test "a table doesn't reach out for a band that is no row of it" {
  var input = tabulated(["_ Q1 Q2", each("Estimated", "Northumberlandshires _ 135")])
  input.rules += uprights([100, 200], 0, 20)
  expect boxes_of(input) == [(100, 0, 300, 20)]
}

test "nor for a rule that a lower table can take in as it is" {
  var input = tabulated(["_ Q1 Q2", "North 120 135", "South 98 101", "All 218 236"])
  input.rules += uprights([100, 200], 0, 20) + uprights([100, 200], 60, 80)
  expect boxes_of(input) == [(100, 0, 300, 20), (0, 40, 300, 80)]
}

test "a note that is all in one drawn column stays whole, with a doubt about its gap" {
  var input = tabulated(["Item Qty Cost", "Tea 2 30", "Note net"])
  input.words[7].box = Rect { left: 60, top: 45, right: 75, bottom: 55 }
  input.rules += uprights([0, 300], 0, 60) + uprights([100, 200], 0, 40)
  expect listing.write(rebuild.rebuild(input)) == `
    Table 0: 3 rows, 3 columns, at (0, 0)-(300, 60)
      row 0, column 0: Item  (header)
      row 0, column 1: Qty  (header)
      row 0, column 2: Cost  (header)
      row 1, column 0: Tea  (header)
      row 1, column 1: 2  [Tea; Qty]
      row 1, column 2: 30  [Tea; Cost]
      row 2, columns 0-2: Note net  (header)
      Doubt at (45, 40)-(45, 60): There may be a column break here, but the gap is narrow or too few lines show it, so none was made.
    `
}
