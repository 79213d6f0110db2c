import ./doubts { Doubt }
import ./listing
import ./page { Page }
import ./rebuild
import ./typesetting { line, sides_of, typeset, uprights }

const products = [
  line(5, [(5, "Product"), (165, "Units"), (260, "Revenue")]),
  line(25, [(5, "Alpha"), (180, "12"), (270, "1,340")]),
  line(45, [(5, "Beta"), (185, "7"), (280, "980")]),
]

test "a table takes in its headings, where vertical rules run through its body alone" {
  var input = typeset(300, [0, 20, 40, 60], products)
  input.rules += uprights([0, 100, 200, 300], 20, 60)
  expect listing.write(rebuild.rebuild(input)) == `
    Table 0: 3 rows, 3 columns, at (0, 0)-(300, 60)
      row 0, column 0: Product  (header)
      row 0, column 1: Units  (header)
      row 0, column 2: Revenue  (header)
      row 1, column 0: Alpha  (header)
      row 1, column 1: 12  [Alpha; Units]
      row 1, column 2: 1,340  [Alpha; Revenue]
      row 2, column 0: Beta  (header)
      row 2, column 1: 7  [Beta; Units]
      row 2, column 2: 980  [Beta; Revenue]
      Doubt at (0, 0)-(0, 60): No rule closes all of this side, so the table was ended here.
      Doubt at (300, 0)-(300, 60): No rule closes all of this side, so the table was ended here.
    `
}

test "a table takes in its body, where vertical rules run through its headings alone" {
  var input = typeset(
    300,
    [0, 20, 40, 60, 80],
    products + [line(65, [(5, "Gamma"), (180, "31"), (270, "2,115")])],
  )
  input.rules += uprights([0, 100, 200, 300], 0, 20)
  expect listing.write(rebuild.rebuild(input)) == `
    Table 0: 4 rows, 3 columns, at (0, 0)-(300, 80)
      row 0, column 0: Product  (header)
      row 0, column 1: Units  (header)
      row 0, column 2: Revenue  (header)
      row 1, column 0: Alpha  (header)
      row 1, column 1: 12  [Alpha; Units]
      row 1, column 2: 1,340  [Alpha; Revenue]
      row 2, column 0: Beta  (header)
      row 2, column 1: 7  [Beta; Units]
      row 2, column 2: 980  [Beta; Revenue]
      row 3, column 0: Gamma  (header)
      row 3, column 1: 31  [Gamma; Units]
      row 3, column 2: 2,115  [Gamma; Revenue]
      Doubt at (0, 0)-(0, 80): No rule closes all of this side, so the table was ended here.
      Doubt at (300, 0)-(300, 80): No rule closes all of this side, so the table was ended here.
    `
}

test "a table takes in its total, but not a title across its rules or a note" {
  var input = typeset(
    300,
    [-30, 0, 20, 40, 60, 80, 110],
    [line(-18, [(5, "Table 3"), (70, "Quarterly sales")])]
      + products
      + [line(65, [(5, "Total"), (180, "19"), (270, "2,320")]), line(86, [(5, "Source: ledger")])],
  )

  input.rules += uprights([0, 100, 200, 300], 0, 60)
  expect listing.write(rebuild.rebuild(input)) == `
    Table 0: 4 rows, 3 columns, at (0, 0)-(300, 80)
      row 0, column 0: Product  (header)
      row 0, column 1: Units  (header)
      row 0, column 2: Revenue  (header)
      row 1, column 0: Alpha  (header)
      row 1, column 1: 12  [Alpha; Units]
      row 1, column 2: 1,340  [Alpha; Revenue]
      row 2, column 0: Beta  (header)
      row 2, column 1: 7  [Beta; Units]
      row 2, column 2: 980  [Beta; Revenue]
      row 3, column 0: Total  (header)
      row 3, column 1: 19  [Total; Units]
      row 3, column 2: 2,320  [Total; Revenue]
      Doubt at (0, 0)-(0, 80): No rule closes all of this side, so the table was ended here.
      Doubt at (300, 0)-(300, 80): No rule closes all of this side, so the table was ended here.

    Unplaced words
      Table 3 Quarterly sales Source: ledger
    `
}

// The products, of which only the last two rows are ruled.
fn ruled_body() -> Page {
  var input = typeset(300, [0, 20, 40, 60], products)
  input.rules += uprights([0, 100, 200, 300], 20, 60)
  input
}

fn row_counts(input: Page) -> List<Int> {
  rebuild.rebuild(input).tables.map(each => each.rows.size)
}

test "a rule's ends may differ from the table's sides by the tolerance, and no more" {
  var input = ruled_body()
  input.rules[0].left = each(-3, 3)
  expect rebuild.rebuild(input) == rebuild.rebuild(ruled_body())

  input.rules[0].right = each(296, 304)
  expect row_counts(input) == [2]
}

test "a word may touch the line of a vertical rule, but not lie across it" {
  var input = ruled_body()
  input.words[1].box.right = 200
  input.words[2].box.left = 200
  expect row_counts(input) == [3]

  input.words[1].box.right = 201
  expect row_counts(input) == [2]
}

test "an underline doesn't stop a table, but another rule across its columns does" {
  var input = ruled_body()
  input.rules.push(Rect { left: 160, top: 14, right: 295, bottom: 14 })
  expect row_counts(input) == [3]
  expect rebuild.rebuild(input).tables[0].doubts.any(doubt => doubt.kind is :loose_rule)

  input.rules.push(Rect { left: 10, top: 14, right: 160, bottom: 14 })
  expect row_counts(input) == [2]
}

// The ruled body, with two lines of text and a box under it.
fn boxed_below(phrases: [(Int, Str)], box_left: Int) -> Page {
  var input =
    typeset(300, [0, 20, 40, 60, 100], products + [line(68, phrases), line(82, [(5, "more")])])
  input.rules += uprights([0, 100, 200, 300], 20, 60)
  input.rules += sides_of(Rect { left: box_left, top: 68, right: box_left + 10, bottom: 78 })
  input
}

test "a wrapped label beside a check box is taken in, unless the box is across a vertical rule's line" {
  expect row_counts(boxed_below([(5, "Sold and")], 180)) == [4, 1]
  expect row_counts(boxed_below([(5, "Sold and")], 195)) == [3, 1]
}

test "prose beside a box isn't taken in, even if the vertical rules' lines miss its words" {
  prose = [(5, "Receipts rose again"), (101, "in the month of June"), (201, "too")]
  expect row_counts(boxed_below(prose, 280)) == [3, 1]
}

test "a table grows inside a cell, but not out of it" {
  var input = ruled_body()
  input.rules += sides_of(Rect { left: -10, top: -10, right: 310, bottom: 70 })
  expect row_counts(input) == [1, 3]

  input.rules.push(Rect { left: -10, top: 15, right: 310, bottom: 15 })
  expect row_counts(input) == [2, 2]
}

test "a table of horizontal rules that is taken in keeps the doubt about its top" {
  var input = typeset(
    300,
    [-76, -56, -36, 0, 20, 40, 60, 80],
    [
      line(-71, [(5, "Item"), (270, "Cost")]),
      line(-51, [(5, "Rent"), (280, "800")]),
      line(-16, [(5, "Table 2")]),
    ]
      + products
      + [line(65, [(5, "Gamma"), (180, "31"), (270, "2,115")])],
  )

  input.rules += uprights([0, 100, 200, 300], 60, 80)
  expect row_counts(input) == [2, 4]
  expect rebuild.rebuild(input).tables[1].doubts.last()
    == Doubt(:parted_table, Rect { left: 0, top: -36, right: 300, bottom: 0 })
}

test "headings that graze a ruled table's top don't nest it among the rows around it" {
  var input = typeset(
    300,
    [0, 20, 40, 60, 80],
    products + [line(65, [(5, "Total"), (180, "19"), (270, "2,320")])],
  )
  input.rules += uprights([0, 100, 200, 300], 20, 40)
  for edit word in input.words[..3] { word.box.bottom = 21 }
  expect row_counts(input) == [4]
}

test "a table with no rule at its top keeps its first row apart from the one that it takes in" {
  var input = typeset(300, [0, 40, 60], products)
  input.rules += uprights([0, 100, 200, 300], 20, 60)
  [found] = rebuild.rebuild(input).tables else panic("one table")
  expect found.cells.map(cell => cell.text)
    == ["Product", "Units", "Revenue", "Alpha", "12", "1,340", "Beta", "7", "980"]
  expect found.cells[4].unruled_sides == [:top]
  expect found.doubts.has(Doubt(:irregular_region, Rect {
    left: 100,
    top: 20,
    right: 200,
    bottom: 20,
  }))
}

test "a wrapped label that stops a table from growing gives the table below it a doubt" {
  var input = typeset(
    300,
    [0, 20, 40, 76, 96, 116],
    products[..2].list() + [
      line(45, [(5, "Sold in")]),
      line(59, [(5, "June")]),
      line(81, [(5, "Beta"), (185, "7"), (280, "980")]),
      line(101, [(5, "Gamma"), (180, "31"), (270, "2,115")]),
    ],
  )

  (top, bottom) = each((0, 20), (96, 116))
  input.rules += uprights([0, 100, 200, 300], top, bottom)
  expect row_counts(input) == [2, 2]
  expect rebuild.rebuild(input).tables[1].doubts.last()
    == Doubt(:parted_table, Rect { left: 0, top: 40, right: 300, bottom: 76 })
}
