// Tests of where one table with only horizontal rules ends, and the next begins.

import ./geometry { Rect }
import ./listing
import ./rebuild
import ./typesetting { line, sides_of, typeset }

test "a wrapped label that parts a table is a doubt of the lower part" {
  input = typeset(
    300,
    [0, 20, 40, 74, 94, 114],
    [
      line(5, [(5, "Product"), (165, "Units"), (260, "Revenue")]),
      line(25, [(5, "Alpha"), (180, "12"), (270, "1,340")]),
      line(45, [(5, "Withdrawn")]),
      line(59, [(5, "products")]),
      line(79, [(5, "Beta"), (185, "7"), (280, "980")]),
      line(99, [(5, "Gamma"), (180, "31"), (270, "2,115")]),
    ],
  )

  expect listing.write(rebuild.rebuild(input)) == `
    Table 0: 2 rows, 3 columns, at (0, 0)-(300, 40)
      row 0, column 0: Product  (header)
      row 0, column 1: Units  (header)
      row 0, column 2: Revenue  (header)
      row 1, column 0: Alpha  (header)
      row 1, column 1: 12  [Alpha; Units]
      row 1, column 2: 1,340  [Alpha; Revenue]
      Doubt at (0, 0)-(0, 40): No rule closes all of this side, so the table was ended here.
      Doubt at (300, 0)-(300, 40): No rule closes all of this side, so the table was ended here.

    Table 1: 2 rows, 3 columns, at (0, 74)-(300, 114)
      row 0, column 0: Beta  (header)
      row 0, column 1: 7  (header)
      row 0, column 2: 980  (header)
      row 1, column 0: Gamma  (header)
      row 1, column 1: 31  [Gamma; 7]
      row 1, column 2: 2,115  [Gamma; 980]
      Doubt at (0, 74)-(0, 114): No rule closes all of this side, so the table was ended here.
      Doubt at (300, 74)-(300, 114): No rule closes all of this side, so the table was ended here.
      Doubt at (0, 74)-(300, 94): These rows were taken as headers from their spans and text, but there may be more or fewer.
      Doubt at (0, 40)-(300, 74): This was taken to part two tables, but may be a row of a single one.

    Unplaced words
      Withdrawn products
    `
}

test "a caption above a row of labels parts two tables" {
  input = typeset(
    300,
    [0, 20, 40, 76, 96, 116],
    [
      line(5, [(5, "Product"), (165, "Units"), (260, "Revenue")]),
      line(25, [(5, "Alpha"), (180, "12"), (270, "1,340")]),
      line(60, [(5, "Table 2: Staff")]),
      line(81, [(5, "Region"), (165, "Staff"), (280, "Pay")]),
      line(101, [(5, "North"), (185, "4"), (280, "900")]),
    ],
  )

  expect listing.write(rebuild.rebuild(input)) == `
    Table 0: 2 rows, 3 columns, at (0, 0)-(300, 40)
      row 0, column 0: Product  (header)
      row 0, column 1: Units  (header)
      row 0, column 2: Revenue  (header)
      row 1, column 0: Alpha  (header)
      row 1, column 1: 12  [Alpha; Units]
      row 1, column 2: 1,340  [Alpha; Revenue]
      Doubt at (0, 0)-(0, 40): No rule closes all of this side, so the table was ended here.
      Doubt at (300, 0)-(300, 40): No rule closes all of this side, so the table was ended here.

    Table 1: 2 rows, 3 columns, at (0, 76)-(300, 116)
      row 0, column 0: Region  (header)
      row 0, column 1: Staff  (header)
      row 0, column 2: Pay  (header)
      row 1, column 0: North  (header)
      row 1, column 1: 4  [North; Staff]
      row 1, column 2: 900  [North; Pay]
      Doubt at (0, 76)-(0, 116): No rule closes all of this side, so the table was ended here.
      Doubt at (300, 76)-(300, 116): No rule closes all of this side, so the table was ended here.
      Doubt at (0, 40)-(300, 76): This was taken to part two tables, but may be a row of a single one.

    Unplaced words
      Table 2: Staff
    `
}

test "a section's label above a row of figures stays a row" {
  input = typeset(
    300,
    [0, 20, 40, 76, 96, 116],
    [
      line(5, [(5, "Product"), (165, "Units"), (260, "Revenue")]),
      line(25, [(5, "Alpha"), (180, "12"), (270, "1,340")]),
      line(60, [(5, "Services")]),
      line(81, [(5, "Beta"), (185, "7"), (280, "980")]),
      line(101, [(5, "Gamma"), (180, "31"), (270, "2,115")]),
    ],
  )

  expect listing.write(rebuild.rebuild(input)) == `
    Table 0: 5 rows, 3 columns, at (0, 0)-(300, 116)
      row 0, column 0: Product  (header)
      row 0, column 1: Units  (header)
      row 0, column 2: Revenue  (header)
      row 1, column 0: Alpha  (header)
      row 1, column 1: 12  [Alpha; Units]
      row 1, column 2: 1,340  [Alpha; Revenue]
      row 2, column 0: Services  (header)
      row 2, column 1:  [Services; Units]
      row 2, column 2:  [Services; Revenue]
      row 3, column 0: Beta  (header)
      row 3, column 1: 7  [Beta; Units]
      row 3, column 2: 980  [Beta; Revenue]
      row 4, column 0: Gamma  (header)
      row 4, column 1: 31  [Gamma; Units]
      row 4, column 2: 2,115  [Gamma; Revenue]
      Doubt at (0, 0)-(0, 116): No rule closes all of this side, so the table was ended here.
      Doubt at (300, 0)-(300, 116): No rule closes all of this side, so the table was ended here.
    `
}

test "prose beside a box parts two tables, and a wrapped label beside one is a row" {
  var input = typeset(
    300,
    [0, 20, 40, 100, 120, 154, 174],
    [
      line(5, [(5, "Product"), (165, "Units"), (260, "Revenue")]),
      line(25, [(5, "Alpha"), (180, "12"), (270, "1,340")]),
      line(55, [(5, "Staff numbers fell in every region during the year, and")]),
      line(69, [(5, "pay was frozen until the review that is due next spring")]),
      line(105, [(5, "Region"), (165, "Staff"), (280, "Pay")]),
      line(125, [(5, "South and")]),
      line(139, [(5, "islands")]),
      line(159, [(5, "North"), (185, "4"), (280, "900")]),
    ],
  )

  input.rules += sides_of(Rect { left: 275, top: 55, right: 290, bottom: 70 })
  input.rules += sides_of(Rect { left: 180, top: 125, right: 190, bottom: 135 })
  expect listing.write(rebuild.rebuild(input)) == `
    Table 0: 2 rows, 3 columns, at (0, 0)-(300, 40)
      row 0, column 0: Product  (header)
      row 0, column 1: Units  (header)
      row 0, column 2: Revenue  (header)
      row 1, column 0: Alpha  (header)
      row 1, column 1: 12  [Alpha; Units]
      row 1, column 2: 1,340  [Alpha; Revenue]
      Doubt at (0, 0)-(0, 40): No rule closes all of this side, so the table was ended here.
      Doubt at (300, 0)-(300, 40): No rule closes all of this side, so the table was ended here.

    Table 1: 1 row, 1 column, at (275, 55)-(290, 70)
      row 0, column 0:

    Table 2: 3 rows, 3 columns, at (0, 100)-(300, 174)
      row 0, column 0: Region  (header)
      row 0, column 1: Staff  (header)
      row 0, column 2: Pay  (header)
      row 1, column 0: South and / islands  (header)
      row 1, column 1: <table 3>  [South and islands; Staff]
      row 1, column 2:  [South and islands; Pay]
      row 2, column 0: North  (header)
      row 2, column 1: 4  [North; Staff]
      row 2, column 2: 900  [North; Pay]
      Doubt at (0, 100)-(0, 174): No rule closes all of this side, so the table was ended here.
      Doubt at (300, 100)-(300, 174): No rule closes all of this side, so the table was ended here.

    Table 3: 1 row, 1 column, at (180, 125)-(190, 135), nested in table 2
      row 0, column 0:

    Unplaced words
      Staff numbers fell in every region during the year, and pay was frozen until the review that is due next spring
    `
}

test "a tall box close to prose doesn't make one line of it" {
  var input = typeset(
    200,
    [0, 20, 40, 110, 130, 150],
    [
      line(5, [(5, "Item"), (150, "Cost")]),
      line(25, [(5, "Rent"), (150, "800")]),
      line(70, [(5, "Receipts rose in every single month")]),
      line(84, [(5, "of the year")]),
      line(115, [(5, "Item"), (150, "Sum")]),
      line(135, [(5, "Fees"), (150, "120")]),
    ],
  )

  input.rules += sides_of(Rect { left: 175, top: 48, right: 195, bottom: 98 })
  tables = rebuild.rebuild(input).tables
  expect tables.map(each => (each.box.top, each.box.bottom)) == [(0, 40), (48, 98), (110, 150)]
  expect not tables[2].doubts.any(doubt => doubt.kind is :parted_table)
}

test "two paragraphs beside boxes are both prose, even after a wrapped label" {
  prose = "Receipts rose in every single month"
  var input = typeset(
    200,
    [0, 20, 40, 80, 120, 160, 180, 200],
    [
      line(5, [(5, "Item"), (150, "Cost")]),
      line(25, [(5, "Rent"), (150, "800")]),
      line(45, [(5, "Light and")]),
      line(59, [(5, "heat")]),
      line(85, [(5, prose)]),
      line(99, [(5, "of the year")]),
      line(125, [(5, prose)]),
      line(139, [(5, "of the next")]),
      line(165, [(5, "Item"), (150, "Sum")]),
      line(185, [(5, "Fees"), (150, "120")]),
    ],
  )

  for top in [85, 125] {
    input.rules += sides_of(Rect { left: 185, top, right: 195, bottom: top + 10 })
  }

  expect rebuild.rebuild(input).tables.map(each => (each.box.top, each.box.bottom))
    == [(0, 40), (85, 95), (125, 135), (160, 200)]
}
