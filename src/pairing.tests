import ./listing
import ./rebuild
import ./typesetting { line, typeset }

test "centered headings stay over their figures" {
  input = typeset(
    400,
    [0, 20, 40, 60, 80, 100],
    [
      line(5, [(15, "Date"), (120, "Item"), (243, "Out"), (345, "In")]),
      line(25, [(5, "02 Jan"), (70, "Shop"), (270, "12.50")]),
      line(45, [(5, "03 Jan"), (70, "Salary"), (355, "2,000.00")]),
      line(65, [(5, "05 Jan"), (70, "Rent"), (265, "800.00")]),
      line(85, [(5, "06 Jan"), (70, "Fee"), (275, "2.00")]),
    ],
  )

  expect listing.write(rebuild.rebuild(input)) == `
    Table 0: 5 rows, 4 columns, at (0, 0)-(400, 100)
      row 0, column 0: Date  (header)
      row 0, column 1: Item  (header)
      row 0, column 2: Out  (header)
      row 0, column 3: In  (header)
      row 1, column 0: 02 Jan  (header)
      row 1, column 1: Shop  [02 Jan; Item]
      row 1, column 2: 12.50  [02 Jan; Out]
      row 1, column 3:  [02 Jan; In]
      row 2, column 0: 03 Jan  (header)
      row 2, column 1: Salary  [03 Jan; Item]
      row 2, column 2:  [03 Jan; Out]
      row 2, column 3: 2,000.00  [03 Jan; In]
      row 3, column 0: 05 Jan  (header)
      row 3, column 1: Rent  [05 Jan; Item]
      row 3, column 2: 800.00  [05 Jan; Out]
      row 3, column 3:  [05 Jan; In]
      row 4, column 0: 06 Jan  (header)
      row 4, column 1: Fee  [06 Jan; Item]
      row 4, column 2: 2.00  [06 Jan; Out]
      row 4, column 3:  [06 Jan; In]
      Doubt at (0, 0)-(0, 100): No rule closes all of this side, so the table was ended here.
      Doubt at (400, 0)-(400, 100): No rule closes all of this side, so the table was ended here.
    `
}

test "headings that are set left stay over figures that are set right" {
  input = typeset(
    300,
    [0, 20, 40, 60],
    [
      line(5, [(5, "Product"), (110, "Units"), (210, "Revenue")]),
      line(25, [(5, "Alpha"), (180, "12"), (270, "1,340")]),
      line(45, [(5, "Beta"), (185, "7"), (280, "980")]),
    ],
  )

  expect listing.write(rebuild.rebuild(input)) == `
    Table 0: 3 rows, 3 columns, at (0, 0)-(300, 60)
      row 0, column 0: Product  (header)
      row 0, column 1: Units  (header)
      row 0, column 2: Revenue  (header)
      row 1, column 0: Alpha  (header)
      row 1, column 1: 12  [Alpha; Units]
      row 1, column 2: 1,340  [Alpha; Revenue]
      row 2, column 0: Beta  (header)
      row 2, column 1: 7  [Beta; Units]
      row 2, column 2: 980  [Beta; Revenue]
      Doubt at (0, 0)-(0, 60): No rule closes all of this side, so the table was ended here.
      Doubt at (300, 0)-(300, 60): No rule closes all of this side, so the table was ended here.
    `
}

test "the labels under a blank corner have no heading" {
  input = typeset(
    300,
    [0, 20, 40, 60],
    [
      line(5, [(130, "2025"), (235, "2026")]),
      line(25, [(5, "Cash"), (175, "900"), (270, "1,200")]),
      line(45, [(5, "Stock"), (180, "88"), (285, "95")]),
    ],
  )

  expect listing.write(rebuild.rebuild(input)) == `
    Table 0: 3 rows, 3 columns, at (0, 0)-(300, 60)
      row 0, column 0:  (header)
      row 0, column 1: 2025  (header)
      row 0, column 2: 2026  (header)
      row 1, column 0: Cash  (header)
      row 1, column 1: 900  [Cash; 2025]
      row 1, column 2: 1,200  [Cash; 2026]
      row 2, column 0: Stock  (header)
      row 2, column 1: 88  [Stock; 2025]
      row 2, column 2: 95  [Stock; 2026]
      Doubt at (0, 0)-(0, 60): No rule closes all of this side, so the table was ended here.
      Doubt at (300, 0)-(300, 60): No rule closes all of this side, so the table was ended here.
    `
}

test "a heading over an empty column keeps it" {
  input = typeset(
    400,
    [0, 20, 40, 60],
    [
      line(5, [(5, "Date"), (175, "Out"), (280, "In"), (360, "Balance")]),
      line(25, [(5, "02 Jan"), (165, "12.50"), (365, "987.50")]),
      line(45, [(5, "05 Jan"), (160, "800.00"), (365, "187.50")]),
    ],
  )

  expect listing.write(rebuild.rebuild(input)) == `
    Table 0: 3 rows, 4 columns, at (0, 0)-(400, 60)
      row 0, column 0: Date  (header)
      row 0, column 1: Out  (header)
      row 0, column 2: In  (header)
      row 0, column 3: Balance  (header)
      row 1, column 0: 02 Jan  (header)
      row 1, column 1: 12.50  [02 Jan; Out]
      row 1, column 2:  [02 Jan; In]
      row 1, column 3: 987.50  [02 Jan; Balance]
      row 2, column 0: 05 Jan  (header)
      row 2, column 1: 800.00  [05 Jan; Out]
      row 2, column 2:  [05 Jan; In]
      row 2, column 3: 187.50  [05 Jan; Balance]
      Doubt at (0, 0)-(0, 60): No rule closes all of this side, so the table was ended here.
      Doubt at (400, 0)-(400, 60): No rule closes all of this side, so the table was ended here.
    `
}
