import ./listing
import ./rebuild
import ./typesetting { line, typeset, uprights }

const products = [
  line(5, [(5, "Product"), (165, "Units"), (260, "Revenue")]),
  line(25, [(5, "Alpha"), (180, "12"), (270, "1,340")]),
  line(45, [(5, "Beta"), (185, "7"), (280, "980")]),
]

test "a table takes in its headings, where vertical rules run through its body alone" {
  var input = typeset(300, [0, 20, 40, 60], products)
  input.rules += uprights([0, 100, 200, 300], 20, 60)
  expect listing.write(rebuild.rebuild(input)) == `
    Table 0: 3 rows, 3 columns, at (0, 0)-(300, 60)
      row 0, column 0: Product  (header)
      row 0, column 1: Units  (header)
      row 0, column 2: Revenue  (header)
      row 1, column 0: Alpha  (header)
      row 1, column 1: 12  [Alpha; Units]
      row 1, column 2: 1,340  [Alpha; Revenue]
      row 2, column 0: Beta  (header)
      row 2, column 1: 7  [Beta; Units]
      row 2, column 2: 980  [Beta; Revenue]
      Doubt at (0, 0)-(0, 60): No rule closes all of this side, so the table was ended here.
      Doubt at (300, 0)-(300, 60): No rule closes all of this side, so the table was ended here.
    `
}

test "a table takes in its body, where vertical rules run through its headings alone" {
  var input = typeset(
    300,
    [0, 20, 40, 60, 80],
    products + [line(65, [(5, "Gamma"), (180, "31"), (270, "2,115")])],
  )
  input.rules += uprights([0, 100, 200, 300], 0, 20)
  expect listing.write(rebuild.rebuild(input)) == `
    Table 0: 4 rows, 3 columns, at (0, 0)-(300, 80)
      row 0, column 0: Product  (header)
      row 0, column 1: Units  (header)
      row 0, column 2: Revenue  (header)
      row 1, column 0: Alpha  (header)
      row 1, column 1: 12  [Alpha; Units]
      row 1, column 2: 1,340  [Alpha; Revenue]
      row 2, column 0: Beta  (header)
      row 2, column 1: 7  [Beta; Units]
      row 2, column 2: 980  [Beta; Revenue]
      row 3, column 0: Gamma  (header)
      row 3, column 1: 31  [Gamma; Units]
      row 3, column 2: 2,115  [Gamma; Revenue]
      Doubt at (0, 0)-(0, 80): No rule closes all of this side, so the table was ended here.
      Doubt at (300, 0)-(300, 80): No rule closes all of this side, so the table was ended here.
    `
}

test "a table takes in its total, but not a title across its rules or a note" {
  var input = typeset(
    300,
    [-30, 0, 20, 40, 60, 80, 110],
    [line(-18, [(5, "Table 3"), (70, "Quarterly sales")])]
      + products
      + [line(65, [(5, "Total"), (180, "19"), (270, "2,320")]), line(86, [(5, "Source: ledger")])],
  )

  input.rules += uprights([0, 100, 200, 300], 0, 60)
  expect listing.write(rebuild.rebuild(input)) == `
    Table 0: 4 rows, 3 columns, at (0, 0)-(300, 80)
      row 0, column 0: Product  (header)
      row 0, column 1: Units  (header)
      row 0, column 2: Revenue  (header)
      row 1, column 0: Alpha  (header)
      row 1, column 1: 12  [Alpha; Units]
      row 1, column 2: 1,340  [Alpha; Revenue]
      row 2, column 0: Beta  (header)
      row 2, column 1: 7  [Beta; Units]
      row 2, column 2: 980  [Beta; Revenue]
      row 3, column 0: Total  (header)
      row 3, column 1: 19  [Total; Units]
      row 3, column 2: 2,320  [Total; Revenue]
      Doubt at (0, 0)-(0, 80): No rule closes all of this side, so the table was ended here.
      Doubt at (300, 0)-(300, 80): No rule closes all of this side, so the table was ended here.

    Unplaced words
      Table 3 Quarterly sales Source: ledger
    `
}
