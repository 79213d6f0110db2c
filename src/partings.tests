// Tests of where one table with only horizontal rules ends, and the next begins.

import ./listing
import ./rebuild
import ./typesetting { line, typeset }

test "a wrapped label that parts a table is a doubt of the lower part" {
  input = typeset(
    300,
    [0, 20, 40, 74, 94, 114],
    [
      line(5, [(5, "Product"), (165, "Units"), (260, "Revenue")]),
      line(25, [(5, "Alpha"), (180, "12"), (270, "1,340")]),
      line(45, [(5, "Withdrawn")]),
      line(59, [(5, "products")]),
      line(79, [(5, "Beta"), (185, "7"), (280, "980")]),
      line(99, [(5, "Gamma"), (180, "31"), (270, "2,115")]),
    ],
  )

  expect listing.write(rebuild.rebuild(input)) == `
    Table 0: 2 rows, 3 columns, at (0, 0)-(300, 40)
      row 0, column 0: Product  (header)
      row 0, column 1: Units  (header)
      row 0, column 2: Revenue  (header)
      row 1, column 0: Alpha  (header)
      row 1, column 1: 12  [Alpha; Units]
      row 1, column 2: 1,340  [Alpha; Revenue]
      Doubt at (0, 0)-(0, 40): No rule closes all of this side, so the table was ended here.
      Doubt at (300, 0)-(300, 40): No rule closes all of this side, so the table was ended here.

    Table 1: 2 rows, 3 columns, at (0, 74)-(300, 114)
      row 0, column 0: Beta  (header)
      row 0, column 1: 7  (header)
      row 0, column 2: 980  (header)
      row 1, column 0: Gamma  (header)
      row 1, column 1: 31  [Gamma; 7]
      row 1, column 2: 2,115  [Gamma; 980]
      Doubt at (0, 74)-(0, 114): No rule closes all of this side, so the table was ended here.
      Doubt at (300, 74)-(300, 114): No rule closes all of this side, so the table was ended here.
      Doubt at (0, 40)-(300, 74): This was taken to part two tables, but may be a row of a single one.

    Unplaced words
      Withdrawn products
    `
}
