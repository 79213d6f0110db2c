// Tests of a narrower table between the rules of a wider one, with only horizontal rules.

import ./listing
import ./rebuild
import ./typesetting { across, in_columns, line, typeset }

test "a narrower table between two others keeps them apart" {
  var input = typeset(
    300,
    [0, 20, 40, 60, 200, 220, 240, 260],
    in_columns(0, ["Item _ Qty", "Tea _ 2", "Jam _ 3"])
      + in_columns(80, ["Towns", "Town _ Pop", "Ely _ 20", "Rye _ 5"])
      + in_columns(180, ["People", "Name _ Age", "Ann _ 30", "Bob _ 40"]),
  )

  input.rules += across([100, 120, 140, 160], 0, 250)
  expect listing.write(rebuild.rebuild(input)) == `
    Table 0: 3 rows, 2 columns, at (0, 0)-(300, 60)
      row 0, column 0: Item  (header)
      row 0, column 1: Qty  (header)
      row 1, column 0: Tea  (header)
      row 1, column 1: 2  [Tea; Qty]
      row 2, column 0: Jam  (header)
      row 2, column 1: 3  [Jam; Qty]
      Doubt at (0, 0)-(0, 60): No rule closes all of this side, so the table was ended here.
      Doubt at (300, 0)-(300, 60): No rule closes all of this side, so the table was ended here.

    Table 1: 3 rows, 2 columns, at (0, 100)-(250, 160)
      row 0, column 0: Town  (header)
      row 0, column 1: Pop  (header)
      row 1, column 0: Ely  (header)
      row 1, column 1: 20  [Ely; Pop]
      row 2, column 0: Rye  (header)
      row 2, column 1: 5  [Rye; Pop]
      Doubt at (0, 100)-(0, 160): No rule closes all of this side, so the table was ended here.
      Doubt at (250, 100)-(250, 160): No rule closes all of this side, so the table was ended here.

    Table 2: 3 rows, 2 columns, at (0, 200)-(300, 260)
      row 0, column 0: Name  (header)
      row 0, column 1: Age  (header)
      row 1, column 0: Ann  (header)
      row 1, column 1: 30  [Ann; Age]
      row 2, column 0: Bob  (header)
      row 2, column 1: 40  [Bob; Age]
      Doubt at (0, 200)-(0, 260): No rule closes all of this side, so the table was ended here.
      Doubt at (300, 200)-(300, 260): No rule closes all of this side, so the table was ended here.

    Unplaced words
      Towns People
    `
}
