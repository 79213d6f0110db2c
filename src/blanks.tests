// Tests of blank cells, where vertical rules run through only some rows.

import ./listing
import ./rebuild
import ./typesetting { tabulated, uprights }

test "a blank corner in a row that is taken in is a cell of its own" {
  var input = tabulated(["_ Q1 Q2", "North 120 135", "South 98 101", "West 70 75"])
  input.rules += uprights([0, 100, 200, 300], 20, 80)
  expect listing.write(rebuild.rebuild(input)) == `
    Table 0: 4 rows, 3 columns, at (0, 0)-(300, 80)
      row 0, column 0:  (header)
      row 0, column 1: Q1  (header)
      row 0, column 2: Q2  (header)
      row 1, column 0: North  (header)
      row 1, column 1: 120  [North; Q1]
      row 1, column 2: 135  [North; Q2]
      row 2, column 0: South  (header)
      row 2, column 1: 98  [South; Q1]
      row 2, column 2: 101  [South; Q2]
      row 3, column 0: West  (header)
      row 3, column 1: 70  [West; Q1]
      row 3, column 2: 75  [West; Q2]
      Doubt at (0, 0)-(0, 80): No rule closes all of this side, so the table was ended here.
      Doubt at (300, 0)-(300, 80): No rule closes all of this side, so the table was ended here.
    `
}

test "amounts beside an empty column keep their heading" {
  var input = tabulated(["Item Out In", "Pay _ 900", "Gift _ 50", "Sale _ 12"])
  input.rules += uprights([0, 100, 200, 300], 0, 20)
  expect listing.write(rebuild.rebuild(input)) == `
    Table 0: 4 rows, 3 columns, at (0, 0)-(300, 80)
      row 0, column 0: Item  (header)
      row 0, column 1: Out  (header)
      row 0, column 2: In  (header)
      row 1, column 0: Pay  (header)
      row 1, column 1:  [Pay; Out]
      row 1, column 2: 900  [Pay; In]
      row 2, column 0: Gift  (header)
      row 2, column 1:  [Gift; Out]
      row 2, column 2: 50  [Gift; In]
      row 3, column 0: Sale  (header)
      row 3, column 1:  [Sale; Out]
      row 3, column 2: 12  [Sale; In]
      Doubt at (0, 0)-(0, 80): No rule closes all of this side, so the table was ended here.
      Doubt at (300, 0)-(300, 80): No rule closes all of this side, so the table was ended here.
    `
}

test "a total that is boxed right across its table is split on the drawn lines" {
  var input = tabulated(["Item Qty Cost", "Tea 2 30", "Cake 3 40", "Total _ 70"])
  input.rules += uprights([0, 300], 0, 80) + uprights([100, 200], 0, 60)
  expect listing.write(rebuild.rebuild(input)) == `
    Table 0: 4 rows, 3 columns, at (0, 0)-(300, 80)
      row 0, column 0: Item  (header)
      row 0, column 1: Qty  (header)
      row 0, column 2: Cost  (header)
      row 1, column 0: Tea  (header)
      row 1, column 1: 2  [Tea; Qty]
      row 1, column 2: 30  [Tea; Cost]
      row 2, column 0: Cake  (header)
      row 2, column 1: 3  [Cake; Qty]
      row 2, column 2: 40  [Cake; Cost]
      row 3, column 0: Total  (header)
      row 3, column 1:  [Total; Qty]
      row 3, column 2: 70  [Total; Cost]
    `
}
