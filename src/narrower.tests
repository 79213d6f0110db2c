// Tests of a narrower table between the rules of a wider one, with only horizontal rules.

import ./listing
import ./page { Page }
import ./random_bands { wide_tables }
import ./rebuild
import ./typesetting { Phrase, across, in_columns, line, typeset, uprights }

test "a narrower table between two others keeps them apart" {
  var input = typeset(
    300,
    [0, 20, 40, 60, 200, 220, 240, 260],
    in_columns(0, ["Item _ Qty", "Tea _ 2", "Jam _ 3"])
      + in_columns(80, ["Towns", "Town _ Pop", "Ely _ 20", "Rye _ 5"])
      + in_columns(180, ["People", "Name _ Age", "Ann _ 30", "Bob _ 40"]),
  )

  input.rules += across([100, 120, 140, 160], 0, 250)
  expect listing.write(rebuild.rebuild(input)) == `
    Table 0: 3 rows, 2 columns, at (0, 0)-(300, 60)
      row 0, column 0: Item  (header)
      row 0, column 1: Qty  (header)
      row 1, column 0: Tea  (header)
      row 1, column 1: 2  [Tea; Qty]
      row 2, column 0: Jam  (header)
      row 2, column 1: 3  [Jam; Qty]
      Doubt at (0, 0)-(0, 60): No rule closes all of this side, so the table was ended here.
      Doubt at (300, 0)-(300, 60): No rule closes all of this side, so the table was ended here.

    Table 1: 3 rows, 2 columns, at (0, 100)-(250, 160)
      row 0, column 0: Town  (header)
      row 0, column 1: Pop  (header)
      row 1, column 0: Ely  (header)
      row 1, column 1: 20  [Ely; Pop]
      row 2, column 0: Rye  (header)
      row 2, column 1: 5  [Rye; Pop]
      Doubt at (0, 100)-(0, 160): No rule closes all of this side, so the table was ended here.
      Doubt at (250, 100)-(250, 160): No rule closes all of this side, so the table was ended here.

    Table 2: 3 rows, 2 columns, at (0, 200)-(300, 260)
      row 0, column 0: Name  (header)
      row 0, column 1: Age  (header)
      row 1, column 0: Ann  (header)
      row 1, column 1: 30  [Ann; Age]
      row 2, column 0: Bob  (header)
      row 2, column 1: 40  [Bob; Age]
      Doubt at (0, 200)-(0, 260): No rule closes all of this side, so the table was ended here.
      Doubt at (300, 200)-(300, 260): No rule closes all of this side, so the table was ended here.

    Unplaced words
      Towns People
    `
}

// Each letter is a band that is 100 high. An `r` is a row, an `R` is one with vertical rules, and
// an `n` has a narrower table from 30 to 70, under a caption. `others` are any further words.
fn banded(letters: Str, others: List<Phrase> = []) -> Page {
  var lines: List<List<Phrase>> = [others], rules = across([0], 0, 300)
  for at, letter in letters.bytes {
    top = 100 * at
    rules += across([top + 100], 0, 300)
    if letter == 'R' { rules += uprights([0, 100, 200, 300], top, top + 100) }
    if letter == 'n' {
      lines += in_columns(top + 10, ["Towns", "_ Town Pop", "_ Ely 20"])
      rules += across([top + 30, top + 50, top + 70], 105, 240 + 5 * at)
    } else {
      lines += in_columns(top, ["Tea 2 30"])
    }
  }

  Page { ..typeset(300, [], lines), rules }
}

// The letters of each wide table.
fn tables_in(letters: Str, others: List<Phrase> = []) -> List<Text> {
  wide_tables(banded(letters, others))
    .map(each => "{letters[each.box.top / 100..each.box.bottom / 100]}")
}

test "the band stays a row if its other words show columns, or one is level with the table" {
  expect tables_in("rrnrr", line(each(220, 270), [(10, "Key")])) == ["rr", "rr"]
  expect tables_in("rrnrr", line(each(221, 269), [(10, "Key")])) == ["rrnrr"]
  expect tables_in("rrnrr", line(280, [(210, "25")])) == ["rrnrr"]
}

test "it stays a row just where a row would otherwise be in no table" {
  for letters in ["rn", "nr", "rnrr", "rrnr", "rnnr"] { expect tables_in(letters) == [letters] }
  expect tables_in("nn").is_empty()
  expect tables_in("nrrn") == ["rr"]
  expect tables_in("rnnrr") == ["rn", "rr"]
  expect tables_in("rnrnrr") == ["rnr", "rr"]
  expect tables_in("rrnrnrr") == ["rr", "rnrr"]
}

test "it ends a ruled table too, and a row that one takes in isn't left over" {
  expect tables_in("Rnrr") == ["R", "rr"]
  expect tables_in("RrrnrrR") == ["Rrr", "rrR"]
  expect tables_in("RnrrR") == ["R", "rrR"]
  expect tables_in("Rnrnrr") == ["R", "rnrr"]
  for letters in ["Rnr", "rnR", "Rrnr"] { expect tables_in(letters) == [letters] }
}

test "a narrower table is nested where ending the wider one would lose its headings" {
  var input = typeset(
    300,
    [0, 20, 100, 120, 140],
    in_columns(0, ["Item _ Qty", "Towns"])
      + in_columns(45, ["_ Town Pop", "_ Ely 20"])
      + in_columns(100, ["Tea _ 2", "Jam _ 3"]),
  )

  input.rules += across([45, 65, 85], 105, 250)
  expect listing.write(rebuild.rebuild(input)) == `
    Table 0: 4 rows, 2 columns, at (0, 0)-(300, 140)
      row 0, column 0: Item  (header)
      row 0, column 1: Qty  (header)
      row 1, column 0: Towns  (header)
      row 1, column 1: <table 1>  [Towns; Qty]
      row 2, column 0: Tea  (header)
      row 2, column 1: 2  [Tea; Qty]
      row 3, column 0: Jam  (header)
      row 3, column 1: 3  [Jam; Qty]
      Doubt at (0, 0)-(0, 140): No rule closes all of this side, so the table was ended here.
      Doubt at (300, 0)-(300, 140): No rule closes all of this side, so the table was ended here.

    Table 1: 2 rows, 2 columns, at (105, 45)-(250, 85), nested in table 0
      row 0, column 0: Town  (header)
      row 0, column 1: Pop  (header)
      row 1, column 0: Ely  (header)
      row 1, column 1: 20  [Ely; Pop]
      Doubt at (105, 45)-(105, 85): No rule closes all of this side, so the table was ended here.
      Doubt at (250, 45)-(250, 85): No rule closes all of this side, so the table was ended here.
    `
}
