import ./listing
import ./page { Page }
import ./rebuild { Settings }
import ./typesetting { line, typeset, uprights, with_dots }

fn word_at(written: Str, left: Int, right: Int, top: Int = 0, height: Int = 10) -> Word {
  Word { id: 0, text: written, box: Rect { left, top, right, bottom: top + height } }
}

fn which_lead(words: [Word]) -> List<Bool> {
  found = find(words)
  words.map(word => found.has(word))
}

fn leads_from_cash(word: Word) -> Bool { which_lead([word_at("Cash", 0, 20), word])[1] }

test "a leader is four or more full stops and nothing else" {
  expect leads_from_cash(word_at(each("....", "........."), 23, 60))
  expect not leads_from_cash(word_at(each("", "...", "....5", " ....", ". . . .", "…………"), 23, 60))
}

test "a leader follows a word by no more than that word's height, whatever its own" {
  height = each(2, 10, 30)
  expect leads_from_cash(word_at("....", each(18, 20, 30), 60, height: height))
  expect not leads_from_cash(word_at("....", 31, 60, height: height))
  expect not leads_from_cash(word_at("....", -22, -2, height: height))
}

test "a leader is on the line of the word that it follows" {
  expect leads_from_cash(word_at("....", 23, 60, top: each(-5, 5)))
  expect not leads_from_cash(word_at("....", 23, 60, top: each(-6, 6)))
}

test "dots can follow other dots, but not themselves" {
  runs = [word_at("....", 23, 43), word_at("....", 46, 66), word_at("....", 69, 89)]
  expect which_lead(runs) == [false, true, true]
  expect which_lead([runs[0], runs[0]]) == [false, false]
}

fn listed(input: Page, settings: Settings = Settings {}) -> Text {
  listing.write(rebuild.rebuild(input, settings))
}

test "a leader shows in its cell's text but in no path, even in a fully ruled table" {
  var plain = typeset(
    240,
    [0, 20, 40, 60],
    [
      line(5, [(5, "Year"), (105, "Tons"), (210, "Value")]),
      line(25, [(5, "2025"), (150, "310"), (210, "1,020")]),
      line(45, [(5, "2026"), (150, "295"), (220, "990")]),
    ],
  )

  plain.rules += uprights([0, 100, 170, 240], 0, 60)
  input = with_dots(plain, [(5, 128, 165), (25, 28, 95), (45, 28, 95)])
  expect listed(input) == `
    Table 0: 3 rows, 3 columns, at (0, 0)-(240, 60)
      row 0, column 0: Year  (header)
      row 0, column 1: Tons .......  (header)
      row 0, column 2: Value  (header)
      row 1, column 0: 2025 .............  (header)
      row 1, column 1: 310  [2025; Tons]
      row 1, column 2: 1,020  [2025; Value]
      row 2, column 0: 2026 .............  (header)
      row 2, column 1: 295  [2026; Tons]
      row 2, column 2: 990  [2026; Value]
    `
}

test "dots that are too few, too far away or part of a word stay in a path" {
  var plain = typeset(
    170,
    [0, 20, 40, 60, 80, 100, 120, 140],
    [
      line(5, [(5, "Item"), (150, "Sum")]),
      line(25, [(5, "Cash"), (160, "1")]),
      line(45, [(5, "Rent"), (160, "2")]),
      line(65, [(5, "Tax"), (160, "3")]),
      line(85, [(5, "Fees ..."), (160, "4")]),
      line(105, [(5, "Stock......"), (160, "5")]),
      line(125, [(5, "Loans ----"), (160, "6")]),
    ],
  )

  plain.rules += uprights([0, 100, 170], 0, 140)
  input = with_dots(plain, [(25, 35, 58), (45, 36, 59), (65, 23, 43)])
  expect listed(input, Settings { min_gap: 20 }) == `
    Table 0: 7 rows, 2 columns, at (0, 0)-(170, 140)
      row 0, column 0: Item  (header)
      row 0, column 1: Sum  (header)
      row 1, column 0: Cash ....  (header)
      row 1, column 1: 1  [Cash; Sum]
      row 2, column 0: Rent ....  (header)
      row 2, column 1: 2  [Rent ....; Sum]
      row 3, column 0: Tax ....  (header)
      row 3, column 1: 3  [Tax; Sum]
      row 4, column 0: Fees ...  (header)
      row 4, column 1: 4  [Fees ...; Sum]
      row 5, column 0: Stock......  (header)
      row 5, column 1: 5  [Stock......; Sum]
      row 6, column 0: Loans ----  (header)
      row 6, column 1: 6  [Loans ----; Sum]
    `
}

test "a heading that has only a leader is blank, so the row below can name its column" {
  var plain = typeset(
    200,
    [0, 20, 40, 60],
    [
      line(5, [(75, "Shop")]),
      line(25, [(5, "Item"), (105, "Cost")]),
      line(45, [(5, "Pen"), (105, "12")]),
    ],
  )

  plain.rules += uprights([0, 100, 200], 0, 60)
  found = rebuild.rebuild(with_dots(plain, [(5, 103, 123)])).tables[0]
  expect found.cells[1].text == "...."
  expect found.header_rows == 2 and found.cells[5].column_path == ["Cost"]
}
