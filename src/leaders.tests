import ./listing
import ./page { Page }
import ./rebuild
import ./report { Table }
import ./settings { Settings }
import ./sketches { doubted, first_table, sketch }
import ./typesetting { line, typeset, uprights, with_dots }

fn word_at(written: Str, left: Int, right: Int, top: Int = 0, height: Int = 10) -> Word {
  Word { id: 0, text: written, box: Rect { left, top, right, bottom: top + height } }
}

fn which_lead(words: [Word]) -> List<Bool> {
  found = find(words)
  words.map(word => found.has(word))
}

fn leads_from_cash(word: Word) -> Bool { which_lead([word_at("Cash", 0, 20), word])[1] }

test "a leader is four or more full stops and nothing else" {
  expect leads_from_cash(word_at(each("....", "........."), 23, 60))
  expect not leads_from_cash(word_at(each("", "...", "....5", " ....", ". . . .", "…………"), 23, 60))
}

test "a leader follows a word by no more than that word's height, whatever its own" {
  height = each(2, 10, 30)
  expect leads_from_cash(word_at("....", each(18, 20, 30), 60, height: height))
  expect not leads_from_cash(word_at("....", 31, 60, height: height))
  expect not leads_from_cash(word_at("....", -22, -2, height: height))
}

test "a leader is on the line of the word that it follows" {
  expect leads_from_cash(word_at("....", 23, 60, top: each(-5, 5)))
  expect not leads_from_cash(word_at("....", 23, 60, top: each(-6, 6)))
}

test "dots can follow other dots, but not themselves" {
  runs = [word_at("....", 23, 43), word_at("....", 46, 66), word_at("....", 69, 89)]
  expect which_lead(runs) == [false, true, true]
  expect which_lead([runs[0], runs[0]]) == [false, false]
}

fn listed(input: Page, settings: Settings = Settings {}) -> Text {
  listing.write(rebuild.rebuild(input, settings))
}

test "a leader shows in its cell's text but in no path, even in a fully ruled table" {
  var plain = typeset(
    240,
    [0, 20, 40, 60],
    [
      line(5, [(5, "Year"), (105, "Tons"), (210, "Value")]),
      line(25, [(5, "2025"), (150, "310"), (210, "1,020")]),
      line(45, [(5, "2026"), (150, "295"), (220, "990")]),
    ],
  )

  plain.rules += uprights([0, 100, 170, 240], 0, 60)
  input = with_dots(plain, [(5, 128, 165), (25, 28, 95), (45, 28, 95)])
  expect listed(input) == `
    Table 0: 3 rows, 3 columns, at (0, 0)-(240, 60)
      row 0, column 0: Year  (header)
      row 0, column 1: Tons .......  (header)
      row 0, column 2: Value  (header)
      row 1, column 0: 2025 .............  (header)
      row 1, column 1: 310  [2025; Tons]
      row 1, column 2: 1,020  [2025; Value]
      row 2, column 0: 2026 .............  (header)
      row 2, column 1: 295  [2026; Tons]
      row 2, column 2: 990  [2026; Value]
    `
}

test "dots that are too few, too far away or part of a word stay in a path" {
  var plain = typeset(
    170,
    [0, 20, 40, 60, 80, 100, 120, 140],
    [
      line(5, [(5, "Item"), (150, "Sum")]),
      line(25, [(5, "Cash"), (160, "1")]),
      line(45, [(5, "Rent"), (160, "2")]),
      line(65, [(5, "Tax"), (160, "3")]),
      line(85, [(5, "Fees ..."), (160, "4")]),
      line(105, [(5, "Stock......"), (160, "5")]),
      line(125, [(5, "Loans ----"), (160, "6")]),
    ],
  )

  plain.rules += uprights([0, 100, 170], 0, 140)
  input = with_dots(plain, [(25, 35, 58), (45, 36, 59), (65, 23, 43)])
  expect listed(input, Settings { min_gap: 20 }) == `
    Table 0: 7 rows, 2 columns, at (0, 0)-(170, 140)
      row 0, column 0: Item  (header)
      row 0, column 1: Sum  (header)
      row 1, column 0: Cash ....  (header)
      row 1, column 1: 1  [Cash; Sum]
      row 2, column 0: Rent ....  (header)
      row 2, column 1: 2  [Rent ....; Sum]
      row 3, column 0: Tax ....  (header)
      row 3, column 1: 3  [Tax; Sum]
      row 4, column 0: Fees ...  (header)
      row 4, column 1: 4  [Fees ...; Sum]
      row 5, column 0: Stock......  (header)
      row 5, column 1: 5  [Stock......; Sum]
      row 6, column 0: Loans ----  (header)
      row 6, column 1: 6  [Loans ----; Sum]
    `
}

test "a heading that has only a leader is blank, so the row below can name its column" {
  var plain = typeset(
    200,
    [0, 20, 40, 60],
    [
      line(5, [(75, "Shop")]),
      line(25, [(5, "Item"), (105, "Cost")]),
      line(45, [(5, "Pen"), (105, "12")]),
    ],
  )

  plain.rules += uprights([0, 100, 200], 0, 60)
  found = first_table(with_dots(plain, [(5, 103, 123)]))
  expect found.cells[1].text == "...."
  expect found.header_rows == 2 and found.cells[5].column_path == ["Cost"]
}

test "a label and its figure get cells of their own, with the dots after the label" {
  plain = typeset(
    300,
    [0, 20, 40, 60, 80],
    [
      line(5, [(5, "Product"), (165, "Units"), (260, "Revenue")]),
      line(25, [(5, "Alpha"), (165, "1,200"), (270, "1,340")]),
      line(45, [(5, "Spare parts"), (180, "75"), (280, "980")]),
      line(65, [(5, "Total"), (165, "1,275"), (270, "2,320")]),
    ],
  )

  input = with_dots(plain, [(25, 33, 162), (45, 61, 162), (65, 33, 162)])
  expect listed(input) == `
    Table 0: 4 rows, 3 columns, at (0, 0)-(300, 80)
      row 0, column 0: Product  (header)
      row 0, column 1: Units  (header)
      row 0, column 2: Revenue  (header)
      row 1, column 0: Alpha .........................  (header)
      row 1, column 1: 1,200  [Alpha; Units]
      row 1, column 2: 1,340  [Alpha; Revenue]
      row 2, column 0: Spare parts ....................  (header)
      row 2, column 1: 75  [Spare parts; Units]
      row 2, column 2: 980  [Spare parts; Revenue]
      row 3, column 0: Total .........................  (header)
      row 3, column 1: 1,275  [Total; Units]
      row 3, column 2: 2,320  [Total; Revenue]
      Doubt at (0, 0)-(0, 80): No rule closes all of this side, so the table was ended here.
      Doubt at (300, 0)-(300, 80): No rule closes all of this side, so the table was ended here.
    `
}

fn menu() -> Page {
  plain = typeset(
    200,
    [0, 20, 84],
    [
      line(5, [(5, "Dish"), (170, "Price")]),
      line(25, [(5, "Soup"), (175, "4.50")]),
      line(39, [(5, "Roast lamb with")]),
      line(53, [(5, "mint sauce"), (170, "18.00")]),
      line(67, [(5, "Tea"), (175, "2.25")]),
      line(95, [(5, "Signed")]),
    ],
  )

  with_dots(plain, [(25, 28, 167), (53, 56, 167), (67, 23, 167), (95, 38, 120)])
}

test "a price list is found through its leaders, and one outside it is unplaced" {
  expect listed(menu()) == `
    Table 0: 4 rows, 2 columns, at (0, 0)-(200, 84)
      row 0, column 0: Dish  (header)
      row 0, column 1: Price  (header)
      row 1, column 0: Soup ...........................  (header)
      row 1, column 1: 4.50  [Soup; Price]
      row 2, column 0: Roast lamb with / mint sauce ......................  (header)
      row 2, column 1: 18.00  [Roast lamb with mint sauce; Price]
      row 3, column 0: Tea ............................  (header)
      row 3, column 1: 2.25  [Tea; Price]
      Doubt at (0, 0)-(0, 84): No rule closes all of this side, so the table was ended here.
      Doubt at (200, 0)-(200, 84): No rule closes all of this side, so the table was ended here.
      Doubt at (0, 37)-(200, 65): A line here has no figures. It may name a section, or belong to the label above or below.

    Unplaced words
      Signed ................
    `
}

test "`ruled` reads through leaders too" {
  expect listed(menu(), Settings { rows: :ruled }) == `
    Table 0: 2 rows, 2 columns, at (0, 0)-(200, 84)
      row 0, column 0: Dish  (header)
      row 0, column 1: Price  (header)
      row 1, column 0: Soup ........................... / Roast lamb with / mint sauce ...................... / Tea ............................  (header)
      row 1, column 1: 4.50 / 18.00 / 2.25  [Soup Roast lamb with mint sauce Tea; Price]
      Doubt at (0, 0)-(0, 84): No rule closes all of this side, so the table was ended here.
      Doubt at (200, 0)-(200, 84): No rule closes all of this side, so the table was ended here.
      Doubt at (0, 20)-(200, 84): Every filled cell of this row has several lines. They were kept together, but may be separate rows.

    Unplaced words
      Signed ................
    `
}

test "a break goes halfway from the furthest leader to the gap's right side, rounded to the left" {
  plain = typeset(
    120,
    [0, 20, 40, 60],
    [
      line(5, [(5, "Item"), (100, "Sum")]),
      line(25, [(5, "Cash"), (100, "120")]),
      line(45, [(5, "Tax"), (105, "45")]),
    ],
  )

  report = rebuild.rebuild(with_dots(plain, [(25, 28, 97), (45, 23, 91)]))
  [found] = report.tables else panic("one table")
  expect found.columns.map(column => (column.left, column.right)) == [(0, 98), (98, 120)]
  expect found.cells.map(cell => cell.words.map(word => word.id))
    == [[0], [1], [2, 6], [3], [4, 7], [5]]
  expect found.cells[2].text == "Cash ............." and found.cells[3].row_path == ["Cash"]
  expect found.doubts.map(doubt => doubt.kind) == [:open_side, :open_side]
  expect report.doubtful_words.is_empty()
}

test "dots that stand alone are figures" {
  plain = typeset(
    300,
    [0, 20, 70],
    [
      line(5, [(5, "Crop"), (170, "2025"), (275, "2026")]),
      line(25, [(5, "wheat"), (165, "1,200"), (280, "900")]),
      line(39, [(5, "barley")]),
      line(53, [(5, "oats"), (165, "1,040"), (285, "75")]),
    ],
  )

  input = with_dots(plain, [(25, 33, 157), (39, 160, 190), (39, 265, 295), (53, 28, 157)])
  expect listed(input) == `
    Table 0: 4 rows, 3 columns, at (0, 0)-(300, 70)
      row 0, column 0: Crop  (header)
      row 0, column 1: 2025  (header)
      row 0, column 2: 2026  (header)
      row 1, column 0: wheat ........................  (header)
      row 1, column 1: 1,200  [wheat; 2025]
      row 1, column 2: 900  [wheat; 2026]
      row 2, column 0: barley  (header)
      row 2, column 1: ......  [barley; 2025]
      row 2, column 2: ......  [barley; 2026]
      row 3, column 0: oats .........................  (header)
      row 3, column 1: 1,040  [oats; 2025]
      row 3, column 2: 75  [oats; 2026]
      Doubt at (0, 0)-(0, 70): No rule closes all of this side, so the table was ended here.
      Doubt at (300, 0)-(300, 70): No rule closes all of this side, so the table was ended here.
    `
}

test "a leader can run from one figure to the next" {
  plain = typeset(
    300,
    [0, 20, 70],
    [
      line(5, [(5, "Stop"), (165, "Miles"), (275, "Fare")]),
      line(25, [(5, "Leeds"), (175, "112"), (270, "14.50")]),
      line(39, [(5, "York"), (175, "136"), (270, "17.00")]),
      line(53, [(5, "Durham"), (175, "205"), (270, "24.00")]),
    ],
  )

  input = with_dots(plain, [
    (25, 33, 162),
    (25, 193, 267),
    (39, 28, 162),
    (39, 193, 267),
    (53, 38, 162),
    (53, 193, 267),
  ])
  expect listed(input) == `
    Table 0: 4 rows, 3 columns, at (0, 0)-(300, 70)
      row 0, column 0: Stop  (header)
      row 0, column 1: Miles  (header)
      row 0, column 2: Fare  (header)
      row 1, column 0: Leeds .........................  (header)
      row 1, column 1: 112 ..............  [Leeds; Miles]
      row 1, column 2: 14.50  [Leeds; Fare]
      row 2, column 0: York ..........................  (header)
      row 2, column 1: 136 ..............  [York; Miles]
      row 2, column 2: 17.00  [York; Fare]
      row 3, column 0: Durham ........................  (header)
      row 3, column 1: 205 ..............  [Durham; Miles]
      row 3, column 2: 24.00  [Durham; Fare]
      Doubt at (0, 0)-(0, 70): No rule closes all of this side, so the table was ended here.
      Doubt at (300, 0)-(300, 70): No rule closes all of this side, so the table was ended here.
    `
}

fn undotted_sketch(found: Table) -> List<Text> {
  sketch(found).map(row => row.replace(" .", "").replace(".", ""))
}

// The gap runs from 25 to 170.
fn accounts(rule_ys: [Int]) -> Page {
  typeset(200, rule_ys, [
    line(5, [(5, "Item"), (180, "Sum")]),
    line(25, [(5, "Cash"), (170, "1,200")]),
    line(45, [(5, "Rent"), (185, "75")]),
  ])
}

test "a leader may touch its break, but one that runs past the gap leaves its cell whole" {
  rule_ys: List<Int> = if each(true, false) { [0, 20, 40, 60] } else { [0, 20, 60] }
  touching = first_table(with_dots(accounts(rule_ys), [(25, 28, 167), (45, 28, 170)]))
  expect undotted_sketch(touching) == ["Item|Sum", "Cash|1,200", "Rent|75"]
  expect touching.columns[1].left == 170 and doubted(touching).is_empty()

  past = rebuild.rebuild(with_dots(accounts(rule_ys), [(25, 28, 167), (45, 28, each(171, 182))]))
  expect undotted_sketch(past.tables[0]) == ["Item|Sum", "Cash|1,200", "Rent 75>"]
  expect doubted(past.tables[0]) == [(:crossed_gap, 170, 40, 170, 60)]
  expect past.doubtful_words.map(word => (word.word_id, word.reason)) == [(7, :crosses_gap)]
}

test "a break stays on the rule that it continues, and a leader across that leaves its cell whole" {
  var input = with_dots(accounts([0, 20, 40, 60]), [(25, 28, 90), (45, 28, 167)])
  input.rules += uprights([0, 100, 200], 0, 20)
  found = first_table(input)
  expect undotted_sketch(found) == ["Item|Sum", "Cash|1,200", "Rent 75>"]
  expect doubted(found) == [(:crossed_gap, 100, 40, 100, 60)]
}

test "rows are split even if a leader leaves their one ruled row whole" {
  var input = with_dots(accounts([0, 60]), [(25, 28, 167), (45, 28, 182)])
  input.rules += uprights([0, 200], 0, 60)
  expect undotted_sketch(first_table(input, Settings { rows: each(:auto, :lines) }))
    == ["Item|Sum", "Cash|1,200", "Rent 75>"]
}

test "a leader doesn't move a row break, but stops one that would cut it" {
  var input = with_dots(accounts([0, 20, 60]), [(25, 28, 167)])
  input.words[6].box.bottom = 40
  expect first_table(input).rows.map(row => row.top) == [0, 20, 40]

  input.words[6].box.bottom = 41
  expect doubted(first_table(input)) == [(:joined_entries, 0, 20, 200, 60)]
}

test "a heading stays over both of its columns when leaders move their break past its end" {
  plain = typeset(
    200,
    [0, 20, 40, 60],
    [
      line(5, [(5, "Stop"), (102, "Distances to")]),
      line(25, [(5, "York"), (100, "112"), (165, "14")]),
      line(45, [(5, "Hull"), (100, "136"), (165, "17")]),
    ],
  )

  found = first_table(with_dots(plain, [(25, 118, 162), (45, 118, 162)]))
  expect undotted_sketch(found) == ["Stop|Distances to>", "York|112|14", "Hull|136|17"]
  expect found.columns[2].left == 163 and found.cells[4].column_path == ["Distances to"]
}

test "a leader in a spanning heading moves no break, and one in an unclear gap moves its doubt" {
  var titled = typeset(
    200,
    [0, 60],
    [
      line(5, [(5, "Accounts")]),
      line(25, [(5, "Cash"), (170, "1,200")]),
      line(45, [(5, "Rent"), (185, "75")]),
    ],
  )

  titled.rules += uprights([0, 200], 0, 60)
  one_line = Page { ..titled, words: titled.words[1..3] }
  titled.rules.push(Rect { left: 0, top: 20, right: 200, bottom: 20 })
  expect first_table(with_dots(titled, [(5, 48, 160)])).columns[1].left == 97
  expect doubted(first_table(with_dots(one_line, [(25, 28, 160)])))
    == [(:unclear_gap, 165, 0, 165, 60)]
}

// A box of four rows, whose one inner vertical rule is at `x`, from `top` to the last row.
fn partly_ruled(rows: [List<(Int, Str)>], x: Int, top: Int) -> Page {
  var input =
    typeset(300, [0, 20, 40, 60, 80], List.filled_by(4, at => line(20 * at + 5, rows[at])))
  input.rules += uprights([0, 300], 0, 80) + uprights([x], top, 60)
  input
}

test "leaders can add a column, where no straight break misses every word and keeps the dots" {
  plain = partly_ruled(
    [
      [(5, "Item"), (160, "Qty"), (275, "Cost")],
      [(5, "Tea"), (165, "12"), (280, "300")],
      [(5, "Cake"), (165, "30"), (280, "900")],
      [(5, "Total"), (165, "42"), (270, "1,200")],
    ],
    x: 100,
    top: 20,
  )

  found = first_table(with_dots(plain, [(25, 178, 277), (45, 178, 277)]))
  expect found.columns.map(column => column.left) == [0, 100, 222, 278]
}

test "or they can leave a cell whole there" {
  plain = partly_ruled(
    [
      [(5, "Item"), (195, "Qty"), (275, "Cost")],
      [(5, "Tea"), (200, "12"), (285, "30")],
      [(5, "Cake"), (195, "999"), (285, "40")],
      [(5, "Total"), (185, "1,011"), (285, "70")],
    ],
    x: 220,
    top: 0,
  )

  found = first_table(with_dots(plain, [(25, 23, 190), (45, 28, 190)]))
  expect undotted_sketch(found) == ["Item|Qty|Cost", "Tea|12|30", "Cake|999|40", "Total 1,011>|70"]
  expect doubted(found) == [(:unclear_gap, 107, 60, 107, 80)]
}
