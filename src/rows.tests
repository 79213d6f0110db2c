import ./page { Page }
import ./pictures
import ./rebuild
import ./report { Table }
import ./settings { Settings }
import ./sketches { doubted, first_table, sketch }
import ./typesetting { line, sides_of, typeset, uprights }

fn products(rule_ys: [Int], tops: [Int]) -> Page {
  typeset(300, rule_ys, [
    line(5, [(5, "Product"), (165, "Units"), (260, "Revenue")]),
    line(tops[0], [(5, "Alpha"), (180, "12"), (270, "1,340")]),
    line(tops[1], [(5, "Beta"), (185, "7"), (280, "980")]),
    line(tops[2], [(5, "Gamma"), (180, "31"), (270, "2,115")]),
    line(tops[3], [(5, "Delta"), (185, "5"), (280, "410")]),
  ])
}

test "a table isn't split if only half of its entries share a row, but that row is a doubt" {
  var input = products([0, 20, 40, 74, 94], [25, 45, 59, 79])
  input.rules += uprights([0, 100, 200, 300], 0, 94)
  found = first_table(input)
  expect sketch(found)
    == ["Product|Units|Revenue", "Alpha|12|1,340", "Beta\nGamma|7\n31|980\n2,115", "Delta|5|410"]
  expect doubted(found) == [(:joined_entries, 0, 40, 300, 74)]
}

test "`ruled` keeps the ruled rows, and doesn't look for entries" {
  found = first_table(products([0, 20, 84], [25, 39, 53, 67]), Settings { rows: :ruled })
  expect sketch(found)
    == ["Product|Units|Revenue", "Alpha\nBeta\nGamma\nDelta|12\n7\n31\n5|1,340\n980\n2,115\n410"]
  expect doubted(found) == [(:unruled_rows, 0, 20, 300, 84)]
}

fn glossary() -> Page {
  typeset(
    200,
    [0, 20, 56],
    [
      line(5, [(5, "Code"), (100, "Meaning")]),
      line(25, [(5, "n/a"), (100, "missing")]),
      line(40, [(5, "est"), (100, "estimated")]),
    ],
  )
}

test "`lines` starts a row at every line, and the break is an unruled side" {
  found = first_table(glossary(), Settings { rows: :lines })
  expect sketch(found) == ["Code|Meaning", "n/a|missing", "est|estimated"]
  expect found.rows.map(row => row.top) == [0, 20, 37]
  expect found.cells[3].unruled_sides == [:left, :right, :bottom]
  expect found.cells[5].unruled_sides == [:left, :top, :right]
  expect found.cells[4..].map(cell => cell.after_break) == [false, true]
  expect found.cells[5].row_path == ["est"] and found.cells[5].column_path == ["Meaning"]
  expect doubted(found).is_empty()
}

test "`lines` leaves a table of one column alone" {
  var input = typeset(200, [0, 40], [line(5, [(5, "One")]), line(25, [(5, "Two")])])
  input.rules += uprights([0, 200], 0, 40)
  expect sketch(first_table(input, Settings { rows: :lines })) == ["One\nTwo"]
}

test "a word from outside the table stops a break that would cut it, but not one that touches it" {
  var input = glossary()
  right = each(0, 1)
  input.words.push(Word {
    id: 6,
    text: "note",
    box: Rect { left: -30, top: 32, right, bottom: 42 },
  })

  expect first_table(input, Settings { rows: :lines }).rows.size == 3 - right
}

test "the header rows that are given count the new rows" {
  found = first_table(glossary(), Settings { rows: :lines, header_rows: 2 })
  expect found.cells[5].column_path == ["Meaning", "missing"]
}

test "each entry starts a row, and keeps the standard errors below it" {
  found = first_table(
    typeset(
      300,
      [0, 20, 98, 118],
      [
        line(5, [(5, "Variable"), (175, "Men"), (270, "Women")]),
        line(25, [(5, "age"), (170, "0.12"), (275, "0.09")]),
        line(39, [(160, "(0.03)"), (265, "(0.02)")]),
        line(53, [(5, "log income"), (170, "1.40"), (275, "1.75")]),
        line(67, [(160, "(0.21)"), (265, "(0.30)")]),
        line(81, [(5, "Constant"), (170, "3.10"), (275, "2.80")]),
        line(103, [(5, "Cases"), (175, "812"), (280, "790")]),
      ],
    )
  )

  expect sketch(found) == [
    "Variable|Men|Women",
    "age|0.12\n(0.03)|0.09\n(0.02)",
    "log income|1.40\n(0.21)|1.75\n(0.30)",
    "Constant|3.10|2.80",
    "Cases|812|790",
  ]

  expect found.cells[8].row_path == ["log income"] and found.cells[8].column_path == ["Women"]
  expect doubted(found).is_empty()
}

test "a statement's entry starts a row even with no date, and its description may wrap" {
  var input = typeset(
    410,
    [0, 20, 110],
    [
      line(5, [(5, "Date"), (65, "Description"), (260, "Out"), (325, "In"), (370, "Balance")]),
      line(24, [(5, "02 Jan"), (65, "Card payment"), (250, "12.50"), (375, "987.50")]),
      line(38, [(65, "Corner shop")]),
      line(52, [(5, "03 Jan"), (65, "Salary"), (295, "2,000.00")]),
      line(66, [(65, "Rent"), (245, "800.00"), (365, "2,187.50")]),
      line(80, [(65, "0093 4471")]),
      line(94, [(5, "06 Jan"), (65, "Fee"), (255, "2.00"), (365, "2,185.50")]),
    ],
  )

  input.rules += uprights([0, 60, 220, 280, 340, 410], 0, 110)
  found = first_table(input)
  expect sketch(found) == [
    "Date|Description|Out|In|Balance",
    "02 Jan|Card payment\nCorner shop|12.50||987.50",
    "03 Jan|Salary||2,000.00|",
    "|Rent\n0093 4471|800.00||2,187.50",
    "06 Jan|Fee|2.00||2,185.50",
  ]

  expect found.doubts.is_empty()
}

test "a break may touch a word or a nested table, but isn't made through one" {
  var input = typeset(
    260,
    [0, 20, 122],
    [
      line(5, [(5, "Item"), (180, "Qty"), (205, "Done")]),
      line(25, [(5, "Bolts"), (190, "4")]),
      line(35, [(5, "Nuts"), (190, "9")]),
      line(44, [(5, "Pins"), (190, "2")]),
      line(64, [(5, "Rods"), (190, "6")]),
      line(84, [(5, "Clips"), (190, "3")]),
      line(104, [(5, "Hooks"), (190, "8")]),
    ],
  )

  input.rules += uprights([0, 100, 200, 260], 0, 122)
  input.rules += sides_of(Rect { left: 220, top: 68, right: 240, bottom: 88 })
  input.rules += sides_of(Rect { left: 220, top: each(102, 99), right: 232, bottom: 114 })
  found = first_table(input)
  expect sketch(found)
    == ["Item|Qty|Done", "Bolts|4|", "Nuts\nPins|9\n2|", "Rods\nClips|6\n3|", "Hooks|8|"]
  expect found.cells[11].nested_tables == [1] and found.cells[14].nested_tables == [2]
  expect doubted(found) == [(:joined_entries, 0, 35, 260, 59), (:joined_entries, 0, 59, 260, 99)]
}

test "a cell that spans ruled rows spans the new ones, and breaks round toward the page's top" {
  var input = typeset(
    300,
    [-100, -80, 0],
    [
      line(-95, [(5, "Region"), (105, "City"), (270, "Units")]),
      line(-65, [(5, "Europe")]),
      line(-73, [(105, "Lyon"), (285, "12")]),
      line(-58, [(105, "Nice"), (290, "7")]),
      line(-33, [(105, "Bonn"), (285, "31")]),
      line(-18, [(105, "Kiel"), (290, "5")]),
    ],
  )

  input.rules += uprights([0, 100, 200, 300], -100, 0)
  input.rules.push(Rect { left: 100, top: -40, right: 300, bottom: -40 })
  found = first_table(input)
  expect sketch(found) == ["Region|City|Units", "Europe|Lyon|12", "Nice|7", "Bonn|31", "Kiel|5"]
  expect found.rows.map(row => row.top) == [-100, -80, -61, -40, -21]
  expect found.cells[3].span.row_span == 4 and found.cells[7].row_path == ["Europe", "Nice"]
  expect doubted(found) == [(:header_columns, 0, -100, 200, 0)]
}

fn with_middle_line(label: Str, mode: Mode = :auto) -> Table {
  var input = typeset(
    200,
    [0, 20, 68, 102],
    [
      line(5, [(5, "Item"), (150, "Cost")]),
      line(25, [(5, "pens"), (150, "1")]),
      line(39, [(5, "_")]),
      line(53, [(5, "ink"), (150, "2")]),
      line(73, [(5, "Total"), (150, "3")]),
      line(87, [(5, "Due")]),
    ],
  )

  input.words[4].text = label
  first_table(input, Settings { rows: mode })
}

test "a capital or a digit in the first column starts a row, if its ruled row has several entries" {
  label = each("Red", "Écru", "3 red", " Red")
  found = with_middle_line(label)
  expect sketch(found) == ["Item|Cost", "pens|1", "{label}\nink|2", "Total\nDue|3"]
  expect doubted(found) == [(:lone_label, 0, 37, 200, 68)]
}

test "any other label stays with the row above" {
  label = each("red", "écru", "(Red)")
  found = with_middle_line(label)
  expect sketch(found) == ["Item|Cost", "pens\n{label}|1", "ink|2", "Total\nDue|3"]
  expect doubted(found) == [(:lone_label, 0, 20, 200, 51)]
}

test "a blank line is no lone label, and `lines` doubts none" {
  expect doubted(with_middle_line(" ")).is_empty()
  expect doubted(with_middle_line("Red", :lines)).is_empty()
}

test "an entry with no height that lies on a break goes below it, and that row is a doubt" {
  var input = products([0, 20, 84], [25, 39, 40, 67])
  for edit word in input.words {
    if word.box.top == 39 { word.box.bottom = 39 }
  }

  found = first_table(input)
  expect sketch(found)[2..4] == ["||", "Beta\nGamma|7\n31|980\n2,115"]
  expect doubted(found) == [(:joined_entries, 0, 39, 300, 58)]
}

test "a cell left whole at a gap is split in each new row that has room" {
  found = rebuild.rebuild(
    typeset(
      300,
      [0, 20, 152],
      [
        line(5, [(180, "2026"), (275, "2025")]),
        line(25, [(5, "Assets")]),
        line(39, [(5, "Cash"), (175, "1,200"), (280, "900")]),
        line(53, [(5, "Trade and other")]),
        line(67, [(5, "receivables"), (185, "340"), (280, "410")]),
        line(81, [(5, "Stock"), (190, "95"), (285, "88")]),
        line(95, [(5, "Liabilities that fall due within one year")]),
        line(109, [(5, "Loans from"), (185, "500"), (280, "620")]),
        line(123, [(5, "banks")]),
        line(137, [(5, "Tax"), (190, "41"), (285, "37")]),
      ],
    )
  )

  expect sketch(found.tables[0]) == [
    "|2026|2025",
    "Assets||",
    "Cash|1,200|900",
    "Trade and other\nreceivables|340|410",
    "Stock|95|88",
    "Liabilities that fall due within one year>|",
    "Loans from\nbanks|500|620",
    "Tax|41|37",
  ]

  expect doubted(found.tables[0]) == [
    (:crossed_gap, 125, 93, 125, 107),
    (:lone_label, 0, 20, 300, 37),
    (:lone_label, 0, 51, 300, 79),
    (:lone_label, 0, 93, 300, 107),
    (:lone_label, 0, 107, 300, 135),
  ]

  expect found.doubtful_words.is_empty()
}

test "each new row with a word or a nested table in the gap keeps the doubt" {
  var input = typeset(
    200,
    [0, 20, 120],
    [
      line(5, [(5, "Item"), (150, "Cost")]),
      line(25, [(5, "Pens"), (150, "1")]),
      line(45, [(5, "Counterrevolutionaries")]),
      line(65, [(5, "Ink"), (150, "2")]),
      line(85, [(5, "Tape"), (150, "3")]),
      line(105, [(5, "Glue"), (150, "4")]),
    ],
  )

  input.words[4].box.right = 160
  input.rules += uprights([0, 200], 0, 120)
    + sides_of(Rect { left: 28, top: 85, right: 148, bottom: 95 })
  found = rebuild.rebuild(input)
  expect sketch(found.tables[0])
    == ["Item|Cost", "Pens|1", "Counterrevolutionaries>", "Ink|2", "Tape 3>", "Glue|4"]
  expect doubted(found.tables[0]) == [
    (:crossed_gap, 87, 40, 87, 60),
    (:crossed_gap, 87, 80, 87, 100),
    (:lone_label, 0, 40, 200, 60),
  ]
  expect found.doubtful_words.map(word => (word.word_id, word.reason)) == [(4, :crosses_gap)]
}

test "a spanning heading spans in each of its new rows, and keeps its one doubt" {
  found = first_table(
    pictures.drawn(`
      +---------+
      |   Net   |
      |  sales  |
      +---------+
      | a     b |
      | c     d |
      +---------+
      `),
    Settings { rows: :lines },
  )

  expect sketch(found) == ["Net>", "sales>", "a|b", "c|d"]
  expect doubted(found) == [(:spanning_heading, 4, 8, 84, 56)]
}
