import ./listing
import ./page { Page }
import ./pictures { drawn }
import ./rebuild
import ./typesetting { line, sides_of, typeset }
import ./report

fn texts_of(input: Page) -> List<List<Text>> {
  rebuild.rebuild(input).tables.map(each => each.cells.map(cell => cell.text))
}

const sections = `
  ------------
   Item   Cost
  ------------
   Inks
  ------------
   Red      12
  ------------
  `

test "horizontal rules around columns of text are a table with open sides" {
  expect texts_of(drawn(sections)) == [["Item", "Cost", "Inks", "", "Red", "12"]]
  expect rebuild.rebuild(drawn(sections)).tables[0].doubts.map(doubt => doubt.kind)
    == [:open_side, :open_side]
}

test "the rules' ends may differ by the tolerance, and no more" {
  var input = drawn(sections)
  input.rules.push(Rect { left: 1, top: 8, right: 95, bottom: 8 })
  expect texts_of(input) == texts_of(drawn(sections))

  input.rules.push(Rect { left: 1, top: 8, right: 96, bottom: 8 })
  expect texts_of(input).is_empty()
}

test "a rule that was joined from pieces further apart than the tolerance is a doubt" {
  var input = drawn(sections)
  input.rules += [6, 3].map(y => Rect { left: 4, top: y, right: 30, bottom: y })
  doubts = rebuild.rebuild(input).tables[0].doubts.filter(doubt => doubt.kind is :drifting_rule)
  expect doubts.map(doubt => doubt.box) == [Rect { left: 4, top: 8, right: 92, bottom: 8 }]
}

test "prose between two tables keeps them apart, and a caption is left out" {
  expect texts_of(drawn(`
    --------
    Table 1
    --------
     a    b
    --------
     1    2
    --------
    Two lines
    of prose
    --------
     c    d
    --------
     3    4
    --------
    `))
    == [["a", "b", "1", "2"], ["c", "d", "3", "4"]]
}

test "two rules around a page in two columns aren't a table" {
  expect texts_of(drawn(`
    ----------
    one  three
    two  four
    ----------
    `))
    .is_empty()
}

test "underlines in a ruled table aren't another table, if they stop short of a column" {
  expect texts_of(drawn(`
    +--------+
    | ------ |
    | a    b |
    | ------ |
    | c    d |
    | ------ |
    +--------+
    `))
    == [["a\nc", "b\nd"]]
}

test "underlines in a ruled cell are a table if they pass for one" {
  expect texts_of(drawn(`
    +--------+
    | ------ |
    | a   b  |
    | ------ |
    | c   d  |
    | ------ |
    +--------+
    `))
    == [[""], ["a", "b", "c", "d"]]
}

test "a wrapped label doesn't cut a table short" {
  input = typeset(
    300,
    [0, 20, 40, 74, 94],
    [
      line(5, [(5, "Product"), (165, "Units"), (260, "Revenue")]),
      line(25, [(5, "Alpha"), (180, "12"), (270, "1,340")]),
      line(45, [(5, "Beta with a"), (185, "7"), (280, "980")]),
      line(59, [(5, "long name")]),
      line(79, [(5, "Gamma"), (180, "31"), (270, "2,115")]),
    ],
  )

  expect listing.write(rebuild.rebuild(input)) == `
    Table 0: 4 rows, 3 columns, at (0, 0)-(300, 94)
      row 0, column 0: Product  (header)
      row 0, column 1: Units  (header)
      row 0, column 2: Revenue  (header)
      row 1, column 0: Alpha  (header)
      row 1, column 1: 12  [Alpha; Units]
      row 1, column 2: 1,340  [Alpha; Revenue]
      row 2, column 0: Beta with a / long name  (header)
      row 2, column 1: 7  [Beta with a long name; Units]
      row 2, column 2: 980  [Beta with a long name; Revenue]
      row 3, column 0: Gamma  (header)
      row 3, column 1: 31  [Gamma; Units]
      row 3, column 2: 2,115  [Gamma; Revenue]
      Doubt at (0, 0)-(0, 94): No rule closes all of this side, so the table was ended here.
      Doubt at (300, 0)-(300, 94): No rule closes all of this side, so the table was ended here.
    `
}

test "a wrapped heading doesn't hide a table" {
  input = typeset(
    300,
    [0, 36, 56],
    [
      line(6, [(280, "Net")]),
      line(20, [(5, "Product"), (165, "Units"), (260, "revenue")]),
      line(41, [(5, "Alpha"), (180, "12"), (270, "1,340")]),
    ],
  )

  expect listing.write(rebuild.rebuild(input)) == `
    Table 0: 2 rows, 3 columns, at (0, 0)-(300, 56)
      row 0, column 0: Product  (header)
      row 0, column 1: Units  (header)
      row 0, column 2: Net / revenue  (header)
      row 1, column 0: Alpha  (header)
      row 1, column 1: 12  [Alpha; Units]
      row 1, column 2: 1,340  [Alpha; Net revenue]
      Doubt at (0, 0)-(0, 56): No rule closes all of this side, so the table was ended here.
      Doubt at (300, 0)-(300, 56): No rule closes all of this side, so the table was ended here.
    `
}

test "a row is kept even if its figure shares no line with its label" {
  input = typeset(
    200,
    [0, 20, 40, 74],
    [
      line(5, [(5, "Item"), (175, "Cost")]),
      line(25, [(5, "Rent"), (180, "800")]),
      line(45, [(5, "Wages and")]),
      line(52, [(180, "950")]),
      line(59, [(5, "salaries")]),
    ],
  )

  expect listing.write(rebuild.rebuild(input)) == `
    Table 0: 3 rows, 2 columns, at (0, 0)-(200, 74)
      row 0, column 0: Item  (header)
      row 0, column 1: Cost  (header)
      row 1, column 0: Rent  (header)
      row 1, column 1: 800  [Rent; Cost]
      row 2, column 0: Wages and / salaries  (header)
      row 2, column 1: 950  [Wages and salaries; Cost]
      Doubt at (0, 0)-(0, 74): No rule closes all of this side, so the table was ended here.
      Doubt at (200, 0)-(200, 74): No rule closes all of this side, so the table was ended here.
    `
}

test "prose ends a table, even under a numbered heading" {
  input = typeset(
    200,
    [0, 20, 40, 90, 110, 130],
    [
      line(5, [(5, "Item"), (175, "Cost")]),
      line(25, [(5, "Rent"), (180, "800")]),
      line(52, [(5, "2.1"), (40, "Income")]),
      line(66, [(5, "Receipts rose in every month")]),
      line(95, [(5, "Item"), (180, "Sum")]),
      line(115, [(5, "Fees"), (180, "120")]),
    ],
  )

  expect listing.write(rebuild.rebuild(input)) == `
    Table 0: 2 rows, 2 columns, at (0, 0)-(200, 40)
      row 0, column 0: Item  (header)
      row 0, column 1: Cost  (header)
      row 1, column 0: Rent  (header)
      row 1, column 1: 800  [Rent; Cost]
      Doubt at (0, 0)-(0, 40): No rule closes all of this side, so the table was ended here.
      Doubt at (200, 0)-(200, 40): No rule closes all of this side, so the table was ended here.

    Table 1: 2 rows, 2 columns, at (0, 90)-(200, 130)
      row 0, column 0: Item  (header)
      row 0, column 1: Sum  (header)
      row 1, column 0: Fees  (header)
      row 1, column 1: 120  [Fees; Sum]
      Doubt at (0, 90)-(0, 130): No rule closes all of this side, so the table was ended here.
      Doubt at (200, 90)-(200, 130): No rule closes all of this side, so the table was ended here.
      Doubt at (0, 40)-(200, 90): This was taken to part two tables, but may be a row of a single one.

    Unplaced words
      2.1 Income Receipts rose in every month
    `
}

test "a band with no lane shows columns if most of its lines have a gap" {
  expect texts_of(drawn(`
    --------
     a    b
    --------
     1    2
     across
     3    4
    --------
    `))
    == [["a", "b", "1 2\nacross", "3", "4"]]
}

// Four rows of two columns, with a rule above and below each.
fn costs() -> Page {
  typeset(
    200,
    [0, 20, 40, 60, 80],
    [
      line(5, [(5, "Item"), (175, "Cost")]),
      line(25, [(5, "Rent"), (180, "800")]),
      line(45, [(5, "Tax"), (180, "100")]),
      line(65, [(5, "Fees"), (180, "120")]),
    ],
  )
}

test "a footer's rule doesn't part a table's rules from each other" {
  var input = costs()
  for at in [1, 3] { input.rules[at].left = 1 }
  input.rules.push(Rect { left: -3, top: 700, right: 200, bottom: 700 })
  expect texts_of(input) == texts_of(costs())
}

test "a rule that matches the longest only through others divides its rows, and is a doubt" {
  var input = costs()
  input.rules[1].right = 197
  input.rules[2].right = 201
  expect texts_of(input) == texts_of(costs())

  doubts = rebuild.rebuild(input).tables[0].doubts.filter(doubt => doubt.kind is :drifting_rule)
  expect doubts.map(doubt => doubt.box) == [input.rules[1]]
}

test "a tick on the top rule doesn't lose the headings" {
  var input = costs()
  input.rules.push(Rect { left: 100, top: 0, right: 100, bottom: 6 })
  expect texts_of(input) == texts_of(costs())
}

test "ticks near a rule's end don't move it away from the others' ends" {
  var input = costs()
  input.rules.push(Rect { left: 3, top: 39, right: 3, bottom: 43 })
  input.rules.push(Rect { left: 5, top: 37, right: 5, bottom: 42 })
  expect texts_of(input) == texts_of(costs())
}

test "a check box in a row is nested there, and doesn't end the table" {
  var input = costs()
  box = Rect { left: 60, top: 45, right: 70, bottom: 55 }
  input.rules += sides_of(box)
  expect texts_of(input) == [texts_of(costs())[0], [""]]
  expect rebuild.rebuild(input).tables[1].parent == report.CellId { table_id: 0, cell: 4 }
}

test "a ruled table with its caption, between two others, keeps them apart" {
  expect texts_of(drawn(`
    ----------------
     a            b
    ----------------
     1            2
    ----------------
    Key
          +---+
          | x |
          +---+
    ----------------
     c            d
    ----------------
     3            4
    ----------------
    `))
    == [["a", "b", "1", "2"], ["x"], ["c", "d", "3", "4"]]
}

fn under_label(second_line: Str) -> Page {
  typeset(
    200,
    [0, 20, 54, 74, 94],
    [
      line(5, [(5, "Item"), (175, "Cost")]),
      line(25, [(5, "Land and")]),
      line(39, [(5, second_line)]),
      line(59, [(5, "Rent"), (180, "800")]),
      line(79, [(5, "Fees"), (180, "120")]),
    ],
  )
}

test "a row whose only text is a wrapped label doesn't lose the headings above it" {
  expect texts_of(under_label("buildings"))
    == [["Item", "Cost", "Land and\nbuildings", "", "Rent", "800", "Fees", "120"]]
}

test "prose that runs across the columns still parts a single line from a table" {
  expect texts_of(under_label("buildings cost more than they did before"))
    == [["Rent", "800", "Fees", "120"]]
}

test "the axes of several charts, one above another, aren't a table" {
  chart = each("|\n|\n+--------\n Q1   Q2\n", "        |\n        |\n--------+\n Q1   Q2\n")
  expect texts_of(drawn(chart.repeat(3))).is_empty()
}
