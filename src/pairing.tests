import ./listing
import ./pictures { drawn }
import ./rebuild
import ./sketches { first_table, sketch }
import ./typesetting { line, typeset }

test "centered headings stay over their figures" {
  input = typeset(
    400,
    [0, 20, 40, 60, 80, 100],
    [
      line(5, [(15, "Date"), (120, "Item"), (243, "Out"), (345, "In")]),
      line(25, [(5, "02 Jan"), (70, "Shop"), (270, "12.50")]),
      line(45, [(5, "03 Jan"), (70, "Salary"), (355, "2,000.00")]),
      line(65, [(5, "05 Jan"), (70, "Rent"), (265, "800.00")]),
      line(85, [(5, "06 Jan"), (70, "Fee"), (275, "2.00")]),
    ],
  )

  expect listing.write(rebuild.rebuild(input)) == `
    Table 0: 5 rows, 4 columns, at (0, 0)-(400, 100)
      row 0, column 0: Date  (header)
      row 0, column 1: Item  (header)
      row 0, column 2: Out  (header)
      row 0, column 3: In  (header)
      row 1, column 0: 02 Jan  (header)
      row 1, column 1: Shop  [02 Jan; Item]
      row 1, column 2: 12.50  [02 Jan; Out]
      row 1, column 3:  [02 Jan; In]
      row 2, column 0: 03 Jan  (header)
      row 2, column 1: Salary  [03 Jan; Item]
      row 2, column 2:  [03 Jan; Out]
      row 2, column 3: 2,000.00  [03 Jan; In]
      row 3, column 0: 05 Jan  (header)
      row 3, column 1: Rent  [05 Jan; Item]
      row 3, column 2: 800.00  [05 Jan; Out]
      row 3, column 3:  [05 Jan; In]
      row 4, column 0: 06 Jan  (header)
      row 4, column 1: Fee  [06 Jan; Item]
      row 4, column 2: 2.00  [06 Jan; Out]
      row 4, column 3:  [06 Jan; In]
      Doubt at (0, 0)-(0, 100): No rule closes all of this side, so the table was ended here.
      Doubt at (400, 0)-(400, 100): No rule closes all of this side, so the table was ended here.
    `
}

test "headings that are set left stay over figures that are set right" {
  input = typeset(
    300,
    [0, 20, 40, 60],
    [
      line(5, [(5, "Product"), (110, "Units"), (210, "Revenue")]),
      line(25, [(5, "Alpha"), (180, "12"), (270, "1,340")]),
      line(45, [(5, "Beta"), (185, "7"), (280, "980")]),
    ],
  )

  expect listing.write(rebuild.rebuild(input)) == `
    Table 0: 3 rows, 3 columns, at (0, 0)-(300, 60)
      row 0, column 0: Product  (header)
      row 0, column 1: Units  (header)
      row 0, column 2: Revenue  (header)
      row 1, column 0: Alpha  (header)
      row 1, column 1: 12  [Alpha; Units]
      row 1, column 2: 1,340  [Alpha; Revenue]
      row 2, column 0: Beta  (header)
      row 2, column 1: 7  [Beta; Units]
      row 2, column 2: 980  [Beta; Revenue]
      Doubt at (0, 0)-(0, 60): No rule closes all of this side, so the table was ended here.
      Doubt at (300, 0)-(300, 60): No rule closes all of this side, so the table was ended here.
    `
}

test "the labels under a blank corner have no heading" {
  input = typeset(
    300,
    [0, 20, 40, 60],
    [
      line(5, [(130, "2025"), (235, "2026")]),
      line(25, [(5, "Cash"), (175, "900"), (270, "1,200")]),
      line(45, [(5, "Stock"), (180, "88"), (285, "95")]),
    ],
  )

  expect listing.write(rebuild.rebuild(input)) == `
    Table 0: 3 rows, 3 columns, at (0, 0)-(300, 60)
      row 0, column 0:  (header)
      row 0, column 1: 2025  (header)
      row 0, column 2: 2026  (header)
      row 1, column 0: Cash  (header)
      row 1, column 1: 900  [Cash; 2025]
      row 1, column 2: 1,200  [Cash; 2026]
      row 2, column 0: Stock  (header)
      row 2, column 1: 88  [Stock; 2025]
      row 2, column 2: 95  [Stock; 2026]
      Doubt at (0, 0)-(0, 60): No rule closes all of this side, so the table was ended here.
      Doubt at (300, 0)-(300, 60): No rule closes all of this side, so the table was ended here.
    `
}

test "a heading over an empty column keeps it" {
  input = typeset(
    400,
    [0, 20, 40, 60],
    [
      line(5, [(5, "Date"), (175, "Out"), (280, "In"), (360, "Balance")]),
      line(25, [(5, "02 Jan"), (165, "12.50"), (365, "987.50")]),
      line(45, [(5, "05 Jan"), (160, "800.00"), (365, "187.50")]),
    ],
  )

  expect listing.write(rebuild.rebuild(input)) == `
    Table 0: 3 rows, 4 columns, at (0, 0)-(400, 60)
      row 0, column 0: Date  (header)
      row 0, column 1: Out  (header)
      row 0, column 2: In  (header)
      row 0, column 3: Balance  (header)
      row 1, column 0: 02 Jan  (header)
      row 1, column 1: 12.50  [02 Jan; Out]
      row 1, column 2:  [02 Jan; In]
      row 1, column 3: 987.50  [02 Jan; Balance]
      row 2, column 0: 05 Jan  (header)
      row 2, column 1: 800.00  [05 Jan; Out]
      row 2, column 2:  [05 Jan; In]
      row 2, column 3: 187.50  [05 Jan; Balance]
      Doubt at (0, 0)-(0, 60): No rule closes all of this side, so the table was ended here.
      Doubt at (400, 0)-(400, 60): No rule closes all of this side, so the table was ended here.
    `
}

// Takes each line of the picture as a ruled cell. Returns where each heading and its block start.
fn starts_in(picture: Str, min_gap: Int = 13) -> List<(Int, Int)>? {
  cells = drawn(picture).words.group_by(word => word.box.top).values()
  found = try find(cells, min_gap, is_first_column: true)
  found.pairs.map(pair => (pair.heading.left, pair.block.left))
}

test "the headings are in the topmost cell that has a lane" {
  expect starts_in("A title\na    b\n 1    2") == [(0, 8), (40, 48)]
}

test "nothing pairs off if there are too few blocks, or two too many" {
  expect starts_in(each("a  b", "a  b  c\n1     2", "      a  b\n1  2  3  4")) is none
}

test "a pairing stands only if a lane parts each pair, or the first block, from the next" {
  picture = each("a     b\n   1     2", "   a      b\n1     2     3")
  expect starts_in(picture, min_gap: 16) is not none
  expect starts_in(picture, min_gap: 17) is none
}

// The table's sketch, and the x of each unclear gap.
fn sketch_and_gaps(picture: Str) -> (List<Text>, List<Int>) {
  found = first_table(drawn(picture))
  unclear = found.doubts.filter(doubt => doubt.kind is :unclear_gap)
  (sketch(found), unclear.map(doubt => doubt.box.left))
}

test "short figures stay under a heading that only the longest reaches" {
  expect sketch_and_gaps(`
    +-------------------+
    | a   sum         c |
    +-------------------+
    | d     1000000   1 |
    | e           2   3 |
    | f           4   5 |
    +-------------------+
    `)
    == (["a|sum|c", "d|1000000|1", "e|2|3", "f|4|5"], [])
}

test "a pair is a column even if no line has text on both its sides" {
  expect sketch_and_gaps(`
    +---------------+
    |      out   in |
    +---------------+
    | mon  12       |
    | tue        34 |
    +---------------+
    `)
    == (["|out|in", "mon|12|", "tue||34"], [])
}

test "headings that share no line aren't taken for one that spans" {
  expect sketch_and_gaps(`
    +-----------+
    | day       |
    |       sum |
    +-----------+
    | mon    12 |
    | tue    34 |
    +-----------+
    `)
    == (["day|sum", "mon|12", "tue|34"], [])
}

test "a gap between pairs that only one line has is a break" {
  expect sketch_and_gaps(`
    +-----------+
    | day   sum |
    +-----------+
    | mon       |
    |        12 |
    +-----------+
    `)
    == (["day|sum", "mon|12"], [])
}

test "pairs are parted even if no line has the gap, and a title still spans them" {
  expect sketch_and_gaps(`
    +-----------+
    | May       |
    +-----------+
    | day       |
    |       sum |
    +-----------+
    | mon       |
    |        12 |
    +-----------+
    `)
    == (["May>", "day|sum", "mon|12"], [])
}

test "labels under a blank corner are parted from figures that share no line with them" {
  expect sketch_and_gaps(`
    +---------------+
    |      out   in |
    +---------------+
    | mon           |
    |      12    34 |
    +---------------+
    `)
    == (["|out|in", "mon|12|34"], [])
}

test "pairs are parted even if more lines of a title cross the gap than have it" {
  expect sketch_and_gaps(`
    +-------------+
    |     Monthly |
    |     ledgers |
    +-------------+
    | day     sum |
    +-------------+
    | mon      12 |
    +-------------+
    `)
    == (["Monthly\nledgers>", "day|sum", "mon|12"], [])
}

test "a break that continues a drawn rule stays, whatever the pairing" {
  expect sketch_and_gaps(`
    +-----+-----+----+
    | day | out | in |
    +-----+-----+----+
    | mon   12       |
    +----------------+
    | tue         34 |
    +----------------+
    `)
    == (["day|out|in", "mon|12|", "tue||34"], [])
}

test "an unruled break from elsewhere in the table doesn't part a pair" {
  expect sketch_and_gaps(`
    +-----+-----------+
    | a   | b       c |
    | d   | e       f |
    +-----+-----------+
    | day   sum       |
    +-----------------+
    | mon          12 |
    | tue          34 |
    +-----------------+
    `)
    == (["a\nd|b\ne|c\nf", "day|sum>", "mon|12>", "tue|34>"], [])
}

test "a gap inside a block is only a doubt if a break would leave figures with no heading" {
  expect sketch_and_gaps(`
    +-----------------+
    | a   sum         |
    +-----------------+
    | b         $   1 |
    | c         $   2 |
    | d         $3000 |
    +-----------------+
    `)
    == (["a|sum", "b|$ 1", "c|$ 2", "d|$3000"], [116])
}

test "a block is split at a clear gap that its heading spans" {
  expect sketch_and_gaps(`
    +-----------+
    | a   sales |
    +-----------+
    | b   1   2 |
    | c   3   4 |
    | d   5   6 |
    +-----------+
    | e   later |
    +-----------+
    `)
    == (["a|sales>", "b|1|2", "c|3|4", "d|5|6", "e|later>"], [])
}

test "labels are parted from the figures that one long label reaches" {
  expect sketch_and_gaps(`
    +------------------+
    |      2025   2026 |
    +------------------+
    | a       1      2 |
    | b       3      4 |
    +------------------+
    | Creditors        |
    +------------------+
    `)
    == (["|2025|2026", "a|1|2", "b|3|4", "Creditors>|"], [])
}

test "a heading stays whole over its figures, even if one of its lines has a wide space" {
  input = typeset(
    270,
    [0, 31, 48],
    [
      line(3, [(116, "Cost"), (210, "Paid")]),
      line(17, [(5, "Item"), (99, "in"), (124, "kr"), (210, "on")]),
      line(34, [(5, "Rent"), (126, "80"), (210, "Mon")]),
    ],
  )

  cells = first_table(input).cells
  expect cells.filter(cell => cell.text == "80").map(cell => cell.column_path) == [["Cost in kr"]]
}

test "figures in the first block aren't parted from a heading on their left" {
  expect sketch_and_gaps(`
    +-------------+
    | In      day |
    +-------------+
    | $   1   mon |
    | $   2   tue |
    +-------------+
    | $3000   wed |
    +-------------+
    `)
    == (["In|day", "$ 1\n$ 2|mon\ntue", "$3000|wed"], [40])
}
