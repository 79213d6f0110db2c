import ./listing
import ./pictures { drawn }
import ./rebuild
import ./typesetting { line, typeset, uprights }

// The doubts about one word, in a table whose vertical rules are at 4, 36 and 68.
fn doubts_about(left: Int, right: Int) -> List<(Reason, Size?)> {
  var input = drawn(`
    +---+---+
    |   |   |
    +---+---+
    `)

  input.words = [Word { id: 0, text: "word", box: Rect { left, top: 18, right, bottom: 30 } }]
  rebuild.rebuild(input).doubtful_words.map(doubtful => (doubtful.reason, doubtful.cell))
}

test "a word that grazes a rule isn't doubtful" {
  expect doubts_about(10, 39).is_empty()
  expect doubts_about(65, 90).is_empty()
}

test "a word that crosses a rule is doubtful, however small it is" {
  expect doubts_about(10, 40) == [(:crosses_border, 0)]
  expect doubts_about(34, 38) == [(:crosses_border, 1)]
}

test "an unplaced word that reaches into a table is doubtful" {
  expect doubts_about(64, 90) == [(:overlaps_table, none)]
}

test "a word that lies across a gap between columns is doubtful" {
  found = rebuild.rebuild(drawn(`
    +---------+
    | a     b |
    | c     d |
    +---------+
    | x total |
    +---------+
    `))

  expect found.doubtful_words.map(each => (each.text, each.reason, each.cell))
    == [("total", :crosses_gap, 2)]
}

test "so is one with no height, on the top of its cell" {
  var input = drawn(`
    +---------+
    | a     b |
    | c     d |
    +---------+
    |         |
    +---------+
    `)

  input.words.push(Word {
    id: 4,
    text: "flat",
    box: Rect { left: 30, top: 56, right: 60, bottom: 56 },
  })

  expect rebuild.rebuild(input).doubtful_words.map(each => (each.text, each.reason, each.cell))
    == [("flat", :crosses_gap, 2)]
}

test "a word that only touches such a gap isn't doubtful" {
  var input = drawn(`
    +---------+
    | a     b |
    | c     d |
    +---------+
    |         |
    +---------+
    `)

  for (left, right) in [(20, 44), (44, 70)] {  // The gap is at 44.
    box = Rect { left, top: 66, right, bottom: 78 }
    input.words.push(Word { id: input.words.size, text: "half", box })
  }

  found = rebuild.rebuild(input)
  expect found.tables[0].doubts.any(doubt => doubt.kind is :crossed_gap and doubt.box.left == 44)
  expect found.doubtful_words.is_empty()
}

test "a word that reaches into a nested table is doubtful" {
  var input = drawn(`
    +-------------+
    |       +---+ |
    |       |   | |
    |       +---+ |
    +-------------+
    `)

  right = each(71, 72)  // The nested table starts at 68.
  input.words = [Word { id: 0, text: "long", box: Rect { left: 10, top: 34, right, bottom: 46 } }]
  expect rebuild.rebuild(input).doubtful_words.map(word => (word.table_id, word.reason))
    == if right == 72 { [(0, :crosses_border)] } else { [] }
}

test "the doubtful words of a page are listed in order, each with its reason" {
  var input = typeset(
    200,
    [0, 20, 40, 60, 80],
    [
      line(5, [(10, "Item"), (150, "Cost")]),
      line(25, [(10, "Tea"), (150, "30 approximate")]),
      line(45, [(10, "Jam"), (150, "9")]),
      line(65, [(10, "Discontinued-until-next-spring")]),
      line(45, [(-14, "Note")]),
    ],
  )

  input.rules += uprights([0, 200], 0, 80)
  expect listing.write(rebuild.rebuild(input)) == `
    Table 0: 4 rows, 2 columns, at (0, 0)-(200, 80)
      row 0, column 0: Item  (header)
      row 0, column 1: Cost  (header)
      row 1, column 0: Tea  (header)
      row 1, column 1: 30 approximate  [Tea; Cost]
      row 2, column 0: Jam  (header)
      row 2, column 1: 9  [Jam; Cost]
      row 3, columns 0-1: Discontinued-until-next-spring  (header)
      Doubt at (90, 60)-(90, 80): The column has a clear gap here, but something in this cell crosses it, so the cell was left whole.

    Doubtful words
      approximate (word 4, table 0): It reaches past the border of its cell. It was put in the cell that has its center.
      Discontinued-until-next-spring (word 7, table 0): It lies across a gap between columns, and may belong to just one of them.
      Note (word 8, table 0): It reaches into the table, but its center is outside, so it is unplaced.

    Unplaced words
      Note
    `
}
