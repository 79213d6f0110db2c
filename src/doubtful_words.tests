import ./pictures { drawn }
import ./rebuild

// The doubts about one word, in a table whose vertical rules are at 4, 36 and 68.
fn doubts_about(left: Int, right: Int) -> List<(Reason, Size?)> {
  var input = drawn(`
    +---+---+
    |   |   |
    +---+---+
    `)

  input.words = [Word { id: 0, text: "word", box: Rect { left, top: 18, right, bottom: 30 } }]
  rebuild.rebuild(input).doubtful_words.map(doubtful => (doubtful.reason, doubtful.cell))
}

test "a word that grazes a rule isn't doubtful" {
  expect doubts_about(10, 39).is_empty()
  expect doubts_about(65, 90).is_empty()
}

test "a word that crosses a rule is doubtful, however small it is" {
  expect doubts_about(10, 40) == [(:crosses_border, 0)]
  expect doubts_about(34, 38) == [(:crosses_border, 1)]
}

test "an unplaced word that reaches into a table is doubtful" {
  expect doubts_about(64, 90) == [(:overlaps_table, none)]
}

test "a word that lies across a gap between columns is doubtful" {
  found = rebuild.rebuild(drawn(`
    +---------+
    | a     b |
    | c     d |
    +---------+
    | x total |
    +---------+
    `))

  expect found.doubtful_words.map(each => (each.text, each.reason, each.cell))
    == [("total", :crosses_gap, 2)]
}

test "so is one with no height, on the top of its cell" {
  var input = drawn(`
    +---------+
    | a     b |
    | c     d |
    +---------+
    |         |
    +---------+
    `)

  input.words.push(Word {
    id: 4,
    text: "flat",
    box: Rect { left: 30, top: 56, right: 60, bottom: 56 },
  })

  expect rebuild.rebuild(input).doubtful_words.map(each => (each.text, each.reason, each.cell))
    == [("flat", :crosses_gap, 2)]
}

test "a word that only touches such a gap isn't doubtful" {
  var input = drawn(`
    +---------+
    | a     b |
    | c     d |
    +---------+
    |         |
    +---------+
    `)

  for (left, right) in [(20, 44), (44, 70)] {  // The gap is at 44.
    box = Rect { left, top: 66, right, bottom: 78 }
    input.words.push(Word { id: input.words.size, text: "half", box })
  }

  found = rebuild.rebuild(input)
  expect found.tables[0].doubts.any(doubt => doubt.kind is :crossed_gap and doubt.box.left == 44)
  expect found.doubtful_words.is_empty()
}

test "a word that reaches into a nested table is doubtful" {
  var input = drawn(`
    +-------------+
    |       +---+ |
    |       |   | |
    |       +---+ |
    +-------------+
    `)

  right = each(71, 72)  // The nested table starts at 68.
  input.words = [Word { id: 0, text: "long", box: Rect { left: 10, top: 34, right, bottom: 46 } }]
  expect rebuild.rebuild(input).doubtful_words.map(word => (word.table_id, word.reason))
    == if right == 72 { [(0, :crosses_border)] } else { [] }
}
