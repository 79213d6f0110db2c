import ./pictures { drawn }
import ./rebuild

// The doubts about one word, in a table whose vertical rules are at 4, 36 and 68.
fn doubts_about(left: Int, right: Int) -> List<(Reason, Size?)> {
  var input = drawn(`
    +---+---+
    |   |   |
    +---+---+
    `)

  input.words = [Word { id: 0, text: "word", box: Rect { left, top: 18, right, bottom: 30 } }]
  rebuild.rebuild(input).doubtful_words.map(doubtful => (doubtful.reason, doubtful.cell))
}

test "a word that grazes a rule isn't doubtful" {
  expect doubts_about(10, 39).is_empty()
  expect doubts_about(65, 90).is_empty()
}

test "a word that crosses a rule is doubtful, however small it is" {
  expect doubts_about(10, 40) == [(:crosses_border, 0)]
  expect doubts_about(34, 38) == [(:crosses_border, 1)]
}

test "an unplaced word that reaches into a table is doubtful" {
  expect doubts_about(64, 90) == [(:overlaps_table, none)]
}

test "a word that lies across a gap between columns is doubtful" {
  found = rebuild.rebuild(drawn(`
    +---------+
    | a     b |
    | c     d |
    +---------+
    | x total |
    +---------+
    `))

  expect found.doubtful_words.map(each => (each.text, each.reason, each.cell))
    == [("total", :crosses_gap, 2)]
}
