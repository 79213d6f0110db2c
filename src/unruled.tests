import ./pictures { drawn }
import ./report { Table }
import ./settings { Settings }
import ./sketches { doubt_kinds, first_table, sketch }

const prices = `
  +----------------+
  | Item     Price |
  +----------------+
  | Red pen     12 |
  +----------------+
  | Ink            |
  +----------------+
  `

test "a clear gap splits every cell of its column" {
  found = first_table(drawn(prices))
  expect sketch(found) == ["Item|Price", "Red pen|12", "Ink|"]
  expect found.cells.map(cell => cell.after_break) == [false, true, false, true, false, true]
  expect found.cells[1].unruled_sides == [:left]
}

test "the least gap can be set" {
  expect first_table(drawn(prices), Settings { min_gap: 60 }).columns.size == 1
}

test "a phrase across the gap spans it, even if the break would fall between its words" {
  found = first_table(drawn(`
    +-----------+
    | low   top |
    +-----------+
    | 123   456 |
    +-----------+
    | Unit cost |
    +-----------+
    `))

  expect sketch(found) == ["low|top", "123|456", "Unit cost>"]
  expect doubt_kinds(found) == [:crossed_gap]
}

fn under_heading(heading: Str) -> Table {
  first_table(
    drawn(
      `
        +-----------------+
        | heading_heading |
        +-----------------+
        | a             b |
        +-----------------+
        | 1             2 |
        +-----------------+
        `.replace("heading_heading", heading.pad_end(15))
    )
  )
}

test "a short heading spans the columns below it, if it is centered or at the left" {
  found = under_heading(each("      Top", "Top"))
  expect sketch(found) == ["Top>", "a|b", "1|2"]
  expect doubt_kinds(found) == [:spanning_heading, :header_rows]
  expect sketch(under_heading("            Top")) == ["|Top", "a|b", "1|2"]
}

test "breaks continue the rules of a heading" {
  found = first_table(drawn(`
    +---+-----+---+
    | a | b   | c |
    +---+-----+---+
    | d   e     f |
    +-------------+
    `))

  expect sketch(found) == ["a|b|c", "d|e|f"]
  expect found.doubts.is_empty()
}

test "a word that hangs into the next cell keeps the break out of that cell too" {
  var input = drawn(`
    +--------+
    | a    b |
    +--------+
    | c    d |
    +--------+
    `)

  input.words.push(Word {
    id: 4,
    text: "note",
    box: Rect { left: 30, top: 0, right: 50, bottom: 9 },
  })

  found = first_table(input)
  expect sketch(found) == ["a b>", "c|d"]
  expect doubt_kinds(found) == [:crossed_gap]
}

test "a break doesn't cut a nested table" {
  found = first_table(drawn(`
    +-------------+
    | a         b |
    | c         d |
    +-------------+
    | +---------+ |
    | |         | |
    | +---------+ |
    +-------------+
    `))

  expect sketch(found) == ["a\nc|b\nd", ">"]
  expect found.cells[2].nested_tables == [1]
}

test "a gap in a single line is only a doubt" {
  found = first_table(drawn(`
    +--------+
    | a    b |
    +--------+
    `))

  expect sketch(found) == ["a b"]
  expect found.doubts == [Doubt(:unclear_gap, Rect { left: 40, top: 8, right: 40, bottom: 40 })]
}

test "a word with no width stays on its own side of a gap" {
  var input = drawn(prices)
  for edit word in input.words {
    if word.box.right < 80 { word.box = Rect { ..word.box, left: 4, right: 4 } }  // On the border.
  }

  expect sketch(first_table(input)) == ["Item|Price", "Red pen|12", "Ink|"]
}
