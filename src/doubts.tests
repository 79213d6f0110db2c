import ./listing
import ./page { Page }
import ./pictures { drawn, drawn_box }
import ./rebuild
import ./settings { Settings }
import ./typesetting { across, in_columns, typeset, uprights }

fn doubts_of(input: Page) -> List<(Kind, Rect)> {
  rebuild.rebuild(input).tables.flat_map(each => each.doubts.map(doubt => (doubt.kind, doubt.box)))
}

const clean = `
  +---+---+
  | a | b |
  +---+---+
  `

test "a cleanly ruled table has no doubts" { expect doubts_of(drawn(clean)).is_empty() }

test "a missing corner becomes a cell with open sides" {
  input = drawn(`
        +---+
        | b |
    +---+---+
    | c | d |
    +---+---+
    `)

  expect doubts_of(input)
    == [(:open_side, drawn_box(0, 0, 0, 4)), (:open_side, drawn_box(0, 0, 8, 0))]
  expect rebuild.rebuild(input).tables[0].cells.map(cell => cell.unruled_sides)
    == [[:left, :top], [], [], []]
}

test "the cut through an L-shaped region is a doubt" {
  expect doubts_of(drawn(`
    +---+---+
    | a |   |
    +---+   |
    |       |
    +-------+
    `))
    == [(:irregular_region, drawn_box(0, 2, 8, 2))]
}

test "a rule that stops short is a doubt" {
  expect doubts_of(drawn(`
    +---+---+
    |   |   |
    |       |
    +-------+
    `))
    == [(:loose_rule, drawn_box(4, 0, 4, 1))]
}

test "a double rule is a sliver, unless the tolerance joins it" {
  var input = drawn(clean)
  input.rules.push(Rect { left: 4, top: 13, right: 68, bottom: 13 })
  expect doubts_of(input) == [(:sliver, Rect { left: 4, top: 8, right: 68, bottom: 13 })]
  expect rebuild.rebuild(input, Settings { tolerance: 5 }).tables[0].rows.size == 1
}

test "rules that are only joined through others are a doubt" {
  var input = drawn(clean)
  for y in [10, 12] {
    input.rules.push(Rect { left: 4, top: y, right: 30, bottom: y })
  }

  expect doubts_of(input) == [(:drifting_rule, drawn_box(0, 0, 8, 0))]
}

test "a row is a doubt if all its text has several lines, but not if one cell wraps" {
  expect doubts_of(drawn(`
    +---+---+
    | a | b |
    | c | d |
    +---+---+
    | e | f |
    | g |   |
    +---+---+
    `))
    == [(:unruled_rows, drawn_box(0, 0, 8, 3))]
}

test "a rule that stops short at both ends is a doubt too" {
  expect doubts_of(drawn(`
    +-------+
    | a     |
    | ----- |
    | b     |
    +-------+
    `))
    == [(:loose_rule, drawn_box(2, 2, 6, 2))]
}

test "a region that isn't a rectangle and an underline in it are both listed" {
  lines = in_columns(0, ["Item Cost", "Tea 30"]) + in_columns(50, ["Paid"])
  var input = typeset(200, [0, 20, 80], lines)
  input.rules += uprights([0, 200], 0, 80) + uprights([100], 0, 40)
  input.rules += across([40], 0, 100) + across([70], 10, 60)
  expect listing.write(rebuild.rebuild(input)) == `
    Table 0: 3 rows, 2 columns, at (0, 0)-(200, 80)
      row 0, column 0: Item  (header)
      row 0, column 1: Cost  (header)
      row 1, column 0: Tea  (header)
      row 1, column 1: 30  [Tea; Cost]
      row 2, columns 0-1: Paid  (header)
      Doubt at (0, 40)-(200, 40): The rules enclose a region that isn't a rectangle, so it was cut here. A rule may be missing.
      Doubt at (10, 70)-(60, 70): Part of this rule borders no cell and was ignored. It may be an underline, or a border that stops short.
    `
}

test "a low tolerance leaves a double rule a sliver, and still joins rules that drift" {
  lines = in_columns(0, ["Item Cost"]) + in_columns(23, ["Tea 30"])
  var input = typeset(200, [0, 20, 23, 43], lines)
  input.rules += uprights([0, 100, 200], 0, 43) + across([45, 47], 0, 30)
  expect listing.write(rebuild.rebuild(input, Settings { tolerance: 2 })) == `
    Table 0: 3 rows, 2 columns, at (0, 0)-(200, 43)
      row 0, column 0: Item  (header)
      row 0, column 1: Cost  (header)
      row 1, column 0:  (header)
      row 1, column 1:  [Cost]
      row 2, column 0: Tea  (header)
      row 2, column 1: 30  [Tea; Cost]
      Doubt at (0, 43)-(200, 43): Rules that stray further than the tolerance were joined into this one. They may be separate borders.
      Doubt at (0, 20)-(200, 23): This row or column is too thin for text. Its two sides may be one double or misaligned rule.
    `
}
