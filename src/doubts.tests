import ./page { Page }
import ./pictures { drawn, drawn_box }
import ./rebuild

fn doubts_of(input: Page) -> List<(Kind, Rect)> {
  rebuild.rebuild(input).tables.flat_map(each => each.doubts.map(doubt => (doubt.kind, doubt.box)))
}

const clean = `
  +---+---+
  | a | b |
  +---+---+
  `

test "a cleanly ruled table has no doubts" { expect doubts_of(drawn(clean)).is_empty() }

test "a missing corner becomes a cell with open sides" {
  input = drawn(`
        +---+
        | b |
    +---+---+
    | c | d |
    +---+---+
    `)

  expect doubts_of(input)
    == [(:open_side, drawn_box(0, 0, 0, 4)), (:open_side, drawn_box(0, 0, 8, 0))]
  expect rebuild.rebuild(input).tables[0].cells.map(cell => cell.unruled_sides)
    == [[:left, :top], [], [], []]
}

test "the cut through an L-shaped region is a doubt" {
  expect doubts_of(drawn(`
    +---+---+
    | a |   |
    +---+   |
    |       |
    +-------+
    `))
    == [(:irregular_region, drawn_box(0, 2, 8, 2))]
}

test "a rule that stops short is a doubt" {
  expect doubts_of(drawn(`
    +---+---+
    |   |   |
    |       |
    +-------+
    `))
    == [(:loose_rule, drawn_box(4, 0, 4, 1))]
}

test "a double rule is a sliver, unless the tolerance joins it" {
  var input = drawn(clean)
  input.rules.push(Rect { left: 4, top: 13, right: 68, bottom: 13 })
  expect doubts_of(input) == [(:sliver, Rect { left: 4, top: 8, right: 68, bottom: 13 })]
  expect rebuild.rebuild(input, rebuild.Settings { tolerance: 5 }).tables[0].rows.size == 1
}

test "rules that are only joined through others are a doubt" {
  var input = drawn(clean)
  for y in [10, 12] {
    input.rules.push(Rect { left: 4, top: y, right: 30, bottom: y })
  }

  expect doubts_of(input) == [(:drifting_rule, drawn_box(0, 0, 8, 0))]
}

test "a row is a doubt if all its text has several lines, but not if one cell wraps" {
  expect doubts_of(drawn(`
    +---+---+
    | a | b |
    | c | d |
    +---+---+
    | e | f |
    | g |   |
    +---+---+
    `))
    == [(:unruled_rows, drawn_box(0, 0, 8, 3))]
}

test "a rule that stops short at both ends is a doubt too" {
  expect doubts_of(drawn(`
    +-------+
    | a     |
    | ----- |
    | b     |
    +-------+
    `))
    == [(:loose_rule, drawn_box(2, 2, 6, 2))]
}
