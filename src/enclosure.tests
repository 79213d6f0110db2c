import ./pictures { drawn, drawn_box }

// The cells of a picture that has one ruling, which reaches all four of its sides.
fn cells_of(picture: Str) -> List<Rect> {
  [ruling] = rulings.find(drawn(picture).rules, 3) else panic("one ruling")
  lines = picture.lines()
  frame = drawn_box(0, 0, lines[0].size - 1, lines.size - 1)
  enclosed_cells(ruling, frame).tiles.map(tile => tile.box)
}

test "cells that wind around each other are found" {
  picture = `
    +---+-+
    |   | |
    +-+-+ |
    | | | |
    | +-+-+
    | |   |
    +-+---+
    `
  expect cells_of(picture) == [
    drawn_box(0, 0, 4, 2),
    drawn_box(4, 0, 6, 4),
    drawn_box(0, 2, 2, 6),
    drawn_box(2, 2, 4, 4),
    drawn_box(2, 4, 6, 6),
  ]
}

test "rules that end inside a cell don't divide it" {
  picture = `
    +---+---+
    |   |   |
    +-  +-  |
    |       |
    +-------+
    `
  expect cells_of(picture) == [drawn_box(0, 0, 8, 4)]
}

test "a region that isn't a rectangle is cut into rectangles" {
  picture = `
    +-+---+
    | |   |
    +-+   |
    |     |
    +-----+
    `
  expect cells_of(picture) == [drawn_box(0, 0, 2, 2), drawn_box(2, 0, 6, 2), drawn_box(0, 2, 6, 4)]
}
