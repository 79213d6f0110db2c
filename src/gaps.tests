import ./pictures { drawn }
import ./text

data Positions { clear: List<Int>, unclear: List<Int> }

// A picture's characters are 8 wide, so by default a gap takes two spaces.
fn breaks_in(picture: Str, known: [Int] = [], min_gap: Int = 13) -> Positions {
  lines = text.lines(drawn(picture).words).map(line => line.map(word => word.box))
  found = find(ColumnText { lines, min_gap }, Guides { known, drawn: known })
  expect found.clear.all(place => place.bare_x == place.x and place.min_gap == min_gap)
  Positions { clear: found.clear.map(place => place.x), unclear: found.unclear }
}

const ragged = `
  a b c    1
  d      234
  `

test "a break goes in the middle of the gap that all the lines share" {
  expect breaks_in(ragged) == Positions { clear: [48], unclear: [] }
}

test "a break continues a line that the table already has" {
  expect breaks_in(ragged, [0, 42, 100]) == Positions { clear: [42], unclear: [] }
}

test "a gap that is a little too narrow is unclear, and a much narrower one is nothing" {
  expect breaks_in(ragged, min_gap: 16).clear == [48]
  expect breaks_in(ragged, min_gap: 17) == Positions { clear: [], unclear: [48] }
  expect breaks_in(ragged, min_gap: 25) == Positions { clear: [], unclear: [] }
}

test "a gap in one line is unclear, unless one known line leads to it" {
  expect breaks_in("a    b") == Positions { clear: [], unclear: [24] }
  expect breaks_in("a    b", [20]) == Positions { clear: [20], unclear: [] }
  expect breaks_in("a    b", [12, 20]) == Positions { clear: [], unclear: [20] }
}

test "a gap is clear when more lines have it than cross it" {
  expect breaks_in("across\na    b\nc    d").clear == [24]
  expect breaks_in("across\nacross\na    b\nc    d") == Positions { clear: [], unclear: [24] }
  expect breaks_in("across\nacross\na    b") == Positions { clear: [], unclear: [] }
}

test "columns that are never both filled are told apart by their headings" {
  expect breaks_in(`
    day  in  out
    mon  12
    tue      345
    `)
    == Positions { clear: [32, 64], unclear: [] }
}

test "a heading to the left of its figures doesn't get a column of its own" {
  expect breaks_in(`
    day  sum
    mon       12
    tue       34
    `)
    == Positions { clear: [32], unclear: [72] }
}

test "indented lines and empty columns have no gaps" {
  expect breaks_in("a\n     b\na\n     b") == Positions { clear: [], unclear: [] }
  expect breaks_in("") == Positions { clear: [], unclear: [] }
}

type Narrow = Int where 0 <= it <= 4

test "a break parts the centers of the words on its two sides, however narrow they and it are" (
  widths: (Narrow, Narrow),
  spare_room: Narrow,
  known: Narrow?,
) {
  before = Rect { left: 0, top: 0, right: widths.0, bottom: 10 }
  left = max(before.right, 1) + 1 + spare_room
  after = Rect { ..before, left, right: left + widths.1 }
  lines: List<List<Rect>> = [[before, after], [before, after]]
  found = find(ColumnText { lines, min_gap: 1 }, Guides { known: [known].filter_map(x => x) })
  expect found.clear.size == 1
  expect before.center().x < found.clear[0].x <= after.center().x
}
