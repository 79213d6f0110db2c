// Tests of the whole rebuilding, on generated pages.

import random
import ./geometry { Rect }
import ./page { Page, Word }
import ./rebuild
import ./rulings

// A rectangle of slots in a grid of five rows and five columns.
type Slot = Int where 0 <= it < 5
type Merge { row: Slot, column: Slot, last_row: Slot, last_column: Slot }

// Starts with a cell in each slot, and makes each merge that wouldn't cut a cell. In slots.
fn merged_cells(merges: [Merge]) -> List<Rect> {
  var cells = List.filled_by(25, at => Rect {
    left: at % 5,
    top: at / 5,
    right: at % 5 + 1,
    bottom: at / 5 + 1,
  })

  for merge in merges {
    merged = Rect {
      left: min(merge.column, merge.last_column),
      top: min(merge.row, merge.last_row),
      right: max(merge.column, merge.last_column) + 1,
      bottom: max(merge.row, merge.last_row) + 1,
    }

    rest = cells.filter(cell => not merged.contains(cell))
    if rest.sum(cell => cell.width() * cell.height()) + merged.width() * merged.height() == 25 {
      cells = rest + [merged]
    }
  }

  cells.sorted_by(cell => (cell.top, cell.left))
}

// Draws each cell's own four sides, with every coordinate up to one unit off, and one word in it.
fn shaky_page(cells: [Rect], origin: Int, seed: u64) -> Page {
  var rng = random.new(seed), drawn = Page { rules: [], words: [] }
  for id, cell in cells {
    left = origin + 40 * cell.left
    top = origin + 20 * cell.top
    right = origin + 40 * cell.right
    bottom = origin + 20 * cell.bottom
    for line in [top, bottom] {
      y = line + rng.below(3) - 1
      drawn.rules.push(Rect {
        left: left + rng.below(3) - 1,
        top: y,
        right: right + rng.below(3) - 1,
        bottom: y,
      })
    }

    for line in [left, right] {
      x = line + rng.below(3) - 1
      drawn.rules.push(Rect {
        left: x,
        top: top + rng.below(3) - 1,
        right: x,
        bottom: bottom + rng.below(3) - 1,
      })
    }

    box = Rect { left: left + 5, top: top + 5, right: left + 30, bottom: top + 15 }
    drawn.words.push(Word { id, text: "w{id}", box })
  }

  rng.shuffle(edit drawn.rules)
  drawn
}

test "a ruled table comes back as it was drawn" (merges: List<Merge>, origin: i16, seed: u64) {
  cells = merged_cells(merges)
  found = rebuild.rebuild(shaky_page(cells, origin, seed))
  [rebuilt] = found.tables else panic("one table")

  // A line that every cell spans was never drawn, so it doesn't count.
  tops = Set.of(cells.map(cell => cell.top))
  lefts = Set.of(cells.map(cell => cell.left))
  expect rebuilt.cells.size == cells.size
  for id, cell in cells {
    span = rebuilt.cells[id].span
    expect span.row == tops.count(y => y < cell.top)
    expect span.column == lefts.count(x => x < cell.left)
    expect span.row_span == tops.count(y => cell.top <= y < cell.bottom)
    expect span.column_span == lefts.count(x => cell.left <= x < cell.right)
    expect rebuilt.cells[id].text == "w{id}"
    expect rebuilt.cells[id].unruled_sides.is_empty()
  }

  // The rules settle the cells, but not which of them are headers.
  expect rebuilt.doubts.all(doubt => doubt.kind is :header_rows | :header_columns)
  expect found.unplaced_words.is_empty() and found.doubtful_words.is_empty()
}

// Scrawls rules and words on a small page, where many of them meet. Rules keep close to a lattice.
fn scrawled_page(seed: u64) -> Page {
  var rng = random.new(seed), drawn = Page { rules: [], words: [] }
  for _ in 0..rng.below(40) {
    line = rng.below(9) * 12 + if rng.below(4) == 0 { rng.below(7) } else { 0 }
    from = rng.below(4) * rng.below(3) * 12 + if rng.below(4) == 0 { rng.below(7) } else { 0 }
    to = from + rng.below(9) * 12 + if rng.below(4) == 0 { rng.below(7) } else { 0 }
    drawn.rules.push(
      if rng.below(3) == 0 {
        Rect { left: line, top: from, right: line, bottom: to }
      } else {
        Rect { left: from, top: line, right: to, bottom: line }
      }
    )
  }

  // Small boxes between the lattice's lines, which may become nested tables.
  for _ in 0..rng.below(4) {
    left = rng.below(8) * 12 + 4
    top = rng.below(8) * 12 + 4
    box = Rect { left, top, right: left + 4 + 12 * rng.below(2), bottom: top + 4 }
    drawn.rules += geometry.Side.all.map(side => box.side(side))
  }

  for id in 0..rng.below(80) {
    left = rng.below(12) * 9 + rng.below(2)
    top = rng.below(25) * 4
    box = Rect { left, top, right: left + rng.below(4) * rng.below(4), bottom: top + rng.below(4) }
    drawn.words.push(Word { id, text: if rng.below(2) == 0 { "w" } else { "1" }, box })
  }

  drawn
}

type Tolerance = Int where 0 <= it <= 6

test "on any page, a word is in a cell that has its center, or else in no table" (
  seed: u64,
  tolerance: Tolerance,
) {
  found = rebuild.rebuild(scrawled_page(seed), rebuild.Settings { tolerance })
  for each in found.tables {
    for cell in each.cells {
      expect cell.words.all(word => cell.box.has(word.box.center()))
    }

    expect not found.unplaced_words.any(word => each.box.has(word.box.center()))
  }
}

test "with no tolerance, a side that wasn't drawn in full is called unruled" (seed: u64) {
  input = scrawled_page(seed)
  for cell in rebuild.rebuild(input, rebuild.Settings { tolerance: 0 }).tables
      .flat_map(each => each.cells) {
    for side in geometry.Side.all {
      line = cell.box.side(side)
      across = List.filled_by(line.width(), at => Rect {
        ..line,
        left: line.left + at,
        right: line.left + at + 1,
      })

      down = List.filled_by(line.height(), at => Rect {
        ..line,
        top: line.top + at,
        bottom: line.top + at + 1,
      })

      is_drawn = (across + down).all(unit => input.rules.any(rule => rule.contains(unit)))
      if not is_drawn { expect cell.unruled_sides.has(side) }

      // Only a table's own rules count, so a side that another's rule runs along is unruled too.
      if is_drawn and rulings.find(input.rules, 0).size == 1 {
        expect not cell.unruled_sides.has(side)
      }
    }
  }
}

fn moved(box: Rect, by_x: Int, by_y: Int) -> Rect {
  Rect {
    left: box.left + by_x,
    top: box.top + by_y,
    right: box.right + by_x,
    bottom: box.bottom + by_y,
  }
}

test "reordering the rules and moving the page only moves the tables" (
  seed: u64,
  tolerance: Tolerance,
  x: i32,
  y: i32,
) {
  input = scrawled_page(seed)
  other = Page {
    rules: input.rules.reversed().map(rule => moved(rule, x, y)),
    words: input.words.map(word => Word { ..word, box: moved(word.box, x, y) }),
  }

  before = rebuild.rebuild(input, rebuild.Settings { tolerance }).tables
  after = rebuild.rebuild(other, rebuild.Settings { tolerance }).tables
  expect after.map(each => each.cells.map(cell => (cell.span, cell.text, cell.box)))
    == before.map(each => each.cells.map(cell => (cell.span, cell.text, moved(cell.box, x, y))))
  expect after.map(each => each.doubts.map(doubt => (doubt.kind, doubt.box)))
    == before.map(each => each.doubts.map(doubt => (doubt.kind, moved(doubt.box, x, y))))
}

test "on any page, a nested table is inside the cell that lists it" (
  seed: u64,
  tolerance: Tolerance,
) {
  tables = rebuild.rebuild(scrawled_page(seed), rebuild.Settings { tolerance }).tables
  for inner in tables {
    parent = inner.parent else continue
    cell = tables[parent.table_id].cells[parent.cell]
    expect cell.box.contains(inner.box) and cell.nested_tables.has(inner.id)
  }

  expect tables.sum(each => each.cells.sum(cell => cell.nested_tables.size))
    == tables.count(each => each.parent is not none)
}

test "on any page, an inner side with no rule is a break, and cuts no word" (
  seed: u64,
  tolerance: Tolerance,
) {
  input = scrawled_page(seed)
  for each in rebuild.rebuild(input, rebuild.Settings { tolerance }).tables {
    for cell in each.cells {
      if cell.box.left == each.box.left or not cell.unruled_sides.has(:left) { continue }
      expect cell.after_break
      expect not input.words.any(word => word.box.overlaps(cell.box.side(:left)))
    }
  }
}
