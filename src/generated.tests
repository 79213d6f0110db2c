// Tests of the whole rebuilding, on generated pages.

import random
import ./doubts { Doubt }
import ./geometry { Rect }
import ./page { Page, Word }
import ./random_pages { Merge, Options, merged_cells, scrawled_page, shaky_page }
import ./rebuild
import ./report { Cell, Column, Report, Row, Table }
import ./rulings
import ./settings { Settings }
import ./typesetting { sides_of }

test "a ruled table comes back as it was drawn" (merges: List<Merge>, origin: i16, seed: u64) {
  cells = merged_cells(merges)
  found = rebuild.rebuild(shaky_page(cells, origin, seed))
  [rebuilt] = found.tables else panic("one table")

  // A line that every cell spans was never drawn, so it doesn't count.
  tops = Set.of(cells.map(cell => cell.top))
  lefts = Set.of(cells.map(cell => cell.left))
  expect rebuilt.cells.size == cells.size
  for id, cell in cells {
    span = rebuilt.cells[id].span
    expect span.row == tops.count(y => y < cell.top)
    expect span.column == lefts.count(x => x < cell.left)
    expect span.row_span == tops.count(y => cell.top <= y < cell.bottom)
    expect span.column_span == lefts.count(x => cell.left <= x < cell.right)
    expect rebuilt.cells[id].text == "w{id}"
    expect rebuilt.cells[id].unruled_sides.is_empty()
  }

  // The rules settle the cells, but not which of them are headers.
  expect rebuilt.doubts.all(doubt => doubt.kind is :header_rows | :header_columns)
  expect found.unplaced_words.is_empty() and found.doubtful_words.is_empty()
}

test "on any page, a word is in the smallest table and the cell that have its center, if any" (
  seed: u64,
  options: Options,
) {
  found = rebuild.rebuild(scrawled_page(seed), options.settings())
  for each in found.tables {
    for cell in each.cells {
      expect cell.words.all(word => cell.box.has(word.box.center()))
      for smaller in found.tables.filter(other => other.box.area() < each.box.area()) {
        expect not cell.words.any(word => smaller.box.has(word.box.center()))
      }
    }

    expect not found.unplaced_words.any(word => each.box.has(word.box.center()))
  }
}

// Cuts a horizontal or vertical line into pieces that are one unit long.
fn units_of(line: Rect) -> List<Rect> {
  across = List.filled_by(line.width(), at => Rect {
    ..line,
    left: line.left + at,
    right: line.left + at + 1,
  })

  down = List.filled_by(line.height(), at => Rect {
    ..line,
    top: line.top + at,
    bottom: line.top + at + 1,
  })

  across + down
}

test "with no tolerance, a side that wasn't drawn in full is called unruled" (seed: u64) {
  input = scrawled_page(seed)
  for cell in rebuild.rebuild(input, Settings { tolerance: 0 }).tables
      .flat_map(each => each.cells) {
    for side in geometry.Side.all {
      line = cell.box.side(side)
      is_drawn = units_of(line).all(unit => input.rules.any(rule => rule.contains(unit)))
      if not is_drawn { expect cell.unruled_sides.has(side) }

      // Only a table's own rules count, so a side that another's rule runs along is unruled too.
      if is_drawn and rulings.find(input.rules, 0).size == 1 {
        expect not cell.unruled_sides.has(side)
      }
    }
  }
}

test "with no tolerance, all that is drawn inside a table is a cell's side or a doubt" (
  seed: u64,
  has_verticals: Bool,
) {
  var input = scrawled_page(seed)
  if not has_verticals { input.rules.retain(rule => rule.height() == 0) }
  tables = rebuild.rebuild(input, Settings { tolerance: 0 }).tables
  explained = tables.flat_map(each => {
    each.cells.flat_map(cell => sides_of(cell.box))
      + each.doubts.filter(doubt => doubt.kind is :loose_rule).map(doubt => doubt.box)
  })

  for unit in input.rules.flat_map(rule => units_of(rule)) {
    if tables.any(each => each.box.overlaps(unit)) {
      expect explained.any(line => line.contains(unit))
    }
  }
}

// A rule may be moved sideways by the tolerance. Its end may be moved to a crossing rule, with that
// rule, and then to the table's side.
fn could_be_moved_over(rule: Rect, unit: Rect, tolerance: Int) -> Bool {
  (x, y) = if rule.height() == 0 { (3 * tolerance, tolerance) } else { (tolerance, 3 * tolerance) }
  reach = Rect {
    left: rule.left - x,
    top: rule.top - y,
    right: rule.right + x,
    bottom: rule.bottom + y,
  }

  (rule.height() == 0) == (unit.height() == 0) and reach.contains(unit)
}

test "with any tolerance, a side that is called ruled was drawn nearby, or there is a doubt" (
  seed: u64,
  options: Options,
  has_verticals: Bool,
) {
  var input = scrawled_page(seed)
  if not has_verticals { input.rules.retain(rule => rule.height() == 0) }
  for each in rebuild.rebuild(input, options.settings()).tables {
    if each.doubts.any(doubt => doubt.kind is :drifting_rule) { continue }
    for cell in each.cells {
      ruled = geometry.Side.all.filter(side => not cell.unruled_sides.has(side))
      for unit in ruled.flat_map(side => units_of(cell.box.side(side))) {
        expect input.rules.any(rule => could_be_moved_over(rule, unit, options.tolerance))
      }
    }
  }
}

fn moved(box: Rect, by_x: Int, by_y: Int) -> Rect {
  Rect {
    left: box.left + by_x,
    top: box.top + by_y,
    right: box.right + by_x,
    bottom: box.bottom + by_y,
  }
}

fn moved_words(words: [Word], x: Int, y: Int) -> List<Word> {
  words.map(word => Word { ..word, box: moved(word.box, x, y) })
}

fn moved_table(found: Table, x: Int, y: Int) -> Table {
  Table {
    ..found,
    box: moved(found.box, x, y),
    rows: found.rows.map(row => Row { top: row.top + y, bottom: row.bottom + y }),
    columns: found.columns.map(column => Column { left: column.left + x, right: column.right + x }),
    cells: found.cells.map(cell => Cell {
      ..cell,
      box: moved(cell.box, x, y),
      words: moved_words(cell.words, x, y),
    }),
    doubts: found.doubts.map(doubt => Doubt { ..doubt, box: moved(doubt.box, x, y) }),
  }
}

test "reordering the rules and moving the page only moves the report" (
  seed: u64,
  options: Options,
  x: i32,
  y: i32,
) {
  input = scrawled_page(seed)
  var other = Page {
    rules: input.rules.map(rule => moved(rule, x, y)),
    words: moved_words(input.words, x, y),
  }

  var rng = random.new(seed)
  rng.shuffle(edit other.rules)

  before = rebuild.rebuild(input, options.settings())
  expect rebuild.rebuild(other, options.settings()) == Report {
    tables: before.tables.map(each => moved_table(each, x, y)),
    unplaced_words: moved_words(before.unplaced_words, x, y),
    doubtful_words: before.doubtful_words,
  }
}

test "on any page, tables and cells are in reading order, and words in the input's" (
  seed: u64,
  options: Options,
) {
  found = rebuild.rebuild(scrawled_page(seed), options.settings())
  expect found.tables.map(each => (each.box.top, each.box.left)).is_sorted()
  expect found.unplaced_words.map(word => word.id).is_sorted()
  for id, each in found.tables {
    expect each.id == id
    expect each.cells.map(cell => (cell.box.top, cell.box.left)).is_sorted()
    expect each.cells.all(cell => cell.words.map(word => word.id).is_sorted())
  }
}

test "on any page, a nested table is inside the cell that lists it" (seed: u64, options: Options) {
  tables = rebuild.rebuild(scrawled_page(seed), options.settings()).tables
  for inner in tables {
    parent = inner.parent else continue
    cell = tables[parent.table_id].cells[parent.cell]
    expect cell.box.contains(inner.box) and cell.nested_tables.has(inner.id)
  }

  expect tables.sum(each => each.cells.sum(cell => cell.nested_tables.size))
    == tables.count(each => each.parent is not none)
}

test "on any page, an inner side with no rule is a break, and cuts no word" (
  seed: u64,
  options: Options,
) {
  input = scrawled_page(seed)
  for each in rebuild.rebuild(input, options.settings()).tables {
    for cell in each.cells {
      if cell.box.left == each.box.left or not cell.unruled_sides.has(:left) { continue }
      expect cell.after_break
      expect not input.words.any(word => word.box.overlaps(cell.box.side(:left)))
    }
  }
}
