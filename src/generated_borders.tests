// Tests that a table is the same whatever is drawn around it.

import random { Rng }
import ./geometry { Rect }
import ./page { Page }
import ./random_bands { any_bands, rule_some, set_bands }
import ./random_pages { Options, scrawled_page }
import ./rebuild
import ./report { Cell }
import ./settings { Settings }
import ./typesetting { sides_of }

// Has a margin of `clearance`, or somewhat more, on each side.
fn box_around(input: Page, clearance: Int, edit rng: Rng) -> Rect {
  boxes = input.rules + input.words.map(word => word.box)
  margins = List.filled_by(4, _ => clearance + rng.below(2) * rng.below(50))
  Rect {
    left: (boxes.map(box => box.left).min() else 0) - margins[0],
    top: (boxes.map(box => box.top).min() else 0) - margins[1],
    right: (boxes.map(box => box.right).max() else 0) + margins[2],
    bottom: (boxes.map(box => box.bottom).max() else 0) + margins[3],
  }
}

// `rules` make one more table, which has all of the page in one of its cells.
fn expect_only_nested(input: Page, rules: [Rect], settings: Settings) {
  before = rebuild.rebuild(input, settings).tables
  after = rebuild.rebuild(Page { ..input, rules: input.rules + rules }, settings).tables
  expect after.size == before.size + 1
  for id, was in before {
    now = after[id + 1]
    expect now.parent?.table_id == if was.parent is some(outer) { outer.table_id + 1 } else { 0 }
    expect now.doubts == was.doubts
    expect now.cells == was.cells.map(cell => Cell {
      ..cell,
      nested_tables: cell.nested_tables.map(inner => inner + 1),
    })
  }
}

test "a border drawn clear around any page changes none of its tables" (
  seed: u64,
  options: Options,
  has_verticals: Bool,
) {
  var rng = random.new(seed), input = scrawled_page(seed)
  if not has_verticals { input.rules.retain(rule => rule.height() == 0) }
  border = box_around(input, options.tolerance + 1, edit rng)
  expect_only_nested(input, sides_of(border), options.settings())
}

test "bands of text make the same tables in any cell of a ruled table" (seed: u64) {
  var rng = random.new(seed)
  var bands = any_bands(random_bands.Kind.all, edit rng)
  rule_some(edit bands, edit rng)
  input = set_bands(bands, edit rng)
  cell = box_around(input, 4, edit rng)
  frame = Rect {
    left: cell.left - 50 * rng.below(2),
    top: cell.top - 50 * rng.below(2),
    right: cell.right + 50 * rng.below(2),
    bottom: cell.bottom + 50 * rng.below(2),
  }

  row = Rect { ..frame, top: cell.top, bottom: cell.bottom }
  column = Rect { ..frame, left: cell.left, right: cell.right }
  expect_only_nested(input, [frame, row, column].flat_map(box => sides_of(box)), Settings {})
}

test "no table of horizontal rules runs from one cell into the next" (seed: u64) {
  var rng = random.new(seed)
  bands = any_bands([:empty, :one_line], edit rng)
  var input = set_bands(bands, edit rng)
  border = box_around(input, 4, edit rng)
  input.rules += sides_of(border)
  for band in bands {
    if rng.below(4) == 0 {
      input.rules.push(Rect { ..border, top: band.bottom - 10, bottom: band.bottom - 10 })
    }
  }

  tables = rebuild.rebuild(input).tables
  for inner in tables[1..] {
    expect tables[0].cells.any(
      cell => cell.box.contains(inner.box) and cell.nested_tables.has(inner.id)
    )
  }
}
