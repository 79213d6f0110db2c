// Tests the splitting of ruled rows on generated pages. The slow model starts from what `ruled`
// reports, and shares only the forming of lines with the code, which text.tests checks.

import random
import ./doubts { Kind }
import ./geometry { Rect }
import ./page { Page, Word }
import ./random_pages { Options, Small, account_texts, accounts_page, dotted, scrawled_page }
import ./rebuild
import ./report { Cell, Table }
import ./rows { Mode }
import ./settings { GapWidth, Settings }
import ./text
import ./typesetting { uprights }

data Line { words: List<Word>, label: Text?, is_entry: Bool }

fn is_figure(part: Str) -> Bool {
  part != "2026" and not part.bytes.any(byte => byte.is_letter())
}

// Whether no word, and no two that are closer than `min_gap`, reach to both sides of `x`.
fn has_room(line: [Word], x: Int, min_gap: Int) -> Bool {
  boxes = line.map(word => Rect { ..word.box, right: max(word.box.right, word.box.left + 1) })
  not boxes.any(a => boxes.any(b => a.left < x < b.right and b.left - a.right < min_gap))
}

fn crossed_gaps(found: Table) -> List<Rect> {
  found.doubts.filter(doubt => doubt.kind is :crossed_gap).map(doubt => doubt.box)
}

// Cuts the box at each x and each y that is inside it.
fn pieces(box: Rect, xs: [Int], ys: [Int]) -> List<Rect> {
  across = Set.of(xs.filter(x => box.left < x < box.right) + [box.left, box.right]).keys().sorted()
  down = Set.of(ys.filter(y => box.top < y < box.bottom) + [box.top, box.bottom]).keys().sorted()
  var found = List<Rect>()
  for y in 1..down.size {
    for x in 1..across.size {
      found.push(Rect { left: across[x - 1], top: down[y - 1], right: across[x], bottom: down[y] })
    }
  }

  found
}

fn lines_of(ruled: Table, row: Int, min_gap: Int) -> List<Line> {
  cells = ruled.cells.filter(cell => cell.span.row == row and cell.span.row_span == 1)
  lines_among(cells, ruled, min_gap)
}

// A row's lines with the words that cells which span rows have in it, if there are any.
fn lines_with_spanning(found: Table, row: report.Row, min_gap: Int) -> List<Line> {
  var cells = found.cells.sorted_by(cell => cell.box.left)
  for edit cell in cells {
    cell.words.retain(word => row.top <= word.box.center().y < row.bottom)
  }

  if cells.all(cell => cell.span.row_span == 1 or cell.words.is_empty()) { return [] }

  lines_among(cells, found, min_gap)
}

// The `cells` of the table run from left to right.
fn lines_among(cells: [Cell], found: Table, min_gap: Int) -> List<Line> {
  text.lines(cells.flat_map(cell => cell.words).sorted_by(word => word.id)).map(words => {
    var line = Line { words, label: none, is_entry: false }, is_named = false
    for cell in cells {
      own = words.filter(word => cell.words.has(word))
      gaps = crossed_gaps(found)
        .filter(gap => cell.box.contains(gap) and has_room(own, gap.left, min_gap))
      for box in pieces(cell.box, gaps.map(gap => gap.left), []) {
        part = own.filter(word => box.has(word.box.center())).map(word => word.text).join(" ")
        if part.is_blank() { continue }
        if is_named and is_figure(part) { line.is_entry = true }
        if box.left == found.box.left { line.label = part.trim() }
        if box.left == found.box.left or not is_figure(part) { is_named = true }
      }
    }

    line
  })
}

fn entry_count(lines: [Line]) -> Int { lines.count(line => line.is_entry) }

// Where a ruled row's breaks would go, if nothing were in their way.
fn wanted_breaks(lines: [Line], mode: Mode) -> List<Int> {
  var found = List<Int>(), start = 0
  for at in 1..lines.size {
    if mode is :lines
        or lines[at].label?.get(0) is some('A'..='Z' | '0'..='9')
        or (lines[at].is_entry and entry_count(lines[start..at]) > 0) {
      start = at
      bottoms = lines[..at].flat_map(line => line.words.map(word => word.box.bottom)).sorted()
      tops = lines[at..].flat_map(line => line.words.map(word => word.box.top)).sorted()
      found.push((bottoms[bottoms.size - 1] + tops[0]) >> 1)
    }
  }

  found
}

// A table as `ruled` reports it, with the lines of each row, and what is in a break's way.
data Model {
  ruled: Table,
  lines: List<List<Line>>,
  obstacles: List<Rect>,
  min_gap: Int,
  mode: Mode,
}

fn Model.breaks(self) -> List<Int> {
  counts = @lines.map(lines => entry_count(lines))
  alone = counts.count(count => count == 1)
  var found = List<Int>()
  for row, lines in @lines {
    is_split = match @mode {
      :auto => counts.sum() - alone > alone and counts[row] > 1
      :lines => @ruled.columns.size > 1
      :ruled => false
    }

    if not is_split { continue }
    cells = @ruled.cells.filter(cell => cell.span.row == row and cell.span.row_span == 1)
    found += wanted_breaks(lines, @mode).filter(y => {
      cells.all(cell => @is_clear(Rect { ..cell.box, top: y, bottom: y }))
    })
  }

  found
}

fn Model.is_clear(self, line: Rect) -> Bool { not @obstacles.any(box => box.overlaps(line)) }

// The pieces of each crossed gap that are still crossed.
fn Model.still_crossed(self, breaks: [Int]) -> List<Rect> {
  crossed_gaps(@ruled).flat_map(gap => {
    cell = @ruled.cells.first_where(each => each.box.contains(gap)) else panic("a gap is in a cell")
    boxes = pieces(cell.box, [], if cell.span.row_span == 1 { breaks } else { [] })
    boxes.filter_map(box => {
      line = Rect { ..gap, top: box.top, bottom: box.bottom }
      lines = text.lines(cell.words.filter(word => box.has(word.box.center())))
      is_free = @is_clear(line) and lines.all(words => has_room(words, gap.left, @min_gap))
      if boxes.size > 1 and is_free { none } else { line }
    })
  })
}

fn Model.cell_boxes(self, breaks: [Int], still_crossed: [Rect]) -> List<Rect> {
  boxes = @ruled.cells.flat_map(
    cell => pieces(cell.box, [], if cell.span.row_span == 1 { breaks } else { [] })
  )
  split = boxes.flat_map(box => {
    gaps = crossed_gaps(@ruled)
      .filter(gap => gap.overlaps(box) and not still_crossed.has(gap.intersection(box)))
    pieces(box, gaps.map(gap => gap.left), [])
  })

  split.sorted_by(box => (box.top, box.left))
}

// The lines whose highest word is in the row.
fn Model.lines_in(self, row: report.Row) -> List<Line> {
  @lines.flat_map(lines => lines).filter(line => {
    line.words.all(word => row.top <= word.box.center().y)
      and line.words.any(word => word.box.center().y < row.bottom)
  })
}

fn Model.row_doubts(self, found: Table, breaks: [Int]) -> List<(Kind, Rect)> {
  var expected = List<(Kind, Rect)>()
  for at, row in found.rows {
    box = Rect { ..found.box, top: row.top, bottom: row.bottom }
    lines = @lines_in(row)
    filled = found.cells.filter(
      cell => cell.span.row == at and cell.span.row_span == 1 and not cell.words.is_empty()
    )
    most_entries = max(entry_count(lines), entry_count(lines_with_spanning(found, row, @min_gap)))
    if @mode is not :ruled and most_entries > 1 {
      expected.push((:joined_entries, box))
    } else if @mode is :auto
        and (breaks.has(row.top) or breaks.has(row.bottom))
        and lines.any(line => line.label is not none and not line.is_entry) {
      expected.push((:lone_label, box))
    } else if filled.size > 1 and filled.all(cell => cell.text.has('\n')) {
      expected.push((:unruled_rows, box))
    }
  }

  expected
}

fn expect_as_modeled(input: Page, tolerance: Small, min_gap: GapWidth, mode: Mode) {
  before = rebuild.rebuild(input, Settings { tolerance, min_gap, rows: :ruled }).tables
  after = rebuild.rebuild(input, Settings { tolerance, min_gap, rows: mode }).tables
  expect after.map(each => (each.box, each.parent?.table_id))
    == before.map(each => (each.box, each.parent?.table_id))
  for id, ruled in before {
    nested = before.filter(each => each.parent?.table_id == id)
    model = Model {
      ruled,
      lines: List.filled_by(ruled.rows.size, row => lines_of(ruled, row, min_gap)),
      obstacles: input.words.map(word => word.box) + nested.map(each => each.box),
      min_gap,
      mode,
    }

    found = after[id]
    breaks = model.breaks()
    still_crossed = model.still_crossed(breaks)
    expect found.cells.map(cell => cell.box) == model.cell_boxes(breaks, still_crossed)
    expect crossed_gaps(found) == still_crossed
    about_rows =
      found.doubts.filter(doubt => doubt.kind is :joined_entries | :lone_label | :unruled_rows)
    expect about_rows.map(doubt => (doubt.kind, doubt.box)) == model.row_doubts(found, breaks)
  }
}

test "generated accounts have the cells and the doubts that the model gives" (
  seed: u64,
  mode: Mode,
) {
  expect_as_modeled(accounts_page(seed), tolerance: 3, min_gap: 11, mode)
}

test "random scrawls have the cells and the doubts that the model gives" (
  seed: u64,
  tolerance: Small,
  gap: Small,
  mode: Mode,
) {
  expect_as_modeled(scrawled_page(seed), tolerance, gap + 1, mode)
}

fn expect_nothing_cut(input: Page, settings: Settings) {
  before = rebuild.rebuild(input, Settings { ..settings, rows: :ruled }).tables
  after = rebuild.rebuild(input, settings).tables
  for id, found in after {
    for cell in found.cells {
      expect cell.nested_tables.all(inner => cell.box.contains(after[inner].box))
      if before[id].rows.any(row => row.top == cell.box.top) { continue }
      expect not input.words.any(word => word.box.overlaps(cell.box.side(:top)))
    }
  }
}

test "no row break cuts a word or a nested table" (seed: u64, options: Options) {
  expect_nothing_cut(scrawled_page(seed), options.settings())
  expect_nothing_cut(accounts_page(seed), Settings { rows: options.rows })
  expect_nothing_cut(dotted(accounts_page(seed), seed), Settings { rows: options.rows })
}

// Each line is known to be an entry, so this doesn't rely on the model.
test "two amounts never share a cell without a doubt, however close their lines or short the rules" (
  seed: u64,
  by_lines: Bool,
  has_short_rules: Bool,
) {
  var rng = random.new(seed)
  var rule_ys: List<Int> = [0]
  var lines = List<List<typesetting.Phrase>>()
  var top = 4
  for _ in 0..2 + rng.below(8) {
    lines.push(typesetting.line(top, [(5, account_texts[rng.below(5)]), (105, "1,200")]))
    top += 6 + rng.below(8)
    if rng.below(2) == 0 {
      rule_ys.push(top + 6)
      top += 10
    }
  }

  var input = typesetting.typeset(200, rule_ys + [top + 10], lines)
  for edit rule in input.rules[1..rule_ys.size] {
    if has_short_rules and rng.below(2) == 0 { rule.left = 100 }
  }

  input.rules += uprights([0, 100, 200], 0, top + 10)
  found = rebuild.rebuild(input, Settings { rows: if by_lines { :lines } else { :auto } }).tables[0]
  for cell in found.cells.filter(each => each.span.column == 1) {
    expect (cell.words.size > 1)
      == found.doubts.any(doubt => doubt.kind is :joined_entries and doubt.box.contains(cell.box))
  }
}
