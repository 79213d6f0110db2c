// Tests where tables begin and end, on random bands of text between rules.

import random { Rng }
import ./geometry { Rect }
import ./page { Page, Word }
import ./random_bands { Band, any_bands, page_width, rule_some, set_bands, wide_tables }
import ./random_pages { dotted }
import ./rebuild
import ./report { Row }
import ./rows { Mode }
import ./settings { Settings }
import ./typesetting { sides_of }

test "only prose parts two tables without a doubt, which is the lower one's last" (seed: u64) {
  var rng = random.new(seed)
  bands = any_bands([:empty, :one_line, :wrapped_label, :wrapped_label, :prose], edit rng)
  tables = rebuild.rebuild(set_bands(bands, edit rng)).tables
  for at, lower in tables {
    var spaces = List<Rect>()
    if at > 0 {
      space = Rect {
        left: 0,
        top: tables[at - 1].box.bottom,
        right: page_width,
        bottom: lower.box.top,
      }

      between = bands.filter(band => space.top <= band.top < space.bottom)
      if not between.any(band => band.kind is :prose) { spaces.push(space) }
    }

    expect lower.doubts.count(doubt => doubt.kind is :parted_table) == spaces.size
    expect lower.doubts.last_items(spaces.size).map(doubt => doubt.box) == spaces
  }
}

test "wrapped text between the unruled rows of two tables is a doubt, whichever have ruled ones" (
  seed: u64,
) {
  var rng = random.new(seed)
  var bands = any_bands([:empty, :one_line, :wrapped_label, :wrapped_label, :prose], edit rng)
  rule_some(edit bands, edit rng)
  tables = rebuild.rebuild(set_bands(bands, edit rng)).tables
  for at in 1..tables.size {
    (top, bottom) = (tables[at - 1].box.bottom, tables[at].box.top)
    between = bands.filter(band => top <= band.top < bottom)
    beside = bands.filter(band => band.bottom == top or band.top == bottom)
    spaces = tables[at].doubts.filter(doubt => doubt.kind is :parted_table).map(doubt => doubt.box)
    if beside.any(band => band.is_ruled)
        or between.any(band => band.kind is :prose or band.shows_columns()) {
      expect spaces == []
    } else if between.any(band => band.kind is :wrapped_label) {
      expect spaces == [Rect { left: 0, top, right: page_width, bottom }]
    }
  }
}

fn height_of(band: Band) -> Int { band.bottom - band.top }

// The top and bottom of each table among bands that have no wrapped label, by the rules in
// README.md and NOTES.md.
fn modeled_tables(bands: [Band]) -> List<(Int, Int)> {
  var tables = List<(Int, Int)>()
  for unbroken in bands.split_where(band => band.kind is :prose) {
    var groups: List<List<Band>> = [[]]
    for at, band in unbroken {
      if band.shows_columns() {
        groups[groups.size - 1].push(band)
      } else if groups[groups.size - 1].size >= 2
          and unbroken[at..].count(each => each.shows_columns()) >= 2
          and unbroken[at + 1].kind is :headings
          and F64(height_of(band)) > 1.5 * F64(height_of(unbroken[at + 1])) {
        groups.push([])
      }
    }

    for rows in groups {
      if rows.size >= 2 { tables.push((rows[0].top, rows[rows.size - 1].bottom)) }
    }
  }

  tables
}

test "tables are parted by prose, and by a tall band above headings, and nowhere else" (seed: u64) {
  var rng = random.new(seed)
  bands = any_bands([:empty, :empty, :one_line, :one_line, :prose], edit rng)
  tables = rebuild.rebuild(set_bands(bands, edit rng)).tables
  expect tables.map(each => (each.box.top, each.box.bottom)) == modeled_tables(bands)
}

test "with no prose, no row with text in several columns is lost, wherever tables are parted" (
  seed: u64,
) {
  var rng = random.new(seed)
  bands = any_bands([:empty, :one_line, :wrapped_label], edit rng)
  found = rebuild.rebuild(set_bands(bands, edit rng)).tables.flat_map(each => each.rows)
  full = bands.filter(band => band.shows_columns())

  // It takes two such rows to make a table.
  if full.size < 2 { return }
  for band in full { expect found.has(Row { top: band.top, bottom: band.bottom }) }
}

// Draws a box of any size at least `gap` to the right of the band's text.
fn draw_box_beside(edit input: Page, band: Band, gap: Int, edit rng: Rng) -> Rect {
  ends =
    input.words.filter(word => band.top < word.box.top < band.bottom).map(word => word.box.right)
  left = (ends.max() else panic("the band has text")) + gap + rng.below(20)
  top = band.top + 4 + rng.below(12)
  box = Rect { left, top, right: left + 5 + rng.below(15), bottom: top + 5 + rng.below(16) }
  input.rules += sides_of(box)
  box
}

test "a box beside prose changes no table" (seed: u64) {
  var rng = random.new(seed)
  bands = any_bands([:empty, :one_line, :wrapped_label, :prose, :prose], edit rng)
  var input = set_bands(bands, edit rng)
  without = wide_tables(input)

  // Two paragraphs with boxes, and no row next to them, can't be told from a checklist.
  var is_first = true
  for at, band in bands {
    if band.shows_columns() { is_first = true }
    if band.kind is not :prose { continue }
    if is_first or bands.get(at + 1)?.shows_columns() == true {
      _ = draw_box_beside(edit input, band, gap: 1, edit rng)
    }

    is_first = false
  }

  expect wide_tables(input).map(each => (each.cells, each.doubts))
    == without.map(each => (each.cells, each.doubts))
}

test "a wrapped label beside a check box is a row, just as one beside a figure is" (seed: u64) {
  var rng = random.new(seed)
  bands = any_bands([:empty, :wrapped_label, :wrapped_label, :wrapped_label, :prose], edit rng)
  var input = set_bands(bands, edit rng), with_figures = copy input, far_right = List<Int>()
  for band in bands.filter(each => each.kind is :wrapped_label) {
    box = draw_box_beside(edit input, band, gap: 11, edit rng)
    with_figures.words.push(Word { id: with_figures.words.size, text: "7", box })
    if box.left > 240 { far_right.push(box.top) }
  }

  found = wide_tables(input).map(each => (each.box.top, each.box.bottom))
  expect found == wide_tables(with_figures).map(each => (each.box.top, each.box.bottom))

  // Prose that ends before the boxes above and below it keeps to one column, which isn't modeled.
  if far_right is [first, .., last]
      and bands.any(band => band.kind is :prose and first < band.top < last) {
    return
  }

  as_figures = bands.map(band => if band.kind is :wrapped_label {
    Band { ..band, kind: :figures }
  } else {
    band
  })

  expect found == modeled_tables(as_figures)
}

// As `modeled_tables`, where some bands are ruled.
fn modeled_growth(bands: [Band]) -> List<(Int, Int)> {
  var ruled = bands
    .chunks_by(band => band.is_ruled)
    .filter(run => run[0].is_ruled)
    .map(run => (run[0].top, run[run.size - 1].bottom))

  // A band whose rule belongs to a ruled table is in no table of horizontal rules.
  var unruled = bands
    .split_where(band => ruled.any(((top, bottom)) => band.top <= bottom and top <= band.bottom))
    .flat_map(run => modeled_tables(run))

  for at in 0..ruled.size {
    loop {
      (top, bottom) = ruled[at]
      next = bands.filter_map(band => {
        if band.kind is not :headings | :figures or (band.bottom != top and band.top != bottom) {
          return none
        }

        rule = if band.bottom == top { band.top } else { band.bottom }
        if ruled.any(other => other.0 == rule or other.1 == rule) { none } else { rule }
      })

      rule = next.first() else break
      piece = unruled.first_where(other => other.0 == rule or other.1 == rule) else (rule, rule)
      unruled.retain(other => other != piece)
      ruled[at] = (min(top, piece.0), max(bottom, piece.1))
    }
  }

  (ruled + unruled).sorted()
}

test "a ruled table takes in the rows next to it, unless one above has them" (seed: u64) {
  var rng = random.new(seed)
  var bands = any_bands([:empty, :one_line, :prose, :straddling], edit rng)
  rule_some(edit bands, edit rng)
  tables = rebuild.rebuild(set_bands(bands, edit rng)).tables
  expect tables.map(each => (each.box.top, each.box.bottom)) == modeled_growth(bands)
}

test "every row that is found where ruled tables are too wide to grow is found where they aren't" (
  seed: u64,
) {
  var rng = random.new(seed)
  var bands = any_bands(random_bands.Kind.all, edit rng)
  rule_some(edit bands, edit rng)
  var input = set_bands(bands, edit rng)
  grown = rebuild.rebuild(input).tables.flat_map(each => each.rows)
  for band in bands.filter(each => each.is_ruled) {
    input.rules += sides_of(Rect {
      left: -10,
      top: band.top,
      right: page_width,
      bottom: band.bottom,
    })
  }

  for row in rebuild.rebuild(input).tables.flat_map(each => each.rows) { expect grown.has(row) }
}

test "a ruled table keeps its rows as it grows, even if no rule closes its top or its bottom" (
  seed: u64,
) {
  var rng = random.new(seed)
  var bands = any_bands([:figures], edit rng)
  if bands.size < 2 { return }

  first = rng.below(bands.size - 1)
  last = first + 1 + rng.below(bands.size - 1 - first)
  for edit band in bands[first..=last] { band.is_ruled = true }
  var input = set_bands(bands, edit rng)
  for y in [bands[first].top, bands[last].bottom] {
    if rng.below(2) == 0 {
      input.rules.retain(rule => rule.top != y or rule.bottom != y)
    }
  }

  expect rebuild.rebuild(input).tables.map(each => each.rows)
    == [bands.map(band => Row { top: band.top, bottom: band.bottom })]
}

test "a row that is taken in spans a drawn line only where its text does, and then has a doubt" (
  seed: u64,
  mode: Mode,
) {
  var rng = random.new(seed)
  var bands = any_bands(random_bands.Kind.all, edit rng)
  rule_some(edit bands, edit rng)
  input = dotted(set_bands(bands, edit rng), seed)
  for found in rebuild.rebuild(input, Settings { rows: mode }).tables {
    if not bands.any(band => band.is_ruled and found.box.top <= band.top < found.box.bottom) {
      continue
    }

    for cell in found.cells {
      for x in [100, 200].filter(x => cell.box.left < x < cell.box.right) {
        line = Rect { ..cell.box, left: x, right: x }
        expect found.doubts.any(doubt => doubt.kind is :crossed_gap and doubt.box == line)

        // The line may fall in the space between two words, which is 3 wide.
        expect input.words.any(word => word.box.is_near(line, 1))
      }
    }
  }
}

fn without_side_borders(take input: Page) -> Page {
  input.rules.retain(rule => rule.height() == 0 or 0 < rule.left < page_width)
  input
}

test "every row that is found where ruled tables can't reach further is found where they can" (
  seed: u64,
) {
  var rng = random.new(seed)
  var bands = any_bands(random_bands.Kind.all, edit rng)
  rule_some(edit bands, edit rng)
  var input = without_side_borders(set_bands(bands, edit rng))
  reached = rebuild.rebuild(input).tables.flat_map(each => each.rows)

  // Cuts each ruled table's rules short, on the sides where it has no words.
  for run in bands.chunks_by(band => band.is_ruled).filter(run => run[0].is_ruled) {
    (top, bottom) = (run[0].top, run[run.size - 1].bottom)
    words = input.words.filter(word => top < word.box.top < bottom)
    for edit rule in input.rules {
      if rule.height() > 0 or not top <= rule.top <= bottom { continue }
      if words.all(word => word.box.left > 100) { rule.left = 100 }
      if words.all(word => word.box.left < 200) { rule.right = 200 }
    }
  }

  for row in rebuild.rebuild(input).tables.flat_map(each => each.rows) { expect reached.has(row) }
}

test "a lone ruled table takes in the same rows, with the same doubts, without its side borders" (
  seed: u64,
) {
  var rng = random.new(seed)
  bands = any_bands([:empty, :one_line, :wrapped_label, :wrapped_label, :prose], edit rng)
  plain = set_bands(bands, edit rng)
  for band in bands.filter(each => each.kind is :headings | :figures) {
    var input = copy plain
    input.rules += typesetting.uprights([0, 100, 200, page_width], band.top, band.bottom)
    bordered = rebuild.rebuild(input).tables
    if bordered.any(each => (each.box.top, each.box.bottom) == (band.top, band.bottom)) { continue }

    open = rebuild.rebuild(without_side_borders(input)).tables
    expect open.map(each => (each.box, each.doubts))
      == bordered.map(each => (each.box, each.doubts))
  }
}
