// Tests that generated tables of text, with few vertical rules or none, come back as they were set.

import random { Rng }
import ./geometry { Rect }
import ./page { Page, Word }
import ./rebuild
import ./report { Cell, Table }
import ./settings { Settings }
import ./typesetting { Phrase, sides_of, typeset }

const text_width = 88
const padding = 6
const line_height = 14

// Where text is set in its cell, either across it or down it.
type Alignment = start | center | end

table Alignment.offset(self, spare_room: Int) -> Int {
  :start  | _ => 0
  :center | _ => spare_room / 2
  :end    | _ => spare_room
}

fn any_alignments(count: Size, edit rng: Rng) -> List<Alignment> {
  List.filled_by(count, _ => Alignment.all[rng.below(3)])
}

// Anything narrower would make the space between two words a doubt.
type MinGap = Int where 5 <= it <= 40

// How each column is set. The first row has the headings.
data Style {
  gutter: Int,  // The least space between two columns' text.
  headings: List<Alignment>,
  body: List<Alignment>,
  vertical: List<Alignment>,
}

fn Style.column_left(self, column: Int) -> Int { column * (text_width + @gutter) }

// The gutter is just wide enough to split a column, or one unit wider.
fn any_style(column_count: Size, min_gap: MinGap?, edit rng: Rng) -> Style {
  Style {
    gutter: (min_gap else 11) + rng.below(2),
    headings: any_alignments(column_count, edit rng),
    body: any_alignments(column_count, edit rng),
    vertical: any_alignments(column_count, edit rng),
  }
}

// The text of each cell of each row, in lines of uneven length. Each cell has its own letter.
fn any_rows(row_count: Size, column_count: Size, edit rng: Rng) -> List<List<Text>> {
  List.filled_by(row_count, row => List.filled_by(column_count, column => {
    letter = "{Char(u8(Int('a') + row * column_count + column))}"
    line_count = if rng.below(3) == 0 { 2 + rng.below(3) } else { 1 }
    List.filled_by(line_count, _ => any_line(letter, edit rng)).join("\n")
  }))
}

fn any_line(letter: Str, edit rng: Rng) -> Text {
  word = letter.repeat(1 + rng.below(10))
  if rng.below(4) == 0 { "{word} {letter.repeat(1 + rng.below(5))}" } else { word }
}

// Draws a rule above and below every row.
fn set_table(rows: [List<Text>], style: Style) -> Page {
  var rule_ys: List<Int> = [0], phrases = List<Phrase>()
  for row, cells in rows {
    line_count = cells.map(cell => cell.lines().size).max() else panic("a row has cells")
    alignments = if row == 0 { style.headings } else { style.body }
    for column, cell in cells {
      drop = style.vertical[column].offset((line_count - cell.lines().size) * line_height)
      for at, text in cell.lines() {
        indent = alignments[column].offset(text_width - typesetting.width_of(text))
        phrases.push(Phrase {
          text,
          left: style.column_left(column) + style.gutter / 2 + indent,
          top: rule_ys[row] + padding + drop + at * line_height,
        })
      }
    }

    rule_ys.push(rule_ys[row] + padding + line_count * line_height)
  }

  typeset(style.column_left(rows[0].size), rule_ys, [phrases])
}

type Count = Int where 2 <= it <= 5

test "a row with text in several columns is kept, however that text wraps" (
  row_count: Count,
  column_count: Count,
  min_gap: MinGap?,
  seed: u64,
) {
  var rng = random.new(seed)
  var rows = any_rows(row_count, column_count, edit rng)
  for edit row in rows {
    for _ in 0..rng.below(column_count - 1) { row[rng.below(column_count)] = "" }
  }

  style = any_style(column_count, min_gap, edit rng)
  found = rebuild.rebuild(set_table(rows, style), Settings { min_gap })
  expect found.tables.size == 1
  found_rows = found.tables[0].cells.chunks_by(cell => cell.span.row)
  expect found_rows.map(row => row.flat_map(cell => cell.text.words().list()).sorted())
    == rows.map(row => row.flat_map(cell => cell.words().list()).sorted())
}

// Blanks some of the figures, but leaves one in each row and each column.
fn thin_out(edit rows: List<List<Text>>, edit rng: Rng) {
  kept_in_row = rows.map(row => 1 + rng.below(row.size - 1))
  kept_in_column = rows[0].map(_ => 1 + rng.below(rows.size - 1))
  for row in 1..rows.size {
    for column in 1..rows[row].size {
      is_kept = kept_in_row[row] == column or kept_in_column[column] == row or rng.below(2) == 0
      if not is_kept { rows[row][column] = "" }
    }
  }
}

fn expect_rows(cells: [Cell], rows: [List<Text>]) {
  expect cells.chunks_by(cell => cell.span.row).map(row => row.map(cell => cell.text)) == rows
  expect cells.all(cell => cell.span.column_span == 1)
}

fn expect_as_set(found: [Table], rows: [List<Text>]) {
  expect found.size == 1
  expect_rows(found[0].cells, rows)
  expect not found[0].doubts.any(doubt => doubt.kind is :unclear_gap | :crossed_gap)
}

test "every figure is under its own heading, however each is set" (
  row_count: Count,
  column_count: Count,
  min_gap: MinGap?,
  has_blank_corner: Bool,
  seed: u64,
) {
  var rng = random.new(seed)
  var rows = any_rows(row_count, column_count, edit rng)
  thin_out(edit rows, edit rng)

  // It takes two headings to make a lane.
  if has_blank_corner and column_count > 2 { rows[0][0] = "" }

  input = set_table(rows, any_style(column_count, min_gap, edit rng))
  expect_as_set(rebuild.rebuild(input, Settings { min_gap }).tables, rows)
}

// Draws a rule down the table at each x, from its first horizontal rule to its last.
fn rule_down(edit input: Page, xs: [Int]) {
  ys = input.rules.map(rule => rule.top)
  top = ys.min() else panic("a table has rules")
  bottom = ys.max() else panic("a table has rules")
  input.rules += xs.map(x => Rect { left: x, top, right: x, bottom })
}

test "every figure is under its own heading, whichever columns are ruled" (
  row_count: Count,
  column_count: Count,
  min_gap: MinGap?,
  has_blank_corner: Bool,
  seed: u64,
) {
  var rng = random.new(seed)
  var rows = any_rows(row_count, column_count, edit rng)
  thin_out(edit rows, edit rng)
  ruled = List.filled_by(column_count + 1, at => at).filter(_ => rng.below(3) == 0)

  // The blank corner mustn't leave one heading alone over two unruled columns.
  first_rule = ruled.first_where(at => at > 0) else column_count
  if has_blank_corner and first_rule != 2 { rows[0][0] = "" }

  style = any_style(column_count, min_gap, edit rng)
  var input = set_table(rows, style)
  rule_down(edit input, ruled.map(at => style.column_left(at)))
  expect_as_set(rebuild.rebuild(input, Settings { min_gap }).tables, rows)
}

// Draws a rule at each side of each column, through one row or several in a run.
fn rule_some_rows(edit input: Page, style: Style, edit rng: Rng) {
  row_count = input.rules.size - 1
  first = rng.below(row_count)
  last = first + rng.below(row_count - first)
  xs = List.filled_by(style.body.size + 1, column => style.column_left(column))
  input.rules += typesetting.uprights(xs, input.rules[first].top, input.rules[last + 1].top)
}

test "every row is in one table, whichever rows the vertical rules run through" (
  row_count: Count,
  column_count: Count,
  min_gap: MinGap?,
  seed: u64,
) {
  var rng = random.new(seed)
  rows = any_rows(row_count, column_count, edit rng)
  style = any_style(column_count, min_gap, edit rng)
  var input = set_table(rows, style)
  rule_some_rows(edit input, style, edit rng)
  [found] = rebuild.rebuild(input, Settings { min_gap }).tables else panic("one table")
  expect found.cells
      .chunks_by(cell => cell.span.row)
      .map(row => row.flat_map(cell => cell.text.words().list()).sorted())
    == rows.map(row => row.flat_map(cell => cell.words().list()).sorted())
}

test "every figure is under its own heading, whichever rows the vertical rules run through" (
  row_count: Count,
  column_count: Count,
  min_gap: MinGap?,
  seed: u64,
) {
  var rng = random.new(seed)
  rows = any_rows(row_count, column_count, edit rng)

  // With no pairing, it takes a line with text on both sides to show a gap.
  style = Style {
    ..any_style(column_count, min_gap, edit rng),
    vertical: List.filled(column_count, :start),
  }

  var input = set_table(rows, style)
  rule_some_rows(edit input, style, edit rng)
  expect_as_set(rebuild.rebuild(input, Settings { min_gap }).tables, rows)
}

// Blanks cells at random, and often all of a column, but leaves two in each row to show columns.
fn blank_some(edit rows: List<List<Text>>, edit rng: Rng) {
  sparse = rng.below(rows[0].size)
  for edit row in rows {
    if row.size > 2 and rng.below(4) > 0 { row[sparse] = "" }
    for _ in 3..row.size { row[rng.below(row.size)] = "" }
  }
}

// Blanks can spoil the pairing, so each heading is set as its figures are.
fn any_even_style(column_count: Size, min_gap: MinGap?, edit rng: Rng) -> Style {
  style = any_style(column_count, min_gap, edit rng)
  Style { ..style, headings: style.body }
}

test "every cell is as it was set, however blank, whichever rows the vertical rules run through" (
  row_count: Count,
  column_count: Count,
  min_gap: MinGap?,
  is_boxed: Bool,
  seed: u64,
) {
  var rng = random.new(seed)
  var rows = any_rows(row_count, column_count, edit rng)
  blank_some(edit rows, edit rng)
  style = any_even_style(column_count, min_gap, edit rng)
  var input = set_table(rows, style)
  rule_some_rows(edit input, style, edit rng)
  if is_boxed { rule_down(edit input, [0, style.column_left(column_count)]) }
  found = rebuild.rebuild(input, Settings { min_gap }).tables
  expect_as_set(found, rows)
  expect not found[0].doubts.any(doubt => doubt.kind is :spanning_heading)
}

test "the same holds with a side border missing, though a table then reaches only as far as it must" (
  row_count: Count,
  column_count: Count,
  min_gap: MinGap?,
  seed: u64,
) {
  var rng = random.new(seed)
  var rows = any_rows(row_count, column_count, edit rng)
  blank_some(edit rows, edit rng)
  style = any_even_style(column_count, min_gap, edit rng)
  var input = set_table(rows, style)
  rule_some_rows(edit input, style, edit rng)
  is_all_ruled = input.rules.any(rule => rule.height() == input.rules[row_count].top)
  for side in [Int(column_count), 0] {
    if rng.below(4) == 0 { continue }
    input.rules.retain(rule => rule.height() == 0 or rule.left != style.column_left(side))
    outer = min(side, column_count - 1)
    if is_all_ruled and rows.all(row => row[outer].is_empty()) {
      for edit row in rows { _ = row.remove(outer) }
    }
  }

  expect_as_set(rebuild.rebuild(input, Settings { min_gap }).tables, rows)
}

test "every figure is under its own heading, wherever a title above them is set" (
  row_count: Count,
  column_count: Count,
  min_gap: MinGap?,
  seed: u64,
) {
  var rng = random.new(seed)
  var rows = any_rows(row_count, column_count, edit rng)
  thin_out(edit rows, edit rng)
  style = any_style(column_count, min_gap, edit rng)
  var input = set_table(rows, style)

  width = style.column_left(column_count)
  left = rng.below(width - 5)
  right = left + 1 + rng.below(width - left)
  for line in 1..=1 + rng.below(3) {
    box = Rect { left, top: -line * line_height, right, bottom: -line * line_height + 10 }
    input.words.push(Word { id: input.words.size, text: "Title", box })
  }

  input.rules.push(Rect { left: 0, top: -50, right: width, bottom: -50 })
  rule_down(edit input, [0, width])
  [found] = rebuild.rebuild(input, Settings { min_gap }).tables else panic("one table")
  below_title = found.cells.filter(cell => cell.span.row > 0)
  expect_rows(below_title, rows)

  // A title that stands in a lane may raise a doubt there, but not one inside a column's text.
  for doubt in found.doubts {
    if doubt.kind is :crossed_gap { expect doubt.box.bottom == 0 }
    if doubt.kind is not :unclear_gap { continue }
    for _, column in below_title.group_by(cell => cell.span.column) {
      words = column.flat_map(cell => cell.words)
      expect words.all(word => word.box.right <= doubt.box.left)
        or words.all(word => doubt.box.left <= word.box.left)
    }
  }
}

// Moves the ends of each horizontal rule outward, by up to the default tolerance.
fn fray(edit input: Page, edit rng: Rng) {
  for edit rule in input.rules {
    rule.left -= rng.below(4)
    rule.right += rng.below(4)
  }
}

test "rules above and below a table, with no text between, don't change it" (
  row_count: Count,
  column_count: Count,
  seed: u64,
) {
  var rng = random.new(seed)
  rows = any_rows(row_count, column_count, edit rng)
  style = any_style(column_count, none, edit rng)
  var input = set_table(rows, style)
  fray(edit input, edit rng)
  alone = rebuild.rebuild(input)
  expect_as_set(alone.tables, rows)

  for y in [-200, -100, 900, 1000] {
    right = style.column_left(column_count) + rng.below(17) - 8
    input.rules.push(Rect { left: rng.below(17) - 8, top: y, right, bottom: y })
  }

  expect rebuild.rebuild(input) == alone
}

test "ticks that enclose nothing don't change a table's cells, whichever rules they are on" (
  row_count: Count,
  column_count: Count,
  seed: u64,
) {
  var rng = random.new(seed)
  rows = any_rows(row_count, column_count, edit rng)
  var input = set_table(rows, any_style(column_count, none, edit rng))
  for rule in copy input.rules {
    for _ in 0..rng.below(4) {
      x = [rule.left, rule.right, rng.below(rule.right)][rng.below(3)]
      top = rule.top - rng.below(padding + 1)
      input.rules.push(Rect { left: x, top, right: x, bottom: rule.top + rng.below(padding + 1) })
    }
  }

  expect_as_set(rebuild.rebuild(input).tables, rows)
}

// Draws a box around the words of the cell that has this text.
fn box_in(edit input: Page, text: Str) {
  boxes = input.words.filter(word => word.text[0] == text[0]).map(word => word.box)
  var around = copy boxes[0]
  for box in boxes {
    around.left = min(around.left, box.left)
    around.right = max(around.right, box.right)
    around.bottom = max(around.bottom, box.bottom)
  }

  input.rules += sides_of(around)
}

test "a ruled table beside a row's text is nested in that row, and no row is lost" (
  row_count: Count,
  column_count: Count,
  min_gap: MinGap?,
  seed: u64,
) {
  var rng = random.new(seed), boxed = List<(Int, Text)>()
  rows = any_rows(row_count, column_count, edit rng)
  var input = set_table(rows, any_style(column_count, min_gap, edit rng))
  for row, cells in rows {
    plain = rng.below(column_count)
    for column, text in cells {
      if column == plain or rng.below(2) == 0 { continue }
      box_in(edit input, text)
      boxed.push((row, text))
    }
  }

  found = rebuild.rebuild(input, Settings { min_gap })
  expect found.unplaced_words.is_empty()
  outer = found.tables[0]
  expect outer.rows.size == row_count
  expect boxed
    == outer.cells
      .flat_map(cell => {
        cell.nested_tables.map(id => (Int(cell.span.row), found.tables[id].cells[0].text))
      })
      .sorted()
}

test "a row with text in several columns is kept, even among rows with text in just one" (
  row_count: Count,
  column_count: Count,
  min_gap: MinGap?,
  seed: u64,
) {
  var rng = random.new(seed)
  var rows = any_rows(row_count, column_count, edit rng)
  var order = List.filled_by(row_count, row => row)
  rng.shuffle(edit order)

  // It takes two full rows to make a table.
  full_count = 2 + rng.below(row_count - 1)
  for row in order[full_count..] {
    kept = rng.below(column_count)
    for column, edit text in rows[row] {
      if column != kept { text = "" }
    }
  }

  input = set_table(rows, any_style(column_count, min_gap, edit rng))
  found_rows = rebuild.rebuild(input, Settings { min_gap }).tables.flat_map(each => {
    each.cells.chunks_by(cell => cell.span.row).map(row => {
      row.flat_map(cell => cell.words.map(word => word.text)).sorted().join(" ")
    })
  })

  for row in order[..full_count] {
    expect found_rows.has(rows[row].flat_map(cell => cell.words().list()).sorted().join(" "))
  }
}
