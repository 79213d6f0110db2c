// Tests that generated tables of text, with only horizontal rules, come back as they were set.

import random { Rng }
import ./page { Page }
import ./rebuild
import ./typesetting { Phrase, typeset }

const column_width = 100
const padding = 6
const line_height = 14

// Where text is set in its cell, either across it or down it.
type Alignment = start | center | end

table Alignment.offset(self, spare_room: Int) -> Int {
  :start  | _ => 0
  :center | _ => spare_room / 2
  :end    | _ => spare_room
}

fn any_alignments(count: Size, edit rng: Rng) -> List<Alignment> {
  List.filled_by(count, _ => Alignment.all[rng.below(3)])
}

// How each column is set. The first row has the headings.
data Style { headings: List<Alignment>, body: List<Alignment>, vertical: List<Alignment> }

fn any_style(column_count: Size, edit rng: Rng) -> Style {
  Style {
    headings: any_alignments(column_count, edit rng),
    body: any_alignments(column_count, edit rng),
    vertical: any_alignments(column_count, edit rng),
  }
}

// The text of each cell of each row, in lines of uneven length. Each cell has its own letter.
fn any_rows(row_count: Size, column_count: Size, edit rng: Rng) -> List<List<Text>> {
  List.filled_by(row_count, row => List.filled_by(column_count, column => {
    letter = "{Char(u8(Int('a') + row * column_count + column))}"
    line_count = if rng.below(3) == 0 { 2 + rng.below(3) } else { 1 }
    List.filled_by(line_count, _ => letter.repeat(1 + rng.below(10))).join("\n")
  }))
}

// Draws a rule above and below every row.
fn set_table(rows: [List<Text>], style: Style) -> Page {
  var rule_ys: List<Int> = [0], phrases = List<Phrase>()
  for row, cells in rows {
    line_count = cells.map(cell => cell.lines().size).max() else panic("a row has cells")
    alignments = if row == 0 { style.headings } else { style.body }
    for column, cell in cells {
      drop = style.vertical[column].offset((line_count - cell.lines().size) * line_height)
      for at, text in cell.lines() {
        indent = alignments[column].offset(column_width - 2 * padding - 5 * text.size)
        phrases.push(Phrase {
          text,
          left: column * column_width + padding + indent,
          top: rule_ys[row] + padding + drop + at * line_height,
        })
      }
    }

    rule_ys.push(rule_ys[row] + padding + line_count * line_height)
  }

  typeset(rows[0].size * column_width, rule_ys, [phrases])
}

type Count = Int where 2 <= it <= 5

test "a row with text in several columns is kept, however that text wraps" (
  row_count: Count,
  column_count: Count,
  seed: u64,
) {
  var rng = random.new(seed)
  var rows = any_rows(row_count, column_count, edit rng)
  for edit row in rows {
    for _ in 0..rng.below(column_count - 1) { row[rng.below(column_count)] = "" }
  }

  found = rebuild.rebuild(set_table(rows, any_style(column_count, edit rng)))
  expect found.tables.size == 1
  found_rows = found.tables[0].cells.chunks_by(cell => cell.span.row)
  expect found_rows.map(row => row.flat_map(cell => cell.text.words().list()).sorted())
    == rows.map(row => row.flat_map(cell => cell.words().list()).sorted())
}

// Blanks some of the figures, but leaves one in each row and each column.
fn thin_out(edit rows: List<List<Text>>, edit rng: Rng) {
  kept_in_row = rows.map(row => 1 + rng.below(row.size - 1))
  kept_in_column = rows[0].map(_ => 1 + rng.below(rows.size - 1))
  for row in 1..rows.size {
    for column in 1..rows[row].size {
      is_kept = kept_in_row[row] == column or kept_in_column[column] == row or rng.below(2) == 0
      if not is_kept { rows[row][column] = "" }
    }
  }
}

test "every figure is under its own heading, however each is set" (
  row_count: Count,
  column_count: Count,
  has_blank_corner: Bool,
  seed: u64,
) {
  var rng = random.new(seed)
  var rows = any_rows(row_count, column_count, edit rng)
  thin_out(edit rows, edit rng)

  // It takes two headings to make a lane.
  if has_blank_corner and column_count > 2 { rows[0][0] = "" }

  found = rebuild.rebuild(set_table(rows, any_style(column_count, edit rng)))
  expect found.tables.size == 1
  cells = found.tables[0].cells
  expect cells.chunks_by(cell => cell.span.row).map(row => row.map(cell => cell.text)) == rows
  expect cells.all(cell => cell.span.column_span == 1)
  expect not found.tables[0].doubts.any(doubt => doubt.kind is :unclear_gap | :crossed_gap)
}
