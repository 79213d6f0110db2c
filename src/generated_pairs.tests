// Tests on ragged text that every figure is under its own heading, which is rule 8 in NOTES.md,
// against a slow model of which headings and blocks pair off.

import random
import ./geometry { Rect }
import ./page { Page, Word }
import ./rebuild
import ./typesetting { sides_of }

const column_width = 90
const min_gap = 11

// Words on one line of one column, which start anywhere and may have a wide space between them.
fn add_phrase(edit words: List<Word>, column: Int, top: Int, edit rng: random.Rng) {
  var left = column * column_width + 2 + rng.below(30)
  for _ in 0..rng.below(3) {
    box = Rect { left, top, right: left + 4 + rng.below(14), bottom: top + 10 }
    words.push(Word { id: words.size, text: "w{words.size}", box })
    left = box.right + if rng.below(2) == 0 { 3 } else { 15 }
  }
}

// A table with a box around each row, and the words of each row.
fn ragged_table(edit rng: random.Rng) -> (Page, List<List<Word>>) {
  var drawn = Page { rules: [], words: [] }
  var rows = List<List<Word>>(), top = 0
  for _ in 0..2 + rng.below(3) {
    line_count = 1 + rng.below(3)
    first_word = drawn.words.size
    for line in 0..line_count {
      for column in 0..3 {
        add_phrase(edit drawn.words, column, top + 3 + 14 * line, edit rng)
      }
    }

    rows.push(drawn.words[first_word..])
    box = Rect { left: 0, top, right: 3 * column_width, bottom: top + 3 + 14 * line_count }
    drawn.rules += sides_of(box)
    top = box.bottom
  }

  (drawn, rows)
}

fn has_lane_between(before: [Word], after: [Word]) -> Bool {
  before.all(a => after.all(b => a.box.right + min_gap <= b.box.left))
}

fn divided(words: [Word]) -> List<List<Word>> {
  var parts = List<List<Word>>()
  for word in words.sorted_by(each => each.box.left) {
    if parts.all(part => has_lane_between(part, [word])) { parts.push([]) }
    parts[parts.size - 1].push(word)
  }

  parts
}

// Each block with its heading, which has no words under a blank corner. Empty if no pairing stands.
fn paired(rows: [List<Word>]) -> List<(List<Word>, List<Word>)> {
  at = rows.find_where(row => divided(row).size > 1) else return []
  var headings = divided(rows[at])
  blocks = divided(rows[at + 1..].flat_map(row => row))
  if headings.size + 1 == blocks.size { headings.insert(0, []) }
  if headings.size != blocks.size { return [] }

  for next in 1..blocks.size {
    if not has_lane_between(headings[next - 1] + blocks[next - 1], headings[next] + blocks[next]) {
      return []
    }
  }

  List.filled_by(blocks.size, each => (headings[each], blocks[each]))
}

fn expect_whole_headings(input: Page, rows: [List<Word>]) {
  cells = rebuild.rebuild(input).tables[0].cells
  for at, (heading, block) in paired(rows) {
    first = heading.first() else continue
    above = cells.first_where(cell => cell.words.has(first)) else panic("no word is lost")
    expect above.words == heading.sorted_by(word => word.id)
    for cell in cells.filter(each => each.words.any(word => block.has(word))) {
      is_label_under_corner = at == 0 and cell.box.left < above.box.left
      expect is_label_under_corner or above.span.has_columns_of(cell.span)
    }
  }
}

test "every figure is under all of its own heading, and no other, however ragged the text" (
  seed: u64,
) {
  var rng = random.new(seed)

  // Only about one table in a thousand has a clear gap inside a heading.
  for _ in 0..100 {
    (input, rows) = ragged_table(edit rng)
    expect_whole_headings(input, rows)
  }
}
