// Pages and settings for the tests that generate their input.

import random { Rng }
import ./geometry { Rect }
import ./page { Page, Word }
import ./rows
import ./settings { Settings }
import ./typesetting { sides_of, uprights }

// A rectangle of slots in a grid of five rows and five columns.
pub type Slot = Int where 0 <= it < 5
pub data Merge { row: Slot, column: Slot, last_row: Slot, last_column: Slot }

// Starts with a cell in each slot, and makes each merge that wouldn't cut a cell. In slots.
pub fn merged_cells(merges: [Merge]) -> List<Rect> {
  var cells = List.filled_by(25, at => Rect {
    left: at % 5,
    top: at / 5,
    right: at % 5 + 1,
    bottom: at / 5 + 1,
  })

  for merge in merges {
    merged = Rect {
      left: min(merge.column, merge.last_column),
      top: min(merge.row, merge.last_row),
      right: max(merge.column, merge.last_column) + 1,
      bottom: max(merge.row, merge.last_row) + 1,
    }

    rest = cells.filter(cell => not merged.contains(cell))
    if rest.sum(cell => cell.width() * cell.height()) + merged.width() * merged.height() == 25 {
      cells = rest + [merged]
    }
  }

  cells.sorted_by(cell => (cell.top, cell.left))
}

// Draws each cell's own four sides, with every coordinate up to one unit off, and one word in it.
pub fn shaky_page(cells: [Rect], origin: Int, seed: u64) -> Page {
  var rng = random.new(seed), drawn = Page { rules: [], words: [] }
  for id, cell in cells {
    left = origin + 40 * cell.left
    top = origin + 20 * cell.top
    right = origin + 40 * cell.right
    bottom = origin + 20 * cell.bottom
    for line in [top, bottom] {
      y = line + rng.below(3) - 1
      drawn.rules.push(Rect {
        left: left + rng.below(3) - 1,
        top: y,
        right: right + rng.below(3) - 1,
        bottom: y,
      })
    }

    for line in [left, right] {
      x = line + rng.below(3) - 1
      drawn.rules.push(Rect {
        left: x,
        top: top + rng.below(3) - 1,
        right: x,
        bottom: bottom + rng.below(3) - 1,
      })
    }

    box = Rect { left: left + 5, top: top + 5, right: left + 30, bottom: top + 15 }
    drawn.words.push(Word { id, text: "w{id}", box })
  }

  rng.shuffle(edit drawn.rules)
  drawn
}

// A ruled table with many small merges, whose cells have labels, figures, years or nothing.
pub fn worded_page(seed: u64) -> Page {
  var rng = random.new(seed)
  merges = List.filled_by(rng.below(12), _ => {
    row = rng.below(5)
    column = rng.below(5)
    Merge {
      row,
      column,
      last_row: min(row + rng.below(3), 4),
      last_column: min(column + rng.below(3), 4),
    }
  })

  var drawn = shaky_page(merged_cells(merges), origin: 0, seed)
  for edit word in drawn.words {
    word.text = match rng.below(8) {
      0 | 1 => "{word.id}"
      2 => "{2090 + word.id}"
      3 => " "
      else => word.text
    }
  }

  drawn.words.retain(_ => rng.below(5) > 0)
  for id, edit word in drawn.words { word.id = id }
  drawn
}

// Scrawls rules and words on a small page, where many of them meet. Rules keep close to a lattice,
// and no two words have the same text.
pub fn scrawled_page(seed: u64) -> Page {
  var rng = random.new(seed), drawn = Page { rules: [], words: [] }
  for _ in 0..rng.below(40) {
    line = rng.below(9) * 12 + if rng.below(4) == 0 { rng.below(7) } else { 0 }
    from = rng.below(4) * rng.below(3) * 12 + if rng.below(4) == 0 { rng.below(7) } else { 0 }
    to = from + rng.below(9) * 12 + if rng.below(4) == 0 { rng.below(7) } else { 0 }
    drawn.rules.push(
      if rng.below(3) == 0 {
        Rect { left: line, top: from, right: line, bottom: to }
      } else {
        Rect { left: from, top: line, right: to, bottom: line }
      }
    )
  }

  // Small boxes between the lattice's lines, which may become nested tables.
  for _ in 0..rng.below(4) {
    left = rng.below(8) * 12 + 4
    top = rng.below(8) * 12 + 4
    box = Rect { left, top, right: left + 4 + 12 * rng.below(2), bottom: top + 4 }
    drawn.rules += sides_of(box)
  }

  for id in 0..rng.below(80) {
    left = rng.below(12) * 9 + rng.below(2)
    top = rng.below(25) * 4
    box = Rect { left, top, right: left + rng.below(4) * rng.below(4), bottom: top + rng.below(4) }
    drawn.words.push(Word { id, text: if rng.below(2) == 0 { "w{id}" } else { "{id}" }, box })
  }

  drawn
}

// Five labels, a blank and four figures.
pub const account_texts: List<Text> = [
  "Cash", "Tax", "due", "(net)", "2026", " ", "12", "0.5", "(3)", "7%",
]

// Words in four columns. A few are long, tall, raised or flat.
fn add_line(edit words: List<Word>, line_top: Int, edit rng: Rng) {
  for column in 0..4 {
    if rng.below(4) == 0 { continue }
    left = 60 * column + 5 + rng.below(4)
    top = line_top - if rng.below(12) == 0 { rng.below(8) } else { 0 }
    width = if rng.below(14) == 0 { 30 + rng.below(50) } else { 20 }
    height = if rng.below(14) == 0 { rng.below(24) } else { 10 }
    box = Rect { left, top, right: left + width, bottom: top + height }
    words.push(Word { id: words.size, text: account_texts[rng.below(account_texts.size)], box })
  }
}

// One table with several lines to a ruled row, some rules that stop short, and some check boxes.
pub fn accounts_page(seed: u64) -> Page {
  var rng = random.new(seed), drawn = Page { rules: [], words: [] }, y = -100
  xs = [60, 120, 180].filter(_ => rng.below(2) == 0)
  for _ in 0..1 + rng.below(4) {
    for _ in 0..1 + rng.below(2) * rng.below(7) {
      add_line(edit drawn.words, y + 4, edit rng)
      if rng.below(10) == 0 {
        left = 60 * rng.below(4) + 38
        drawn.rules += sides_of(Rect {
          left,
          top: y + 6,
          right: left + 12,
          bottom: y + 12 + rng.below(8),
        })
      }

      y += 9 + rng.below(8)
    }

    y += 10
    left = if rng.below(3) == 0 { xs.first() else 0 } else { 0 }
    drawn.rules.push(Rect { left, top: y, right: 240, bottom: y })
  }

  drawn.rules += sides_of(Rect { left: 0, top: -100, right: 240, bottom: y })
    + uprights(xs, -100, y)
  drawn
}

// Puts dots near the ends of some words. Most are leaders, and some of those are in a break's way.
pub fn dotted(take input: Page, seed: u64) -> Page {
  var rng = random.new(seed)
  for word in copy input.words {
    if rng.below(4) > 0 { continue }
    height = word.box.height()
    left = word.box.right + rng.below(height + 3) - 1
    top = word.box.top + if rng.below(4) == 0 { rng.below(2 * height + 1) - height } else { 0 }
    bottom = top + if rng.below(4) == 0 { rng.below(2 * height + 1) } else { height }
    box = Rect { left, top, right: left + rng.below(4 * height + 1), bottom }
    input.words.push(Word { id: input.words.size, text: ".".repeat(3 + rng.below(5)), box })
  }

  input
}

pub type Small = Int where 0 <= it <= 6

// Every option, in the range where it matters to a scrawled page.
pub data Options {
  tolerance: Small,
  min_gap: Small?,
  header_rows: Small?,
  header_columns: Small?,
  rows: rows.Mode,
}

pub fn Options.settings(self) -> Settings {
  Settings {
    tolerance: @tolerance,
    min_gap: @min_gap.map(width => width + 1),
    rows: @rows,
    header_rows: @header_rows,
    header_columns: @header_columns,
  }
}
