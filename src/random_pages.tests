// Pages and settings for the tests that generate their input.

import random
import ./geometry { Rect }
import ./page { Page, Word }
import ./report { Table }
import ./rows
import ./settings { Settings }
import ./text

// A rectangle of slots in a grid of five rows and five columns.
pub type Slot = Int where 0 <= it < 5
pub data Merge { row: Slot, column: Slot, last_row: Slot, last_column: Slot }

// Starts with a cell in each slot, and makes each merge that wouldn't cut a cell. In slots.
pub fn merged_cells(merges: [Merge]) -> List<Rect> {
  var cells = List.filled_by(25, at => Rect {
    left: at % 5,
    top: at / 5,
    right: at % 5 + 1,
    bottom: at / 5 + 1,
  })

  for merge in merges {
    merged = Rect {
      left: min(merge.column, merge.last_column),
      top: min(merge.row, merge.last_row),
      right: max(merge.column, merge.last_column) + 1,
      bottom: max(merge.row, merge.last_row) + 1,
    }

    rest = cells.filter(cell => not merged.contains(cell))
    if rest.sum(cell => cell.width() * cell.height()) + merged.width() * merged.height() == 25 {
      cells = rest + [merged]
    }
  }

  cells.sorted_by(cell => (cell.top, cell.left))
}

// Draws each cell's own four sides, with every coordinate up to one unit off, and one word in it.
pub fn shaky_page(cells: [Rect], origin: Int, seed: u64) -> Page {
  var rng = random.new(seed), drawn = Page { rules: [], words: [] }
  for id, cell in cells {
    left = origin + 40 * cell.left
    top = origin + 20 * cell.top
    right = origin + 40 * cell.right
    bottom = origin + 20 * cell.bottom
    for line in [top, bottom] {
      y = line + rng.below(3) - 1
      drawn.rules.push(Rect {
        left: left + rng.below(3) - 1,
        top: y,
        right: right + rng.below(3) - 1,
        bottom: y,
      })
    }

    for line in [left, right] {
      x = line + rng.below(3) - 1
      drawn.rules.push(Rect {
        left: x,
        top: top + rng.below(3) - 1,
        right: x,
        bottom: bottom + rng.below(3) - 1,
      })
    }

    box = Rect { left: left + 5, top: top + 5, right: left + 30, bottom: top + 15 }
    drawn.words.push(Word { id, text: "w{id}", box })
  }

  rng.shuffle(edit drawn.rules)
  drawn
}

// A ruled table with many small merges, whose cells have labels, figures, years or nothing.
pub fn worded_page(seed: u64) -> Page {
  var rng = random.new(seed)
  merges = List.filled_by(rng.below(12), _ => {
    row = rng.below(5)
    column = rng.below(5)
    Merge {
      row,
      column,
      last_row: min(row + rng.below(3), 4),
      last_column: min(column + rng.below(3), 4),
    }
  })

  var drawn = shaky_page(merged_cells(merges), origin: 0, seed)
  for edit word in drawn.words {
    word.text = match rng.below(8) {
      0 | 1 => "{word.id}"
      2 => "{2090 + word.id}"
      3 => " "
      else => word.text
    }
  }

  drawn.words.retain(_ => rng.below(5) > 0)
  for id, edit word in drawn.words { word.id = id }
  drawn
}

// Scrawls rules and words on a small page, where many of them meet. Rules keep close to a lattice,
// and no two words have the same text.
pub fn scrawled_page(seed: u64) -> Page {
  var rng = random.new(seed), drawn = Page { rules: [], words: [] }
  for _ in 0..rng.below(40) {
    line = rng.below(9) * 12 + if rng.below(4) == 0 { rng.below(7) } else { 0 }
    from = rng.below(4) * rng.below(3) * 12 + if rng.below(4) == 0 { rng.below(7) } else { 0 }
    to = from + rng.below(9) * 12 + if rng.below(4) == 0 { rng.below(7) } else { 0 }
    drawn.rules.push(
      if rng.below(3) == 0 {
        Rect { left: line, top: from, right: line, bottom: to }
      } else {
        Rect { left: from, top: line, right: to, bottom: line }
      }
    )
  }

  // Small boxes between the lattice's lines, which may become nested tables.
  for _ in 0..rng.below(4) {
    left = rng.below(8) * 12 + 4
    top = rng.below(8) * 12 + 4
    box = Rect { left, top, right: left + 4 + 12 * rng.below(2), bottom: top + 4 }
    drawn.rules += geometry.Side.all.map(side => box.side(side))
  }

  for id in 0..rng.below(80) {
    left = rng.below(12) * 9 + rng.below(2)
    top = rng.below(25) * 4
    box = Rect { left, top, right: left + rng.below(4) * rng.below(4), bottom: top + rng.below(4) }
    drawn.words.push(Word { id, text: if rng.below(2) == 0 { "w{id}" } else { "{id}" }, box })
  }

  drawn
}

// Puts dots near the ends of some words. Most are leaders, and some of those are in a break's way.
pub fn dotted(take input: Page, seed: u64) -> Page {
  var rng = random.new(seed)
  for word in copy input.words {
    if rng.below(4) > 0 { continue }
    height = word.box.height()
    left = word.box.right + rng.below(height + 3) - 1
    top = word.box.top + if rng.below(4) == 0 { rng.below(2 * height + 1) - height } else { 0 }
    bottom = top + if rng.below(4) == 0 { rng.below(2 * height + 1) } else { height }
    box = Rect { left, top, right: left + rng.below(4 * height + 1), bottom }
    input.words.push(Word { id: input.words.size, text: ".".repeat(3 + rng.below(5)), box })
  }

  input
}

// The slow model of which words are leaders.
pub fn is_leader(word: Word, input: Page) -> Bool {
  word.text.starts_with("....") and word.text.replace(".", "") == "" and input.words.any(other => {
    (shorter, taller) = if other.box.height() < word.box.height() {
      (other.box, word.box)
    } else {
      (word.box, other.box)
    }

    2 * taller.top <= shorter.top + shorter.bottom <= 2 * taller.bottom
      and other.box.left < word.box.left
      and word.box.left - other.box.right <= other.box.height()
  })
}

// The table with the input's leaders taken out of its cells' words and texts.
pub fn without_leaders(take found: Table, input: Page) -> Table {
  for edit cell in found.cells {
    cell.words.retain(word => not is_leader(word, input))
    cell.text = text.joined(cell.words)
  }

  found
}

pub type Small = Int where 0 <= it <= 6

// Every option, in the range where it matters to a scrawled page.
pub data Options {
  tolerance: Small,
  min_gap: Small?,
  header_rows: Small?,
  header_columns: Small?,
  rows: rows.Mode,
}

pub fn Options.settings(self) -> Settings {
  Settings {
    tolerance: @tolerance,
    min_gap: @min_gap.map(width => width + 1),
    rows: @rows,
    header_rows: @header_rows,
    header_columns: @header_columns,
  }
}
