// Compares the doubtful words with a slow model, on generated pages.

import ./doubtful_words { Reason }
import ./geometry { Rect }
import ./page { Word }
import ./random_pages { Options, scrawled_page }
import ./rebuild
import ./report { Cell, Report, Table }

// How far a word reaches past a border, and its own size in that direction.
data Reach { depth: Int, size: Int }

fn Reach.counts(self, tolerance: Int) -> Bool { @depth > tolerance or 4 * @depth > @size }

fn sticks_out(word: Rect, cell: Rect, tolerance: Int) -> Bool {
  [
    Reach { depth: cell.left - word.left, size: word.width() },
    Reach { depth: word.right - cell.right, size: word.width() },
    Reach { depth: cell.top - word.top, size: word.height() },
    Reach { depth: word.bottom - cell.bottom, size: word.height() },
  ].any(reach => reach.counts(tolerance))
}

fn reaches_into(word: Rect, frame: Rect, tolerance: Int) -> Bool {
  [
    Reach { depth: word.right - frame.left, size: word.width() },
    Reach { depth: frame.right - word.left, size: word.width() },
    Reach { depth: word.bottom - frame.top, size: word.height() },
    Reach { depth: frame.bottom - word.top, size: word.height() },
  ].all(reach => reach.counts(tolerance))
}

fn lies_across(word: Word, x: Int) -> Bool { word.box.left < x < word.box.right }

fn reason_for(word: Word, cell: Cell, own: Table, found: Report, tolerance: Int) -> Reason? {
  if sticks_out(word.box, cell.box, tolerance)
      or cell.nested_tables.any(id => reaches_into(word.box, found.tables[id].box, tolerance)) {
    return :crosses_border
  }

  gaps = own.doubts.filter(doubt => doubt.kind is :crossed_gap and cell.box.contains(doubt.box))
  if gaps.any(gap => lies_across(word, gap.box.left)) { :crosses_gap } else { none }
}

// A doubtful word's id, text, table, cell and reason.
data Entry { id: Int, text: Text, table_id: Int, cell: Int?, reason: Reason }

fn expected_entries(found: Report, tolerance: Int) -> List<Entry> {
  var entries = List<Entry>()
  for table_id, own in found.tables {
    for at, cell in own.cells {
      for word in cell.words {
        reason = reason_for(word, cell, own, found, tolerance) else continue
        entries.push(Entry { id: word.id, text: word.text, table_id, cell: at, reason })
      }
    }
  }

  for word in found.unplaced_words {
    table_id =
      found.tables.find_where(each => reaches_into(word.box, each.box, tolerance)) else continue
    entries.push(Entry {
      id: word.id,
      text: word.text,
      table_id,
      cell: none,
      reason: :overlaps_table,
    })
  }

  entries.sorted_by(entry => entry.id)
}

test "on any page, the doubtful words are those that cross a border or a gap" (
  seed: u64,
  options: Options,
) {
  found = rebuild.rebuild(scrawled_page(seed), options.settings())
  listed = found.doubtful_words.map(word => Entry {
    id: word.word_id,
    text: word.text,
    table_id: word.table_id,
    cell: word.cell,
    reason: word.reason,
  })

  expect listed == expected_entries(found, options.tolerance)
}

// This doesn't take the table's own word for where its gaps were crossed.
test "with no rule between columns, a word that is in two of them is never passed off as sure" (
  seed: u64,
  options: Options,
) {
  var input = scrawled_page(seed)
  input.rules.retain(rule => rule.height() == 0)
  input.rules += [0, 24, 48, 72, 96].map(y => Rect { left: -20, top: y, right: 130, bottom: y })
  found = rebuild.rebuild(input, options.settings())
  for each in found.tables {
    headings = each.doubts.filter(doubt => doubt.kind is :spanning_heading).map(doubt => doubt.box)
    others = each.cells.filter(cell => not headings.any(heading => heading.contains(cell.box)))
    for word in others.flat_map(cell => cell.words) {
      if each.columns[1..].any(column => lies_across(word, column.left)) {
        expect found.doubtful_words.any(doubtful => doubtful.word_id == word.id)
      }
    }
  }
}
