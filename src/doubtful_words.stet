// Lists the words that may not be where they belong.

import json { Json }
import ./geometry { Rect }
import ./page { Word }
import ./report { Table }

pub table Reason | message: Str {
  crosses_border | "It reaches past the border of its cell. It was put in the cell that has its center."
  crosses_gap    | "It lies across a gap between columns, and may belong to just one of them."
  overlaps_table | "It reaches into the table, but its center is outside, so it is unplaced."
}

// This only refers to a word, whose one appearance is in its cell or among the unplaced.
pub data DoubtfulWord is Json {
  word_id: Size,
  text: Text,
  table_id: Size,
  cell: Size?,
  reason: Reason,
  message: Text,
}

fn DoubtfulWord.new(word: Word, table_id: Size, cell: Size?, reason: Reason) -> DoubtfulWord {
  DoubtfulWord {
    word_id: word.id,
    text: word.text,
    table_id,
    cell,
    reason,
    message: reason.message,
  }
}

// Lists a word at most once, in the order of the input.
pub fn find(tables: [Table], unplaced: [Word], tolerance: Size) -> List<DoubtfulWord> {
  var found = List<DoubtfulWord>()
  for each in tables {
    crossed = each.doubts.filter(doubt => doubt.kind is :crossed_gap).map(doubt => doubt.box)
    crossed_by_top = crossed.group_by(line => line.top)
    for at, cell in each.cells {
      for word in cell.words {
        box = core(word.box, tolerance)
        if not cell.box.contains(box)
            or cell.nested_tables.any(id => tables[id].box.overlaps(box)) {
          found.push(DoubtfulWord(word, each.id, at, :crosses_border))
        } else if crossed_by_top.get(cell.box.top) is some(lines)
            and lines.any(line => lies_across(word.box, line.left, cell.box)) {
          found.push(DoubtfulWord(word, each.id, at, :crosses_gap))
        }
      }
    }
  }

  for word in unplaced {
    box = core(word.box, tolerance)
    if tables.first_where(each => each.box.overlaps(box)) is some(near) {
      found.push(DoubtfulWord(word, near.id, none, :overlaps_table))
    }
  }

  found.sort_by(doubtful => doubtful.word_id)
  found
}

// Whether a gap at `x` runs through both the word and its cell.
fn lies_across(word: Rect, x: Int, cell: Rect) -> Bool {
  max(word.left, cell.left) < x < min(word.right, cell.right)
}

// A word's box often grazes a rule, so its margins don't count. Each is as wide as the tolerance,
// but at most a quarter of the word, so that a small word which sits on a rule is still noticed.
fn core(box: Rect, tolerance: Size) -> Rect {
  x = min(tolerance, box.width() / 4)
  y = min(tolerance, box.height() / 4)
  Rect { left: box.left + x, top: box.top + y, right: box.right - x, bottom: box.bottom - y }
}
