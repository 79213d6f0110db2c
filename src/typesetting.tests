// Lets a test place its text to the unit, where a picture's characters would be too coarse.
//
// A letter is 5 units wide and 10 high, and a space is 3 wide. So a gap of 11 splits a column.

import ./geometry { Rect }
import ./page { Page, Word }

pub data Phrase { text: Text, left: Int, top: Int }

// Phrases at one height, each with its left end.
pub fn line(top: Int, phrases: [(Int, Str)]) -> List<Phrase> {
  phrases.map(((left, text)) => Phrase { text, left, top })
}

pub fn width_of(text: Str) -> Int { 5 * text.size - 2 * text.count(" ") }

// A page whose only rules run from 0 to `width`, one at each of `rule_ys`.
pub fn typeset(width: Int, rule_ys: [Int], lines: [List<Phrase>]) -> Page {
  var words = List<Word>()
  for phrase in lines.flat_map(each => each) {
    var left = phrase.left
    for text in phrase.text.words() {
      box = Rect { left, top: phrase.top, right: left + 5 * text.size, bottom: phrase.top + 10 }
      words.push(Word { id: words.size, text, box })
      left = box.right + 3
    }
  }

  Page { rules: across(rule_ys, 0, width), words }
}

// Rows that are 20 high from `top` down, with a word every 100 across. A `_` leaves a cell blank.
pub fn in_columns(top: Int, rows: [Str]) -> List<List<Phrase>> {
  List.filled_by(rows.size, row => {
    cells = rows[row].words().list()
    phrases = List.filled_by(cells.size, column => (100 * column + 10, cells[column]))
    line(top + 20 * row + 5, phrases.filter(phrase => phrase.1 != "_"))
  })
}

// A page of such rows, with a rule from 0 to 300 above and below each.
pub fn tabulated(rows: [Str]) -> Page {
  typeset(300, List.filled_by(rows.size + 1, row => 20 * row), in_columns(0, rows))
}

// The four rules that draw a box.
pub fn sides_of(box: Rect) -> List<Rect> { geometry.Side.all.map(side => box.side(side)) }

// A vertical rule at each x.
pub fn uprights(xs: [Int], top: Int, bottom: Int) -> List<Rect> {
  xs.map(x => Rect { left: x, top, right: x, bottom })
}

// A horizontal rule at each y.
pub fn across(ys: [Int], left: Int, right: Int) -> List<Rect> {
  ys.map(y => Rect { left, top: y, right, bottom: y })
}

// Adds a word of dots for each (top, left, right), with as many as fit.
pub fn with_dots(take input: Page, runs: [(Int, Int, Int)]) -> Page {
  for (top, left, right) in runs {
    box = Rect { left, top, right, bottom: top + 10 }
    input.words.push(Word { id: input.words.size, text: ".".repeat(box.width() / 5), box })
  }

  input
}
