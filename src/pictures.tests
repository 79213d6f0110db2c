// Lets a test draw its page. `-` and `|` are rules, which meet at `+`, and the rest is words.
//
// A character is 8 units wide and 16 high. A rule runs through the middle of its characters, and a
// word is 12 high, so one space is narrower than a word's height and two are wider.

import ./geometry { Rect }
import ./page { Page, Word }

// The rectangle that runs between the middles of two characters.
pub fn drawn_box(left: Int, top: Int, right: Int, bottom: Int) -> Rect {
  Rect { left: left * 8 + 4, top: top * 16 + 8, right: right * 8 + 4, bottom: bottom * 16 + 8 }
}

pub fn drawn(picture: Str) -> Page {
  var rules = List<Rect>(), words = List<Word>()
  lines = picture.lines()
  for y, line in lines {
    var start = 0
    for x in 0..=line.size {
      here = line.get(x) else ' '
      if here is '-' | '+' and line.get(x + 1) is some('-' | '+') {
        rules.push(drawn_box(x, y, x + 1, y))
      }

      if here is '|' | '+' and lines.get(y + 1)?.get(x) is some('|' | '+') {
        rules.push(drawn_box(x, y, x, y + 1))
      }

      if here is not ' ' | '-' | '|' | '+' { continue }
      if start < x {
        box = Rect { left: start * 8, top: y * 16 + 2, right: x * 8, bottom: y * 16 + 14 }
        words.push(Word { id: words.size, text: line[start..x], box })
      }

      start = x + 1
    }
  }

  Page { rules, words }
}
