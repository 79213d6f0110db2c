// Puts words in reading order.

import ./geometry { Rect }
import ./page { Word }
import ./placement { total_count }

// Whether the text has each of the words once, whole, with only a space or a newline between them.
pub spec fn spells(text: Str, words: [Word]) -> Bool {
  any arranged: List<List<Word>> {
    has_each_once(arranged, words) and has_no_blank_line(arranged) and text == written_out(arranged)
  }
}

spec fn has_each_once(arranged: [List<Word>], words: [Word]) -> Bool {
  every word: Word { total_count(arranged, word) == words.count_of(word) }
}

spec fn has_no_blank_line(arranged: [List<Word>]) -> Bool {
  every line in arranged { not line.is_empty() }
}

spec fn written_out(arranged: [List<Word>]) -> [u8] {
  arranged.map(line => line.map(word => word.text.bytes).join(" ")).join("\n")
}

// Returns the lines of text from the top down, each with its words from left to right.
pub fn lines(words: [Word]) -> List<List<Word>> {
  claim has_each_once(result, words) and has_no_blank_line(result)

  var found = List<List<Word>>()
  levels = by_level(words)
  for at, level in levels {
    invariant every word: Word { total_count(found, word) == total_count(levels[..at], word) }

    if edit found.last() is some(line) and are_one_line(line, level) {
      line.extend(level)
    } else {
      found.push(level)
    }
  }

  for edit line in found { line.sort_by(word => word.box.left) }
  found
}

// Groups the words from the top down. Each shares a line with the highest of its group.
fn by_level(words: [Word]) -> List<List<Word>> {
  claim has_each_once(result, words) and has_no_blank_line(result)

  var found = List<List<Word>>()
  top_down = words.sorted_by(each => (each.box.center().y, each.box.left))
  for at, word in top_down {
    invariant every other: Word { total_count(found, other) == top_down[..at].count_of(other) }

    if edit found.last() is some(line) and share_a_line(line[0].box, word.box) {
      line.push(word)
    } else {
      found.push([word])
    }
  }

  found
}

// A subscript shares no line with a superscript, but both do with the tallest word beside them. So
// do two lines beside one tall word, but then one is under the other.
fn are_one_line(upper: [Word], lower: [Word]) -> Bool {
  boxes = upper.map(word => word.box) + lower.map(word => word.box)
  tallest = boxes.max_by(box => box.height()) else panic("a line has a word")
  boxes.all(box => share_a_line(tallest, box))
    and not lower.any(word => upper.any(other => is_under(word.box, other.box)))
}

fn is_under(lower: Rect, upper: Rect) -> Bool {
  lower.left < upper.right and upper.left < lower.right and not share_a_line(lower, upper)
}

// Half of the shorter word is enough, so a superscript stays on its line.
pub fn share_a_line(a: Rect, b: Rect) -> Bool {
  2 * (min(a.bottom, b.bottom) - max(a.top, b.top)) >= min(a.height(), b.height())
}

// Joins the words with spaces, and their lines with newlines.
pub fn joined(words: [Word]) -> Text {
  claim spells(result, words)

  lines(words).map(line => line.map(word => word.text).join(" ")).join("\n")
}

// The median height of the words, which gives the page's units a scale.
pub fn usual_height(words: [Word]) -> Int? {
  words.map(word => word.box.height()).sorted().get(words.size / 2)
}
