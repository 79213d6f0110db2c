// Puts words in reading order.

import ./geometry { Rect }
import ./page { Word }

// Returns the lines of text from the top down, each with its words from left to right.
pub fn lines(words: [Word]) -> List<List<Word>> {
  var found = List<List<Word>>()
  for word in words.sorted_by(each => (each.box.center().y, each.box.left)) {
    if edit found.last() is some(line) and share_a_line(line[0].box, word.box) {
      line.push(word)
    } else {
      found.push([word])
    }
  }

  for edit line in found { line.sort_by(word => word.box.left) }
  found
}

// Half of the shorter word is enough, so a superscript stays on its line.
fn share_a_line(a: Rect, b: Rect) -> Bool {
  2 * (min(a.bottom, b.bottom) - max(a.top, b.top)) >= min(a.height(), b.height())
}

// Joins the words with spaces, and their lines with newlines.
pub fn joined(words: [Word]) -> Text {
  lines(words).map(line => line.map(word => word.text).join(" ")).join("\n")
}

// The median height of the words, which gives the page's units a scale.
pub fn usual_height(words: [Word]) -> Int? {
  words.map(word => word.box.height()).sorted().get(words.size / 2)
}
