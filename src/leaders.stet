// Finds the leaders: the dots that run from a label toward its figure.

import ./geometry { Rect }
import ./page { Word }
import ./text

const min_dots = 4

// The leaders of one page.
pub type Leaders { boxes: Set<Rect> }

// Four or more full stops and nothing else, which follow another word on its line by no more than
// that word's height.
pub spec fn is_leader(word: Word, words: [Word]) -> Bool {
  word.text.size >= 4
    and (every byte in word.text.bytes { byte == '.' })
    and any other in words { comes_just_after(word.box, other.box) }
}

spec fn comes_just_after(dots: Rect, word: Rect) -> Bool {
  word.left < dots.left
    and dots.left - word.right <= word.bottom - word.top
    and 2 * (min(dots.bottom, word.bottom) - max(dots.top, word.top))
      >= min(dots.bottom - dots.top, word.bottom - word.top)
}

pub fn find(words: [Word]) -> Leaders {
  claim every word in words { result.has(word) == is_leader(word, words) }

  dots = words.filter_map(word => if is_dots(word.text) { word.box } else { none })
  tallest = dots.map(box => box.height()).max() else return Leaders { boxes: Set() }
  by_left = dots.sorted_by(box => box.left)
  by_top = dots.sorted_by(box => box.top)
  var boxes = Set<Rect>()
  for at, word in words {
    invariant every each in by_top {
      boxes.has(each) == any other in words[..at] { comes_just_after(each, other.box) }
    }

    // Each of these has all the dots that follow the word. A long table has many in the first, and
    // a wide one in the second.
    box = word.box
    after = between(by_left, box.left, box.right + box.height(), each => each.left)
    level = between(by_top, box.top - tallest, box.bottom, each => each.top)
    nearby = if after.size < level.size { after } else { level }
    boxes.extend(nearby.filter(each => follows(each, box)))
  }

  Leaders { boxes }
}

fn is_dots(written: Str) -> Bool {
  written.size >= min_dots and written.bytes.all(byte => byte == '.')
}

fn follows(dots: Rect, word: Rect) -> Bool {
  word.left < dots.left <= word.right + word.height() and text.share_a_line(word, dots)
}

// Those of the boxes, which are sorted by `edge`, that have it from `low` to `high`.
fn between(boxes: [Rect], low: Int, high: Int, edge: fn(Rect) -> Int) -> [Rect] {
  rest = boxes[boxes.partition_point(box => edge(box) < low)..]
  rest[..rest.partition_point(box => edge(box) <= high)]
}

pub fn Leaders.has(self, word: Word) -> Bool { is_dots(word.text) and @boxes.has(word.box) }

pub fn Leaders.removed_from(self, words: [Word]) -> List<Word> {
  words.filter(word => not @has(word))
}

pub fn Leaders.boxes_among(self, words: [Word]) -> List<Rect> {
  words.filter_map(word => if @has(word) { word.box } else { none })
}
