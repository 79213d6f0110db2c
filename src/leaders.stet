// Finds the leaders: the dots that run from a label toward its figure.

import ./geometry { Rect }
import ./page { Word }
import ./text

const min_dots = 4

// The leaders of one page.
pub type Leaders { boxes: Set<Rect> }

// Four or more full stops and nothing else, which follow another word on its line by no more than
// that word's height.
pub spec fn is_leader(word: Word, words: [Word]) -> Bool {
  word.text.size >= 4
    and (every byte in word.text.bytes { byte == '.' })
    and any other in words { comes_just_after(word.box, other.box) }
}

spec fn comes_just_after(dots: Rect, word: Rect) -> Bool {
  word.left < dots.left
    and dots.left - word.right <= word.bottom - word.top
    and 2 * (min(dots.bottom, word.bottom) - max(dots.top, word.top))
      >= min(dots.bottom - dots.top, word.bottom - word.top)
}

pub fn find(words: [Word]) -> Leaders {
  claim every word in words { result.has(word) == is_leader(word, words) }

  dots = words.filter_map(word => if is_dots(word.text) { word.box } else { none })
  if dots.is_empty() { return Leaders { boxes: Set() } }

  index = Index.of(words)
  leading = dots.filter(box => index.has_word_before(box))

  Leaders { boxes: Set.of(leading) }
}

// The boxes of a page's words, in two orders. None is taller or wider than it says.
type Index { by_left: List<Rect>, by_top: List<Rect>, tallest: Int, widest: Int }
  claim every box: Rect { @by_left.has(box) == @by_top.has(box) }
  claim every box in @by_top {
    box.bottom - box.top <= @tallest and box.right - box.left <= @widest
  }
  claim every i in 0..@by_left.size, j in i..@by_left.size { @by_left[i].left <= @by_left[j].left }
  claim every i in 0..@by_top.size, j in i..@by_top.size { @by_top[i].top <= @by_top[j].top }

fn Index.of(words: [Word]) -> Index {
  claim every word in words { result.by_top.has(word.box) }
  claim every box in result.by_top {
    any word in words { word.box == box }
  }

  boxes = words.map(word => word.box)
  Index {
    tallest: boxes.map(box => box.height()).max() else panic("dots are a word"),
    widest: boxes.map(box => box.width()).max() else panic("dots are a word"),
    by_left: boxes.sorted_by(box => box.left),
    by_top: boxes.sorted_by(box => box.top),
  }
}

fn Index.has_word_before(self, dots: Rect) -> Bool {
  claim result == any word in @by_top { comes_just_after(dots, word) }

  // Each of these has every word that the dots can follow. A long table has many in the first, and
  // a wide one in the second.
  before = between(@by_left, dots.left - @widest - @tallest, dots.left - 1, word => word.left)
  level = between(@by_top, dots.top - @tallest, dots.bottom, word => word.top)
  if before.size < level.size {
    before.any(word => follows(dots, word))
  } else {
    level.any(word => follows(dots, word))
  }
}

fn is_dots(written: Str) -> Bool {
  written.size >= min_dots and written.bytes.all(byte => byte == '.')
}

fn follows(dots: Rect, word: Rect) -> Bool {
  word.left < dots.left <= word.right + word.height() and text.share_a_line(word, dots)
}

// Those of the boxes, which are sorted by `edge`, that have it from `low` to `high`.
fn between(boxes: [Rect], low: Int, high: Int, edge: fn(Rect) -> Int) -> [Rect] {
  rest = boxes[boxes.partition_point(box => edge(box) < low)..]
  rest[..rest.partition_point(box => edge(box) <= high)]
}

pub fn Leaders.has(self, word: Word) -> Bool { is_dots(word.text) and @boxes.has(word.box) }

pub fn Leaders.removed_from(self, words: [Word]) -> List<Word> {
  words.filter(word => not @has(word))
}

pub fn Leaders.boxes_among(self, words: [Word]) -> List<Rect> {
  words.filter_map(word => if @has(word) { word.box } else { none })
}
