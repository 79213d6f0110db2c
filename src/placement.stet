// Shares out the words. A word belongs where its center is.

import ./geometry { Rect }
import ./grid { Grid }
import ./page { Word }

pub spec fn total_count(piles: [List<Word>], word: Word) -> Int {
  piles.sum(pile => pile.count_of(word))
}

// A center that is on a border goes to the right or below.
pub spec fn has_center(box: Rect, word: Word) -> Bool {
  2 * box.left <= word.box.left + word.box.right < 2 * box.right
    and 2 * box.top <= word.box.top + word.box.bottom < 2 * box.bottom
}

// Returns the words of each frame, and then those that are in none. Where frames overlap, the
// smallest gets the word.
pub fn by_frame(words: [Word], frames: [Rect]) -> List<List<Word>> {
  claim result.size == frames.size + 1
  claim every word in result[frames.size], frame in frames { not has_center(frame, word) }
  claim every word: Word { total_count(result, word) == words.count_of(word) }

  smallest_first = List.filled_by(frames.size, at => at).sorted_by(at => frames[at].area())
  deal(words, frames.size + 1, word => {
    center = word.box.center()
    smallest_first.first_where(at => frames[at].has(center)) else frames.size
  })
}

// Returns the words of each cell. Their centers have to be in the grid's frame.
pub fn by_cell(words: [Word], layout: Grid) -> List<List<Word>> {
  claim result.size == layout.spans.size
  claim every cell, pile in result {
    every word in pile { has_center(layout.cells.tiles[cell].box, word) }
  }

  claim every word: Word { total_count(result, word) == words.count_of(word) }

  deal(words, layout.spans.size, word => layout.cell_at(word.box.center()))
}

fn deal(words: [Word], pile_count: Size, pile_of: fn(Word) -> Int) -> List<List<Word>> {
  claim result.size == pile_count
  claim every at, pile in result {
    every word in pile { pile_of(word) == at }
  }

  claim every word: Word { total_count(result, word) == words.count_of(word) }

  var piles = List.filled(pile_count, List<Word>())
  for at, next in words {
    invariant every word: Word { total_count(piles, word) == words[..at].count_of(word) }
    invariant every number, pile in piles {
      every word in pile { pile_of(word) == number }
    }

    piles[pile_of(next)].push(next)
  }

  piles
}
