// The slow model of which words are leaders. It mustn't call leaders.stet.

import ./page { Page, Word }
import ./report { Table }
import ./text

pub fn is_leader(word: Word, input: Page) -> Bool {
  word.text.starts_with("....") and word.text.replace(".", "") == "" and input.words.any(other => {
    (shorter, taller) = if other.box.height() < word.box.height() {
      (other.box, word.box)
    } else {
      (word.box, other.box)
    }

    2 * taller.top <= shorter.top + shorter.bottom <= 2 * taller.bottom
      and other.box.left < word.box.left
      and word.box.left - other.box.right <= other.box.height()
  })
}

// The table with the input's leaders taken out of its cells' words and texts.
pub fn without_leaders(take found: Table, input: Page) -> Table {
  for edit cell in found.cells {
    cell.words.retain(word => not is_leader(word, input))
    cell.text = text.joined(cell.words)
  }

  found
}
