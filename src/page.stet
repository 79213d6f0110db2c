// The input: the rules and words of one page.

import json { Json }
import ./geometry { Rect }

// `id` is the word's position in the input, which tells apart two words that are otherwise alike.
pub data Word is Json { id: Size, text: Text, box: Rect }

// A rule is a rectangle with no height or no width.
pub data Page { rules: List<Rect>, words: List<Word> }

// With 32-bit coordinates, no sum or difference of a few of them overflows an Int.
data InputRule is Json { x1: i32, y1: i32, x2: i32, y2: i32 }
  where x1 == x2 or y1 == y2, "must be horizontal or vertical"

data InputWord is Json { text: Text, left: i32, top: i32, right: i32, bottom: i32 }
  where left <= right and top <= bottom, "must have left <= right and top <= bottom"

data Input is Json { rules: List<InputRule>, words: List<InputWord> }

fn InputRule.rect(self) -> Rect {
  Rect { left: min(@x1, @x2), top: min(@y1, @y2), right: max(@x1, @x2), bottom: max(@y1, @y2) }
}

fn InputWord.numbered(self, id: Size) -> Word {
  Word { id, text: @text, box: Rect { left: @left, top: @top, right: @right, bottom: @bottom } }
}

pub fn parse(source: [u8]) -> Page {
  claim if succeeds {
    every at, word in result.words { word.id == at }
  }

  // Extractors add fields such as the font. Ours are all required, so a misspelling is still
  // caught.
  input = json.decode_strict<Input>(source, ignores_unknown_names: true)
  Page {
    rules: input.rules.map(rule => rule.rect()),
    words: List.filled_by(input.words.size, id => input.words[id].numbered(id)),
  }
}
