import random

fn word_at(text: Str, left: Int, top: Int, height: Int = 10) -> Word {
  Word { id: 0, text, box: Rect { left, top, right: left + 8, bottom: top + height } }
}

test "words are read along uneven lines, in whatever order they came" {
  words = [word_at("d", 10, 9), word_at("b", 10, -1), word_at("c", 0, 10), word_at("a", 0, 1)]
  expect joined(words) == "a b\nc d"
  expect joined([]) == ""
}

test "a superscript stays on its line" {
  expect joined([word_at("m", 0, 10), word_at("2", 9, 8, 5), word_at("each", 20, 10)]) == "m 2 each"
}

test "so does a subscript, on a line that also has a superscript" {
  words = [
    word_at("CO", 0, 10),
    word_at("2", 9, 16, 6),
    word_at("m", 20, 10),
    word_at("3", 29, 8, 6),
  ]
  expect joined(words) == "CO 2 m 3"
}

type LineCount = Int where 1 <= it <= 4

test "text is read as it was set, whichever words are raised or lowered" (
  line_count: LineCount,
  seed: u64,
) {
  var rng = random.new(seed)
  typed = List.filled_by(line_count, line => {
    indent = rng.below(60)
    count = 1 + rng.below(6)
    plain = rng.below(count)
    List.filled_by(count, at => {
      // At least half of a small word is within its line.
      (drop, height) = if at == plain or rng.below(3) == 0 {
        (0, 10)
      } else {
        (rng.below(11) - 2, 4)
      }

      word_at("{line}.{at}", indent + 10 * at, 14 * line + drop, height)
    })
  })

  var words = typed.flat_map(line => line)
  rng.shuffle(edit words)
  expect lines(words) == typed
}

test "a tall word doesn't join the two lines that it stands beside" {
  words = [word_at("a", 0, 0), word_at("b", 10, 0), word_at("c", 0, 12), word_at("9", 30, 0, 22)]
  expect joined(words) == "a b 9\nc"
}
