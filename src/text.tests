fn word_at(text: Str, left: Int, top: Int, height: Int = 10) -> Word {
  Word { id: 0, text, box: Rect { left, top, right: left + 8, bottom: top + height } }
}

test "words are read along uneven lines, in whatever order they came" {
  words = [word_at("d", 10, 9), word_at("b", 10, -1), word_at("c", 0, 10), word_at("a", 0, 1)]
  expect joined(words) == "a b\nc d"
  expect joined([]) == ""
}

test "a superscript stays on its line" {
  expect joined([word_at("m", 0, 10), word_at("2", 9, 8, 5), word_at("each", 20, 10)]) == "m 2 each"
}

test "so does a subscript, on a line that also has a superscript" {
  words = [
    word_at("CO", 0, 10),
    word_at("2", 9, 16, 6),
    word_at("m", 20, 10),
    word_at("3", 29, 8, 6),
  ]
  expect joined(words) == "CO 2 m 3"
}
