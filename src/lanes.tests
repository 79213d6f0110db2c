import ./pictures { drawn }

test "a lane is at least as wide as a gap, and its sides needn't share a line" {
  words = drawn("    c\na\nbb").words
  expect divide(words, 16) == [Extent { left: 0, right: 16 }, Extent { left: 32, right: 40 }]
  expect divide(words, 17) == [Extent { left: 0, right: 40 }]
}

test "a lane touches no word, and has one on each side" {
  expect not has_lane(drawn(each("a    b\nacross", "    a", "")).words, 13)
}
