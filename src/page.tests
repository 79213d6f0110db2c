test "a rule's ends may come in either order, and words are numbered" {
  page = parse(`
    {"rules": [{"x1": 9, "y1": -2, "x2": 1, "y2": -2}],
     "words": [{"text": "a", "left": 1, "top": 2, "right": 3, "bottom": 4, "font": "Times"},
               {"text": "a", "left": 1, "top": 2, "right": 3, "bottom": 4}]}
    `)

  box = Rect { left: 1, top: 2, right: 3, bottom: 4 }
  expect page.rules == [Rect { left: 1, top: -2, right: 9, bottom: -2 }]
  expect page.words == [Word { id: 0, text: "a", box }, Word { id: 1, text: "a", box }]
}

test "a rule has to be straight, in whole units, and in range" {
  rule = each(
    `{"x1": 0, "y1": 0, "x2": 5, "y2": 5}`,
    `{"x1": 0.5, "y1": 0, "x2": 5, "y2": 0}`,
    `{"x1": 0, "y1": 0, "x2": 2147483648, "y2": 0}`,
    `{"x1": 0, "y1": 0, "x2": 5}`,
  )

  expect parse(`{"words": [], "rules": [` + rule + "]}") fails json.Error { .. }
}

test "a word's box can't be inside out" {
  word = `{"text": "a", "left": 3, "top": 2, "right": 1, "bottom": 4}`
  expect parse(`{"rules": [], "words": [` + word + "]}") fails json.Error { path: "words[0]", .. }
}
