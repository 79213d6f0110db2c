// Compares generated pages that have leaders with the same pages without them.

import random
import ./geometry { Rect }
import ./leader_model { is_leader, without_leaders }
import ./leaders
import ./page { Page }
import ./random_pages { Options, accounts_page, dotted, scrawled_page }
import ./rebuild
import ./report { Table }
import ./rows { Mode }
import ./settings { Settings }
import ./typesetting { Phrase, typeset, uprights, with_dots }

test "the leaders are those that the model gives" (seed: u64) {
  for plain in [scrawled_page(seed), accounts_page(seed)] {
    input = dotted(dotted(plain, seed), seed +% 1)
    found = leaders.find(input.words)
    expect input.words.all(word => found.has(word) == is_leader(word, input))
  }
}

// All but how far across the page things are, which leaders can change.
fn Table.flattened(take self) -> Table {
  for edit cell in @cells { cell.box = Rect { ..cell.box, left: 0, right: 0 } }
  for edit doubt in @doubts { doubt.box = Rect { ..doubt.box, left: 0, right: 0 } }
  for edit column in @columns { column = report.Column { left: 0, right: 0 } }
  self
}

// Whether the word lies across a line between the table's rows or columns, or a gap that was
// crossed.
fn Table.would_cut(self, word: Rect) -> Bool {
  xs = @columns.map(column => column.left)
    + @doubts.filter(doubt => doubt.kind is :crossed_gap).map(doubt => doubt.box.left)
  word.overlaps(@box)
    and (xs.any(x => word.left < x < word.right)
      or @rows.any(row => word.top < row.top < word.bottom))
}

fn expect_as_without_leaders(input: Page, settings: Settings) {
  bare = Page { ..input, words: input.words.filter(word => not is_leader(word, input)) }
  dots = input.words.filter(word => is_leader(word, input)).map(word => word.box)
  before = rebuild.rebuild(bare, settings).tables
  after = rebuild.rebuild(input, settings).tables
  expect after.map(each => (each.box, each.parent?.table_id))
    == before.map(each => (each.box, each.parent?.table_id))
  may_differ = after.map(found => {
    found.columns != before[found.id].columns or dots.any(box => before[found.id].would_cut(box))
  })

  for id, found in after {
    if may_differ[id] { continue }

    // A cell's number changes if one before it is left whole.
    var expected = before[id].flattened()
    if found.parent is some(parent) and may_differ[parent.table_id] { expected.parent = parent }
    expect without_leaders(found, input).flattened() == expected
  }
}

test "leaders change no table's outline, nor its cells if they move no break and are in none's way" (
  seed: u64,
  options: Options,
) {
  expect_as_without_leaders(dotted(scrawled_page(seed), seed), options.settings())
  expect_as_without_leaders(dotted(accounts_page(seed), seed), Settings { rows: options.rows })
}

type Count = Int where 2 <= it <= 5

test "leaders that end in a gap move its break, and change nothing else" (
  line_count: Count,
  column_count: Count,
  mode: Mode,
  seed: u64,
) {
  // A column is 100 wide. Its text is at most 25, and begins or ends at 25 past the column's start.
  var rng = random.new(seed), phrases = List<Phrase>(), runs = List<(Int, Int, Int)>()
  var rule_ys: List<Int> = [0], ends = List.filled(column_count - 1, List<Int>())
  for row in 0..=line_count {
    top = 20 * row + 5
    for column in 0..column_count {
      size = if row == 0 { 5 } else { 1 + rng.below(5) }
      left = 100 * column + if column == 0 { 0 } else { 25 - 5 * size }
      phrases.push(Phrase {
        text: (if row * column == 0 { "A" } else { "1" }).repeat(size),
        left,
        top,
      })

      if column == column_count - 1 or rng.below(3) == 0 { continue }
      start = left + 5 * size + rng.below(11)
      end = 100 * column + 55 + rng.below(46)
      runs.push((top, start, end))
      ends[column].push(end)
    }

    if row == 0 or row == line_count or rng.below(3) == 0 { rule_ys.push(top + 15) }
  }

  width = 100 * column_count
  var plain = typeset(width, rule_ys, [phrases])
  if rng.below(2) == 0 { plain.rules += uprights([0, width], 0, 20 * line_count + 20) }
  input = with_dots(plain, runs)
  [before] = rebuild.rebuild(plain, Settings { rows: mode }).tables else panic("one table")
  after = rebuild.rebuild(input, Settings { rows: mode })
  expect after.tables.map(each => without_leaders(each, input).flattened()) == [before.flattened()]
  expect after.doubtful_words.is_empty() and after.unplaced_words.is_empty()
  expect before.columns.size == column_count
  for gap, column in after.tables[0].columns[1..] {
    start = ends[gap].max() else (100 * gap + 25)
    expect column.left == (start + 100 * (gap + 1)) / 2
  }
}
