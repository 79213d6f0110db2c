// Splits a table's ruled rows where their text shows that they are several.

import unicode
import ./doubts { Doubt, Kind }
import ./edges { Edges }
import ./entries { Line }
import ./geometry { Rect }
import ./grid { Grid }
import ./page { Word }
import ./placement
import ./segments { Segment, Segments }
import ./text
import ./tiling { breaks_miss_all }
import ./unruled { CrossedGap }

pub type Mode = auto | ruled | lines

pub type Plan { mode: Mode, ruled: Edges, lines: List<Line>, breaks: List<Segment> }

// `layout` has the table's columns, and its ruled rows. `has_columns` says that it has several, or
// would have if no leader were in a break's way.
pub fn plan(
  layout: Grid,
  words: [Word],
  crossed: [CrossedGap],
  has_columns: Bool,
  mode: Mode,
) -> Plan {
  if mode is :ruled {
    return Plan { mode, ruled: layout.rows, lines: [], breaks: [] }
  }

  ruled_rows = entries.lines_by_row(layout, words, crossed)
  by_entries = mode is :auto and most_entries_share_a_row(ruled_rows)
  by_lines = mode is :lines and has_columns
  heights = ruled_rows.map(lines => {
    if by_entries and entry_count(lines) > 1 {
      break_heights(lines, row_starts(lines))
    } else if by_lines {
      break_heights(lines, List.filled_by(lines.size, at => at))
    } else {
      []
    }
  })

  var breaks = List<Segment>()
  for cell, span in layout.spans {
    if span.row_span > 1 { continue }
    box = layout.box_of(cell)
    for y in heights[span.row] {
      // Tall words that overlap can put the halfway point in another ruled row.
      if box.top < y < box.bottom {
        breaks.push(Segment { position: y, from: box.left, to: box.right })
      }
    }
  }

  Plan { mode, ruled: layout.rows, lines: ruled_rows.flat_map(lines => lines), breaks }
}

fn most_entries_share_a_row(ruled_rows: [List<Line>]) -> Bool {
  counts = ruled_rows.map(lines => entry_count(lines))
  2 * counts.filter(count => count > 1).sum() > counts.sum()
}

// The numbers of the lines at which `auto` starts a row. The others are taken for wrapped text.
fn row_starts(lines: [Line]) -> List<Size> {
  var starts = List<Size>(), has_entry = false
  for at, line in lines {
    if opens_a_label(line) or (line.is_entry and has_entry) {
      starts.push(at)
      has_entry = false
    }

    if line.is_entry { has_entry = true }
  }

  starts
}

fn opens_a_label(line: Line) -> Bool {
  label = line.first_column else return false
  unicode.trim(label).chars.first() is some(c) and (unicode.is_upper(c) or unicode.is_digit(c))
}

// Where the break goes before each of the lines that `starts` numbers, apart from the first line.
fn break_heights(lines: [Line], starts: [Size]) -> List<Int> {
  var lowest = lines.map(line => line.bottom), highest = lines.map(line => line.top)
  for at in 1..lines.size { lowest[at] = max(lowest[at - 1], lowest[at]) }
  for at in reverse 1..lines.size { highest[at - 1] = min(highest[at - 1], highest[at]) }
  starts.filter(at => at > 0).map(at => (lowest[at - 1] + highest[at]).floor_div(2))
}

// `nested` has the frames of the tables that are nested in this one.
pub fn Plan.apply(self, layout: Grid, page_words: [Word], nested: [Rect]) -> Grid {
  claim result.cells.frame == layout.cells.frame
  claim if breaks_miss_all(layout.cells.tiles, page_words) {
    breaks_miss_all(result.cells.tiles, page_words)
  }

  claim every rules: Segments {
    if layout.cells.has_only_walls_and_breaks(rules, page_words) {
      result.cells.has_only_walls_and_breaks(rules, page_words)
    }
  }

  claim tiling.new_tops_miss_all(result.cells.tiles, layout.cells.tiles, page_words, nested)

  if @breaks.is_empty() { return layout }

  Grid.of(layout.cells.split_along(segments.join(@breaks), page_words, nested))
}

// What is known about one of the resulting rows.
data RowText {
  lines: [Line],
  with_spanning: [Line],  // Its lines with the words of cells that span rows, if it has any.
  line_counts: [Int],     // How many lines each of its filled cells has.
  is_guessed: Bool,       // Whether `auto` made it by a break.
}

// A row gets the first of these that fits.
fn RowText.doubt(self) -> Kind? {
  if max(entry_count(@lines), entry_count(@with_spanning)) > 1 {
    :joined_entries
  } else if @is_guessed
      and @lines.any(line => line.first_column is not none and not line.is_entry) {
    :lone_label
  } else if @line_counts.size >= 2 and @line_counts.all(count => count >= 2) {
    :unruled_rows
  } else {
    none
  }
}

// The doubts about the rows of `split`, from the top down. `crossed` are the gaps at which it still
// has whole cells.
pub fn Plan.doubts(self, split: Grid, words: [Word], crossed: [CrossedGap]) -> List<Doubt> {
  row_count = split.rows.interval_count()
  var by_row = List.filled(row_count, List<Line>())
  for line in @lines { by_row[split.rows.interval_at(line.level)].push(line) }

  // `ruled` reads no lines across a row, so it finds no entries.
  with_spanning = if @mode is :ruled {
    List.filled(row_count, List<Line>())
  } else {
    entries.lines_with_spanning(split, words, crossed)
  }

  line_counts = line_counts_by_row(split, words)
  var found = List<Doubt>()
  for row, (top, bottom) in split.rows.intervals() {
    row_text = RowText {
      lines: by_row[row],
      with_spanning: with_spanning[row],
      line_counts: line_counts[row],
      is_guessed: @mode is :auto and not (@ruled.has(top) and @ruled.has(bottom)),
    }

    kind = row_text.doubt() else continue
    found.push(Doubt(kind, Rect { ..split.frame(), top, bottom }))
  }

  found
}

// A cell that spans rows counts in none of them.
fn line_counts_by_row(layout: Grid, words: [Word]) -> List<List<Int>> {
  var counts = List.filled(layout.rows.interval_count(), List<Int>())
  for cell, pile in placement.by_cell(words, layout) {
    span = layout.spans[cell]
    if span.row_span == 1 and not pile.is_empty() { counts[span.row].push(text.lines(pile).size) }
  }

  counts
}

fn entry_count(lines: [Line]) -> Size { lines.count(line => line.is_entry) }
