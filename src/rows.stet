// Splits a table's ruled rows where their text shows that they are several.

import unicode
import ./doubts { Kind }
import ./edges { Edges }
import ./entries { Line }
import ./geometry { Rect }
import ./grid { Grid }
import ./page { Word }
import ./segments { Segment, Segments }
import ./tiling { breaks_miss_all }
import ./unruled { CrossedGap }

pub type Mode = auto | ruled | lines

pub type Plan { mode: Mode, ruled: Edges, lines: List<Line>, breaks: List<Segment> }

// `layout` has the table's columns, and its ruled rows. `has_columns` says that it has several, or
// would have if no leader were in a break's way.
pub fn plan(
  layout: Grid,
  words: [Word],
  crossed: [CrossedGap],
  has_columns: Bool,
  mode: Mode,
) -> Plan {
  if mode is :ruled {
    return Plan { mode, ruled: layout.rows, lines: [], breaks: [] }
  }

  ruled_rows = entries.lines_by_row(layout, words, crossed)
  by_entries = mode is :auto and most_entries_share_a_row(ruled_rows)
  by_lines = mode is :lines and has_columns
  heights = ruled_rows.map(lines => {
    if by_entries and entry_count(lines) > 1 {
      break_heights(lines, row_starts(lines))
    } else if by_lines {
      break_heights(lines, List.filled_by(lines.size, at => at))
    } else {
      []
    }
  })

  var breaks = List<Segment>()
  for cell, span in layout.spans {
    if span.row_span > 1 { continue }
    box = layout.box_of(cell)
    for y in heights[span.row] {
      // Tall words that overlap can put the halfway point in another ruled row.
      if box.top < y < box.bottom {
        breaks.push(Segment { position: y, from: box.left, to: box.right })
      }
    }
  }

  Plan { mode, ruled: layout.rows, lines: ruled_rows.flat_map(lines => lines), breaks }
}

fn most_entries_share_a_row(ruled_rows: [List<Line>]) -> Bool {
  counts = ruled_rows.map(lines => entry_count(lines))
  2 * counts.filter(count => count > 1).sum() > counts.sum()
}

// The numbers of the lines at which `auto` starts a row. The others are taken for wrapped text.
fn row_starts(lines: [Line]) -> List<Size> {
  var starts = List<Size>(), has_entry = false
  for at, line in lines {
    if opens_a_label(line) or (line.is_entry and has_entry) {
      starts.push(at)
      has_entry = false
    }

    if line.is_entry { has_entry = true }
  }

  starts
}

fn opens_a_label(line: Line) -> Bool {
  label = line.first_column else return false
  unicode.trim(label).chars.first() is some(c) and (unicode.is_upper(c) or unicode.is_digit(c))
}

// Where the break goes before each of the lines that `starts` numbers, apart from the first line.
fn break_heights(lines: [Line], starts: [Size]) -> List<Int> {
  var lowest = lines.map(line => line.bottom), highest = lines.map(line => line.top)
  for at in 1..lines.size { lowest[at] = max(lowest[at - 1], lowest[at]) }
  for at in reverse 1..lines.size { highest[at - 1] = min(highest[at - 1], highest[at]) }
  starts.filter(at => at > 0).map(at => (lowest[at - 1] + highest[at]).floor_div(2))
}

// `nested` has the frames of the tables that are nested in this one.
pub fn Plan.apply(self, layout: Grid, page_words: [Word], nested: [Rect]) -> Grid {
  claim result.cells.frame == layout.cells.frame
  claim if breaks_miss_all(layout.cells.tiles, page_words) {
    breaks_miss_all(result.cells.tiles, page_words)
  }

  claim every rules: Segments {
    if layout.cells.has_only_walls_and_breaks(rules, page_words) {
      result.cells.has_only_walls_and_breaks(rules, page_words)
    }
  }

  claim tiling.new_tops_miss_all(result.cells.tiles, layout.cells.tiles, page_words, nested)

  if @breaks.is_empty() { return layout }

  Grid.of(layout.cells.split_along(segments.join(@breaks), page_words, nested))
}

// The doubt, if any, that its lines raise about each of the resulting rows. `crossed` are the gaps
// at which `split` still has whole cells.
pub fn Plan.doubts(self, split: Grid, words: [Word], crossed: [CrossedGap]) -> List<Kind?> {
  if @mode is :ruled { return List.filled(split.rows.interval_count(), none) }

  with_spanning = entries.lines_with_spanning(split, words, crossed)
  var by_row = List.filled(split.rows.interval_count(), List<Line>())
  for line in @lines { by_row[split.rows.interval_at(line.level)].push(line) }
  List.filled_by(by_row.size, row => {
    if entry_count(with_spanning[row]) > 1 { return :joined_entries }

    is_new = not (@ruled.has(split.rows.list[row]) and @ruled.has(split.rows.list[row + 1]))
    doubt_about(by_row[row], is_guessed: @mode is :auto and is_new)
  })
}

fn doubt_about(lines: [Line], is_guessed: Bool) -> Kind? {
  if entry_count(lines) > 1 {
    :joined_entries
  } else if is_guessed and lines.any(line => line.first_column is not none and not line.is_entry) {
    :lone_label
  } else {
    none
  }
}

fn entry_count(lines: [Line]) -> Size { lines.count(line => line.is_entry) }
