// Splits a table's ruled rows where their text shows that they are several.

import ./doubts { Kind }
import ./entries { Line }
import ./geometry { Rect }
import ./grid { Grid }
import ./page { Word }
import ./segments { Segment }
import ./unruled { CrossedGap }

pub type Mode = auto | ruled | lines

pub type Plan { lines: List<Line>, breaks: List<Segment> }

// `layout` has the table's columns, and its ruled rows.
pub fn plan(layout: Grid, words: [Word], crossed: [CrossedGap], mode: Mode) -> Plan {
  if mode is :ruled { return Plan { lines: [], breaks: [] } }

  ruled_rows = entries.lines_by_row(layout, words, crossed)
  is_split = mode is :lines and layout.columns.interval_count() > 1
  heights = ruled_rows.map(lines => {
    if not is_split { return [] }
    break_heights(lines, List.filled_by(lines.size, at => at))
  })

  var breaks = List<Segment>()
  for cell, span in layout.spans {
    if span.row_span > 1 { continue }
    box = layout.box_of(cell)
    for y in heights[span.row] {
      // Tall words that overlap can put the halfway point in another ruled row.
      if box.top < y < box.bottom {
        breaks.push(Segment { position: y, from: box.left, to: box.right })
      }
    }
  }

  Plan { lines: ruled_rows.flat_map(lines => lines), breaks }
}

// Where the break goes before each of the lines that `starts` numbers, apart from the first line.
fn break_heights(lines: [Line], starts: [Size]) -> List<Int> {
  var lowest = lines.map(line => line.bottom), highest = lines.map(line => line.top)
  for at in 1..lines.size { lowest[at] = max(lowest[at - 1], lowest[at]) }
  for at in reverse 1..lines.size { highest[at - 1] = min(highest[at - 1], highest[at]) }
  starts.filter(at => at > 0).map(at => (lowest[at - 1] + highest[at]).floor_div(2))
}

// `nested` has the frames of the tables that are nested in this one.
pub fn Plan.apply(self, take layout: Grid, page_words: [Word], nested: [Rect]) -> Grid {
  if @breaks.is_empty() { return layout }

  Grid.of(layout.cells.split_along(segments.join(@breaks), page_words, nested))
}

// The doubt, if any, that its lines raise about each of the resulting rows.
pub fn Plan.doubts(self, split: Grid) -> List<Kind?> {
  var by_row = List.filled(split.rows.interval_count(), List<Line>())
  for line in @lines { by_row[split.rows.interval_at(line.level)].push(line) }
  by_row.map(lines => if entry_count(lines) > 1 { Kind.joined_entries } else { none })
}

fn entry_count(lines: [Line]) -> Size { lines.count(line => line.is_entry) }
