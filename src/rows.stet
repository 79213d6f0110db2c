// Splits a table's ruled rows where their text shows that they are several.

import ./doubts { Kind }
import ./entries { Line }
import ./grid { Grid }
import ./page { Word }
import ./unruled { CrossedGap }

pub type Mode = auto | ruled

pub type Plan { lines: List<Line> }

// `layout` has the table's columns, and its ruled rows.
pub fn plan(layout: Grid, words: [Word], crossed: [CrossedGap], mode: Mode) -> Plan {
  if mode is :ruled { return Plan { lines: [] } }

  Plan { lines: entries.lines_by_row(layout, words, crossed).flat_map(row => row) }
}

// The doubt, if any, that its lines raise about each of the resulting rows.
pub fn Plan.doubts(self, split: Grid) -> List<Kind?> {
  var by_row = List.filled(split.rows.interval_count(), List<Line>())
  for line in @lines { by_row[split.rows.interval_at(line.level)].push(line) }
  by_row.map(lines => if entry_count(lines) > 1 { Kind.joined_entries } else { none })
}

fn entry_count(lines: [Line]) -> Size { lines.count(line => line.is_entry) }
