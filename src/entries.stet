// Reads the lines of text that run across a table's ruled rows, and finds which are entries.

import ./gaps { Break }
import ./grid { Grid }
import ./headers
import ./page { Word }
import ./text
import ./unruled { CrossedGap }

pub data Line {
  top: Int,
  bottom: Int,
  level: Int,  // The highest of its words' centers, which says what row it is in.
  is_entry: Bool,
  first_column: Text?,  // Its part in the table's first column, unless that is blank.
}

// A line's text in one cell, or on one side of a gap in it. `left` is where that begins.
data Part { left: Int, text: Text }

// Returns the lines of each ruled row, from the top down.
pub fn lines_by_row(layout: Grid, words: [Word], crossed: [CrossedGap]) -> List<List<Line>> {
  var rows = List.filled(layout.rows.interval_count(), List<Word>())
  for word in words {
    span = layout.spans[layout.cell_at(word.box.center())]
    if span.row_span == 1 { rows[span.row].push(word) }
  }

  lines_of(rows, layout, crossed)
}

// The same with the words of cells that span rows, each in the row that has its center. A row that
// has none of those gets no lines.
pub fn lines_with_spanning(layout: Grid, words: [Word], crossed: [CrossedGap]) -> List<List<Line>> {
  shared = Set.of(words.filter_map(word => {
    center = word.box.center()
    is_spanning = layout.spans[layout.cell_at(center)].row_span > 1
    if is_spanning { layout.rows.interval_at(center.y) } else { none }
  }))

  var rows = List.filled(layout.rows.interval_count(), List<Word>())
  for word in words {
    row = layout.rows.interval_at(word.box.center().y)
    if shared.has(row) { rows[row].push(word) }
  }

  lines_of(rows, layout, crossed)
}

fn lines_of(rows: [List<Word>], layout: Grid, crossed: [CrossedGap]) -> List<List<Line>> {
  var gaps_by_cell = List.filled(layout.spans.size, List<Break>())
  for gap in crossed.sorted_by(each => each.place.bare_x) { gaps_by_cell[gap.cell].push(gap.place) }
  rows.map(row => text.lines(row).map(line => Line.of(line, layout, gaps_by_cell)))
}

fn Line.of(words: [Word], layout: Grid, gaps_by_cell: [List<Break>]) -> Line {
  var parts = List<Part>()
  for cell, own in words.group_by(word => layout.cell_at(word.box.center())) {
    parts += divide(own, layout.box_of(cell).left, gaps_by_cell[cell])
  }

  parts.retain(part => not part.text.is_blank())
  parts.sort_by(part => part.left)
  table_left = layout.frame().left
  Line {
    top: words.map(word => word.box.top).min() else panic("a line has a word"),
    bottom: words.map(word => word.box.bottom).max() else panic("a line has a word"),
    level: words.map(word => word.box.center().y).min() else panic("a line has a word"),
    is_entry: is_entry(parts, table_left),
    first_column: parts.first_where(part => part.left == table_left)?.text,
  }
}

// Divides a line's words in one cell at each of the cell's gaps, which ascend, where they leave
// room.
fn divide(words: [Word], cell_left: Int, crossed: [Break]) -> List<Part> {
  boxes = words.map(word => word.box)
  var sides: List<Int> = [cell_left]
  sides += crossed
    .filter(gap => gaps.has_room(boxes, gap.bare_x, gap.min_gap))
    .map(gap => gap.bare_x)
  words
    .group_by(word => sides[sides.partition_point(x => x <= word.box.center().x) - 1])
    .map((left, own) => Part { left, text: own.map(word => word.text).join(" ") })
}

// Whether a figure is right of a label, or of any text in the first column.
fn is_entry(parts: [Part], table_left: Int) -> Bool {
  name = parts.find_where(part => part.left == table_left or headers.is_label(part.text))
    else return false
  parts[name + 1..].any(part => not headers.is_label(part.text))
}
