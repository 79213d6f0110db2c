// Settles a table's cells, by splitting the ruled ones into columns and then into rows.

import ./doubts { Doubt }
import ./frames { Outline }
import ./grid { Grid }
import ./leaders { Leaders }
import ./nesting { Nesting }
import ./page { Word }
import ./report { Table }
import ./rows
import ./rulings { Ruling }
import ./settings { Settings }
import ./text
import ./tiling
import ./unruled

// A table whose cells are settled, but not yet filled.
pub data Draft {
  ruling: Ruling,
  layout: Grid,
  nesting: Nesting,
  doubts: List<Doubt>,
  parted_at: Int?,
}

pub spec fn Draft.row_breaks_miss_all(
  self,
  ruled: [Int],
  words: [Word],
  outlines: [Outline],
) -> Bool {
  every tile in @layout.cells.tiles {
    if not ruled.has(tile.box.top) {
      (every word in words { not tiling.top_cuts(tile.box, word.box) })
        and every id in @nesting.children {
          id < outlines.size and not tiling.top_cuts(tile.box, outlines[id].frame)
        }
    }
  }
}

// Whether the table has the draft's cells, and no nested tables but the draft's.
pub spec fn Draft.shapes(self, filled: Table) -> Bool {
  filled.cells.size == @layout.cells.tiles.size and every at, cell in filled.cells {
    cell.box == @layout.cells.tiles[at].box
      and every id in cell.nested_tables { @nesting.children.has(id) }
  }
}

// `ruled` has the cells that the table's rules enclose, and `pile` has its own words.
pub fn draft_table(
  id: Size,
  outlines: [Outline],
  ruled: Grid,
  relations: Nesting,
  pile: [Word],
  page_words: [Word],
  dots: Leaders,
  settings: Settings,
) -> Draft {
  proved require id < outlines.size
  proved require every tile in ruled.cells.tiles {
    not tile.after_break
      and tile.is_between_walls(ruled.frame(), outlines[id].ruling.vertical)
      and outlines[id].ruled_heights().has(tile.box.top)
  }

  claim result.ruling == outlines[id].ruling and result.layout.frame() == ruled.frame()
  claim tiling.breaks_miss_all(result.layout.cells.tiles, page_words)
  claim result.layout.cells.has_only_walls_and_breaks(result.ruling.vertical, page_words)
  claim result.row_breaks_miss_all(outlines[id].ruled_heights(), page_words, outlines)

  outline = outlines[id]
  nested = relations.children.map(child => outlines[child].frame)
  words = dots.removed_from(pile)
  leaders = dots.boxes_among(pile)
  column_plan = unruled.plan(ruled, outline.ruled_part(), words, leaders, nested, settings.min_gap)
  in_columns = column_plan.apply(ruled, page_words)

  crossed = column_plan.crossed_gaps(in_columns)
  has_columns = in_columns.columns.interval_count() > 1
    or (not crossed.is_empty() and splits_but_for_leaders(column_plan, ruled, page_words, dots))
  row_plan = rows.plan(in_columns, words, crossed, has_columns, settings.rows)
  var layout = row_plan.apply(in_columns, page_words, nested)

  // What kept a cell whole may be in just one of its new rows, so the others get another try.
  if not crossed.is_empty() and layout.rows != in_columns.rows {
    layout = column_plan.for_new_rows(in_columns, layout, words, nested).apply(layout, page_words)
  }

  prove tiling.new_tops_miss_all(layout.cells.tiles, ruled.cells.tiles, page_words, nested)

  Draft {
    ruling: outline.ruling,
    doubts: ruled_doubts(outline, ruled, relations, words)
      + column_plan.doubts(layout)
      + row_plan.doubts(layout, words, column_plan.crossed_gaps(layout)),
    layout,
    nesting: relations,
    parted_at: outline.parted_at,
  }
}

// `--rows lines` only splits a table of several columns, and rows are found as if the leaders
// weren't there. But one leader can block the only column break of a table with one ruled row, so
// this asks whether a break would have been made without them.
fn splits_but_for_leaders(plan: unruled.Plan, ruled: Grid, words: [Word], dots: Leaders) -> Bool {
  others = words.filter(word => word.box.overlaps(ruled.frame()) and not dots.has(word))
  plan.apply(ruled, others).columns.interval_count() > 1
}

fn ruled_doubts(outline: Outline, layout: Grid, relations: Nesting, words: [Word]) -> List<Doubt> {
  var found = doubts.about_rules(outline.ruling, layout)
  found += outline.strays.map(rule => Doubt(:loose_rule, rule))
  if text.usual_height(words) is some(height) { found += doubts.about_slivers(layout, height) }
  found + relations.overlaps.map(area => Doubt(:overlapping_table, area))
}
