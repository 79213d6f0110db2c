// Explains where a table's structure is ambiguous, and how it was read there.

import json { Json }
import ./geometry { Rect, Side }
import ./grid { Grid }
import ./rulings { Ruling }

pub table Kind      | message: Str {
  open_side         | "No rule closes all of this side, so the table was ended here."
  irregular_region  | "The rules enclose a region that isn't a rectangle, so it was cut here. A rule may be missing."
  loose_rule        | "Part of this rule borders no cell and was ignored. It may be an underline, or a border that stops short."
  drifting_rule     | "Rules that stray further than the tolerance were joined into this one. They may be separate borders."
  sliver            | "This row or column is too thin for text. Its two sides may be one double or misaligned rule."
  overlapping_table | "Another table overlaps this one without being inside one cell. The smaller table got the words here."
  crossed_gap       | "The column has a clear gap here, but something in this cell crosses it, so the cell was left whole."
  spanning_heading  | "This was taken as a heading over all the unruled columns below it, but may name just one."
  unclear_gap       | "There may be a column break here, but the gap is narrow or too few lines show it, so none was made."
  joined_entries    | "This row has several lines with figures. They were kept together, but may be separate rows."
  lone_label        | "A line here has no figures. It may name a section, or belong to the label above or below."
  unruled_rows      | "Every filled cell of this row has several lines. They were kept together, but may be separate rows."
  header_rows       | "These rows were taken as headers from their spans and text, but there may be more or fewer."
  header_columns    | "These columns were taken as headers from their spans and text, but there may be fewer."
  parted_table      | "This was taken to part two tables, but may be a row of a single one."
}

// `box` is the part of the page that the doubt is about.
pub data Doubt is Json { kind: Kind, box: Rect, message: Text }

pub fn Doubt.new(kind: Kind, box: Rect) -> Doubt { Doubt { kind, box, message: kind.message } }

// Compares the cells that a ruling encloses with the rules that were drawn.
pub fn about_rules(ruling: Ruling, layout: Grid) -> List<Doubt> {
  boxes = layout.cells.tiles.map(tile => tile.box)
  borders = Ruling.exactly(boxes.flat_map(box => Side.all.map(side => box.side(side))))
  open_sides =
    Side.all.map(side => layout.frame().side(side)).filter(line => not ruling.covers(line))

  // A region is only ever cut across, so the cell below a cut has a top that isn't fully ruled.
  cuts = boxes
    .map(box => box.side(:top))
    .filter(line => line.top != layout.frame().top and not ruling.covers(line))

  open_sides.map(line => Doubt(:open_side, line))
    + cuts.map(line => Doubt(:irregular_region, line))
    + ruling.rules().filter(rule => not borders.covers(rule)).map(rule => Doubt(:loose_rule, rule))
    + ruling.drifting.map(rule => Doubt(:drifting_rule, rule))
}

// `parted_at` is the bottom of the table that the one in `frame` was parted from.
pub fn about_parting(parted_at: Int?, frame: Rect) -> List<Doubt> {
  top = parted_at else return []
  [Doubt(:parted_table, Rect { ..frame, top, bottom: frame.top })]
}

// Finds the rows and columns that are less than half as thick as the text is high.
pub fn about_slivers(layout: Grid, text_height: Int) -> List<Doubt> {
  rows = layout.rows.intervals().map(((top, bottom)) => Rect { ..layout.frame(), top, bottom })
  columns =
    layout.columns.intervals().map(((left, right)) => Rect { ..layout.frame(), left, right })
  thin = rows.filter(row => 2 * row.height() < text_height)
    + columns.filter(column => 2 * column.width() < text_height)

  thin.map(box => Doubt(:sliver, box))
}
