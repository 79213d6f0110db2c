// Rebuilds a page's tables, by putting the other modules' steps in order.

import ./enclosure
import ./frames
import ./geometry { Rect }
import ./grid { Grid }
import ./page { Page }
import ./report { Cell, Column, Report, Row, Table }
import ./rulings { Ruling }

pub type Distance = Int where 0 <= it < 1 << 32

pub const default_tolerance = 3

pub data Settings { tolerance: Distance = default_tolerance }

data Outline { frame: Rect, ruling: Ruling }

pub fn rebuild(input: Page, settings: Settings = Settings {}) -> Report {
  claim every each in result.tables { each.covers_its_grid() }

  outlines = find_outlines(input, settings)
  var tables = List<Table>()
  for id, outline in outlines {
    tables.push(build_table(id, Grid.of(enclosure.enclosed_cells(outline.ruling, outline.frame))))
  }

  Report { tables, unplaced_words: input.words }
}

// Returns the tables' outlines in reading order.
fn find_outlines(input: Page, settings: Settings) -> List<Outline> {
  outlines = rulings.find(input.rules, settings.tolerance)
    .filter_map(ruling => { Outline { frame: try frames.frame_of(ruling), ruling } })

  outlines.sorted_by(each => (each.frame.top, each.frame.left))
}

fn build_table(id: Size, layout: Grid) -> Table {
  claim result.covers_its_grid()

  ys = layout.rows.list
  xs = layout.columns.list
  cells = List.filled_by(layout.tiles.size, at => Cell {
    span: layout.spans[at],
    box: layout.tiles[at].box,
  })

  prove cells.map(cell => cell.span) == layout.spans
  Table {
    id,
    box: layout.frame,
    rows: List.filled_by(ys.size - 1, at => Row { top: ys[at], bottom: ys[at + 1] }),
    columns: List.filled_by(xs.size - 1, at => Column { left: xs[at], right: xs[at + 1] }),
    cells,
  }
}
