// Rebuilds a page's tables, by putting the other modules' steps in order.

import ./doubts
import ./enclosure
import ./frames { Outline }
import ./geometry { Rect, Side }
import ./grid { Grid }
import ./page { Page, Word }
import ./placement { total_count }
import ./report { Cell, Column, Report, Row, Table }
import ./rulings { Ruling }
import ./text

pub type Distance = Int where 0 <= it < 1 << 32

pub const default_tolerance = 3

pub data Settings { tolerance: Distance = default_tolerance }

pub fn rebuild(input: Page, settings: Settings = Settings {}) -> Report {
  claim every word: Word { result.appearances(word) == input.words.count_of(word) }
  claim every each in result.tables { each.covers_its_grid() }

  outlines = find_outlines(input, settings)
  piles = placement.by_frame(input.words, outlines.map(outline => outline.frame))
  var tables = List<Table>()
  for id, outline in outlines {
    invariant every word: Word {
      tables.sum(each => each.appearances(word)) == total_count(piles[..id], word)
    }

    tables.push(build_table(id, outline, piles[id]))
  }

  Report { tables, unplaced_words: piles[outlines.size] }
}

// Returns the tables' outlines in reading order.
fn find_outlines(input: Page, settings: Settings) -> List<Outline> {
  outlines = rulings.find(input.rules, settings.tolerance)
    .filter_map(ruling => frames.outline_of(ruling, input.words, settings.tolerance))

  outlines.sorted_by(each => (each.frame.top, each.frame.left))
}

fn build_table(id: Size, outline: Outline, words: [Word]) -> Table {
  claim every word: Word { result.appearances(word) == words.count_of(word) }
  claim result.covers_its_grid()

  layout = Grid.of(enclosure.enclosed_cells(outline.ruling, outline.frame))
  var found = doubts.about_rules(outline.ruling, layout)
  if text.usual_height(words) is some(height) { found += doubts.about_slivers(layout, height) }

  piles = placement.by_cell(words, layout)
  cells = List.filled_by(layout.tiles.size, at => Cell {
    span: layout.spans[at],
    box: layout.tiles[at].box,
    unruled_sides: Side.all.filter(
      side => not outline.ruling.covers(layout.tiles[at].box.side(side))
    ),
    text: text.joined(piles[at]),
    words: piles[at],
  })

  prove cells.map(cell => cell.span) == layout.spans
  Table {
    id,
    box: layout.frame,
    rows: layout.rows.intervals().map(((top, bottom)) => Row { top, bottom }),
    columns: layout.columns.intervals().map(((left, right)) => Column { left, right }),
    cells,
    doubts: found,
  }
}
