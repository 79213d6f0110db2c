// Rebuilds a page's tables, by putting the other modules' steps in order.

import ./doubtful_words
import ./doubts { Doubt }
import ./enclosure
import ./frames { Outline }
import ./geometry { Side }
import ./grid { Grid }
import ./nesting { Nesting }
import ./page { Page, Word }
import ./placement { total_count }
import ./report { Cell, CellId, Column, Report, Row, Table }
import ./rulings { Ruling }
import ./text

pub type Distance = Int where 0 <= it < 1 << 32

pub const default_tolerance = 3

pub data Settings { tolerance: Distance = default_tolerance }

// A table whose cells are settled, but not yet filled.
data Draft { ruling: Ruling, layout: Grid, nesting: Nesting, doubts: List<Doubt> }

pub fn rebuild(input: Page, settings: Settings = Settings {}) -> Report {
  claim every word: Word { result.appearances(word) == input.words.count_of(word) }
  claim every each in result.tables { each.covers_its_grid() }

  outlines = find_outlines(input, settings)
  piles = placement.by_frame(input.words, outlines.map(outline => outline.frame))
  ruled = outlines.map(outline => Grid.of(enclosure.enclosed_cells(outline.ruling, outline.frame)))
  nestings = nesting.find(ruled)
  drafts = List.filled_by(outlines.size, id => {
    draft_table(outlines[id].ruling, ruled[id], nestings[id], piles[id])
  })

  var tables = List<Table>()
  for id in 0..drafts.size {
    invariant every word: Word {
      tables.sum(each => each.appearances(word)) == total_count(piles[..id], word)
    }

    tables.push(fill_table(id, drafts, piles[id]))
  }

  unplaced_words = piles[drafts.size]
  doubtful = doubtful_words.find(tables, unplaced_words, settings.tolerance)
  Report { tables, unplaced_words, doubtful_words: doubtful }
}

// Returns the tables' outlines in reading order.
fn find_outlines(input: Page, settings: Settings) -> List<Outline> {
  outlines = rulings.find(input.rules, settings.tolerance)
    .filter_map(ruling => frames.outline_of(ruling, input.words, settings.tolerance))

  outlines.sorted_by(each => (each.frame.top, each.frame.left))
}

fn draft_table(ruling: Ruling, layout: Grid, relations: Nesting, words: [Word]) -> Draft {
  var found = doubts.about_rules(ruling, layout)
  if text.usual_height(words) is some(height) { found += doubts.about_slivers(layout, height) }
  found += relations.overlaps.map(area => Doubt(:overlapping_table, area))
  Draft { ruling, layout, nesting: relations, doubts: found }
}

fn fill_table(id: Size, drafts: [Draft], words: [Word]) -> Table {
  claim every word: Word { result.appearances(word) == words.count_of(word) }
  claim result.covers_its_grid()

  draft = drafts[id]
  layout = draft.layout
  piles = placement.by_cell(words, layout)
  nested = draft.nesting.children.group_by(child => cell_around(drafts, id, child))
  cells = List.filled_by(layout.tiles.size, at => {
    box = layout.tiles[at].box
    Cell {
      span: layout.spans[at],
      box,
      unruled_sides: Side.all.filter(side => not draft.ruling.covers(box.side(side))),
      text: text.joined(piles[at]),
      words: piles[at],
      nested_tables: nested.get(at) else [],
    }
  })

  prove cells.map(cell => cell.span) == layout.spans
  Table {
    id,
    box: layout.frame,
    parent: draft.nesting.parent.map(outer => CellId {
      table_id: outer,
      cell: cell_around(drafts, outer, id),
    }),
    rows: layout.rows.intervals().map(((top, bottom)) => Row { top, bottom }),
    columns: layout.columns.intervals().map(((left, right)) => Column { left, right }),
    cells,
    doubts: draft.doubts,
  }
}

// The cell of table `outer` that table `inner` is nested in.
fn cell_around(drafts: [Draft], outer: Size, inner: Size) -> Size {
  drafts[outer].layout.cell_at(drafts[inner].layout.frame.top_left())
}
