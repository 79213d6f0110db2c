// Turns a draft into the table that is reported, with its words, headers and paths.

import ./doubts
import ./drafting { Draft }
import ./frames { Outline }
import ./headers
import ./leaders { Leaders }
import ./page { Word }
import ./placement
import ./report { Cell, CellId, Column, Row, Table }
import ./settings { Settings }
import ./text

pub fn fill_table(
  id: Size,
  drafts: [Draft],
  words: [Word],
  dots: Leaders,
  settings: Settings,
) -> Table {
  claim every word: Word { result.appearances(word) == words.count_of(word) }
  claim result.places_by_center()
  claim result.texts_spell_words()
  claim result.paths_leave_out(dots)
  claim if settings.header_rows is none { result.doubts_figures_in_headers(dots) }
  claim result.covers_its_grid()
  claim result.grid_fills_its_box() and result.boxes_match_spans()
  claim result.marks_unruled_sides(drafts[id].ruling)
  claim drafts[id].shapes(result)
  claim result.box == drafts[id].layout.frame()
  claim result.cells.size == drafts[id].layout.cells.tiles.size
  claim every at, tile in drafts[id].layout.cells.tiles {
    result.cells[at].box == tile.box and result.cells[at].after_break == tile.after_break
  }

  draft = drafts[id]
  layout = draft.layout
  piles = placement.by_cell(words, layout)
  texts = piles.map(pile => text.joined(pile))

  // Headers are found, and named in paths, as if the leaders weren't there.
  bare_texts = List.filled_by(piles.size, at => without_leaders(texts[at], piles[at], dots))
  headings = headers.find(layout, bare_texts, settings.header_rows, settings.header_columns)
  nested = draft.nesting.children.group_by(child => cell_around(drafts, id, child))
  cells = List.filled_by(layout.spans.size, at => {
    box = layout.box_of(at)
    span = layout.spans[at]
    Cell {
      span,
      box,
      unruled_sides: draft.ruling.unruled_sides(box),
      after_break: layout.cells.tiles[at].after_break,
      text: texts[at],
      role: headings.role_of(span),
      column_path: headings.column_path(span, layout, bare_texts),
      row_path: headings.row_path(span, layout, bare_texts),
      words: piles[at],
      nested_tables: nested.get(at) else [],
    }
  })

  filled = Table {
    id,
    box: layout.frame(),
    parent: draft.nesting.parent.map(outer => CellId {
      table_id: outer,
      cell: cell_around(drafts, outer, id),
    }),
    header_rows: headings.rows,
    header_columns: headings.columns,
    rows: layout.rows.intervals().map(((top, bottom)) => Row { top, bottom }),
    columns: layout.columns.intervals().map(((left, right)) => Column { left, right }),
    cells,
    doubts: draft.doubts + headings.doubts + doubts.about_parting(draft.parted_at, layout.frame()),
  }

  proof bare_texts_leave_out(filled, bare_texts, dots)
  filled
}

// `written` is the text of all the `words`, which most cells can keep.
fn without_leaders(written: Text, words: [Word], dots: Leaders) -> Text {
  if words.any(word => dots.has(word)) { text.joined(dots.removed_from(words)) } else { written }
}

proof fn bare_texts_leave_out(filled: Table, texts: [Text], dots: Leaders) {
  require texts.size == filled.cells.size
  require every at, written in texts {
    text.spells(written, filled.cells[at].words.filter(word => not dots.has(word)))
  }

  require every cell in filled.cells {
    headers.are_among(cell.column_path, texts) and headers.are_among(cell.row_path, texts)
  }

  claim filled.paths_leave_out(dots)
}

// The cell of table `outer` that table `inner` is nested in.
fn cell_around(drafts: [Draft], outer: Size, inner: Size) -> Size {
  drafts[outer].layout.cell_at(drafts[inner].layout.frame().top_left())
}

pub proof fn filling_keeps_row_breaks(
  draft: Draft,
  filled: Table,
  ruled: [Int],
  words: [Word],
  outlines: [Outline],
  tables: [Table],
) {
  require draft.shapes(filled), draft.row_breaks_miss_all(ruled, words, outlines)
  require tables.size == outlines.size, every at, each in tables { each.box == outlines[at].frame }
  claim filled.row_breaks_miss_all(ruled, words, tables)
}
