// The output: what was recovered from a page.

import json { Json }
import ./doubtful_words { DoubtfulWord }
import ./doubts { Doubt }
import ./geometry { Rect, Side }
import ./grid { Span }
import ./headers { Role }
import ./leaders { Leaders }
import ./page { Word }
import ./placement { has_center }
import ./rulings { Ruling }
import ./text
import ./tiling

pub data Report is Json {
  tables: List<Table>,
  unplaced_words: List<Word>,
  doubtful_words: List<DoubtfulWord>,
}

// A table's id is its position in the report.
pub data Table is Json {
  id: Size,
  box: Rect,
  parent: CellId?,  // The cell that it is nested in.
  header_rows: Size,
  header_columns: Size,
  rows: List<Row>,
  columns: List<Column>,
  cells: List<Cell>,
  doubts: List<Doubt>,
}

// `cell` is a position in that table's cells.
pub data CellId is Json { table_id: Size, cell: Size }

pub data Row is Json { top: Int, bottom: Int }

pub data Column is Json { left: Int, right: Int }

pub data Cell is Json {
  span: Span,
  box: Rect,
  unruled_sides: List<Side>,  // The sides that the table's rules don't cover in full.
  after_break: Bool,          // Whether its left side is an unruled column break.
  text: Text,                 // The words, in reading order.
  role: Role,
  column_path: List<Text>,  // The headings above it, from the top down.
  row_path: List<Text>,     // The headings to its left.
  words: List<Word>,        // In the order of the input.
  nested_tables: List<Size>,
}

pub spec fn Report.appearances(self, word: Word) -> Int {
  @tables.sum(each => each.appearances(word)) + @unplaced_words.count_of(word)
}

pub spec fn Table.appearances(self, word: Word) -> Int {
  @cells.sum(cell => cell.words.count_of(word))
}

// Whether each word's center is in its cell, or in no table if the word is unplaced.
pub spec fn Report.places_by_center(self) -> Bool {
  every each in @tables {
    each.places_by_center() and every word in @unplaced_words { not has_center(each.box, word) }
  }
}

pub spec fn Table.places_by_center(self) -> Bool {
  every cell in @cells, word in cell.words { has_center(cell.box, word) }
}

pub spec fn Table.texts_spell_words(self) -> Bool {
  every cell in @cells { text.spells(cell.text, cell.words) }
}

// Each heading in a path is one cell's words without its leaders, on one line.
pub spec fn Table.paths_leave_out(self, dots: Leaders) -> Bool {
  every cell in @cells {
    (every name in cell.column_path { @has_heading(name, dots) })
      and every name in cell.row_path { @has_heading(name, dots) }
  }
}

spec fn Table.has_heading(self, name: Text, dots: Leaders) -> Bool {
  any cell in @cells, written: Text {
    text.spells(written, cell.words.filter(word => not dots.has(word)))
      and name == written.replace("\n", " ")
  }
}

// Unless there is a doubt, each column header that begins right of the first column is blank or a
// label, once its leaders are left out.
pub spec fn Table.doubts_figures_in_headers(self, dots: Leaders) -> Bool {
  (any doubt in @doubts { doubt.kind is :header_rows }) or every cell in @cells {
    if cell.role is :column_header and cell.span.column > 0 {
      any written: Text {
        text.spells(written, cell.words.filter(word => not dots.has(word)))
          and (written.is_blank() or headers.is_label(written))
      }
    }
  }
}

pub spec fn Table.covers_its_grid(self) -> Bool {
  grid.is_exact_cover(@cells.map(cell => cell.span), @rows.size, @columns.size)
}

// The rows follow one another from the table's top to its bottom, and the columns across it.
pub spec fn Table.grid_fills_its_box(self) -> Bool {
  @rows.first()?.top == @box.top
    and @rows.last()?.bottom == @box.bottom
    and (every row in @rows { row.top < row.bottom })
    and (every at in 1..@rows.size { @rows[at - 1].bottom == @rows[at].top })
    and @columns.first()?.left == @box.left
    and @columns.last()?.right == @box.right
    and (every column in @columns { column.left < column.right })
    and every at in 1..@columns.size { @columns[at - 1].right == @columns[at].left }
}

// Each cell's box is just the rows and columns that it spans.
pub spec fn Table.boxes_match_spans(self) -> Bool {
  every cell in @cells {
    @rows.get(cell.span.row)?.top == cell.box.top
      and @rows.get(cell.span.row + cell.span.row_span - 1)?.bottom == cell.box.bottom
      and @columns.get(cell.span.column)?.left == cell.box.left
      and @columns.get(cell.span.column + cell.span.column_span - 1)?.right == cell.box.right
  }
}

// The sides that are called unruled are just those that no rule runs all along.
pub spec fn Table.marks_unruled_sides(self, ruling: Ruling) -> Bool {
  every cell in @cells, side: Side {
    cell.unruled_sides.has(side) == not ruling.has_side(cell.box, side)
  }
}

pub spec fn Table.marks_every_break(self) -> Bool {
  every cell in @cells {
    if cell.unruled_sides.has(:left) and cell.box.left != @box.left { cell.after_break }
  }
}

// A break is the left side of a cell that is marked, or an unruled right side inside the table.
pub spec fn Table.breaks_miss_all(self, words: [Word]) -> Bool {
  (every cell in @cells {
    if cell.after_break {
      tiling.misses_all(cell.box.left, cell.box.top, cell.box.bottom, words)
    }
  })
    and every cell in @cells {
      if cell.unruled_sides.has(:right) and cell.box.right != @box.right {
        tiling.misses_all(cell.box.right, cell.box.top, cell.box.bottom, words)
      }
    }
}

// A row break is a cell's top that isn't at one of the `ruled` heights. `tables` are the report's.
pub spec fn Table.row_breaks_miss_all(self, ruled: [Int], words: [Word], tables: [Table]) -> Bool {
  every cell in @cells {
    if not ruled.has(cell.box.top) {
      (every word in words { not tiling.top_cuts(cell.box, word.box) })
        and every other in @cells, id in other.nested_tables {
          id < tables.size and not tiling.top_cuts(cell.box, tables[id].box)
        }
    }
  }
}
