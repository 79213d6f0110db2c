// The output: what was recovered from a page.

import json { Json }
import ./geometry { Rect }
import ./grid { Span }
import ./page { Word }

pub data Report is Json { tables: List<Table>, unplaced_words: List<Word> }

// A table's id is its position in the report.
pub data Table is Json {
  id: Size,
  box: Rect,
  rows: List<Row>,
  columns: List<Column>,
  cells: List<Cell>,
}

pub data Row is Json { top: Int, bottom: Int }

pub data Column is Json { left: Int, right: Int }

pub data Cell is Json { span: Span, box: Rect }

pub spec fn Table.covers_its_grid(self) -> Bool {
  grid.is_exact_cover(@cells.map(cell => cell.span), @rows.size, @columns.size)
}
