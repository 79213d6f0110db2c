// Short forms of a rebuilt table, for a test to compare with what it expects.

import ./doubts { Kind }
import ./page { Page }
import ./rebuild
import ./report { Table }
import ./settings { Settings }

pub fn first_table(input: Page, settings: Settings = Settings {}) -> Table {
  rebuild.rebuild(input, settings).tables[0]
}

// The texts of each row's cells, with `|` between them and a `>` for each further column that one
// spans.
pub fn sketch(found: Table) -> List<Text> {
  found.cells.chunks_by(cell => cell.span.row).map(row => {
    row.map(cell => cell.text + ">".repeat(cell.span.column_span - 1)).join("|")
  })
}

pub fn doubt_kinds(found: Table) -> List<Kind> { found.doubts.map(doubt => doubt.kind) }

// The kind, left, top, right and bottom of each doubt that isn't about an open side.
pub fn doubted(found: Table) -> List<(Kind, Int, Int, Int, Int)> {
  found.doubts
    .filter(doubt => doubt.kind is not :open_side)
    .map(doubt => (doubt.kind, doubt.box.left, doubt.box.top, doubt.box.right, doubt.box.bottom))
}
