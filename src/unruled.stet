// Splits a table's ruled cells into the columns that their text falls in.

import ./doubts { Doubt }
import ./gaps
import ./geometry { Rect }
import ./grid { Grid }
import ./page { Word }
import ./placement
import ./text
import ./tiling { breaks_miss_all }

// A ruled cell's number and box, and its lines of text, each with its boxes from left to right.
data RuledCell { number: Size, box: Rect, lines: List<List<Rect>> }

// The ruled cells that have the same left and right sides, from the top down.
data RuledColumn { cells: List<RuledCell>, min_gap: Int }

// A clear gap at `x`, the ruled cells that have room for a break there, and all that it runs
// through.
data Cut { x: Int, free_cells: Set<Size>, through: List<Rect> }

pub type Plan { cuts: List<Cut>, unclear: List<Doubt> }

// Looks for gaps among the table's own words, and the frames of the tables that are nested in it.
pub fn plan(ruled: Grid, words: [Word], nested: [Rect], min_gap: Int?) -> Plan {
  var found = Plan { cuts: [], unclear: [] }, known = ruled.columns.list
  for column in ruled_columns(ruled, words, nested, min_gap) {
    breaks = gaps.find(column.cells.flat_map(cell => cell.lines), column.min_gap, known)
    for x in breaks.clear {
      free = column.cells.filter(cell => cell.has_room_at(x, column.min_gap))
      found.cuts.push(Cut {
        x,
        free_cells: Set.of(free.map(cell => cell.number)),
        through: column.cells.map(cell => cell.box),
      })

      gaps.insert_in_order(edit known, x)
    }

    top = column.cells[0].box.top
    bottom = column.cells[column.cells.size - 1].box.bottom
    for x in breaks.unclear {
      found.unclear.push(Doubt(:unclear_gap, Rect { left: x, top, right: x, bottom }))
    }
  }

  found
}

// The narrowest come first, so that a cell which spans several can follow their breaks.
fn ruled_columns(ruled: Grid, words: [Word], nested: [Rect], min_gap: Int?) -> List<RuledColumn> {
  piles = placement.by_cell(words, ruled)
  var cells = List.filled_by(piles.size, number => RuledCell {
    number,
    box: ruled.box_of(number),
    lines: text.lines(piles[number]).map(line => line.map(word => word.box)),
  })

  for frame in nested { cells[ruled.cell_at(frame.top_left())].lines.push([frame]) }

  columns = cells.group_by(cell => (cell.box.left, cell.box.right)).filter_map((_, group) => {
    height = try text.usual_height(group.flat_map(cell => piles[cell.number]))
    RuledColumn { cells: group, min_gap: min_gap else gaps.usual_min_width(height) }
  })

  columns.sorted_by(column => column.cells[0].box.width())
}

// The space between two words of one phrase isn't room.
fn RuledCell.has_room_at(self, x: Int, min_gap: Int) -> Bool {
  @lines.all(
    line => gaps.phrase_extents(line, min_gap).all(((left, right)) => not left < x < right)
  )
}

// A break avoids all of the page's words, since one from another cell can reach into this one.
pub fn Plan.apply(self, ruled: Grid, page_words: [Word]) -> Grid {
  claim if breaks_miss_all(ruled.cells.tiles, page_words) {
    breaks_miss_all(result.cells.tiles, page_words)
  }

  var cells = ruled.cells
  for cut in @cuts {
    cells =
      cells.split_at(cut.x, page_words, box => cut.free_cells.has(ruled.cell_at(box.top_left())))
  }

  Grid.of(cells)
}

// Explains the gaps that were unclear, and each cell that a break had to pass over.
pub fn Plan.doubts(self, split: Grid) -> List<Doubt> {
  wanted = @cuts.flat_map(cut => cut.through.map(box => Rect { ..box, left: cut.x, right: cut.x }))
  missing = wanted.filter(line => split.box_of(split.cell_at(line.top_left())).left != line.left)
  missing.map(line => Doubt(:crossed_gap, line)) + @unclear
}
