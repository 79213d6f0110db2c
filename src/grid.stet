// The rows and columns that a tiling's borders make, and which of them each tile spans.

import json { Json }
import ./edges { Edges }
import ./geometry { Point, Rect }
import ./tiling { Tile, Tiling }

// Rows and columns are counted from 0.
pub data Span is Json { row: Size, column: Size, row_span: Size, column_span: Size }

pub fn Span.end_row(self) -> Int { @row + @row_span }

pub fn Span.end_column(self) -> Int { @column + @column_span }

pub fn Span.has_columns_of(self, other: Span) -> Bool {
  @column <= other.column and other.end_column() <= @end_column()
}

pub fn Span.transposed(self) -> Span {
  Span { row: @column, column: @row, row_span: @column_span, column_span: @row_span }
}

pub spec fn Span.covers(self, row: Int, column: Int) -> Bool {
  @row <= row < @row + @row_span and @column <= column < @column + @column_span
}

spec fn Span.has_row(self, row: Int) -> Bool { @row <= row < @row + @row_span }

spec fn Span.matches(self, box: Rect, rows: Edges, columns: Edges) -> Bool {
  rows.list.get(@row) == box.top
    and rows.list.get(@row + @row_span) == box.bottom
    and columns.list.get(@column) == box.left
    and columns.list.get(@column + @column_span) == box.right
}

// Each span has at least one slot of the grid and none outside it, and each slot is in one span.
pub spec fn is_exact_cover(spans: [Span], row_count: Int, column_count: Int) -> Bool {
  (every span in spans {
    span.row < span.row + span.row_span <= row_count
      and span.column < span.column + span.column_span <= column_count
  })
    and every row in 0..row_count, column in 0..column_count {
      spans.count(span => span.covers(row, column)) == 1
    }
}

// A cell's number is its position among the tiles and in `spans`.
pub type Grid {
  pub readonly cells: Tiling,
  pub readonly rows: Edges,
  pub readonly columns: Edges,
  pub readonly spans: List<Span>,
  cells_by_row: List<List<Size>>,  // The cells that reach into each row, from left to right.
}
  claim @spans.size == @cells.tiles.size
  claim is_exact_cover(@spans, @rows.list.size - 1, @columns.list.size - 1)
  claim @rows.runs(@cells.frame.top, @cells.frame.bottom)
  claim @columns.runs(@cells.frame.left, @cells.frame.right)
  claim every at, tile in @cells.tiles { @spans[at].matches(tile.box, @rows, @columns) }
  claim @cells_by_row.size == @rows.list.size - 1
  claim every row, cells in @cells_by_row { lists_row(cells, row, @spans) }

// Whether `cells` are just those that reach into the row, from left to right.
spec fn lists_row(cells: [Size], row: Int, spans: [Span]) -> Bool {
  has_row(cells, row, spans, spans.size) and every i in 0..cells.size, j in i + 1..cells.size {
    spans[cells[i]].column <= spans[cells[j]].column
  }
}

// The same in any order, of the first `count` spans.
spec fn has_row(cells: [Size], row: Int, spans: [Span], count: Int) -> Bool {
  (every cell in cells { cell < spans.size and spans[cell].has_row(row) })
    and every cell, span in spans {
      if cell < count and span.has_row(row) { cells.has(cell) }
    }
}

pub fn Grid.of(cells: Tiling) -> Grid {
  claim result.cells == cells

  frame = cells.frame
  tiles = cells.tiles
  rows = Edges.between(
    frame.top,
    frame.bottom,
    tiles.map(tile => tile.box.top) + tiles.map(tile => tile.box.bottom),
  )

  columns = Edges.between(
    frame.left,
    frame.right,
    tiles.map(tile => tile.box.left) + tiles.map(tile => tile.box.right),
  )

  spans = tiles.map(tile => span_of(tile.box, rows, columns))

  prove every at, tile in tiles { spans[at].matches(tile.box, rows, columns) }
  prove every row in 0..rows.list.size - 1, column in 0..columns.list.size - 1 {
    spans.count(span => span.covers(row, column)) == 1
  } by {
    slot_is_like_its_corner(tiles, spans, rows, columns, row, column)
  }

  cells_by_row = index_by_row(spans, rows.interval_count())
  Grid { cells, rows, columns, spans, cells_by_row }
}

// As many spans cover a slot as there are tiles that have its top left corner.
proof fn slot_is_like_its_corner(
  tiles: [Tile],
  spans: [Span],
  rows: Edges,
  columns: Edges,
  row: Int,
  column: Int,
) {
  require 0 <= row < rows.list.size, 0 <= column < columns.list.size, spans.size == tiles.size
  require every at, tile in tiles { spans[at].matches(tile.box, rows, columns) }
  claim spans.count(span => span.covers(row, column))
    == tiling.tiles_at(tiles, Point { x: columns.list[column], y: rows.list[row] })

  last = tiles.size - 1
  if last >= 0 {
    slot_is_like_its_corner(tiles[..last], spans[..last], rows, columns, row, column)
  }
}

fn span_of(box: Rect, rows: Edges, columns: Edges) -> Span {
  row = rows.interval_at(box.top)
  column = columns.interval_at(box.left)
  Span {
    row,
    column,
    row_span: rows.interval_at(box.bottom) - row,
    column_span: columns.interval_at(box.right) - column,
  }
}

fn index_by_row(spans: [Span], row_count: Size) -> List<List<Size>> {
  claim result.size == row_count
  claim every row, cells in result { lists_row(cells, row, spans) }

  var by_row = List.filled(row_count, List<Size>())
  for cell, span in spans {
    invariant every each, cells in by_row { has_row(cells, each, spans, cell) }

    for row in span.row..span.row + span.row_span {
      invariant every each, cells in by_row { has_row(cells, each, spans, cell + Int(each < row)) }

      by_row[row].push(cell)
    }
  }

  for edit cells in by_row {
    invariant every each, listed in by_row { has_row(listed, each, spans, spans.size) }

    cells.sort_by(cell => spans[cell].column)
  }

  by_row
}

pub fn Grid.frame(self) -> Rect { @cells.frame }

pub fn Grid.box_of(self, cell: Size) -> Rect { @cells.tiles[cell].box }

// Returns the number of the cell that covers a slot.
pub fn Grid.cell_in(self, row: Size, column: Size) -> Size {
  require row < @rows.interval_count(), column < @columns.interval_count()
  claim result < @spans.size and @spans[result].covers(row, column)

  cells = @cells_by_row[row]
  found = cells[cells.partition_point(cell => @spans[cell].column <= column) - 1]

  // Whichever cell covers the slot starts no further right than this one. So it covers this one's
  // first slot in the row too, and is this one.
  spec row_count = @rows.list.size - 1
  spec column_count = @columns.list.size - 1
  proof one_span_covers(@spans, row_count, column_count, row, column)
  proof one_span_covers(@spans, row_count, column_count, row, @spans[found].column)

  found
}

proof fn one_span_covers(spans: [Span], row_count: Int, column_count: Int, row: Int, column: Int) {
  require is_exact_cover(spans, row_count, column_count),
    0 <= row < row_count,
    0 <= column < column_count
  claim any span in spans { span.covers(row, column) }
  claim every a in 0..spans.size, b in 0..spans.size {
    if spans[a].covers(row, column) and spans[b].covers(row, column) { a == b }
  }

  prove spans.count(span => span.covers(row, column)) == 1
}

pub fn Grid.cell_at(self, point: Point) -> Size {
  require @frame().has(point)
  claim result < @spans.size and @cells.tiles[result].box.has(point)

  @cell_in(@rows.interval_at(point.y), @columns.interval_at(point.x))
}
