// Decides which rows and columns are headers, and gives each cell the path of headings over it.

import json { Json }
import unicode
import ./doubts { Doubt }
import ./geometry { Rect }
import ./grid { Grid, Span }

pub type Role = column_header | row_header | body

pub Role is Json

// How many rows at the top are headers, and how many columns at the left.
pub data Headers { rows: Size, columns: Size, doubts: List<Doubt> }

// A depth is a guess if one tier more or less would fit the spans as well.
data Depth { tiers: Size, is_guess: Bool = false }

data Heading { span: Span, text: Str }

// `texts` has each cell's text. A count that is given is used, as far as the table goes.
pub fn find(layout: Grid, texts: [Text], given_rows: Size?, given_columns: Size?) -> Headers {
  row_count = layout.rows.interval_count()
  column_count = layout.columns.interval_count()
  cells = List.filled_by(texts.size, at => Heading { span: layout.spans[at], text: texts[at] })
  rows = if given_rows is some(count) {
    Depth { tiers: min(count, row_count) }
  } else {
    header_rows(cells, row_count)
  }

  columns = if given_columns is some(count) {
    Depth { tiers: min(count, column_count) }
  } else {
    header_columns(cells.filter(cell => cell.span.row >= rows.tiers), column_count)
  }

  var found = List<Doubt>()
  if rows.is_guess or (given_rows is none and has_figure_heading(cells, rows.tiers)) {
    found.push(Doubt(:header_rows, Rect { ..layout.frame(), bottom: layout.rows.list[rows.tiers] }))
  }

  if columns.is_guess {
    found.push(Doubt(:header_columns, Rect {
      ..layout.frame(),
      right: layout.columns.list[columns.tiers],
    }))
  }

  Headers { rows: rows.tiers, columns: columns.tiers, doubts: found }
}

// The first row is a header. So is the next, if a header reaches down into it, or if its labels
// divide a heading or name a column that had no name. The last row never is.
fn header_rows(cells: [Heading], row_count: Size) -> Depth {
  if row_count < 2 { return Depth { tiers: 0 } }

  var depth = Depth { tiers: 1 }
  while depth.tiers + 1 < row_count {
    tiers = depth.tiers
    parts = subdivisions(cells, tiers)
    if cells.any(cell => cell.span.row < tiers < cell.span.end_row() < row_count) {
      depth = Depth { tiers: tiers + 1 }
    } else if parts.any(cell => is_label(cell.text)) or names_a_column(cells, tiers) {
      depth = Depth { tiers: tiers + 1, is_guess: true }
    } else {
      return Depth { tiers, is_guess: depth.is_guess or not parts.is_empty() }
    }
  }

  depth
}

// A figure in the first rows may mean that the table's real headings were missed.
fn has_figure_heading(cells: [Heading], tiers: Size) -> Bool {
  cells.any(cell => {
    cell.span.row < tiers
      and cell.span.column > 0
      and not (cell.text.is_blank() or is_label(cell.text))
  })
}

// The first column is a header. So is the next, if its labels divide a heading. The last never is.
// Reaching into a column doesn't count, since a total's label often spans the empty cells beside
// it.
fn header_columns(body: [Heading], column_count: Size) -> Depth {
  if column_count < 2 { return Depth { tiers: 0 } }

  turned = body.map(cell => Heading { span: cell.span.transposed(), text: cell.text })
  var tiers = 1
  while tiers + 1 < column_count and subdivisions(turned, tiers).any(cell => is_label(cell.text)) {
    tiers += 1
  }

  Depth { tiers, is_guess: tiers > 1 }
}

// The cells that start in `row`, each under just a part of the cell above it.
fn subdivisions(cells: [Heading], row: Size) -> List<Heading> {
  var above = Map<Int, Span>()
  for cell in cells {
    if cell.span.end_row() != row { continue }
    for column in cell.span.column..cell.span.end_column() { above[column] = cell.span }
  }

  cells.filter(cell => {
    cell.span.row == row
      and above.get(cell.span.column) is some(parent)
      and parent.has_columns_of(cell.span)
      and parent.column_span > cell.span.column_span
  })
}

// Whether `row` has no figures, and has text in a column that is blank above it, as under a title.
// The first column doesn't count, since its heading is often left out.
fn names_a_column(cells: [Heading], row: Size) -> Bool {
  var named = Set.of([0])
  for cell in cells {
    if cell.span.row >= row or cell.text.is_blank() { continue }
    for column in cell.span.column..cell.span.end_column() { _ = named.add(column) }
  }

  filled = cells.filter(cell => cell.span.row == row and not cell.text.is_blank())
  filled.all(cell => is_label(cell.text)) and filled.any(cell => not named.has(cell.span.column))
}

// Text is a label unless it's blank or a figure, such as "1,200" or "(4.5%)". A year is a label.
pub fn is_label(text: Str) -> Bool {
  is_year = text.size == 4 and text.parse_digits(10) is some(number) and 1900 <= number < 2100
  is_year or text.chars.any(c => unicode.is_letter(c))
}

pub fn Headers.role_of(self, span: Span) -> Role {
  if span.row < @rows {
    :column_header
  } else if span.column < @columns {
    :row_header
  } else {
    :body
  }
}

// Whether each name is one of the texts, on one line.
pub spec fn are_among(names: [Text], texts: [Text]) -> Bool {
  every name in names {
    any written in texts { name == written.replace("\n", " ") }
  }
}

// The headings above a span that cover all of its columns, from the top down.
pub fn Headers.column_path(self, span: Span, layout: Grid, texts: [Text]) -> List<Text> {
  claim are_among(result, texts)

  above = List.filled_by(min(@rows, span.row), row => layout.cell_in(row, span.column))
  path(above.filter(cell => layout.spans[cell].has_columns_of(span)), texts)
}

// The headings left of a span that cover all of its rows, from left to right.
pub fn Headers.row_path(self, span: Span, layout: Grid, texts: [Text]) -> List<Text> {
  claim are_among(result, texts)

  if span.row < @rows { return [] }

  before = List.filled_by(min(@columns, span.column), column => layout.cell_in(span.row, column))
  path(
    before.filter(cell => layout.spans[cell].transposed().has_columns_of(span.transposed())),
    texts,
  )
}

// A cell that spans several tiers is named once, and a blank one not at all.
fn path(take cells: List<Size>, texts: [Text]) -> List<Text> {
  cells.dedup()
  cells.filter(cell => not texts[cell].is_blank()).map(cell => texts[cell].replace("\n", " "))
}
