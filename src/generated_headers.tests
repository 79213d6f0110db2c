// Compares headers and paths with a slow model, which goes by the cells' boxes and not their spans.

import ./leader_model { without_leaders }
import ./page { Page }
import ./random_pages { Options, dotted, scrawled_page, worded_page }
import ./rebuild
import ./report { Cell, Table }

// Headers and paths go by what the cells have besides leaders.
fn any_tables(seed: u64, options: Options) -> List<Table> {
  plain: List<Page> = [scrawled_page(seed), worded_page(seed)]
  (plain + plain.map(input => dotted(input, seed))).flat_map(input => {
    rebuild.rebuild(input, options.settings()).tables.map(each => without_leaders(each, input))
  })
}

// Whether the first cell is above the second, and over all of it.
fn is_over(upper: Cell, lower: Cell) -> Bool {
  upper.box.bottom <= lower.box.top
    and upper.box.left <= lower.box.left
    and lower.box.right <= upper.box.right
}

// Whether the first cell is left of the second, and alongside all of it.
fn is_beside(before: Cell, after: Cell) -> Bool {
  before.box.right <= after.box.left
    and before.box.top <= after.box.top
    and after.box.bottom <= before.box.bottom
}

fn names(headings: [Cell]) -> List<Text> {
  headings.filter(cell => not cell.text.is_blank()).map(cell => cell.text.lines().join(" "))
}

test "on any page, a cell's paths have the headers that cover all of it, in order" (
  seed: u64,
  options: Options,
) {
  for found in any_tables(seed, options) {
    body_top = found.rows.get(found.header_rows)?.top else found.box.bottom
    body_left = found.columns.get(found.header_columns)?.left else found.box.right
    for cell in found.cells {
      above = found.cells.filter(other => other.box.top < body_top and is_over(other, cell))
      before = found.cells.filter(other => other.box.left < body_left and is_beside(other, cell))
      expect cell.column_path == names(above.sorted_by(other => other.box.top))
      if cell.box.top < body_top {
        expect cell.role is :column_header and cell.row_path.is_empty()
      } else {
        expect cell.role == if cell.box.left < body_left { :row_header } else { :body }
        expect cell.row_path == names(before.sorted_by(other => other.box.left))
      }
    }
  }
}

// The only letter on these pages is w.
fn has_label(cell: Cell) -> Bool {
  cell.text.contains("w") or (cell.text.to_int() is some(year) and 1900 <= year <= 2099)
}

// Whether the row that starts at `y` is a header, given that those above it are.
fn continues_header_rows(found: Table, y: Int) -> Bool {
  above = found.cells.filter(cell => cell.box.top < y)
  filled = found.cells.filter(cell => cell.box.top == y and not cell.text.is_blank())
  is_reached = above.any(header => y < header.box.bottom < found.box.bottom)
  divides = filled.any(
    cell => has_label(cell) and above.any(header => {
      header.box.bottom == y and is_over(header, cell) and header.box.width() > cell.box.width()
    })
  )

  names_a_column = filled.all(cell => has_label(cell)) and filled.any(cell => {
    x = cell.box.left
    over = above.filter(header => header.box.left <= x < header.box.right)
    x > found.box.left and names(over).is_empty()
  })

  is_reached or divides or names_a_column
}

// The same for the column that starts at `x`.
fn continues_header_columns(found: Table, x: Int) -> Bool {
  body = found.cells.filter(cell => cell.role is not :column_header)
  body.any(
    cell => cell.box.left == x and has_label(cell) and body.any(header => {
      header.box.right == x and is_beside(header, cell) and header.box.height() > cell.box.height()
    })
  )
}

// `starts` has where each row starts, or each column.
fn header_count(starts: [Int], given: Int?, continues: fn(Int) -> Bool) -> Int {
  if given is some(count) { return min(count, starts.size) }

  var count = 0
  while count < starts.size - 1 and (count == 0 or continues(starts[count])) { count += 1 }
  count
}

test "on any page, the headers are those that were given, or that the rules infer" (
  seed: u64,
  options: Options,
) {
  for found in any_tables(seed, options) {
    tops = found.rows.map(row => row.top)
    lefts = found.columns.map(column => column.left)
    expect found.header_rows
      == header_count(tops, options.header_rows, y => continues_header_rows(found, y))
    expect found.header_columns
      == header_count(lefts, options.header_columns, x => continues_header_columns(found, x))
  }
}

test "a figure in an inferred header row gets one doubt, and a plain row of headings gets none" (
  seed: u64,
  options: Options,
) {
  for found in any_tables(seed, options) {
    heads = found.cells.filter(cell => cell.role is :column_header)
    has_figure = heads.any(cell => {
      cell.box.left > found.box.left and not cell.text.is_blank() and not has_label(cell)
    })

    count = found.doubts.count(doubt => doubt.kind is :header_rows)
    if options.header_rows is not none {
      expect count == 0
    } else if has_figure {
      expect count == 1
    } else if found.header_rows <= 1 and heads.all(cell => cell.span.column_span == 1) {
      expect count == 0
    }
  }
}
