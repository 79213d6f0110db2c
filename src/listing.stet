// Writes a report for a person to read.

import printf
import ./geometry { Rect }
import ./report { Cell, Report, Table }

pub fn write(rebuilt: Report) -> Text {
  var sections = rebuilt.tables.map(each => table_lines(each))
  if rebuilt.tables.is_empty() { sections.push(["No tables were found."]) }

  if not rebuilt.doubtful_words.is_empty() {
    sections.push(
      ["Doubtful words"] + rebuilt.doubtful_words.map(word => {
        "  {word.text} (word {word.word_id}, table {word.table_id}): {word.message}"
      })
    )
  }

  if not rebuilt.unplaced_words.is_empty() {
    sections.push([
      "Unplaced words",
      "  " + rebuilt.unplaced_words.map(word => word.text).join(" "),
    ])
  }

  // The words come from somebody else's document, and mustn't be able to control the terminal.
  sections
    .map(lines => lines.map(line => printf.replace_control_chars(line)).join("\n"))
    .join("\n\n")
}

fn table_lines(shown: Table) -> List<Text> {
  size = "{shown.rows.size.with_noun("row", "rows")}, {shown.columns.size.with_noun("column", "columns")}"
  inside = if shown.parent is some(parent) { ", nested in table {parent.table_id}" } else { "" }
  title: List<Text> = ["Table {shown.id}: {size}, at {corners(shown.box)}{inside}"]
  title
    + shown.cells.map(cell => "  " + cell_line(cell))
    + shown.doubts.map(doubt => "  Doubt at {corners(doubt.box)}: {doubt.message}")
}

fn cell_line(cell: Cell) -> Text {
  span = cell.span
  var line =
    "{range("row", span.row, span.row_span)}, {range("column", span.column, span.column_span)}:"
  if not cell.text.is_empty() { line.add(" {cell.text.replace("\n", " / ")}") }
  for id in cell.nested_tables { line.add(" <table {id}>") }

  paths = [cell.row_path, cell.column_path].filter(path => not path.is_empty())
  if cell.role is not :body {
    line.add("  (header)")
  } else if not paths.is_empty() {
    line.add("  [{paths.map(path => path.join(" > ")).join("; ")}]")
  }

  line
}

fn range(noun: Str, first: Size, count: Size) -> Text {
  if count == 1 { "{noun} {first}" } else { "{noun}s {first}-{first + count - 1}" }
}

fn corners(box: Rect) -> Text { "({box.left}, {box.top})-({box.right}, {box.bottom})" }
