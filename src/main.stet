import cli
import io
import json
import ./page
import ./rebuild { Distance, GapWidth, Settings }

// Rebuilds the tables on a page from its rules and word boxes.
data Options {
  file: cli.FileOrDash?,  // the page, as JSON. Without it, standard input is read
  tolerance: Distance = rebuild.default_tolerance,  // rules up to N units apart touch or line up
  // split columns at gaps N units wide. By default, wider than the text is high
  header_rows: Size?,  // take the first N rows of every table as headers, and don't infer them
  header_columns: Size?,  // the same for the first N columns
  min_gap: GapWidth?,
}

Options is cli.Cli {
  file as "FILE",
  tolerance as "--tolerance N",
  min_gap as "--min-gap N",
  header_rows as "--header-rows N",
  header_columns as "--header-columns N"
}

fn main() -> u8 {
  options = cli.read<Options>("retable") catch e { return cli.report(e) }
  source = io.reader_or_stdin(options.file?.path()).read_all() catch e {
    return io.report(2, "retable: {e}")
  }

  input = page.parse(source) catch e { return io.report(1, "retable: {e}") }
  rebuilt = rebuild.rebuild(input, Settings {
    tolerance: options.tolerance,
    min_gap: options.min_gap,
    header_rows: options.header_rows,
    header_columns: options.header_columns,
  })

  output = json.pretty(json.encode(rebuilt))
  io.write_stdout(output + "\n") catch e { return io.report(3, "retable: output was lost: {e}") }

  0
}
