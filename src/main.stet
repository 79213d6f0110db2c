import cli
import io
import json
import ./listing
import ./page
import ./rebuild
import ./rows
import ./settings { Distance, GapWidth, Settings }

type Format = json | text

// Rebuilds the tables on a page from its rules and word boxes.
data Options {
  // the page, as JSON. Without it, standard input is read
  file: cli.FileOrDash?,
  // json for programs, or text for people
  format: Format = :json,
  // rules up to N units apart touch or line up
  tolerance: Distance = settings.default_tolerance,
  // split columns at gaps of N units or more. Without it, a gap has to exceed the text height
  min_gap: GapWidth?,
  // auto splits ruled rows between lines with figures, lines at every line, and ruled nowhere
  rows: rows.Mode = :auto,
  // take the first N rows of every table as headers, instead of inferring how many
  header_rows: Size?,
  // the same for the first N columns
  header_columns: Size?,
}

Options is cli.Cli {
  file as "FILE",
  format as "--format",
  tolerance as "--tolerance N",
  min_gap as "--min-gap N",
  rows as "--rows",
  header_rows as "--header-rows N",
  header_columns as "--header-columns N"
}

fn main() -> u8 {
  options = cli.read<Options>("retable") catch e { return cli.report(e) }
  source = io.reader_or_stdin(options.file?.path()).read_all() catch e {
    return io.report(2, "retable: {e}")
  }

  input = page.parse(source) catch e { return io.report(1, "retable: {e}") }
  rebuilt = rebuild.rebuild(input, Settings {
    tolerance: options.tolerance,
    min_gap: options.min_gap,
    rows: options.rows,
    header_rows: options.header_rows,
    header_columns: options.header_columns,
  })

  output = match options.format {
    :json => json.pretty(json.encode(rebuilt))
    :text => listing.write(rebuilt)
  }

  io.write_stdout(output + "\n") catch e { return io.report(3, "retable: output was lost: {e}") }

  0
}
