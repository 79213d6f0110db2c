# retable

Rebuilds the tables on a page from its drawn rules and word boxes. It finds rows, columns, merged
cells, nested tables and unruled columns, gives each cell its header paths, and says where it had to
guess.

    stet release -o out/retable
    out/retable examples/sales.json --format text

```
Table 0: 4 rows, 3 columns, at (0, 20)-(240, 100)
  rows 0-1, column 0: Region  (header)
  row 0, columns 1-2: Sales  (header)
  row 1, column 1: Q1  (header)
  row 1, column 2: Q2  (header)
  row 2, column 0: North  (header)
  row 2, column 1: 120  [North; Sales > Q1]
  row 2, column 2: 135  [North; Sales > Q2]
  row 3, column 0: South  (header)
  row 3, column 1: 98  [South; Sales > Q1]
  row 3, column 2: 101  [South; Sales > Q2]
  Doubt at (80, 20)-(240, 40): This was taken as a heading over all the unruled columns below it, but may name just one.

Unplaced words
  Results
```

| Option | Meaning | Default |
|-|-|-|
| `--format json` or `text` | Write for a program, or for a person | `json` |
| `--tolerance N` | Rules up to N units apart touch or line up | 3 |
| `--min-gap N` | The narrowest gap that splits a column | Just over the height of its text |
| `--header-rows N`, `--header-columns N` | How many are headers, in every table | Inferred |

It exits with 0 even if it has doubts, 1 for a bad page, 2 for a bad option or a file that can't be
read, and 3 if its output was lost.

## Input
One page as JSON, from a file or standard input. Coordinates are 32-bit whole numbers, and y grows
down the page. A rule has to be horizontal or vertical. Other fields are ignored.

```json
{"rules": [{"x1": 0, "y1": 20, "x2": 240, "y2": 20}],
 "words": [{"text": "Results", "left": 0, "top": 2, "right": 42, "bottom": 12}]}
```

## Output
Everything is counted from 0. A word's `id` is its position in the input, and a cell's number is its
position in `cells`. A `box` has `left`, `top`, `right` and `bottom`.

| Object | Fields |
|-|-|
| The report | `tables`, `unplaced_words`, `doubtful_words` |
| A table | `id`, `box`, `parent` (`table_id` and `cell`, if it's nested), `header_rows`, `header_columns`, `rows` (`top`, `bottom`), `columns` (`left`, `right`), `cells`, `doubts` |
| A cell | `span` (`row`, `column`, `row_span`, `column_span`), `box`, `unruled_sides`, `after_break` (its left side is an unruled column break), `text`, `role` (`column_header`, `row_header` or `body`), `column_path`, `row_path`, `words`, `nested_tables` |
| A word | `id`, `text`, `box` |
| A doubt | `kind`, `box`, `message`. The kinds are listed in src/doubts.stet |
| A doubtful word | `word_id`, `text`, `table_id`, `cell` (if it's placed), `reason` (`crosses_border`, `crosses_gap` or `overlaps_table`), `message` |

A doubtful word only refers to a word, which is still in its cell or among the unplaced. NOTES.md
has the rules by which the program guesses.

## Tables with no vertical rules
Text may wrap within its column, but prose between two rules ends a table. So does a row whose only
text is one wrapped label, if there are at least two rows with columns on each side of it. That may
be a caption or a row, so the lower table gets a `parted_table` doubt. A ruled
table that stands beside a row's text is nested in that row.

Headings pair off in order with the blocks of text below them, whether they are set left, centered
or right. That takes as many headings as blocks, or one fewer under a blank corner, and a gap between
each pair and the next, which is then a break however few lines have it. When the counts don't match,
a heading that stands to one side of its figures may still be parted from them.

## What is proved, and what is only tested
These are proved of the report, for every page and every setting, if the program doesn't crash:
- Every word appears exactly once. It is in a cell that has its center, or else it is unplaced and
  no table has its center.
- A cell's `text` is its `words`, each once and whole, with a space or a newline between them.
- The spans of a table's cells stay inside its grid, and each slot of the grid is in exactly one.
  The rows and columns fill the table's box, and a cell's box is just the ones that it spans.
- A cell's `unruled_sides` are just those that none of its table's straightened rules runs all along.
- Inside a table, every unruled left side is marked `after_break`. No side that is so marked passes
  through a word on the page, and nor does an unruled right side there.

The proofs start from the page as it was read, and stop before the report is written. They don't say
that any table or break is found, and they take a table's rules as they are once they have been
joined and straightened. So the rest is only tested:

| What | Tested on |
|-|-|
| Reading the JSON, and writing every word in both formats | Random scrawls |
| A ruled table comes back as it was drawn | Generated tables with shaky rules |
| A side that is called ruled was drawn, to within a few times the tolerance, or there is a doubt about a drifting rule | Random scrawls |
| A rule inside a table is a cell's side or a doubt | Random scrawls, with no tolerance |
| Ticks, nested tables and rules elsewhere lose no row of a table with no vertical rules | Generated text |
| The rules' order and the page's position change nothing | Random scrawls |
| Nesting, which of two overlapping tables gets a word, and the order of tables and cells | Random scrawls |
| Wrapped text loses no row | Generated text in every alignment, with `--min-gap` unset or from 5 to 40 |
| Where headings pair off, every figure is under its own | The same, and with vertical rules or a title. Ragged text, against a slow model |
| Header rows and columns, roles, paths and doubtful words | Generated pages, against slow models |
| The order of the words in `text` | Generated lines with raised and lowered words |
| Which gaps count as clear, and a table's doubts | Drawn examples |
| No crashes | All of those, and pages of up to 100,000 words or 10,000 tables, which take about a second each |

Indexes and arithmetic that the compiler couldn't prove safe are checked at run time, where a failure
stops the program.

Time grows with the square of some counts, which shows only far beyond a real page. A table of 20,000
columns takes about 3 seconds, and 100,000 rules that touch nothing can take about 7.
