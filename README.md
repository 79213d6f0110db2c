# retable

Reports often keep their tables only as drawn lines and positioned words. `retable` is a command that
reads those lines, which it calls *rules*, and those words from one page, and rebuilds the page's tables.
It finds rows, columns, merged cells and nested tables, and splits rows and columns that no rule divides.
It gives each cell its *paths*, which are the headings above it and to its left. Positions can be
ambiguous, so it also reports *doubts*, which say where it had to guess.

## Running it
From the top of the project, build the program and run it on the sample page:

    stet release -o out/retable
    out/retable examples/sales.json --format text

It prints each cell with its paths in brackets, then the table's doubts, and then the words that are in
no table:

```
Table 0: 4 rows, 3 columns, at (0, 20)-(240, 100)
  rows 0-1, column 0: Region  (header)
  row 0, columns 1-2: Sales  (header)
  row 1, column 1: Q1  (header)
  row 1, column 2: Q2  (header)
  row 2, column 0: North  (header)
  row 2, column 1: 120  [North; Sales > Q1]
  row 2, column 2: 135  [North; Sales > Q2]
  row 3, column 0: South  (header)
  row 3, column 1: 98  [South; Sales > Q1]
  row 3, column 2: 101  [South; Sales > Q2]
  Doubt at (80, 20)-(240, 40): This was taken as a heading over all the unruled columns below it, but may name just one.

Unplaced words
  Results
```

These options change what it finds, and how it writes that:

| Option | Meaning | Default |
|-|-|-|
| `--format json` or `text` | Write for a program, or for a person | `json` |
| `--tolerance N` | Rules up to N units apart touch or line up | 3 |
| `--min-gap N` | The narrowest gap that splits a column | Just over the height of its text |
| `--rows auto`, `ruled` or `lines` | Split ruled rows between lines with figures, nowhere, or at every line | `auto` |
| `--header-rows N`, `--header-columns N` | How many are headers, in every table | Inferred |

It exits with 0 even if it has doubts, 1 for a bad page, 2 for a bad option or a file that can't be
read, and 3 if its output was lost.

## What is proved, and what is only tested
A *break* is a border that the program makes where no rule divides two columns or two rows. A *leader* is
a run of dots, as in "Cash ........ 120". A *figure* is text that has no letter and isn't a year.

These are proved of the report, for every page and every setting, if the program doesn't crash:
- Every word appears exactly once. It is in a cell that has its center, or else it is unplaced and
  no table has its center.
- A cell's `text` is its `words`, each once and whole, with a space or a newline between them.
- The spans of a table's cells stay inside its grid, and each slot of the grid is in exactly one.
  The rows and columns fill the table's box, and a cell's box is just the ones that it spans.
- A cell's `unruled_sides` lists exactly the sides that its table's rules don't cover in full.
- No unruled column break passes through a word. Each cell with one on its left is marked `after_break`.
- No break that `--rows` makes passes through a word or a nested table. This is only tested where the
  break is exactly level with one of the table's rules. It doesn't cover the cuts that get an
  `irregular_region` doubt, which can pass through a word.
- No header path has a leader in it. Each heading in a path is all of one cell's words but its leaders.
  Which cells a path names is only tested.
- Without `--header-rows`, a table has a `header_rows` doubt if any column header that begins right of its
  first column is a figure. What counts as a figure is only tested, as is that there is just one doubt.

The proofs start from the page as it was read, and stop before the report is written. They don't say
that any table or break is found, and they take a table's rules as they are once they have been
joined and straightened. So the rest, including whether a table comes back as its author meant, is only
tested. Below, a *scrawl* is a page of random rules and words, a *band* is the space between two
horizontal rules, and a *slow model* is a second, plainer version of the code that it checks.

| What | Tested on |
|-|-|
| Reading the JSON, and writing every word in both formats | Random scrawls |
| A ruled table comes back as it was drawn | Generated tables with shaky rules |
| A side that is called ruled was drawn, to within a few times the tolerance, or there is a doubt about a drifting rule | Random scrawls |
| A rule inside a table is a cell's side or a doubt | Random scrawls, with no tolerance |
| Ticks, nested tables and rules elsewhere lose no row of a table with no vertical rules | Generated text |
| Where captions and prose part tables, and which get `parted_table` | Random bands of text, partly against a slow model |
| A box changes nothing beside prose, and makes a row of a wrapped label | The same |
| Which rows a ruled table takes in | The same, and generated text with vertical rules through any rows |
| Growing or parting a table loses no row with text in several columns | Random bands of text |
| Blank cells stay apart, and a table reaches over them to take in its rows | Generated text with any blanks, and with or without side borders |
| A row that is taken in spans no drawn column line without a doubt | Random bands of text, with leaders |
| A narrower table ends a wider one | Random bands, against the same pages with it boxed |
| Neither that nor reaching further loses a row with text in several columns | Random bands, against the same pages where they can't happen |
| A border drawn clear around a page changes no table's cells, paths or doubts | Random scrawls, and random bands in any cell of a ruled table |
| The rules' order and the page's position change nothing | Random scrawls |
| Nesting, which of two overlapping tables gets a word, and the order of tables and cells | Random scrawls |
| Wrapped text loses no row | Generated text in every alignment, with `--min-gap` unset or from 5 to 40 |
| Where headings pair off, every figure is under its own | The same, and with vertical rules or a title. Ragged text, against a slow model |
| Entries, where rows are split, their cells and their doubts, for each `--rows` | Generated accounts and random scrawls, against a slow model |
| Two entries never share a row without a doubt | The same, and generated lines that overlap or have short rules |
| Leaders change no table's outline, nor its cells if they neither move nor block a break | Scrawls and accounts, against the same pages without them |
| Where leaders move a break to, and that this changes nothing else | Generated tables with no inner vertical rules. With one through only some rows, they can add a column or leave a cell whole |
| Header rows and columns, roles, paths and doubtful words | Generated pages, against slow models |
| The order of the words in `text` | Generated lines with raised and lowered words |
| Which gaps count as clear, and a table's other doubts | Drawn examples |
| No crashes | All of those, and pages of up to 100,000 words or 10,000 tables, most of which take a second or two |

Indexes and arithmetic that the compiler couldn't prove safe are checked at run time, where a failure
stops the program.

## Input
The program reads one page as JSON, from a file or standard input. Coordinates are 32-bit whole numbers, and y grows
down the page. A rule has to be horizontal or vertical. Other fields are ignored.

```json
{"rules": [{"x1": 0, "y1": 20, "x2": 240, "y2": 20}],
 "words": [{"text": "Results", "left": 0, "top": 2, "right": 42, "bottom": 12}]}
```

## Output
Everything is counted from 0. A word's `id` is its position in the input, and a cell's number is its
position in `cells`. A `box` has `left`, `top`, `right` and `bottom`.

| Object | Fields |
|-|-|
| The report | `tables`, `unplaced_words`, `doubtful_words` |
| A table | `id`, `box`, `parent` (`table_id` and `cell`, if it's nested), `header_rows`, `header_columns`, `rows` (`top`, `bottom`), `columns` (`left`, `right`), `cells`, `doubts` |
| A cell | `span` (`row`, `column`, `row_span`, `column_span`), `box`, `unruled_sides`, `after_break` (its left side is an unruled column break), `text`, `role` (`column_header`, `row_header` or `body`), `column_path`, `row_path`, `words`, `nested_tables` |
| A word | `id`, `text`, `box` |
| A doubt | `kind`, `box`, `message`. The kinds are listed in src/doubts.stet |
| A doubtful word | `word_id`, `text`, `table_id`, `cell` (if it's placed), `reason` (`crosses_border`, `crosses_gap` or `overlaps_table`), `message` |

A doubtful word only refers to a word, which is still in its cell or among the unplaced.

## How it guesses, and where that fails
Positions can't always settle a table's structure, so the program guesses in simple ways, and each has its
limits. NOTES.md has the finer points.

### Where a table begins and ends
A *band* is the space between two horizontal rules whose ends match. It *shows columns* if wide gaps run
down its text. With no vertical rules, it takes two such bands to make a table.
- Horizontal rules that are drawn a column at a time, with gaps wider than the tolerance, give no table.

**Vertical rules through only some rows.** A ruled table takes in the bands above and below it, one
after another. It stops at a band that shows no columns, that has a word across the line of one of
its inner vertical rules, or whose far rule another ruled table has. The upper table wins a tie. If
it reaches a table with only horizontal rules, all of that table comes with it.
- A note or a page's header that happens to show columns is taken in too.
- A heading that spans columns, a lone heading, a section's label or a double rule can stop it. What
  is beyond is unplaced, or a table of its own, and no doubt says why.
- Unruled rows between two ruled or boxed ones can be unplaced, with no doubt.

**Blank outer cells.** A table with no side border reaches past its outermost vertical rule, to where
most of its horizontal rules end, if there are words there, or if only then can it take in a row.
- It doesn't reach over blanks if it can take in some row without that, or if there is none to take.
- Nor does it for a rule that a lower table can take in without reaching, since that table would lose a
  row. So the band next to its own rows can still be unplaced.
- Rules that merely overshoot a border look the same, and can give the table a blank outer column.
- An open first column is lost if half of the horizontal rules stop short of it.

**A narrower table in between.** A band that holds a narrower table with only horizontal rules ends the
wider one, with no doubt, and its other words are unplaced. But it stays a row if those words show
columns, if one of them is level with the narrower table, or if a band that shows columns would
otherwise be in no table.
- So two tables are still joined by a note beside the narrower one, by captions at opposite sides of
  the band, or if one of the two has just one band that shows columns. No doubt says so.
- A table that is meant to be nested, with nothing beside it, parts the one around it.
- A wider table between two narrower ones can still join them, with an `overlapping_table` doubt.

**Captions.** With only horizontal rules, a band that is empty, or has one line and shows no columns,
parts two tables if it is over one and a half times as tall as the band below, that band has only
labels in its columns, and each side keeps two bands that show columns. Its words are unplaced.
- A caption stays a row if it is shorter than that, or if one of the headings below it is a figure.
- A section's label parts its table if it is that tall, and the row below it has no figures.

**Wrapped text.** Text may wrap within its column, but prose between two rules ends a table. So does a
row whose only text is one wrapped label, if there are at least two rows with columns on each side.
- That may be a caption or a row. So the lower table gets a `parted_table` doubt, as it does after a
  caption. It gets none after prose, or where the text is right next to ruled rows.

**Borders and cells.** A table with only horizontal rules is nested in a ruled cell or a plain box, if
all its rules are in that one cell and clear of the cell's rules.
- Rules that touch the border are the border's own.
- Underlines that pass for such a table, as on a form, count as one.
- Subtotal rules across several columns can make a nested table too, whose figures lose their headings.

**Boxes beside text.** A ruled table or a check box beside a row's text is nested in that row. But
several lines that show no columns of their own, and don't keep to one column, are still prose.
- A narrow paragraph beside a box passes for a row, and so do paragraphs with no row next to them.
- A wrapped label that runs across two columns passes for prose, even beside a check box.

### Columns that are ruled in only some rows
Every row that a ruled table takes in is split on each column line that a vertical rule draws, however
blank its cells. Where text or a nested table is in the way, the cell stays whole there, with a
`crossed_gap` doubt. A ruled cell that is as wide as its table is split likewise, but only if its words
show columns and nothing in it lies across any of those lines. A gap that gets such a break is clear.
- Words that are less than a gap's width apart are one phrase, and a line between them crosses it.
- A title or a note that happens to show columns is split too. But one that is all in one drawn column
  stays as it was drawn, if its table took in no row and has no clear gap.
- A ruled cell that spans only some of the columns is split only at clear gaps, so its blanks can merge.
- So can a blank beside an unruled column break. A figure may then have no heading, and no doubt.

### Columns with no vertical rules
Headings pair off in order with the blocks of text below them, whether they are set left, centered
or right. That takes as many headings as blocks, or one fewer under a blank corner, and a gap between
each pair and the next, which is then a break however few lines have it. When the counts don't match,
a heading that stands to one side of its figures may still be parted from them. An empty column
under a blank corner can mislead the pairing: the counts then match, so the first heading can be
paired with the labels, and no doubt says so.
- The heading of an empty last column joins its neighbor's, with an `unclear_gap` doubt.
- A heading over a short rule, such as "Sales" over Q1 and Q2, may head only one of its columns.

### Figures as headings
With no rule above them, a table's headings are unplaced, and its first row of figures takes their
place. Its cells and paths are left so, but a table gets one `header_rows` doubt whenever an inferred
header row has a figure in a cell that begins right of the first column. `--header-rows` gives none.
- Blank cells and leaders aren't figures. Nor are "12 kg" and 2000, so a row of those raises no doubt.
- Nor does a figure whose cell begins in the first column, even if it spans others.
- Real headings such as "1", "%" or "2025/26" are figures, and do get the doubt.
- If only the total's rule crosses the first column, every row above the total is a header.

### Rows that no rule divides
Tables and columns are found first, and `--rows ruled` stops there. Otherwise the words of each ruled
row form lines across it. A line is an *entry* if it has a figure right of a label, or right of text
in the first column. A label has a letter or is a year from 1900 to 2099, and other text is a figure.

**`auto`** splits a table, even a cleanly ruled one, if more than half of its entries share a ruled row.
In each ruled row with several entries, a line starts a row if its first column begins with a capital
or a digit, or if it is an entry and the row so far has one. Other lines stay with the row above.
- "12 kg", "n/a" and an amount such as 2000 are labels, and a lone dash is a figure. A line whose only
  amounts are labels is no entry, so it can join the row above.
- A wrapped label is parted where its next line begins with a capital or a digit. One that begins in
  lower case, or in a script with no capitals, joins the row above until the line with its figures.
- A heading that has several lines with figures is split too, and its lower lines may become the body.
- A ruled cell that names several entries, such as "North" beside Tea and Jam, is cut. Only one of them
  keeps it in its path, and no doubt says so.

**`lines`** is for tables without figures. It starts a row at every line, in every table of several
columns. So it parts wrapped text and wrapped headings, and you may need `--header-rows`.

A break goes halfway between the lines. It isn't made if it would pass through a word or a nested
table, so lines that overlap stay in one row. A cell that spans several ruled rows stays whole, and its
text starts no row. A cell that was left whole at a gap is split there in each new row that has room.

A row gets the first of these doubts that fits. With `ruled` it can only get the last.

| Doubt | The row |
|-|-|
| `joined_entries` | Has several entries, with or without the words of cells that span rows |
| `lone_label` | Was made by `auto`, and has a line with text in the first column that is no entry |
| `unruled_rows` | Has several lines in every filled cell |

A word of a cell that spans rows counts in the row that has its center. So a wrapped heading whose lines
are level with two figures raises `joined_entries` too, and labels that are level with none don't.

### Dot leaders
A *leader* is a word of four or more full stops and nothing else, which follows another word on its
line by no more than that word's height. Tables, columns, rows and headers are found as if the leaders
weren't there, so "Cash ........ 120" is two cells. A leader is then placed by its center, and shows in
its cell's `words` and `text`, but in no path. A heading that has only leaders is blank.

Where leaders reach into a gap, its break goes halfway from their furthest right end to the gap's right
side, so the dots stay with the text that they follow. A break that continues a column line stays on it.
- Anything else is an ordinary word, and can close a gap: "...", dots that are part of a label's word,
  spaced dots, dashes and the character "…". Dots that stand alone for a missing figure are a figure.
- Dots for a missing figure are a leader if they are that close to the word before, even across a rule.
- No break passes through a leader. One that runs past its gap, as to a short figure under a wider
  figure or heading, leaves its cell whole, with a `crossed_gap` doubt. So does one that crosses a
  column line which the break continues. Headers then go by the cells as they are.
- Sometimes no straight break misses every word and keeps the dots with the text that they follow, as
  when a total is wider than the figures above it. Leaders can then add a column or leave a cell whole,
  and a figure can lose its heading. Cutting no word matters more than keeping a figure under its heading.
- A leader in a row break's way keeps its two lines in one row.

## Speed
Time grows with the square of some counts, which shows only far beyond a real page. A table of 20,000
columns takes about 3 seconds, and 100,000 rules that touch nothing can take about 7. With 100,000
words, 10,000 tables that all split into rows take about 5, and 10,000 unruled columns up to 12. It also
takes about 5 for 10,000 tables that each reach over a blank corner, or that alternate in width.
