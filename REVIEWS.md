# Reviews

## 2027-01-08, of 1fc4b68
Tried, with no fault found:
- The 32 given cases, and input that is empty, cut short, doubled or the program's own output.
- 20,000 random tables with stray rules, boxes, and blank or sizeless words, under varied options. None
  crashed, or changed when it was given a border, or moved with its rules reversed, even to the 32-bit limits.
- Pages of 99,000 words with leaders, which took 1 to 2.4 seconds each.

Comparing 12,000 random tables with and without their leaders, and drawing some 30 pages by hand, gave
what follows.

### Bugs
In both, leaders change a table's columns though they are in no break's way. It happens with every value
of `--rows`. The right answer is the one that the program gives once the two leaders are taken out: 4 rows
and 3 columns, with no spans and no doubts. TICKET.md, README.md and NOTES.md all say that columns and
headers are found as if the leaders weren't there.

Both pages have a box from (0, 0) to (300, 80), and rules right across it at y = 20, 40 and 60. Each word
is 10 high, and is given with its left and right.

**1. The table gains a column, and figures lose their heading.** Add a rule from (100, 20) to (100, 60).

| Top | Words |
|-|-|
| 5 | `Item` 5-25, `Qty` 160-175, `Cost` 275-295 |
| 25 | `Tea` 5-20, `12` 165-175, `....` 178-277, `300` 280-295 |
| 45 | `Cake` 5-25, `30` 165-175, `....` 178-277, `900` 280-295 |
| 65 | `Total` 5-30, `42` 165-175, `1,200` 270-295 |

12 and 30 should be under Qty. The program gives 4 columns, and an empty `column_path` for both figures,
which also breaks rule 8. Its only doubt is `header_rows`, which says nothing about columns.

    row 0, column 1: Qty  (header)
    row 0, columns 2-3: Cost  (header)
    row 1, columns 1-2: 12 ....  [Tea]
    row 2, columns 1-2: 30 ....  [Cake]

**2. A row with no leader has its figure joined to its label.** Add a rule from (220, 0) to (220, 60).

| Top | Words |
|-|-|
| 5 | `Item` 5-25, `Qty` 195-210, `Cost` 275-295 |
| 25 | `Tea` 5-20, `....` 23-190, `12` 200-210, `30` 285-295 |
| 45 | `Cake` 5-25, `....` 28-190, `999` 195-210, `40` 285-295 |
| 65 | `Total` 5-30, `1,011` 185-210, `70` 285-295 |

The last row should have `1,011  [Total; Qty]` and `70  [Total; Cost]`. The program gives this, with an
`unclear_gap` doubt:

    row 3, columns 0-1: Total 1,011  (header)
    row 3, column 2: 70  [Total 1,011; Cost]

### For the owner to decide
These follow from rules or limits in README.md and NOTES.md, but could hurt a user. Each was run. "No
doubt" leaves aside `open_side`, which every table without side rules gets.

- **Leaders that run up to figures which are set right often aren't read through.** This is the open
  question in NOTES.md. Under "Amount", which is wider than its figures, every line like
  "Cash ........ 120" stays one cell, and the table has no body cell. In a list of 1.20, 3.40 and 14.60,
  only the widest price gets a cell. There are `crossed_gap` doubts, but it is the ticket's own example.
- Dots for a missing figure, within a word's height of the figure before, can join that figure's cell,
  which then loses its heading. There is a `crossed_gap` doubt. With spaced dots, no table was found.
- Lines whose amounts are "12 kg", "3 kg" and "5 kg" come back as one row. So do two lines with 1500 and
  2000, since 2000 counts as a year. There is no doubt if another cell of the row has a single line.
- A caption that is too short joins two tables, with no doubt. The lower one's figures get the upper
  one's headings, so an age of 30 is `[Ann; Qty]`.
- A double rule or a spanning heading above the ruled rows leaves the headings unplaced, with no doubt.
  The first row of figures becomes the header, as in `3  [South; 1]`. So it does after a wrapped label
  that runs across two columns, which parts its table.
- With an empty column under a blank corner, the column is lost and its heading goes over the labels,
  with no doubt.
- `auto` cuts a ruled cell that names several entries, such as "North" beside Tea, Jam and Oil. Only the
  first keeps it in its `row_path`, with no doubt.
- A heading over a short rule, such as "Sales" over Q1 and Q2, is in just one of those columns' paths.
  The short rule gets a `loose_rule` doubt.
- A page's header far above a ruled table is taken in if its rule matches the table's width. It then
  heads every path, with a `header_rows` doubt.

## 2027-01-08, a second review, of 096c3aa
This one leaves leaders aside, and looks at blank cells and at pages with several tables.

Tried, with no fault found:
- 6,000 random tables kept their cells and paths with the words shuffled, the rules doubled or dashed, or
  another table beside them.
- A byte order mark, control characters, no-break spaces, bad UTF-8, repeated fields, an unknown field
  nested 100,000 deep, and the numeric options at their limits.
- Graph paper of 250,000 cells, a chart of 4,000 bars and 100,000 scattered words, in 3 seconds at most.

The 6,000 tables were built from known answers, in six styles of vertical ruling. All 3,697 that were
drawn without blanks came back right, but 425 of the other 2,303 didn't. Reading 18 of those, and drawing
some 30 pages by hand, gave what follows. "No doubt" again leaves aside `open_side`.

### Bugs
Each happens with every value of `--rows`. A page is given by its rows, with `_` for a blank cell. Its
columns' words begin at x = 10, 110 and 210. A word is 5 wide for each character and 10 high, and its top
is 5 below the rule above it.

In 1 and 2, horizontal rules run from x = 0 to 300 at y = 0, 20, 40, 60 and 80. The right answer is 4 rows
and 3 columns, with one header row and every figure under its own heading. The program gives just that if
the vertical rules run the full height, and also if they are all taken out.

**1. A blank corner breaks a table in two, and a row is lost.** The rows are `_ Q1 Q2`, `North 120 135`,
`South 98 101` and `West 70 75`. Vertical rules at x = 100 and 200 run from y = 0 to 20.

`North 120 135` is unplaced, though rule 9 in NOTES.md is there to keep such a row. The headings are a
table of their own, with two `loose_rule` doubts. The last two rows are another, with no doubt:

    row 1, column 1: 70  [West; 98]
    row 1, column 2: 75  [West; 101]

Without the rules at y = 40 and 60, the whole body is unplaced. With `Region` in the corner, the page
comes back right. An empty last column does the like: with `Item Out In`, `Pay 900 _`, `Gift 50 _` and
`Sale 12 _`, and those vertical rules from y = 20 to 80, the headings are unplaced and 50 is `[Gift; 900]`.

**2. In the rows that a ruled table takes in, a blank cell is merged with its neighbors.** Figures then
get no heading, or a wrong one. README.md says that only "a row whose cells share no line may stay whole".
Vertical rules are at x = 0, 100, 200 and 300.

| Rows | Vertical rules | What the program did | Doubt |
|-|-|-|-|
| `Item Out In`, `Pay _ 900`, `Gift _ 50`, `Sale _ 12` | y = 0 to 20 | Every amount spans Out and In, with an empty `column_path` | None |
| `Item Qty Cost`, `Tea 2 30`, `Cake 3 40`, `Total 5 _` | y = 0 to 60 | 5 spans Qty and Cost, with an empty `column_path` | None |
| The same, but ending `Total _ 70` | y = 0 to 60 | "Total 70" is one header cell, right across the table | `unclear_gap` |
| `_ Q1 Q2` and the rest, as in bug 1 | y = 20 to 80 | Q1 spans the corner, North's row becomes a header, and 98 is `[South; Q1 > 120]` | `header_rows` |

The last is an ordinary layout, and all 186 random tables that had it came back wrong. The third may be
meant, since src/gaps.tests expects no break where two column lines run into one line's gap. But NOTES.md
says that one line of text is enough "if a column line from elsewhere in the table runs into the gap".

**3. A narrower table between two others joins them.** There are three tables, with only horizontal rules.
The captions `Towns` and `People` have their top left corners at (10, 85) and (10, 185).

| Rules at y | From x = 0 to | Rows |
|-|-|-|
| 0, 20, 40, 60 | 300 | `Item _ Qty`, `Tea _ 2`, `Jam _ 3` |
| 100, 120, 140, 160 | 250 | `Town _ Pop`, `Ely _ 20`, `Rye _ 5` |
| 200, 220, 240, 260 | 300 | `Name _ Age`, `Ann _ 30`, `Bob _ 40` |

These are three separate tables of two columns, and the program says so if the middle one is boxed, or is
as wide as the others. As drawn, it gives one table of 7 rows, with the middle one nested in it. Ann's age
is `30  [Ann; Qty]`. The only doubt is a `crossed_gap`, which says nothing of the joining. The letter of
NOTES.md allows this, as the middle table's words "show columns", but no limit in README.md warns of it.

### For the owner to decide
These follow from rules or limits in README.md and NOTES.md, but could hurt a user. Each was run.

- **A rule above a total, across just the ruled column of amounts, stops the rows from being split.**
  The result is `30 / 40  [Tea Cake Total; Cost]`, with no doubt. Rule 12 holds only because labels in a
  cell that spans ruled rows make no entry.
- **With vertical rules through the headings and the total alone, an unruled body is all unplaced**, with
  no doubt. A row between two shaded rows that are drawn as boxes is unplaced too.
- If only the total's rule crosses the first column, every row above the total is a header, with no doubt,
  as in `4  [Total; Q1 > 1 > 3]`.
- Three subtotal rules across two columns of figures make a nested table of the figures between them.
  These lose their labels and headings, as in `8  [7; 6]`. The doubts are `crossed_gap` and `lone_label`.
- A ruled table with no side borders loses its first column if half of its horizontal rules stop short of
  it, as when "North" and "South" each span three rows. The doubts are `loose_rule`.
- With no vertical rules, the heading of an empty last column joins the one before, so a payment is
  `[Tea; Out In]`. So does one over check boxes. There is an `unclear_gap` doubt.
- Horizontal rules that are drawn a column at a time, with gaps wider than the tolerance, give no table.
