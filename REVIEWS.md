# Reviews

## 2027-01-08, of 1fc4b68
Tried, with no fault found:
- The 32 given cases, and input that is empty, cut short, doubled or the program's own output.
- 20,000 random tables with stray rules, boxes, and blank or sizeless words, under varied options. None
  crashed, or changed when it was given a border, or moved with its rules reversed, even to the 32-bit limits.
- Pages of 99,000 words with leaders, which took 1 to 2.4 seconds each.

Comparing 12,000 random tables with and without their leaders, and drawing some 30 pages by hand, gave
what follows.

### Bugs
In both, leaders change a table's columns though they are in no break's way. It happens with every value
of `--rows`. The right answer is the one that the program gives once the two leaders are taken out: 4 rows
and 3 columns, with no spans and no doubts. TICKET.md, README.md and NOTES.md all say that columns and
headers are found as if the leaders weren't there.

Both pages have a box from (0, 0) to (300, 80), and rules right across it at y = 20, 40 and 60. Each word
is 10 high, and is given with its left and right.

**1. The table gains a column, and figures lose their heading.** Add a rule from (100, 20) to (100, 60).

| Top | Words |
|-|-|
| 5 | `Item` 5-25, `Qty` 160-175, `Cost` 275-295 |
| 25 | `Tea` 5-20, `12` 165-175, `....` 178-277, `300` 280-295 |
| 45 | `Cake` 5-25, `30` 165-175, `....` 178-277, `900` 280-295 |
| 65 | `Total` 5-30, `42` 165-175, `1,200` 270-295 |

12 and 30 should be under Qty. The program gives 4 columns, and an empty `column_path` for both figures,
which also breaks rule 8. Its only doubt is `header_rows`, which says nothing about columns.

    row 0, column 1: Qty  (header)
    row 0, columns 2-3: Cost  (header)
    row 1, columns 1-2: 12 ....  [Tea]
    row 2, columns 1-2: 30 ....  [Cake]

**2. A row with no leader has its figure joined to its label.** Add a rule from (220, 0) to (220, 60).

| Top | Words |
|-|-|
| 5 | `Item` 5-25, `Qty` 195-210, `Cost` 275-295 |
| 25 | `Tea` 5-20, `....` 23-190, `12` 200-210, `30` 285-295 |
| 45 | `Cake` 5-25, `....` 28-190, `999` 195-210, `40` 285-295 |
| 65 | `Total` 5-30, `1,011` 185-210, `70` 285-295 |

The last row should have `1,011  [Total; Qty]` and `70  [Total; Cost]`. The program gives this, with an
`unclear_gap` doubt:

    row 3, columns 0-1: Total 1,011  (header)
    row 3, column 2: 70  [Total 1,011; Cost]

### For the owner to decide
These follow from rules or limits in README.md and NOTES.md, but could hurt a user. Each was run. "No
doubt" leaves aside `open_side`, which every table without side rules gets.

- **Leaders that run up to figures which are set right often aren't read through.** This is the open
  question in NOTES.md. Under "Amount", which is wider than its figures, every line like
  "Cash ........ 120" stays one cell, and the table has no body cell. In a list of 1.20, 3.40 and 14.60,
  only the widest price gets a cell. There are `crossed_gap` doubts, but it is the ticket's own example.
- Dots for a missing figure, within a word's height of the figure before, can join that figure's cell,
  which then loses its heading. There is a `crossed_gap` doubt. With spaced dots, no table was found.
- Lines whose amounts are "12 kg", "3 kg" and "5 kg" come back as one row. So do two lines with 1500 and
  2000, since 2000 counts as a year. There is no doubt if another cell of the row has a single line.
- A caption that is too short joins two tables, with no doubt. The lower one's figures get the upper
  one's headings, so an age of 30 is `[Ann; Qty]`.
- A double rule or a spanning heading above the ruled rows leaves the headings unplaced, with no doubt.
  The first row of figures becomes the header, as in `3  [South; 1]`. So it does after a wrapped label
  that runs across two columns, which parts its table.
- With an empty column under a blank corner, the column is lost and its heading goes over the labels,
  with no doubt.
- `auto` cuts a ruled cell that names several entries, such as "North" beside Tea, Jam and Oil. Only the
  first keeps it in its `row_path`, with no doubt.
- A heading over a short rule, such as "Sales" over Q1 and Q2, is in just one of those columns' paths.
  The short rule gets a `loose_rule` doubt.
- A page's header far above a ruled table is taken in if its rule matches the table's width. It then
  heads every path, with a `header_rows` doubt.
