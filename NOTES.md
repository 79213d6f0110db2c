# Notes

## Open questions
None.

## Rules that must always hold
1. Every word appears exactly once, in a cell or in the list of unplaced words.
2. The cells of a table cover its grid without overlapping.
3. An unruled column break is never placed through a word, even a leader.
4. A table that is cleanly ruled, with no clear gaps in its columns, comes back with exactly the
   cells and spans that were drawn, unless `--rows auto` or `lines` splits its rows.
5. A cell border that nobody drew is never passed off as a drawn one.
6. The order in which the rules are listed, and where the table is on the page, don't change it.
7. With only horizontal rules, a row with text in several columns is never lost because text wraps
   within its column.
8. Where headings and blocks pair off, every figure is under its own heading, whether the headings
   are set left, centered or right. This doesn't cover a heading that `--rows` has itself cut into
   rows. Rule 3 outranks it.
9. Growing a ruled table, or parting one at a caption, never loses a row with text in several
   columns.
10. A border drawn clear around a page changes none of its tables' cells or paths.
11. An unruled row break never passes through a word or a nested table.
12. Except with `--rows ruled`, two entries never share a row without a doubt.
13. No header path has a leader in it.
14. In a row that a ruled table takes in, no cell spans a drawn column line without a doubt.
15. Reaching further to take in a row, or ending a table at a narrower one, never loses a row with
    text in several columns.
16. Right of the first column, a figure is never inferred to be a column's heading without a doubt.

## Other rules that a user would notice
Rules and tables
- Rules within the tolerance of each other, directly or through others, belong to one table, and
  those that line up are moved to where the longest is. A rule with no length is ignored.
- It takes three rules to make a table. A plain box, even a page's border, is a table of one cell.
- A table reaches past its outermost rule where most of the crossing rules run on and there are words.
- A missing corner becomes a cell, and a region that isn't a rectangle is cut across into several.
- A *lane* is an upright strip, at least as wide as a gap that splits a column, that runs from top to
  bottom through some words, touches none, and has some on each side. They needn't be on one line.
- A table is nested if all of it is in one cell, clear of that cell's rules. If it touches them, its
  rules are the outer table's.
- A rule that belongs to no table, and is longer than the tolerance, is a doubt of the smallest table
  that it reaches into.
- Tables and cells are listed from the top down, and then from left to right.

Vertical rules through only some rows
- A ruled table takes in the next horizontal rule above or below it whose ends match its sides, and so
  on outward. No other ruled table may have that rule, and the upper table wins a tie.
- A table that takes in nothing reaches past its outermost vertical rules, to where most of the rules
  that meet them end, even with no words there, if it can then take in a row. It does so on just the
  sides that it must. By rule 15, it gets no rule that a lower table can take in without reaching.
- The band between has to show columns, and none of its words or boxes may lie across the line of one
  of the table's inner vertical rules. Prose beside a box doesn't show columns.
- An underline in the band doesn't stop it. A rule that doesn't match, but reaches from the band's
  first column to its last, does.
- If the rule is the edge of a table with only horizontal rules, all of that table comes with it.
- A *drawn line* is a line between ruled cells, so a tick draws none. Each row that is taken in is split
  on every drawn line, however blank its cells, and at gaps as any row is. Where text or a nested table
  is in the way, the cell stays whole there, with a `crossed_gap` doubt.
- A ruled cell that is as wide as its table is split likewise, if its own words show columns, as a
  band's do, and neither they nor a nested table lie across any drawn line.
- Text is across a drawn line even if that falls between two words, unless they are a gap's width apart.
- A gap that is due such a break is clear, and has no `unclear_gap` doubt. But that splits no other ruled
  cell, and raises no doubt there.
- Rule 4 comes first. So a wide ruled cell whose text is all in one drawn column stays whole, if its table
  took in no row and has no clear gap.
- Where no rule closed the table's top or bottom, its rows still stay apart from the new ones, with an
  `irregular_region` doubt.
- Wrapped text that keeps to one column gives the same `parted_table` doubt next to rows that were
  taken in as it does between two tables with only horizontal rules.

Tables with only horizontal rules
- Horizontal rules with matching ends are a table if at least two of the bands between them show
  columns. A band does if its words have a lane, or most of its lines have a wide gap. The table runs
  from the first such band to the last.
- Such a table is nested in a ruled cell, even a plain box, if all its rules are in that one cell and
  clear of the cell's rules. Underlines that pass for such a table count as one.
- Any other band of several lines is prose, which ends the table. But it is a row if a single band of
  columns would otherwise be left over, and its text comes within a gap's width of at most one column
  in each of the nearest such bands above and below.
- A band that is empty, or has one line and shows no columns, is a row unless it is a *caption*, which
  parts the table. From the top down, it is one if it is over one and a half times as tall as the band
  just below, that band has lanes with a label in every part between them, and each side keeps two
  bands that show columns. Its words are then unplaced.
- Where a caption, or only wrapped text that keeps to one column, parts two tables, the lower gets a
  `parted_table` doubt, after its others. Its box is the space between them, as wide as the lower.
- Ruled tables inside a band count as one word each, if some of the band's own text is level with one
  of them. Otherwise they end the table.
- But several lines that show no columns without those tables are prose, unless they keep to one
  column. That is judged by the nearest bands above and below that have lanes of their own, in the
  table that they would otherwise be a row of. With no such band they are a row.
- A band ends a table, or stops a ruled one from growing, if it holds a narrower table with only
  horizontal rules. That one has to lie between the band's rules, but may stick out at a side.
- The band stays a row if its other words show columns, if one of them is level with a table in it, or
  if a band that shows columns would otherwise be in no table. A band that itself only holds a table
  doesn't count for that. If either of two such bands would save a row, the lower one stays.
- Ends match within the tolerance, directly or through other rules. The table is as wide as its
  longest rule, and a rule whose ends are further than the tolerance from that one's is a doubt.
- A rule counts even if vertical ones touch it, unless they make a table with it, or a chart's axes.
  An axis is more than a tenth as long as the rule, and within a tenth of one of its ends.

Words
- A word of only spaces is still a word, and closes a gap as any other does.
- A word belongs to the smallest table, and then the cell, that has its center. A center that is on
  a border goes to the right or below.
- A word is doubtful if it crosses a border by more than the tolerance, or a quarter of its own size.
  A nested table's border counts too.
- Where a cell was left whole at a clear gap, each of its words that lies across the gap is doubtful.

Leaders
- A *leader* is a word of four or more full stops and nothing else, which follows another word on its
  line by no more than that word's height.
- Two words are on a line if half of the shorter is level with the other. The dots have to begin right
  of where the other word begins, and may overlap it. Any word will do, even other dots, a word of only
  spaces, or one beyond a rule.
- Tables, columns, rows, headers and their doubts are found as if the leaders weren't there. A leader
  is then placed by its center, and can be doubtful, like any word.
- Where leaders reach into a gap, its break goes halfway from their furthest right end to the gap's
  right side, rounded to the left. If one runs past that side, the break is on that side. A break that
  continues a column line stays on it. An `unclear_gap` doubt is where its break would go.
- The leaders that count for a gap are those whose centers are in the cells that it runs through.
- A cell whose text lies across a gap stays whole, even if leaders move the break past that text.
- A leader is still a word for rules 3 and 11. One in a column break's way leaves its cell whole, and
  one in a row break's way keeps the lines in one row. Headers then go by the cells as they are.
- Where no straight break misses every word and keeps the dots with the text that they follow, leaders
  can add a column or leave a cell whole.
- Paths leave leaders out, and a heading that has only leaders is blank.

Unruled columns
- A gap is clear if more lines of text have it than cross it, and two lines have it. One is enough if
  a column line from elsewhere in the table runs into the gap, and the break then continues that line.
- Where gaps and lanes are measured, a word with no width counts as one unit wide.
- Two breaks need a line with text between and on both sides of them, unless one continues a line
  or a pair lies between them.
- A gap of two thirds the width, or one that too few lines have, is a doubt and not a break.
- A cell is left whole if any of its text, any other word or a nested table is in the break's way.
  So is a heading above the first gap, if it is centered or at the left.

Unruled rows
- Tables and columns are found first. Their rows are the *ruled rows*, which `--rows ruled` keeps.
- A ruled row's words form lines as a cell's do, but across the row. Those of nested tables are left
  out, and so are those of cells that span several ruled rows, which stay whole and span the new rows.
- A line divides into *parts* at its cells' sides, and at each `crossed_gap` where it has room for a
  break. A part is a label or a figure, as for headers, and a blank one doesn't count.
- A line is an *entry* if it has a figure right of a label, or right of text in the first column.
- A part is in the first column if its cell, or its piece of one, begins at the table's left side.
- `auto` splits a table if more than half of its entries share their ruled row with another, and then
  only the ruled rows with several. A line starts a row if its part in the first column begins with a
  capital or a digit, in any script and after any spaces, or if it is an entry and the row so far has one.
- `lines` starts a row at every line, even a blank one, in every table that has several columns before
  its rows are split, or would have if no leader were in a break's way.
- Each start then gets a break halfway between the lowest bottom of the lines above and the highest top
  of those below, rounded toward the page's top. One that would pass through any word on the page, or
  a nested table, isn't made. It may touch them, and it doesn't run through a cell that stays whole.
- A line with no height that lies right on a break goes to the row below, and counts for its doubts.
- A cell that was left whole at a `crossed_gap` is split there in each new row that has room. Each new
  row that hasn't gets that doubt, from the top down, in the old one's place.
- A heading that was taken to span unruled columns spans them in each new row, and keeps its one doubt.
- Headers, paths, `unruled_sides`, nesting and doubtful words go by the new cells.
- A row gets the first doubt that fits: `joined_entries` if it has several entries, `lone_label` if
  `auto` made it by a break and a line with text in the first column isn't an entry, or `unruled_rows`
  if its filled cells all have several lines. `ruled` gives only the last.
- A row also gets `joined_entries` if it has several entries once the words of cells that span rows are
  counted, each in the row that has its center. Those words still split no row.

Headings and blocks
- In a ruled column, the lanes of the topmost cell that has any divide it into *headings*. The lanes
  of all the words below that cell divide them into *blocks*. A nested table's words don't count.
- They pair off from the left if there are as many of each. With one heading fewer, the first block
  has none. The pairing stands only if a lane parts each pair, or that first block, from the next.
- Then no break and no doubt falls between a heading and its block, or the block's shorter lines.
  Where no pairing stands, gaps are judged as above.
- The lane between two pairs, or after that first block, always gets a break, however few lines have
  it. A cell is still left whole, with a doubt, if a word or a nested table is in the break's way.
- A clear gap inside a block is a break if the heading spans it, or if the block is the table's first
  and its heading is right of the gap. Otherwise it is a doubt.
- A heading that spans a break is left whole, with a doubt.
- A break that continues a drawn rule stays, whatever the pairing.

Headers
- Headers are inferred from spans and text, without fonts, unless an option gives their count.
- The first row is a header, and so is each next one that a header reaches into, or whose labels
  divide a heading or name a blank column. A label has a letter, or is a year from 1900 to 2099.
- A header that reaches the table's bottom doesn't count for that. Nor does naming the first column,
  or naming any in a row that also has figures.
- A table gets one `header_rows` doubt if an inferred header row has a figure in a cell that begins right
  of the first column. Blank cells and leaders aren't figures. `--header-rows` gives no such doubt.
- The first column is a header, and so is each next one whose labels divide a heading.
- The last row and the last column are headers only if an option says so.
- A path has the headings that cover all of a cell, without the blank ones.
