# Notes

## Open questions
None.

## Rules that must always hold
1. Every word appears exactly once, in a cell or in the list of unplaced words.
2. The cells of a table cover its grid without overlapping.
3. An unruled column break or row break never passes through a word, even a leader. Nor does a row
   break pass through a nested table.
4. A table that is cleanly ruled, with no clear gaps in its columns, comes back with exactly the
   cells and spans that were drawn, unless `--rows auto` or `lines` splits its rows.
5. A cell border that nobody drew is never passed off as a drawn one.
6. The order in which the rules are listed, and where the table is on the page, don't change it. Nor
   does a border drawn clear around the page change its cells or paths.
7. A row with text in several columns is never lost because a ruled table grows or reaches further,
   because a caption parts a table or a narrower table ends it, or, with only horizontal rules,
   because text wraps within its column.
8. Where headings and blocks pair off, every figure is under its own heading, whether the headings
   are set left, centered or right. This doesn't cover a heading that `--rows` has itself cut into
   rows. Rule 3 outranks it.
9. Except with `--rows ruled`, two entries never share a row without a doubt.
10. No header path has a leader in it.
11. In a row that a ruled table takes in, no cell spans a drawn column line without a doubt.
12. Right of the first column, a figure is never inferred to be a column's heading without a doubt.

## Other rules that a user would notice
These add to what README.md says, and use its terms.

Rules and tables
- Rules within the tolerance of each other, directly or through others, belong to one table, and
  those that line up are moved to where the longest is. A rule with no length is ignored.
- It takes three rules to make a table. A plain box, even a page's border, is a table of one cell.
- At an open top or bottom, a table reaches to where most of its vertical rules end, if there are words.
- A missing corner becomes a cell, and a region that isn't a rectangle is cut across into several.
- A table of any kind is nested if all of it is in one cell, clear of that cell's rules.
- A rule that belongs to no table, and is longer than the tolerance, is a doubt of the smallest table
  that it reaches into.
- Tables and cells are listed from the top down, and then from left to right.

Bands
- A *lane* is an upright strip, at least as wide as a gap that splits a column, that runs from top to
  bottom through some words, touches none, and has some on each side. They needn't be on one line.
- Words show columns if they have a lane, or most of their lines have a wide gap.
- Ruled tables inside a band count as one word each, if some of the band's own text is level with one
  of them. Otherwise they end the table.
- Whether text beside a box keeps to one column is judged by the nearest bands above and below that
  have lanes of their own, in the table that it would otherwise be a row of. With no such band it is a row.
- A narrower table has to lie between a band's rules to end the wider one, but may stick out at a side.
  It stops a ruled table from growing too.
- A band that itself only holds a table doesn't count as a row that would be lost. If either of two
  bands around narrower tables would save a row, the lower one stays.

Vertical rules through only some rows
- A table that reaches over blanks does so on just the sides that it must.
- A box across the line of an inner vertical rule stops a table from growing, as prose beside a box does.
- An underline in a band doesn't stop it. A rule that doesn't match, but reaches from the band's
  first column to its last, does.
- Only a line between ruled cells is a drawn column line, so a tick draws none.
- A row that is taken in is also split at gaps, as any row is.
- A gap that is due a break on a drawn line has no `unclear_gap` doubt. But that splits no other ruled
  cell, and raises no doubt there.
- Where no rule closed the table's top or bottom, its rows still stay apart from the new ones, with an
  `irregular_region` doubt.
- Wrapped text that keeps to one column gives the same `parted_table` doubt next to rows that were
  taken in as it does between two tables with only horizontal rules.

Tables with only horizontal rules
- Such a table runs from its first band that shows columns to its last. Between them, a band that is
  empty or has one line is a row, unless it is a caption.
- A band of several lines that shows no columns is prose. But it is a row if a single band of columns
  would otherwise be left over, and its text comes within a gap's width of at most one column in each
  of the nearest such bands above and below.
- Captions are found from the top down. The band below one needs lanes, with a label in every part
  between them.
- A `parted_table` doubt comes after the table's others. Its box is the space between the two tables,
  as wide as the lower.
- Ends match within the tolerance, directly or through other rules. The table is as wide as its
  longest rule, and a rule whose ends are further than the tolerance from that one's is a doubt.
- A rule counts even if vertical ones touch it, unless they make a table with it, or a chart's axes.
  An axis is more than a tenth as long as the rule, and within a tenth of one of its ends.

Words
- A word of only spaces is still a word, and closes a gap as any other does.
- A word belongs to the smallest table that has its center. A center that is on a border goes to the
  right or below.
- A word is doubtful if it crosses a border by more than the tolerance, or a quarter of its own size.
  A nested table's border counts too.
- Where a cell was left whole at a clear gap, each of its words that lies across the gap is doubtful.

Leaders
- Two words are on a line if half of the shorter is level with the other. The dots have to begin right
  of where the other word begins, and may overlap it. Any word will do, even other dots or only spaces.
- A table's doubts are found without its leaders too, but a leader can be a doubtful word.
- A break that leaders move is rounded to the left. If one runs past the gap's right side, the break is
  on that side. An `unclear_gap` doubt is where its break would go.
- The leaders that count for a gap are those whose centers are in the cells that it runs through.
- A cell whose text lies across a gap stays whole, even if leaders move the break past that text.

Unruled columns
- A gap is clear if more lines of text have it than cross it, and two lines have it. One is enough if
  a column line from elsewhere in the table runs into the gap, and the break then continues that line.
- Where gaps and lanes are measured, a word with no width counts as one unit wide.
- Two breaks need a line with text between and on both sides of them, unless one continues a line
  or a pair lies between them.
- A gap of two thirds the width, or one that too few lines have, is a doubt and not a break.
- A cell is left whole, with a doubt, if any of its text, any other word or a nested table is in the
  break's way. So is a heading above the first gap, if it is centered or at the left.

Headings and blocks
- In a ruled column, the lanes of the topmost cell that has any divide it into *headings*. The lanes
  of all the words below that cell divide them into *blocks*. A nested table's words don't count.
- Under a blank corner the first block has no heading. A lane has to part it from the first pair too,
  and gets a break.
- Where a pairing stands, no break and no doubt falls between a heading and its block, or the block's
  shorter lines.
- A clear gap inside a block is a break if the heading spans it, or if the block is the table's first
  and its heading is right of the gap. Otherwise it is a doubt.
- A heading that spans a break is left whole, with a doubt.
- A break that continues a drawn rule stays, whatever the pairing.

Unruled rows
- A ruled row's lines leave out the words of nested tables.
- A line divides into *parts* at its cells' sides, and at each `crossed_gap` where it has room for a
  break. Each part is a label or a figure, and a blank one doesn't count.
- A part is in the first column if its cell, or its piece of one, begins at the table's left side.
- The capital or digit that starts a row may be in any script, and come after spaces.
- `lines` starts a row even at a blank line. It counts a table's columns before its rows are split, and
  as if no leader were in a break's way.
- A break is halfway between the lowest bottom of the lines above and the highest top of those below,
  rounded toward the page's top. It may touch a word or a nested table.
- A line with no height that lies right on a break goes to the row below, and counts for its doubts.
- Each new row that has no room at a `crossed_gap` gets that doubt, from the top down, in the old one's
  place.
- A heading that was taken to span unruled columns spans them in each new row, and keeps its one doubt.
- Headers, paths, `unruled_sides`, nesting and doubtful words go by the new cells.

Headers
- Headers are inferred from spans and text, without fonts. The first row is a header, and so is each
  next one that a header reaches into, or whose labels divide a heading or name a blank column.
- A header that reaches the table's bottom doesn't count for that. Nor does naming the first column,
  or naming any in a row that also has figures.
- The first column is a header, and so is each next one whose labels divide a heading.
- The last row and the last column are headers only if an option says so.
- A path has the headings that cover all of a cell, without the blank ones.
