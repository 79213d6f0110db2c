# Notes

## Open questions
- SPEC.md names no formats. The program reads one page as JSON and writes JSON, with y growing down
  the page. Is there an extractor whose format it should read instead?
- Rules and boxes don't say which rows are headers, so they are inferred from the spans. Is that
  enough, or should the input carry fonts?

## Rules that must always hold
1. Every word appears exactly once, in a cell or in the list of unplaced words.
2. The cells of a table cover its grid without overlapping.
3. An unruled column break is never placed through a word.
4. A table that is cleanly ruled, with no clear gaps in its columns, comes back with exactly the
   cells and spans that were drawn.
5. A cell border that nobody drew is never passed off as a drawn one.
6. The order in which the rules are listed, and where the table is on the page, don't change it.
