#!/bin/sh
# Runs the built program on pages that are far larger than any real one, and checks what it finds.
set -eu

# Writes page.json by running some awk, which draws with rule, box and word.
draw() {
  awk '
    function rule(x1, y1, x2, y2) {
      printf "%s{\"x1\":%d,\"y1\":%d,\"x2\":%d,\"y2\":%d}\n", rules++ ? "," : "", x1, y1, x2, y2 > "rules"
    }
    function box(l, t, r, b) { rule(l, t, r, t); rule(l, b, r, b); rule(l, t, l, b); rule(r, t, r, b) }
    function word(x, y, text, width) {
      printf "%s{\"text\":\"%s\",\"left\":%d,\"top\":%d,\"right\":%d,\"bottom\":%d}\n",
        words++ ? "," : "", text ? text : "w", x, y, x + (width ? width : 10), y + 10 > "words"
    }
    BEGIN { '"$1"' }'
  { echo '{"rules":['; cat rules; echo '],"words":['; cat words; echo ']}'; } > page.json
}

# Expects so many tables of one shape, and so many cells that hold one word.
expect_tables() {
  "$PROGRAM" page.json --format text > out
  tables=$(grep -c "^Table .*: $2," out)
  cells=$(grep -Ec ': w(  | <|$)' out)
  [ "$tables $cells" = "$1 $3" ] || { echo "$2: found $tables tables and $cells cells"; exit 1; }
}

draw 'for (y = 0; y < 6000; y += 20) for (x = 0; x < 12000; x += 40) {
  box(x, y, x + 40, y + 20); word(x + 5, y + 5)
}'
expect_tables 1 '300 rows, 300 columns' 90000

draw 'for (y = 0; y <= 20000; y += 20) rule(0, y, 4000, y)
  for (y = 0; y < 20000; y += 20) for (x = 0; x < 4000; x += 40) word(x + 5, y + 5)'
expect_tables 1 '1,000 rows, 100 columns' 100000

# The same inside a border, with vertical rules through the headings alone.
draw 'for (y = 0; y <= 20000; y += 20) rule(0, y, 4000, y)
  for (y = 0; y < 20000; y += 20) for (x = 0; x < 4000; x += 40) word(x + 5, y + 5)
  for (x = 0; x <= 4000; x += 40) rule(x, 0, x, 20)
  box(-50, -50, 4050, 20050)'
expect_tables 1 '1,000 rows, 100 columns' 100000
grep -q '^Table 1: .* nested in table 0$' out

# A tall, empty band parts each table from the next.
draw 'for (y = 0; y < 10000; y += 100) for (x = 0; x < 10000; x += 100) {
  for (at = 0; at <= 40; at += 20) rule(x, y + at, x + 80, y + at)
  word(x + 5, y + 5); word(x + 45, y + 5); word(x + 5, y + 25); word(x + 45, y + 25)
}'
expect_tables 10000 '2 rows, 2 columns' 40000

# Each heading is nearer to the figures on its left than to its own.
draw 'for (y = 0; y <= 10000; y += 20) rule(0, y, 16000, y)
  for (y = 0; y < 10000; y += 20) for (x = 0; x < 16000; x += 80) word(x + (y ? 60 : 5), y + 5)'
expect_tables 1 '500 rows, 200 columns' 100000
[ "$(grep -c ': w  \[w; w\]$' out)" = $((499 * 199)) ]

draw 'for (y = 0; y < 5000; y += 50) for (x = 0; x < 10000; x += 100) {
  box(x, y, x + 80, y + 20); box(x, y + 20, x + 80, y + 40)
  word(x + 5, y + 5); word(x + 45, y + 5); word(x + 5, y + 25); word(x + 45, y + 25)
}'
expect_tables 10000 '2 rows, 2 columns' 40000

draw 'for (at = 0; at < 100000; at += 20) { box(at, at, 300000 - at, 300000 - at); word(at + 5, at + 5) }'
expect_tables 5000 '1 row, 1 column' 5000
grep -q '^Table 4999: .* nested in table 4998$' out

# No rule divides the entries, in a narrow table and a wide one.
for columns in 2 100; do
  draw 'width = 40 * '$columns'; height = 2000000 / '$columns'
    box(0, 0, width, height)
    for (y = 0; y < height; y += 20) for (x = 0; x < width; x += 40) word(x + 5, y + 5, x ? "1" : "w")'
  expect_tables 1 "[0-9,]* rows, $columns columns" $((100000 / columns))
done

# Every third line runs across the gap, so each new row has to be tried there.
draw 'box(0, 0, 80, 1200000)
  for (y = 0; y < 1200000; y += 60) {
    word(5, y + 5, "A"); word(45, y + 5, "1"); word(5, y + 25); word(45, y + 25, "2")
    word(5, y + 45, "Section", 60)
  }'
expect_tables 1 '60,000 rows, 2 columns' 20000
[ "$(grep -c 'so the cell was left whole' out)" = 20000 ]

# Leaders follow half of the words, in a long table and a wide one.
for columns in 2 100; do
  draw 'width = 60 * '$columns'; height = 1000000 / '$columns'
    box(0, 0, width, height)
    for (y = 0; y < height; y += 20) for (x = 0; x < width; x += 60) {
      word(x + 5, y + 5, x ? "1" : "w"); word(x + 18, y + 5, "........", 40)
    }'
  "$PROGRAM" page.json --format text > out
  [ "$(grep -c ': 1 \.*  \[w; 1\]$' out)" = $(((50000 / columns - 1) * (columns - 1))) ]
done

# All of the dots lie on one another, so most follow thousands of words.
draw 'box(0, 0, 80, 40); for (at = 0; at < 100000; at++) word(-1000 + at % 300, at % 7, "....", 400)'
"$PROGRAM" page.json --format text > out
[ "$(tail -n 1 out | wc -w)" = 100000 ]

# Vertical rules run through the headings alone, under a blank corner, and every other column is empty.
draw 'for (y = 0; y <= 20000; y += 20) rule(0, y, 8000, y)
  for (x = 40; x < 8000; x += 40) { rule(x, 0, x, 20); word(x + 5, 5) }
  for (y = 20; y < 20000; y += 20) for (x = 0; x < 8000; x += 80) word(x + 5, y + 5)'
expect_tables 1 '1,000 rows, 200 columns' 100099

# Every other table is narrower. The last of those stays nested, or the row below it would be lost.
draw 'for (y = 0; y < 600000; y += 60) {
    for (at = 0; at <= 40; at += 20) rule(0, y + at, y % 120 ? 70 : 80, y + at)
    word(5, y + 5); word(45, y + 5); word(5, y + 25); word(45, y + 25)
    if (y % 120 == 0) { word(5, y - 12, "Caption", 50); word(5, y + 42, "Note", 50) }
  }
  rule(0, y, 80, y); word(5, y + 5); word(45, y + 5); rule(0, y + 20, 80, y + 20)'
expect_tables 9999 '2 rows, 2 columns' 40002
grep -q '^Table 9999: .* nested in table 9998$' out

# A rule follows every second entry, but half of those rules cross only the amounts.
draw 'box(0, 0, 80, 1000000); rule(40, 0, 40, 1000000)
  for (y = 0; y < 1000000; y += 20) { word(5, y + 5); word(45, y + 5, "1") }
  for (y = 0; y < 1000000; y += 40) rule(y % 80, y, 80, y)'
"$PROGRAM" page.json --format text > out
[ "$(grep -c 'several lines with figures' out)" = 25000 ]
