#!/bin/sh
# Runs the built program, $PROGRAM, on the README's example and on what can go wrong around it.
set -eu
example="$(dirname "$0")/../examples/sales.json"

expect_exit() {
  expected=$1
  shift
  code=0
  "$@" > out 2> err || code=$?
  [ "$code" = "$expected" ] || { echo "$*: expected $expected, but got $code: $(cat err)"; exit 1; }
}

expect_exit 0 "$PROGRAM" "$example" --format text
diff - out <<'END'
Table 0: 4 rows, 3 columns, at (0, 20)-(240, 100)
  rows 0-1, column 0: Region  (header)
  row 0, columns 1-2: Sales  (header)
  row 1, column 1: Q1  (header)
  row 1, column 2: Q2  (header)
  row 2, column 0: North  (header)
  row 2, column 1: 120  [North; Sales > Q1]
  row 2, column 2: 135  [North; Sales > Q2]
  row 3, column 0: South  (header)
  row 3, column 1: 98  [South; Sales > Q1]
  row 3, column 2: 101  [South; Sales > Q2]
  Doubt at (80, 20)-(240, 40): This was taken as a heading over all the unruled columns below it, but may name just one.

Unplaced words
  Results
END

# Other programs rely on the JSON's names.
expect_exit 0 "$PROGRAM" < "$example"
tr -d ' \n' < out > compact
grep -qF '{"span":{"row":2,"column":2,"row_span":1,"column_span":1},"box":{"left":176,"top":60,"right":240,"bottom":80},"unruled_sides":["left"],"after_break":true,"text":"135","role":"body","column_path":["Sales","Q2"],"row_path":["North"],"words":[{"id":7,"text":"135","box":{"left":212,"top":65,"right":230,"bottom":75}}],"nested_tables":[]}' compact
grep -qF '"unplaced_words":[{"id":0,"text":"Results",' compact

# The ends of the coordinates' range overflow nothing.
low=-2147483648 high=2147483647
cat > huge.json <<END
{"rules": [{"x1": $low, "y1": $low, "x2": $high, "y2": $low}, {"x1": $low, "y1": $high, "x2": $high, "y2": $high},
           {"x1": $low, "y1": $low, "x2": $low, "y2": $high}, {"x1": $high, "y1": $low, "x2": $high, "y2": $high}],
 "words": [{"text": "all", "left": $low, "top": $low, "right": $high, "bottom": $high}]}
END
expect_exit 0 "$PROGRAM" huge.json --format text
grep -qx '  row 0, column 0: all' out
expect_exit 0 "$PROGRAM" huge.json --tolerance 4294967295 --min-gap 4294967295

head -c 200 "$example" > cut.json
expect_exit 1 "$PROGRAM" cut.json
[ ! -s out ]
expect_exit 2 "$PROGRAM" missing.json
[ ! -c /dev/full ] || expect_exit 3 sh -c '"$PROGRAM" huge.json > /dev/full'
