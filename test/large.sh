#!/bin/sh
# A game of 100,000 lines is ordered, returned, half rewritten, exported, and then invoiced.
set -eu

# Writes lines of ten words, some far commoner than others. Every other line ends with $1.
write_lines() {
  awk -v ending="$1" 'BEGIN {
    srand(1)
    print "id,text,context"
    for (line = 0; line < 100000; line++) {
      text = "rad" line
      for (word = 0; word < 8; word++) text = text " ord" int(30000 ^ rand())
      print line "," text " " (line % 2 ? ending : "slut") ",scen " int(line / 50)
    }
  }' > lines.csv
}

expect_line() {
  grep -qxF -- "$1" out || { echo "expected '$1', but got: $(head out)"; exit 1; }
}

echo '{"vendors": [{"name": "v", "currency": "SEK", "minimum": 0, "rates": {"de": 1},
  "discounts": {"close": 50}}]}' > settings.json
write_lines slut
"$PROGRAM" init
"$PROGRAM" order > out
expect_line 'Order 1 to v: 1,000,000 words, 1000000.00 SEK'

awk -F, -v OFS=, 'NR > 1 { $5 = toupper($4) } { print }' outbox/v/order-0001-de.csv > back.csv
"$PROGRAM" receive back.csv > out
expect_line 'back.csv: 100000 accepted'

write_lines stopp
"$PROGRAM" order > out
expect_line 'Order 2 to v: 500,000 words, 250000.00 SEK'
test "$("$PROGRAM" export de | wc -l)" -eq 50001

# Every line is finished or borrows, so the draft has just what came back.
"$PROGRAM" export de --draft > out
awk -F, 'NR == 1 { print "id,text" } NR > 1 { print $2 "," $5 }' back.csv | cmp - out

"$PROGRAM" invoice 1 F-1 999999.99 > out
expect_line 'Recorded invoice F-1 for order 1: due is 0.01 SEK'
"$PROGRAM" account | tr -s ' ' > out
expect_line 'total v SEK 1250000.00 1000000.00 250000.00 0.00 0.00 1250000.00 999999.99 0.01'
