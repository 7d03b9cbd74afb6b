#!/bin/sh
# Fills in an order sheet that the built program wrote, and returns it after a line was canceled.
set -eu

cp "$(dirname "$0")/../example/lines.csv" "$(dirname "$0")/../example/settings.json" .

expect_line() {
  grep -qxF -- "$1" out || { echo "expected '$1', but got: $(cat out)"; exit 1; }
}

"$PROGRAM" init
"$PROGRAM" order > out
expect_line 'Order 1 to nordord: 36 words, 54.50 SEK'
expect_line "Waiting for kotoba's minimum: 18 words, 36.76 EUR short"

sed 's/staden/byn/' lines.csv > rewritten
mv rewritten lines.csv
"$PROGRAM" order > out
expect_line 'Wrote outbox/nordord/notice-0001-cancel.csv'

sed -e 's/inbrott\.,,/inbrott.,Nachts darf niemand in die Stadt.,/' -e 's/!",,/!",Willkommen!,/' \
  -e 's/Visst\.,,/Visst.,Klar.,/' outbox/nordord/order-0001-de.csv > back.csv
code=0
"$PROGRAM" receive back.csv > out || code=$?
test "$code" = 1
expect_line 'back.csv: 1 outdated, 1 refused, 1 blank, 2 accepted'
expect_line '  row 3, item 2: the translation is missing {name}'

"$PROGRAM" order --top-up > out
grep -q ',close,88,.*Nachts darf' outbox/nordord/order-0002-de.csv

"$PROGRAM" export de > out
printf 'id,text\nsmith.yes,Klar.\nguard.yes,Klar.\n' | diff - out

"$PROGRAM" account 1 > out
expect_line 'fr        new     canceled       9   3.71'
code=0
"$PROGRAM" invoice 1 F-17 54.50 > out || code=$?
test "$code" = 1
expect_line 'Refused invoice F-17 for order 1: due would be -39.05 SEK'
"$PROGRAM" invoice 1 F-17 15.45 > out
expect_line 'Recorded invoice F-17 for order 1: due is 0.00 SEK'
