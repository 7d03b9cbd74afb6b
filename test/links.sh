#!/bin/sh
# Three runs start together: in a game's folder, in one that links to its ledger, and through a link
# to the whole folder. The game's outbox is a link too.
set -eu

mkdir a b post
ln -s ../a/ledger.json b/ledger.json
ln -s ../post a/outbox
ln -s a whole
for folder in a b; do
  echo '{"vendors": [{"name": "v", "currency": "SEK", "minimum": 0, "rates": {"de": 1}}]}' \
    > $folder/settings.json
  { echo id,text,context; seq 5000 | sed 's/.*/&,Rad &,/'; echo "own,Bara $folder,"; } \
    > $folder/lines.csv
done

(cd a && "$PROGRAM" init)
for folder in a b whole; do
  (cd $folder; code=0; "$PROGRAM" order || code=$?; echo "exit $code") > $folder.out 2>&1 &
done
wait

cat > expected <<END
batches: ledger.json is a symbolic link. Share the whole folder instead
exit 2
END
diff expected b.out
test "$(echo $(ls -A b))" = 'ledger.json lines.csv settings.json'

cat > expected <<END
No new orders or notices
Order 1 to v: 10,002 words, 10002.00 SEK
Wrote outbox/v/order-0001-de.csv
Wrote outbox/v/order-0001-estimate.txt
exit 0
exit 0
END
LC_ALL=C sort a.out whole.out | diff expected -
test -f post/v/order-0001-de.csv
