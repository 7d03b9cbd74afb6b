#!/bin/sh
# Runs the built program, $PROGRAM, in an empty folder.
set -eu

printf 'id,text,context\ngate,Stanna!,Vakt\n' > lines.csv
test "$("$PROGRAM" status)" = "1 line, 1 word"
