#!/bin/sh
# Runs each command that README.md shows after a $, and expects it to print just what's shown.
set -eu

project=$(dirname "$0")/..
cp -r "$project/example" game

# A transcript is an indented block that starts with a command.
awk '/^    \$ / { inside = 1 } !/^    / { inside = 0 } inside { print substr($0, 5) }' \
  "$project/README.md" > shown
test -s shown

batches() { "$PROGRAM" "$@"; }

sed -n 's/^\$ //p' shown | while read -r command; do
  printf '$ %s\n' "$command"
  (cd game && eval "$command") < /dev/null 2>&1 || echo "(exit code $?)"
done > printed
diff shown printed
