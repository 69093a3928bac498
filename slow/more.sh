#!/bin/sh
# Keeps each word of the sample pages in turn, and checks that `more` brings a new poem, twice over.
# It can take over a minute, so the gate leaves it out. To run it: PROGRAM=tmp/main slow/more.sh
set -eu
pages=$(dirname "$0")/../pages
out=$(mktemp)
trap 'rm -f "$out"' EXIT

for page in "$pages/harbour.txt" "$pages/bank.txt"; do
  tr -cs 'A-Za-z' '\n' < "$page" | tr 'A-Z' 'a-z' |
    awk 'NF { print "keep " $1 "#" ++seen[$1] "\nmore\nmore\nundo" }' | "$PROGRAM" "$page" > "$out"

  turns=$(grep -c '^Your turn' "$out")
  misses=$(grep -c "^I haven't found any others" "$out" || true)
  echo "$page: $turns words kept, $misses lists with nothing new"
  [ "$turns" -gt 0 ] && [ "$misses" -eq 0 ] || exit 1
done
