#!/bin/sh
# Keeps each word of the sample pages in turn, and checks every list of poems that $PROGRAM prints.
# It can take over a minute, so the gate leaves it out. To run it: PROGRAM=tmp/main slow/variety.sh
set -eu
pages=$(dirname "$0")/../pages
out=$(mktemp)
trap 'rm -f "$out"' EXIT

# Takes a page, and how many of its words some pattern has room for. Every list has to have three
# poems, in three moods and three spacings.
check() {
  tr -cs 'A-Za-z' '\n' < "$1" | tr 'A-Z' 'a-z' |
    awk 'NF { print "keep " $1 "#" ++seen[$1]; print "undo" }' | "$PROGRAM" "$1" > "$out"

  awk -v page="$1" -v placeable="$2" '
    /^I can see:/ { poems = moods = spacings = 0; split("", seen) }
    /^  [0-9]\. / { poems++; moods += !seen[$2]++; spacings += !seen[$3]++; list[poems] = $0 }
    /^Your turn/ {
      lists++
      if (poems == 3 && moods == 3 && spacings == 3) next
      wrong++
      for (at = 1; at <= poems; at++) print list[at]
    }
    END {
      printf "%s: %d lists, %d wrong\n", page, lists, wrong
      exit !(lists == placeable && wrong == 0)
    }' "$out"
}

check "$pages/harbour.txt" 150
check "$pages/bank.txt" 146
