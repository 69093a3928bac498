#!/bin/sh
# Plays whole games with the built program, $PROGRAM. It runs in an empty folder.
set -eu

expect_text() {
  grep -qF -- "$1" out || { echo "expected '$1', but got: $(tail -n 40 out)"; exit 1; }
}

# A pasted page, where the writer only passes.
{
  echo 'The cold sea, far off, remembers the moon.'
  echo .
  yes pass | head -n 10
} | "$PROGRAM" > out
expect_text 'The poem:'

# A kept word that no sentence has room for.
printf 'Rain falls on the\n.\nkeep the\nquit\n' | "$PROGRAM" > out
expect_text '"the" is in the way.'

# A page of 5,000 words, with words kept at its two ends.
yes 'The wind tore at the shutters, and my mother slept.' | head -n 500 > long
printf 'keep wind#1 mother#500\npass\nchoose 1\n' | "$PROGRAM" long > out
expect_text 'The poem:'
tail -n 503 out | sed -n 2p | grep -q '^....wind'
tail -n 3 out | sed -n 1p | grep -q '^.\{38\}mother'

# A narrow column of 5,000 words, with a word broken at the end of every line.
yes "er's very old hands held the U.S. again, and a moth-" | head -n 500 > column
printf "keep mother's#1 u.s#500\nchoose 1\n" | "$PROGRAM" column > out
expect_text 'The poem:'
tail -n 503 out | sed -n 2p | grep -q ' moth-$'
tail -n 503 out | sed -n 3p | grep -q "^er's"
tail -n 3 out | sed -n 1p | grep -q '^.\{29\}U\.S\.'

# A draft of 2,500 words, whose first word has the other 2,500 within reach.
yes 'The wind tore the shutters' | head -n 1000 > plain
printf 'keep @501-1000\nswap the#1001\nswap the#1001 the#1\nstanza @1000\ndone\n' | "$PROGRAM" plain > out
[ "$(grep -c '^  [Tt]he#' out)" -eq 1000 ]
expect_text 'The draft fits the sentence patterns.'
sed -n '/^The poem:/,/^---/p' out > alone
[ "$(grep -c '^    The wind tore the shutters$' alone)" -eq 498 ]
[ "$(tail -n 11 alone | tr -d ' ' | tr '\n' /)" = 'The//wind//tore//the//shutters//--------------------------/' ]

# A paragraph of 5,000 words on one line plays as if it had come with a sentence on each line.
paste -s -d ' ' long > paragraph
moves='strike @2\nkeep wind#1 mother#500\ndraft\ntext\nchoose 1\n'
printf "$moves" | "$PROGRAM" --width 52 paragraph > out
expect_text 'The poem:'
printf "$moves" | "$PROGRAM" long | cmp - out

# A line of a million columns with no space takes 100,000 folds.
{ echo 'Rain falls'; head -c 1000000 /dev/zero | tr '\0' '*'; } > stars
"$PROGRAM" --width 10 stars < /dev/null > out
[ "$(grep -c '^ *[0-9]* | \*\{10\}$' out)" -eq 100000 ]

# A word of a million letters is cut in 100,000 pieces, and is kept whole from its first line.
{ echo 'We remember the'; head -c 1000000 /dev/zero | tr '\0' o; } > cut
printf 'keep @1-4\n' | "$PROGRAM" --width 10 cut > out
expect_text 'The poem:'
[ "$(grep -c '^o\{10\}$' out)" -eq 100000 ]
