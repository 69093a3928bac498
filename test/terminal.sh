#!/bin/sh
# Pastes into $PROGRAM on a real terminal, since the simulated one has no Ctrl-D and no limit on
# a line. It runs in an empty folder.
set -eu

if ! script --version 2>/dev/null | grep -q util-linux; then
  echo "it needs util-linux's script, to make a terminal" > "$SKIP_FILE"
  exit 0
fi

# Types its input at the terminal. What the program prints goes to out, and its exit code to code.
# The input has to be under 8 KB, or script itself stalls. Any arguments go to the program.
on_terminal() {
  timeout 30 script -qc '"$PROGRAM" '"$*"' > out 2>&1; echo $? > code' /dev/null > /dev/null
}

fail() {
  printf '%s, but it exited with %s after:\n' "$1" "$(cat code)"
  tail -n 12 out | cut -c -200
  exit 1
}

# Whether the game that was just played is the one that the file called page gives.
is_as_from_file() {
  printf "$moves" | "$PROGRAM" page > expected
  [ "$(cat code)" = 0 ] && grep -q 'The poem:' expected && tail -n +2 out | cmp -s - expected
}

moves='keep sea\ndone\n'

# However a paste is ended, the game is played.
printf 'The cold sea remembers the moon.' > page
for ending in '\n.\n' '\n . \n' '\r.\r' '\n\004' '\004\004'; do
  { cat page; printf "$ending$moves"; } | on_terminal
  is_as_from_file || fail "expected the file's game after the ending $ending"
done

is_refused_as_cut() {
  [ "$(cat code)" = 1 ] && grep -q 'the terminal has cut line 2 short' out
}

# A paragraph that's too long for the terminal isn't played with its end missing.
{ echo 'The sea sleeps.'; yes 'Rain falls.' | head -n 500 | tr '\n' ' '; } > page
{ cat page; printf '\n.\n'; } | on_terminal
is_refused_as_cut || fail 'expected a long paragraph to be refused'
{ cat page; printf '\n.\n'; } | on_terminal --width 60
is_refused_as_cut || fail 'expected a long paragraph to be refused with --width too'

# A line that's under the limit arrives whole. Any other is refused as cut, wherever in a character
# the cut falls.
for size in 4093 4094 4095 4096 4097 4098 4099 4100 4101 4102 8000; do
  { echo 'The sea sleeps.'; printf "%$((size - 6))s海辺" ''; } > page
  if [ "$size" -lt 4095 ]; then
    { cat page; printf "\n.\n$moves"; } | on_terminal
    is_as_from_file || fail "expected a line of $size bytes to arrive whole"
  else
    { cat page; printf '\n.\n'; } | on_terminal
    is_refused_as_cut || fail "expected a line of $size bytes to be refused as cut"
  fi
done
