#!/bin/sh
# Pastes into $PROGRAM on a real terminal, since the simulated one has no Ctrl-D. It runs in an
# empty folder.
set -eu

if ! script --version 2>/dev/null | grep -q util-linux; then
  echo "it needs util-linux's script, to make a terminal" > "$SKIP_FILE"
  exit 0
fi

# Types its input at the terminal, and saves the screen in out.
on_terminal() {
  timeout 30 script -qc '"$PROGRAM"; echo "exit $?"' /dev/null > out
}

expect_text() {
  grep -qF -- "$1" out || { echo "expected '$1', but got: $(tail -n 20 out | cut -c -200)"; exit 1; }
}

# The game goes on when a paste is ended with Ctrl-D.
printf 'The cold sea remembers the moon.\n\004keep sea\nquit\n' | on_terminal
expect_text '[sea]'
