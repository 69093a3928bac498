#!/bin/sh
# Tries the built program, $PROGRAM. It runs in an empty folder.
set -eu

printf 'The sea sleeps.\n.\n' | "$PROGRAM" > out
grep -qF 'The sea sleeps.' out
