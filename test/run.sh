#!/bin/sh
# Plays the built program, $PROGRAM, through a pipe. It runs in an empty folder.
set -eu

expect_text() {
  grep -qF -- "$1" out || { echo "expected '$1', but got: $(tail -n 40 out)"; exit 1; }
}

printf 'say keep\nwait 40\n' | "$PROGRAM" --evening 1 > out
expect_text "> 17:40  Kit: Keep it, it was Dad's."
expect_text 'The mustard is lifted onto the mantelpiece'

"$PROGRAM" --help > out
expect_text usage
