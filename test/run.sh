#!/bin/sh
# Talks to the built program, $PROGRAM, in an empty folder.
set -eu

printf '%s\n' "Why is the giraffe's neck so long?" 'Why does it have a neck?' contents |
  "$PROGRAM" > out
grep '^[0-9]' out > titles
printf '%s\n' '1. How the Giraffe Got Its Neck' '2. How the Giraffe Got Its Long Neck' |
  diff - titles

"$PROGRAM" --help | grep -q usage
