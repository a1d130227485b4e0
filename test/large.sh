#!/bin/sh
# Grows a mythology of 1,000 tales from two runs at once, and checks that none is lost or doubled.
set -eu

describe() {
  for n in $(seq 1 200); do echo "wug$n has a long neck, spots, a curly tail and no zorble"; done
}

describe | "$PROGRAM" > first &
other=$!
describe | "$PROGRAM" > second
wait "$other"

echo book | "$PROGRAM" > book
grep -E '^[0-9]+\. How ' book | cut -d ' ' -f 2- > titles
test "$(wc -l < titles)" -eq 1000
test "$(sort -u titles | wc -l)" -eq 1000

describe | "$PROGRAM" > again
echo book | "$PROGRAM" | cmp - book
