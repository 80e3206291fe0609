#!/bin/sh
# A large test takes time in proportion to its size. Each of these takes a second or so, and would
# take minutes if every piece had to look at all those before it.
set -eu

# Compiles standard input with a step added that misses, and expects to be told that step's place.
expect_miss_at() {
  { cat; echo 'pause 30ms'; } > test.vt
  code=0
  timeout 30 "$PROGRAM" test.vt --refresh 50 --memory 1MB 2> told || code=$?
  if [ "$code" != 1 ] || [ "$(cut -d: -f2,3 told)" != "$1" ]; then
    echo "expected a miss at $1, but got exit code $code: $(head -c 200 told)"
    exit 1
  fi
}

# A million steps on one line, as a script that shuffles trials might write them.
{ echo 'canvas 1'; yes 'pause 20ms' | head -n 1000000 | tr '\n' ' '; } | expect_miss_at 2:11000001
