#!/bin/sh
# A large test takes time in proportion to its size, whichever way it's large. Each of these takes
# a second or so, and would take minutes if every piece had to look at all those before it.
set -eu

# Compiles test.vt at 50 Hz, with room for 100,000 pictures, and checks its exit code and a part of
# what it says.
expect() {
  code=0
  timeout 30 "$PROGRAM" test.vt --refresh 50 --memory 400000 --json > said 2>&1 || code=$?
  if [ "$code" != "$1" ] || ! head -c 200 said | grep -qF "$2"; then
    echo "$3: expected exit code $1 and $2, but got $code: $(head -c 200 said)"
    exit 1
  fi
}

# A million steps on one line, as a script that shuffles trials might write them.
{ echo 'canvas 1'; yes 'pause 20ms' | head -n 1000000 | tr '\n' ' '; echo 'pause 30ms'; } > test.vt
expect 1 'test.vt:2:11000001: pause: 30 ms' 'a miss on a long line'

# Writes the text 500,000 times, with each & as a count from 1.
many() { seq 500000 | sed "s|.*|$1|"; }

# Each of these prints a test.
shapes() { many 'shape s& cross 1 red'; echo 'show s500000 for 20ms'; }
comments() { many '// &'; echo 'pause 20ms'; }
layers() { echo 'together {'; many 'show a at &,0 for 20ms'; echo '}'; }
pictures() { many 'show a at &,0 for 20ms pause 20ms'; }
steady_trials() { echo 'rounding steady'; many 'show a for 20ms pause 40ms'; }
deep_blocks() { many 'repeat 1 {' | head -n 999; many 'pause 20ms'; many '}' | head -n 999; }
holds() { many 'hold a at &,0 { pause 20ms }'; }
held_trials() { echo 'hold a {'; many 'show a at &,0 for 20ms pause 20ms'; echo '}'; }
deep_holds() { many 'hold a {' | head -n 999; many 'pause 20ms'; many '}' | head -n 999; }

# Each is the name of a test, and how many frames it has.
for case in shapes:1 comments:1 layers:1 pictures:1000000 steady_trials:1500000 \
  deep_blocks:500000 holds:500000 held_trials:1000000 deep_holds:500000
do
  # The shape is wide enough to reach the canvas from each of its places.
  { echo 'canvas 1 shape a circle 1000000x1 red'; "${case%:*}"; } > test.vt
  expect 0 "\"frames\":${case#*:},\"picture_bytes\"" "$case"

  # A comment would take the rest of the line with it.
  grep -v // test.vt | tr '\n' ' ' > joined.vt
  mv joined.vt test.vt
  expect 0 "\"frames\":${case#*:},\"picture_bytes\"" "$case on one line"
done
