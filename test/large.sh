#!/bin/sh
# Runs tests at the limits through the built program: 24 hours of trials, a great many misses, and
# the most events that there can be.
set -eu
. "$(dirname "$0")/helpers.sh"

cat > day.vt <<'END'
canvas 800x600
shape dot circle 10 red
shape cross cross 5 white
repeat 86400 {
  show cross for 105ms within 15ms
  together {
    show dot for 395ms drift to 90,0
    show cross for 395ms flicker 10Hz
  }
  pause 500ms
}
END

# The 25 pictures of a trial fit, but those of all the trials don't, so pauses have to load.
"$PROGRAM" day.vt --refresh 59.94 --memory 48MB --out list
grep -qF '5,178,816 frames: requested 86400000.000 ms, actual 86400000.000 ms' list
grep -qF '48,000,000 of 48,000,000 bytes, in 25 slots' list
tail -n 1 list | grep -qE '^ *5178786 +30 +pause$'

"$PROGRAM" day.vt --refresh 59.94 --memory 48MB --json --out list
tail -c 60 list | grep -qF '{"do":"pause","first_frame":5178786,"frames":30}]}'

# The same day under a held cross takes one slot more.
sed 's/^repeat/hold cross at 0,50 { repeat/; $s/}/} }/' day.vt > held.vt
"$PROGRAM" held.vt --refresh 59.94 --memory 49920000 --out list
grep -qE '^ +4 +hold cross +0 +5178816 ' list
tail -n 1 list | grep -qE '^ *5178786 +30 +pause on picture [0-9]+ from slot [0-9]+$'

# However many steps miss, each is told. At 50 Hz, each of these pauses is 10 ms out.
{ echo 'canvas 1'; seq 100000 | sed 's/.*/pause 30ms/'; } > misses.vt
expect_exit 1 "$PROGRAM" misses.vt --refresh 50 --memory 0
test ! -s out
seq 2 100001 > lines
cut -d: -f2 err | cmp - lines

# Ten million events compile, whether they're all pauses or half of them are holds.
echo 'canvas 1 repeat 10000000 { pause 1ms }' > pauses.vt
"$PROGRAM" pauses.vt --refresh 1000 --memory 0 --json | tail -c 300 > list
grep -qF '"first_frame":9999999,"frames":1,' list
grep -qF '{"do":"pause","first_frame":0,"frames":10000000}]}' list

echo 'canvas 1 shape a cross 1 red repeat 5000000 { hold a { pause 1ms } }' > holds.vt
"$PROGRAM" holds.vt --refresh 1000 --memory 4 --json | tail -c 600 > list
grep -qF '"shape":"a","held":true,"first_frame":4999999,"frames":1,' list
grep -qF '{"do":"pause","first_frame":0,"frames":5000000,"picture":0,"slot":0}]}' list

# Millions of steady trials that begin with a pause in frames still end where they should.
echo 'canvas 1 shape a cross 1 red rounding steady duration tolerance 1ms
  repeat 3333333 { pause 4.3ms pause 1 frame show a for 4.2ms } pause 1ms' > steady.vt
"$PROGRAM" steady.vt --refresh 1000 --memory 4 --json | tail -c 200 > list
grep -qF '{"do":"show","first_frame":31666659,"frames":4,"picture":0,"slot":0}' list

# A frame at 144 Hz isn't a whole number of microseconds, and a day of them still adds up exactly.
echo 'canvas 1 repeat 9999999 { pause 1 frame } pause 2441601 frames' > frames.vt
"$PROGRAM" frames.vt --refresh 144 --memory 0 --json | tail -c 500 > list
grep -qF '"first_frame":9999998,"frames":1,"start_ms":{"requested":69444430.556,"actual":69444430.556}' list
grep -qF '{"do":"pause","first_frame":0,"frames":12441600}]}' list

# One microsecond more is too long.
{ cat frames.vt; echo 'pause 0.001ms'; } > too_long.vt
expect_exit 2 "$PROGRAM" too_long.vt --refresh 144 --memory 0
test "$(cat err)" = 'too_long.vt: it lasts over 24 hours'

# A mistyped count of very short steps fits in 24 hours. The short time limit is there to stop a
# compiler that unrolls them before it takes all of the machine's memory.
echo 'canvas 1 repeat 1000000000 { pause 0.05ms }' > typo.vt
expect_exit 2 timeout 5 "$PROGRAM" typo.vt --refresh 60 --memory 0
test ! -s out
test "$(cat err)" = 'typo.vt: it has over 10,000,000 events, counting every repeat'
