# Reviews

## 2027-01-09, at 804feff
Two bugs, both with a pause in frames under `rounding steady`. Neither gives a wrong list.

Each input below is a file t.vt that begins with this line, and is compiled with `--memory 24MB`:

    canvas 800x600 shape dot circle 20 white shape fix cross 24 white shape mask rectangle 80 gray

### Bugs
**1. Steady rounding refuses a test whose trials are all in frames.** With `--refresh 59.94`:

    rounding steady
    repeat 20 { pause 1000ms hold fix { pause 30 frames } show dot for 1 frame }

- Right: a list, with 30 frames for each held pause and the 1000 ms pauses varying. The ticket says
  that frames mix with milliseconds in any block, and that the step gets just that many. README.md
  does warn that steady rounding may refuse a pause in frames, but it blames a trial that isn't a
  whole number of frames long, and says "write that trial in frames too". This one already is.
  Without its first line the test compiles, and its equal trials all get equal frames.
- Got: exit 1, `t.vt:3:37: pause: 500.501 ms would last 483.817 ms (29 frames), which isn't within
  0 ms (at 13137.471 ms)`.
- A trial that's padded to a fixed length is refused likewise:
  `repeat 20 { together { pause 120 frames sequence { pause 500ms show dot for 1 frame } } pause 1000ms }`.

**2. A pause of one frame is told that it's too short for a frame.** With `--refresh 59.94`:

    rounding steady
    repeat 20 { pause 1000ms pause 1 frame show dot for 1 frame }

- Right: a list, as in bug 1. If it has to be refused, README.md and NOTES.md say that it's told
  that it "isn't within 0 ms".
- Got: exit 1, `t.vt:3:26: pause: 16.683 ms gets no frames, as a frame lasts 16.683 ms (at
  9266.934 ms)`. That contradicts itself, and gives no way to mend the test.

### For the owner to decide
README.md or NOTES.md allows each of these, but they could hurt a user.

1. **With steady rounding, a hold can hide a whole flash that was asked for after it.** NOTES.md
   lets a hold overlap a trial beside it by a frame, and a trial may now be just one frame. At 60 Hz
   this exits with 0, and the dot's only frame has the mask in front of it, though the mask was to go
   1 ms before. With `rounding nearest` the dot is seen. Should it be refused?

       rounding steady
       pause 525ms show fix for 525ms
       together {
         sequence { pause 1001ms show dot for 1 frame }
         hold mask { pause 1000ms }
       }

2. **The open question in NOTES.md stops an ordinary masking test.** At 144 Hz with steady rounding,
   `repeat 20 { pause 1000ms show mask for 100ms pause 2 frames show dot for 1 frame }` is refused,
   since 8 of its gaps would get 3 frames. It compiles with nearest rounding.
3. **A show can compile and never be seen, with no warning.** `hold mask { show dot for 1 frame }`
   puts the dot wholly behind the mask. And `show dot at -500,0 for 2 frames drift to 1500,0` gives
   two blank frames, as you've already allowed.
4. **The list has no limit.** One line, `show dot for 86400000ms flicker 50Hz` at 100 Hz, takes 2 GB
   to compile, and ten million events take 5 GB. That's as README.md says, but a clinic's laptop may
   not have it.

### Tried, with nothing else found
- 20,000 random tests against a separately written model in exact fractions: frames with
  milliseconds, both roundings, nested holds, drift, flicker, and memory and load times at their
  edges. It checked the JSON frame by frame, played the loads, and counted the misses.
- 12,000 damaged or shortened copies of the examples, with no panic. The 8,488 without frames got
  the same answers as before the ticket, but for the two messages that it changes.
- Odd counts, units, names, line endings, encodings and options, and both sides of 24 hours.
- `--out` as the test itself through links, and as a folder, a pipe or a dangling link. A full
  output, a test from a pipe, the same test twice, and the program's own output as its input.
- Ten million steady events, 20 million misses, 300 drifting dots, a flickering board of 4,096
  squares and 999 nested blocks. None took over 6 s.
