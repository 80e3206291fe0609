# Reviews

## 2027-01-09, at 804feff
Two bugs, both with a pause in frames under `rounding steady`. Neither gives a wrong list.

Each input below is a file t.vt that begins with this line, and is compiled with `--memory 24MB`:

    canvas 800x600 shape dot circle 20 white shape fix cross 24 white shape mask rectangle 80 gray

### Bugs
**1. Steady rounding refuses a test whose trials are all in frames.** With `--refresh 59.94`:

    rounding steady
    repeat 20 { pause 1000ms hold fix { pause 30 frames } show dot for 1 frame }

- Right: a list, with 30 frames for each held pause and the 1000 ms pauses varying. The ticket says
  that frames mix with milliseconds in any block, and that the step gets just that many. README.md
  does warn that steady rounding may refuse a pause in frames, but it blames a trial that isn't a
  whole number of frames long, and says "write that trial in frames too". This one already is.
  Without its first line the test compiles, and its equal trials all get equal frames.
- Got: exit 1, `t.vt:3:37: pause: 500.501 ms would last 483.817 ms (29 frames), which isn't within
  0 ms (at 13137.471 ms)`.
- A trial that's padded to a fixed length is refused likewise:
  `repeat 20 { together { pause 120 frames sequence { pause 500ms show dot for 1 frame } } pause 1000ms }`.

**2. A pause of one frame is told that it's too short for a frame.** With `--refresh 59.94`:

    rounding steady
    repeat 20 { pause 1000ms pause 1 frame show dot for 1 frame }

- Right: a list, as in bug 1. If it has to be refused, README.md and NOTES.md say that it's told
  that it "isn't within 0 ms".
- Got: exit 1, `t.vt:3:26: pause: 16.683 ms gets no frames, as a frame lasts 16.683 ms (at
  9266.934 ms)`. That contradicts itself, and gives no way to mend the test.

### For the owner to decide
README.md or NOTES.md allows each of these, but they could hurt a user.

1. **With steady rounding, a hold can hide a whole flash that was asked for after it.** NOTES.md
   lets a hold overlap a trial beside it by a frame, and a trial may now be just one frame. At 60 Hz
   this exits with 0, and the dot's only frame has the mask in front of it, though the mask was to go
   1 ms before. With `rounding nearest` the dot is seen. Should it be refused?

       rounding steady
       pause 525ms show fix for 525ms
       together {
         sequence { pause 1001ms show dot for 1 frame }
         hold mask { pause 1000ms }
       }

2. **The open question in NOTES.md stops an ordinary masking test.** At 144 Hz with steady rounding,
   `repeat 20 { pause 1000ms show mask for 100ms pause 2 frames show dot for 1 frame }` is refused,
   since 8 of its gaps would get 3 frames. It compiles with nearest rounding.
3. **A show can compile and never be seen, with no warning.** `hold mask { show dot for 1 frame }`
   puts the dot wholly behind the mask. And `show dot at -500,0 for 2 frames drift to 1500,0` gives
   two blank frames, as you've already allowed.
4. **The list has no limit.** One line, `show dot for 86400000ms flicker 50Hz` at 100 Hz, takes 2 GB
   to compile, and ten million events take 5 GB. That's as README.md says, but a clinic's laptop may
   not have it.

### Tried, with nothing else found
- 20,000 random tests against a separately written model in exact fractions: frames with
  milliseconds, both roundings, nested holds, drift, flicker, and memory and load times at their
  edges. It checked the JSON frame by frame, played the loads, and counted the misses.
- 12,000 damaged or shortened copies of the examples, with no panic. The 8,488 without frames got
  the same answers as before the ticket, but for the two messages that it changes.
- Odd counts, units, names, line endings, encodings and options, and both sides of 24 hours.
- `--out` as the test itself through links, and as a folder, a pipe or a dangling link. A full
  output, a test from a pipe, the same test twice, and the program's own output as its input.
- Ten million steady events, 20 million misses, 300 drifting dots, a flickering board of 4,096
  squares and 999 nested blocks. None took over 6 s.

## 2027-01-09, at bf53b7a
A second look at the same code, so the findings above still stand. One more bug, a small one.

Inputs begin with the same line as above, and have `--memory 24MB` unless another is given.

### Bugs
**1. Steady rounding gives equal trials unequal frames, if a pause of under two frames begins the
trial or is next to another.** With `--refresh 60`, and the tolerance of examples/motion.vt:

    rounding steady duration tolerance 10ms
    repeat 4 { show dot for 50ms pause 20ms hold fix { pause 25ms } show mask for 50ms pause 1010ms }

- Right: the same frames in all four trials. README.md says that "equal trials get equal frames", and
  that "a trial is what lies between pauses that ask for two frames or more". Only the 1010 ms pause
  asks for that many. If short pauses are meant to be added up, README.md has to say so.
- Got: exit 0. The cross is up for 2, 2, 1 and 2 frames, so the mask comes a frame sooner after the
  dot in the third trial. The timing rows do show it.
- `repeat 4 { hold fix { pause 25ms } show dot for 50ms pause 1005ms }` likewise gets 2, 1, 2 and 2.
- With the default tolerance, it's a refusal. At 59.94 Hz,
  `rounding steady repeat 20 { pause 1000ms hold fix { pause 33.333ms } show dot for 50ms }` exits with
  1, as "33.333 ms would last 16.683 ms (1 frame)" in one trial. It compiles with nearest rounding.
  That's close to bug 1 above, but this pause isn't in frames, and README.md puts it inside the trial.

### For the owner to decide
README.md or NOTES.md allows each of these, but they could hurt a user.

1. **A flicker can gain a flash, with exit 0.** `repeat 3 { show dot for 200ms flicker 10Hz pause 1000ms }`
   asks for two flashes a trial, and gets them at 60 Hz. At 144 Hz its trials get 3, 3 and 2, where
   the third flash is one frame long. `for 1000ms` gets 11. The rate and the duration are both within
   5%, and no timing row counts flashes, so a test that asks "how many?" differs between clinics.
2. **A difference that's being tested can be rounded away, with exit 0.** Each step is judged alone,
   so only the timing rows show it. At 60 Hz:
   - `together { show dot at -100,0 for 1000ms flicker 12Hz show dot at 100,0 for 1000ms flicker 12.5Hz }`
     flickers both dots in step, at 12 Hz.
   - In a `together`, a show after `pause 500ms` and one after `pause 508ms` begin on the same frame,
     so "which came first?" has no answer.
3. **A load may fill a masking gap, when a long pause would do.** At 60 Hz with `--memory 4MB`,
   `show dot for 1 frame pause 1 frame show mask for 500ms pause 1000ms show fix for 500ms` loads the
   cross in the one-frame gap, and nothing in the 1000 ms pause. The list is right, but without
   `--load-time`, one frame a load is a guess. If it's wrong, the gap that matters most runs late.
4. **A drift over many still shapes is slow.** A dot that goes back and forth for 30 minutes over a
   board of 2,048 squares takes 36 s at 240 Hz, for just 241 pictures. Time grows with frames times
   shapes, but no likely test took minutes.

### Tried, with nothing else found
- 10,000 random tests from 0.05 Hz to 10,000 Hz, with canvases up to a million pixels wide. Each was
  compared with itself with its repeats written out, and without its holds. The count in each refusal
  for memory was the least that plays. Steady trials were compared frame by frame, and all that
  differed had short pauses in a row, as in bug 1.
- Options in other orders and spellings, odd sizes, rates and colors, and file names that are in
  Hindi, aren't UTF-8, or are 255 bytes long. `24Mb` is read as megabytes.
- `--out` with three writers at once, a file size limit, a hard link, and an interrupt or a kill. The
  file was always the old list or the whole new one. An interrupted save can leave a hidden
  `.saving~` file beside it, until the next save. Closed standard streams gave the right exit codes.
- Fields of drifting dots, a reversing checkerboard, and hundreds of thousands of nearly equal
  pictures, each in 2 s or so. A JSON list of 4.3 GB took 17 s and 12 GB.
- README.md's sample rows, refusal and memory figures, and its examples on nine screens.
