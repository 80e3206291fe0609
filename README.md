# vtframes

vtframes is for researchers who run one vision test on many screens. You describe shapes that
appear, drift and flicker, with times in milliseconds, and a screen can only change once a frame. So
vtframes gives each step whole frames, plans when to load each picture, and writes a playback list
with the requested and actual timing side by side. If the screen can't honor the test, it says why
and writes no list. It doesn't draw or play anything itself.

## Compiling a test

This test is examples/flash.vt.

```
// A cross to look at, a short gap, and then a flash to its right.
canvas 800x600
shape fix cross 24 white
shape dot circle 40 white

show fix for 500ms
pause 200ms
show dot at 200,0 for 80ms
```

Build the command, and compile the test for a 60 Hz screen with 2 MB of picture memory.

```
stet build && cp tmp/main tmp/vtframes
tmp/vtframes examples/flash.vt --refresh 60 --memory 2MB
```

It prints this list.

```
screen    60 Hz, 16.667 ms a frame
canvas    800x600 on #000000
length    47 frames: requested 780.000 ms, actual 783.333 ms
pictures  2, each taking 1,920,000 bytes and one frame to load
memory    1,920,000 of 2,000,000 bytes, in 1 slot

TIMING (ms)
                first          requested   actual  requested    actual
line  event     frame  frames      start    start   duration  duration   error
   6  show fix      0      30      0.000    0.000    500.000   500.000       -
   7  pause        30      12    500.000  500.000    200.000   200.000       -
   8  show dot     42       5    700.000  700.000     80.000    83.333  +3.333

PICTURES (back to front)
picture  shapes
      0  cross 24x24 #ffffff at 0,0
      1  circle 40x40 #ffffff at 200,0

PLAYBACK
frame  frames  do
               load picture 0 into slot 0
    0      30  show picture 0 from slot 0
   30      12  pause
               load picture 1 into slot 0
   42       5  show picture 1 from slot 0
```

TIMING has a row for each event, which is one run of a show, a pause or a hold. Here the flash gets
five frames, and so lasts 3.333 ms too long. PICTURES says what to draw, and PLAYBACK says what to
do on which frame. Memory is divided into slots of one picture each. This screen has room for only
one, so the cross loads before the test begins, and the dot loads during the pause.

With `--refresh 30`, the flash would be more than 5% out, so the test is refused.

```
examples/flash.vt:8:1: show dot: 80 ms would last 66.667 ms (2 frames), which isn't within 5% (at 700 ms)
```

The command takes these options, and always needs the first two.

| Option | Meaning |
|-|-|
| `--refresh HZ` | The screen's refresh rate. |
| `--memory SIZE` | Its picture memory, such as `64MB` or `256MiB`. A picture takes 4 bytes for each pixel of the canvas. |
| `--load-time MS` | How long one picture takes to load. Without it, that's one frame. |
| `--json` | Write the list as JSON, for a player. |
| `-o`, `--out FILE` | Save the list, and don't print it. |

The command exits with 1 if the screen can't honor the test, 2 for a mistake in the test or the
options, and 3 if the list can't be written. If the reader of a pipe goes away, it exits with 141.

## Writing a test

Settings and shapes come first, and then steps, which play in order. A comment runs from `//` to the
end of its line. In examples/, motion.vt has drifts and a flicker, masking.vt has durations in
frames, and fixation.vt keeps a cross up with a hold.

| Setting | Meaning |
|-|-|
| `canvas 800x600` | The size of every picture, in pixels. It's the only required setting. |
| `background COLOR` | Black if it isn't given. A color is black, gray, white, red, green, blue, yellow or `#rrggbb`. |
| `duration tolerance 10ms` | How far a show or a pause may be from its duration, in `ms` or `%`. The default is 5%. It doesn't apply to a duration in frames. |
| `flicker tolerance 0.5Hz` | The same for flicker rates, in `Hz` or `%`. The default is 5%. |
| `rounding nearest` | The default. Every start and end goes to its nearest frame, so a stimulus may get a frame more in one repeat than in another. |
| `rounding steady` | Each trial is rounded from its own first frame, so equal trials get equal frames, and the pauses between them vary. |
| `shape NAME FORM SIZE COLOR` | A circle, cross, rectangle or triangle that fills a box of `20x200` pixels, or `120` each way. |

| Step | Meaning |
|-|-|
| `show NAME for 500ms` | Shows a shape in the center. It may also have any of the next three. |
| … `at X,Y` | Puts its center that many pixels right of and below the canvas's. |
| … `drift to X,Y` | Moves it there at a steady speed. It has to be on for at least two frames. |
| … `flicker 7.5Hz` | Turns it on and off, beginning with on. Every cycle has the same whole number of frames. |
| `pause 750ms` | Shows nothing. Pictures load while no show is in play. |
| `together { … }` | Begins its steps at once, and lasts as long as the longest. Later ones are in front. |
| `sequence { … }` | Makes several steps into one, for use inside `together`. |
| `repeat 10 { … }` | Plays its steps that many times. |
| `hold NAME { … }` | Plays its steps in order, and keeps a shape up in front of them. It may have `at X,Y` before its block. |

A duration is in milliseconds, or in frames as in `for 1 frame`. Any rate, or duration in
milliseconds, may be followed by a tolerance of its own, as in `for 50ms within 0ms`.

## Three warnings

**A long flicker may gain or lose flashes, and you aren't told.** Its cycles keep their actual rate,
so ten seconds at 10 Hz is 102 flashes at 144 Hz, and ten seconds at 7 Hz is 67 at 60 Hz.

**Part steady trials with a pause in milliseconds.** It has to ask for two frames or more, so
33.333ms is just too short at 60 Hz. A pause in frames can't vary, so
`repeat 100 { show dot for 110ms pause 30 frames }` is one trial, and its shows may vary within
their tolerance. With `pause 500ms`, they'd all be alike.

**A very large list can run the compiler out of memory.** A test may last 24 hours and have ten
million events, but its list has no limit. Compiling takes about 700 bytes for each event and 230
for each change of picture, and more for pictures with many shapes.

## What's proved

These rules are proved for every screen, and for every test once it has been read. The proofs are
about runs that finish, so they don't rule out a panic or running out of memory.

### Timing

- Every event that the steps call for is scheduled, for its exact time, and there are no others.
  Events that start at the same time, as those declared together do, start on the same frame.
- Every event starts and ends within half a frame of its time, however many repeats came before.
  With `rounding steady`, that's one frame.
- An earlier start or end never goes to a later frame than a later one does. So what was to be over
  before a show begins is never on the screen with it.
- A show or a pause in frames gets exactly that many, and is never refused for its duration.
- A flicker gets the cycle of whole frames whose rate is nearest. Every whole cycle begins with a
  flash, and a last one that's cut short does exactly when the show has had fewer than it asked for.
- Each event has one timing row, which has the frames and the flicker cycle that play. Its starts
  and durations are right to within half a thousandth of a millisecond.

### Pictures and loading

- The playback list takes every frame once and in order. A frame has just the shapes that are due on
  it and haven't flickered off or left the canvas, each within half a pixel of where it should be. A
  shape may still be hidden behind another.
- A hold is scheduled from its block's start to its end, and its shape is in its place on every
  frame of the hold, pauses included.
- A frame is a pause exactly when no show is in play. Pause frames in a row are one pause while the
  picture stays the same.
- No picture has a shape whose box is wholly off the canvas, and no two have the same shapes in the
  same places and order.
- A picture is shown only from a slot that has it, and the slots fit in the memory. Each load is
  before the test, or in a pause that has time for it, and never replaces the picture on the screen.
- The JSON has this timing, these pictures and this playback, and the test's canvas. It loads only
  into the slots that it counts.

### Refusals

- Timing is refused exactly when a show or a pause misses. It misses if it gets no frames, is
  outside its tolerance for duration or flicker rate, flickers and never goes off, or drifts and is
  on for only one frame. A hold is never a miss, and that it has frames is checked on every run.
- Every miss belongs to one message, and every message is printed.
- A refusal for timing suggests steady rounding exactly when the test has nearest rounding, and
  would have no miss with steady.
- A test is refused for memory or loading time only if no playback list at all could play the frames
  that its rounding gave it. That counts pictures by their shapes, even where two would have the
  same pixels. The test might still play if its times were rounded another way.
- A test is called too long exactly when it lasts over 24 hours. Otherwise it's refused for its size
  exactly when it has over ten million events, and that's found before they fill the memory.
- A test that's refused for timing, memory or loading time writes no list, and exits with 1. The
  exit code is 0 exactly when the output was written.

## What's only tested

- Reading the test and the options is only tested. That includes giving each step its own line and
  column, and refusing a show or a hold that's off the canvas.
- So are the text list, the colors' `#rrggbb` codes, the JSON's field names, and handing the list to
  the output.
- So is what each message says, including its place, its times, its counts and the stretch of frames
  that it blames.
- Tests alone show that no event is scheduled twice, that shapes written later are in front, and
  that every picture that's loaded is then shown.
- Tests alone show that a hold's frames cover all of its steps, that it never changes their frames
  or misses, and that its shape is in front of them and its row before theirs.
- Tests alone show where `rounding steady` begins each trial, that equal trials get equal frames,
  and just which frame a time between trials goes to.

The tests in src/command/ run the whole command, with a file for each subject. They compare 31,000
random tests and screens, word for word, with a model that works frame by frame and searches every
plan. Other random tests compare the planner with a second search, and repeat steady trials. The
scripts in test/ run 24-hour tests and ten million events through the built program.
`stet prove --thorough` checks the proofs, and `stet test --thorough --scripts` runs all the tests.

## Finer rules

NOTES.md has the smallest rules, such as which way a tie goes.

### Pauses and loading

In the list, `blank` and `pause` both show the background, but only a pause may load. Nothing loads
while a show is in play, even one that has flickered off or left the canvas. A load happens in the
pause above it, and can't be split between two. Those at the top happen before frame 0, and have no
time limit.

### Durations in frames

The count is a whole number, at least 1, and either `frame` or `frames` may follow it, with or
without a space. Such a duration takes no `within`, though the step's drift or flicker is judged as
usual. Tolerances and `--load-time` can't be in frames.

The step asks for as long as those frames last on the screen, so it mixes with milliseconds in any
block, and counts toward a test's 24 hours. The list and the messages still give milliseconds, so
`1 frame` at 60 Hz is listed as 16.667, both requested and actual.

### Steady trials

With `rounding steady`, a trial is made of shows, pauses in frames, and pauses that ask for less
than two frames. Trials are parted only where none of these is in play for two frames or more of
requested time, and a trial begins with the first of them. Held shapes are ignored. The pauses
between trials vary, and are refused if they miss their tolerance. A time before a trial that would
round past the trial's first frame goes to that frame.

A refusal may end with `with "rounding steady", no timing would miss`. That's only about timing, so
the test may still be refused for memory or loading time.

### Holds

A hold lasts as long as its block, and may go wherever a step may, even inside or beside another
hold. It takes no `for`, `within`, `drift` or `flicker`, and its shape has to be on the canvas. Its
timing row has `"held":true` in the JSON. A pause under it reads `pause on picture 0 from slot 0`,
and has `"picture"` and `"slot"` in the JSON.

Pictures still load in such a pause, but its own picture takes a slot from before it begins until it
ends. So the pictures between two pauses have to fit in memory together with those of both pauses. A
new pause begins where a held shape appears, changes or goes, but not between two holds that look
the same.

Use a hold to keep a cross up, and not a long `show` beside the trials. Nothing loads under a show,
so examples/fixation.vt would need 232 MB at 60 Hz, where it needs 60 MB with its hold. A long show
also makes all the trials into one, which defeats `rounding steady`.

### A flicker's last cycle

A flicker asks for its requested duration times its requested rate in flashes, rounded up. Once it
has had that many, a last cycle that its end would cut short stays off. So `for 200ms flicker 10Hz`
flashes twice at 144 Hz, though its 29 frames leave room to begin a third. Those frames are like any
others where it's off, and its timing row includes them.

### The canvas's edges

A show whose box is wholly beyond one edge of the canvas is a mistake in the test, even if it
touches that edge. On a canvas of 800x600, `circle 20` is allowed at `409,0` and not at `410,0`. A
drift is a mistake only if its start and its goal are both beyond the same edge. Any other drift
that's on for two frames is allowed, even if no movement is seen.

On each frame where a drifting shape is wholly beyond an edge, it's left out of the picture, and so
takes no memory. Such frames are still in its timing row, and count among the two that a drift has
to be on for.
