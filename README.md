# vtframes

Compiles a timed visual test for one screen. It gives each event whole frames, finds the distinct
pictures, plans their loading in the pauses, and writes a playback list with the requested and
actual timing side by side. If the screen can't honor the test, it says why and writes no list.
It doesn't draw or play anything itself.

    stet build && cp tmp/main tmp/vtframes
    tmp/vtframes examples/motion.vt --refresh 60 --memory 24MB
    tmp/vtframes examples/motion.vt --refresh 59.94 --memory 24MB --json --out tmp/motion.json

| Option | Meaning |
|-|-|
| `--refresh HZ` | The screen's refresh rate. |
| `--memory SIZE` | Its picture memory, such as `64MB` or `256MiB`. A picture takes 4 bytes for each pixel of the canvas. |
| `--load-time MS` | How long one picture takes to load. Without it, that's one frame. |
| `--json` | Write the list as JSON, for a player. |
| `-o`, `--out FILE` | Save the list, and don't print it. |

It exits with 1 if the screen can't honor the test, 2 for a mistake in the test or the options, and
3 if the list can't be written. If the reader of a pipe goes away, that's 141.

## Writing a test

This is examples/motion.vt. Settings and shapes come first, and then steps, which play in order.
A comment runs from `//` to the end of its line.

```
// Which way did it move? A cross to look at, then a bar that drifts above a flickering disc.
canvas 800x600
background gray
rounding steady
duration tolerance 10ms

shape fixation cross 24 black
shape bar rectangle 20x200 white
shape disc circle 120 #e0e0e0

repeat 10 {
  show fixation for 500ms
  together {
    show bar at -60,0 for 110ms drift to 60,0
    show disc at 0,200 for 400ms flicker 7.5Hz
  }
  pause 750ms within 5%
  show bar at 60,0 for 110ms drift to -60,0
  pause 750ms within 5%
}
```

| Setting | Meaning |
|-|-|
| `canvas 800x600` | The size of every picture, in pixels. It's the only required setting. |
| `background COLOR` | Black if it isn't given. A color is black, gray, white, red, green, blue, yellow or `#rrggbb`. |
| `duration tolerance 10ms` | How far a show or a pause may be from its duration, in `ms` or `%`. The default is 5%. It doesn't apply to a duration in frames. |
| `flicker tolerance 0.5Hz` | The same for flicker rates, in `Hz` or `%`. The default is 5%. |
| `rounding nearest` | The default. Every start and end goes to its nearest frame, so a stimulus may get a frame more in one repeat than in another. |
| `rounding steady` | Each trial is rounded from its own first frame, so equal trials get equal frames, and the pauses between them vary. See "Steady trials" below. |
| `shape NAME FORM SIZE COLOR` | A circle, cross, rectangle or triangle that fills a box of `20x200` pixels, or `120` each way. |

| Step | Meaning |
|-|-|
| `show NAME for 500ms` | Shows a shape in the center. It may also have any of the next three. |
| … `at X,Y` | Puts its center that many pixels right of and below the canvas's. |
| … `drift to X,Y` | Moves it there at a steady speed. It has to be on for at least two frames. |
| … `flicker 7.5Hz` | Turns it on and off, beginning with on. Every cycle has the same whole number of frames. |
| `pause 750ms` | Shows nothing. Pictures load while no show is in play. |
| `together { … }` | Begins its steps at once, and lasts as long as the longest. Later ones are in front. |
| `sequence { … }` | Makes several steps into one, for use inside `together`. |
| `repeat 10 { … }` | Plays its steps that many times. |
| `hold NAME { … }` | Plays its steps in order, and keeps a shape up in front of them. It may have `at X,Y` before its block. |

A duration is in milliseconds, or in frames as in `for 1 frame`. Any rate, or duration in
milliseconds, may be followed by a tolerance of its own, as in `for 50ms within 0ms`.

A flicker asks for its requested duration times its requested rate in flashes, rounded up. Once it
has had that many, a last cycle that its end would cut short stays off. So
`for 200ms flicker 10Hz` flashes twice at 144 Hz, though its 29 frames leave room to begin a third.
Those frames are like any others where it's off, for drifts and loading too, and its timing row
includes them.

Whole cycles keep their actual rate, so **a long flicker may still gain or lose flashes**, with no
warning. Ten seconds at 10 Hz is 102 flashes at 144 Hz, and ten seconds at 7 Hz is 67 at 60 Hz.

A show whose box is wholly beyond one edge of the canvas is a mistake in the test, even if it
touches that edge. On a canvas of 800x600, `circle 20` is allowed at `409,0` and not at `410,0`. A
drift is a mistake only if its start and its goal are both beyond the same edge. Any other drift
that's on for two frames is allowed even if no movement is seen, as when it misses a corner, jumps
the canvas, is on it for only one frame, or flickers off before it has moved a pixel.

On each frame where a drifting shape is wholly beyond an edge, it's left out of the picture, and so
takes no memory. It's still in play, so a frame with nothing left is a blank and not a pause. Such
frames are in its timing row, and count among the two that a drift has to be on for.

## Asking for frames

A show or a pause may give its duration in frames, and then gets just that many on any screen. This
is examples/masking.vt, which compiles with
`tmp/vtframes examples/masking.vt --refresh 144 --memory 4MB`.

```
// The shortest flash that the screen can give, and then a mask.
canvas 800x600

shape dot circle 20 white
shape mask rectangle 80 gray

repeat 20 {
  pause 1000ms
  show dot for 1 frame
  pause 2 frames
  show mask for 500ms
}
```

The count is a whole number, at least 1. Either `frame` or `frames` goes with any count, with or
without a space. Such a step takes no `within` on its duration, and `duration tolerance` doesn't
loosen it. Its drift or flicker is judged as usual. Tolerances and `--load-time` can't be in frames.

It asks for as long as those frames last on the screen, so it mixes with milliseconds in any block,
and counts toward a test's 24 hours. The list and the messages still give milliseconds, to the
nearest thousandth. So `1 frame` at 60 Hz is listed as 16.667, both requested and actual.

## Steady trials

With `rounding steady`, a trial is made of shows, pauses in frames, and pauses that ask for less than
two frames. Trials are parted only where none of these is in play for two frames or more of
requested time, and a trial begins with the first of them. Held shapes are ignored. A time before a
trial that would round past the trial's first frame goes to that frame.

**Part trials with a pause in milliseconds.** It has to ask for two frames or more, so 33.333ms is
just too short at 60 Hz. Those pauses vary, and are refused if they miss their tolerance. A pause in
frames can't vary, so `repeat 100 { show dot for 110ms pause 30 frames }` is one trial, and its
shows may vary within their tolerance. With `pause 500ms`, they'd all be alike.

## Keeping a cross up

Put the trials in a `hold`. This is examples/fixation.vt, which compiles with
`tmp/vtframes examples/fixation.vt --refresh 60 --memory 60MB`.

```
// Keep looking at the cross, while a dot drifts by on each side of it.
canvas 800x600
rounding steady

shape fix cross 24 white
shape dot circle 40 white

hold fix {
  repeat 20 {
    pause 1000ms
    show dot at -200,-100 for 500ms drift to 200,-100
    pause 1000ms
    show dot at 200,100 for 500ms drift to -200,100
    pause 1000ms
    show dot at -100,200 for 500ms drift to -100,-200
    pause 1000ms
    show dot at 100,-200 for 500ms drift to 100,200
  }
}
```

A hold lasts as long as its block, and never changes its steps' frames or their misses. It takes no
`for`, `within`, `drift` or `flicker`, and its shape has to be on the canvas. It may go wherever a
step may, even inside or beside another hold.

A frame with only held shapes in play is still a pause, so pictures load in it. The pause's own
picture takes a slot, from before it begins until it ends. So the pictures between two pauses have
to fit in memory together with those of both pauses. Where a held shape appears, changes or goes, a
new pause begins, and a load can't be split between two.

Don't keep a cross up with a long `show` beside the trials. Nothing loads while a show is in play,
so all the pictures under it have to fit in memory at once. The test above would then need 232 MB,
where it needs 60 MB with the hold and 58 MB with no cross. A long show also makes all the trials
into one, which defeats `rounding steady`, and you have to add up its length by hand.

## Reading the list

After a summary, TIMING has a row for each event, PICTURES says what to draw, and PLAYBACK says
what to do on which frame. Memory is divided into slots of one picture each. The loads at the top
happen before frame 0, and any other happens in the pause above it. `blank` and `pause` both show
the background, but only a pause may load. Here are some rows from the first command above:

```
                     first          requested     actual  requested    actual           requested  actual  frames
line  event          frame  frames      start      start   duration  duration    error         Hz      Hz  on+off
  12  show fixation      0      30      0.000      0.000    500.000   500.000        -
  14  show bar          30       7    500.000    500.000    110.000   116.667   +6.667
  15  show disc         30      24    500.000    500.000    400.000   400.000        -      7.500   7.500     4+4

frame  frames  do
   46       4  show picture 8 from slot 8
   50       4  blank
   54      45  pause
               load picture 12 into slot 8
```

A hold's row, such as `hold fix`, comes before those of its steps, and has `"held":true` in the
JSON. A pause under it reads `pause on picture 0 from slot 0`, and has `"picture"` and `"slot"` in
the JSON.

At 50 Hz motion.vt compiles, as its tolerances allow. At 40 Hz it's refused:

```
examples/motion.vt:15:5: show disc: flicker of 7.5 Hz would be 8 Hz (5 frames a cycle), which isn't within 5% (10 times, first at 500 ms)
```

If a test with nearest rounding is refused for timing, and steady rounding would have no miss, a
last line says so: `t.vt: with "rounding steady", no timing would miss`. That's only about timing,
so the test may still be refused for memory or loading time.

## What's proved

These hold for every screen, and for every test once it has been read. An event is one run of a
show, a pause or a hold.

Timing:

- Every event that the steps call for is scheduled, for its exact time, and there are no others.
  Events that start at the same time, as those declared together do, start on the same frame.
- Every event starts and ends within half a frame of its time, however many repeats came before.
  With `rounding steady`, that's one frame.
- An earlier start or end never goes to a later frame than a later one does. So what was to be over
  before a show begins is never on the screen with it.
- In a test that compiles, a show or a pause that's written in frames has exactly that many. Such a
  step is never refused for its duration, with either rounding.
- A flicker gets the cycle of whole frames whose rate is nearest. Every whole cycle begins with a
  flash, and a last one that's cut short does exactly when the show has had fewer than it asked for.
- Each event has one timing row, which has the frames and the flicker cycle that play. Its starts and
  durations are right to within half a thousandth of a millisecond.

Pictures and loading:

- The playback list takes every frame once and in order. A frame has just the shapes that are due on
  it and haven't flickered off or left the canvas, each within half a pixel of where it should be.
  So a stimulus on the canvas never drops a frame, or strays outside its own. It may still be hidden
  behind another shape.
- A hold is scheduled from its block's start to its end, and its shape is in its place on every frame
  of the hold, pauses included. That those frames cover all of its steps is only tested.
- A frame is a pause exactly when no show is in play. Pause frames in a row are one pause while the
  picture stays the same.
- No picture has a shape whose box is wholly off the canvas, and no two have the same shapes in the
  same places and order.
- A picture is on the screen only from a slot that holds it, and the slots fit in the memory. Each
  load is before the test, or in a pause that has time for it, and never replaces the picture that's
  on the screen.
- The JSON has this timing, these pictures and this playback, and the test's canvas. It loads only
  into the slots that it counts.

Refusals:

- Timing is refused exactly when a show or a pause misses in one of these ways, once it has been
  rounded as above. A hold is never a miss. That it has frames is checked on every run.
  - It gets no frames.
  - Its duration or its flicker rate is outside its tolerance.
  - It flickers and never goes off, or it drifts and is on for only one frame.
- Every miss belongs to one message, and every message is printed. What a message says is only
  tested.
- A refusal for timing suggests steady rounding exactly when the test has nearest rounding, and would
  have no miss with steady.
- A test is refused for memory or loading time only if no playback list at all could play its
  frames. That counts pictures by their shapes, even where two would have the same pixels.
- A test is called too long exactly when it lasts over 24 hours. Otherwise it's refused for its size
  exactly when it has over ten million events, and that's found before they fill the memory.
- A test that's refused for timing, memory or loading time writes no list, and exits with 1. The exit
  code is 0 exactly when the output was written.

A refusal is about the frames that the test's rounding gave it. So a refused test might still play
on that screen if its times were rounded another way.

The proofs are about runs that finish. They don't rule out a panic, or a list so large that the
compiler runs out of memory. It takes about 700 bytes for each event and 230 for each change of
picture, and more for pictures with many shapes.

## What's only tested

- Reading the test and the options, which includes giving each step its own line and column, and
  refusing a show or a hold that's off the canvas.
- The text list, the colors' `#rrggbb` codes, the JSON's field names, and handing the list to the
  output.
- What each message says, including its line, its column, its times and its count of misses.
- That an event isn't scheduled twice, that shapes written later are in front, and that a held shape
  is in front of its steps and has its row before theirs.
- That a hold never changes its steps' frames or misses.
- That every load is of a picture that's then shown.
- Where `rounding steady` begins each trial, so that equal trials get equal frames, and just which
  frame a time between trials goes to.
- Which stretch, which step and how many pictures a refusal for memory or time names.

Thirty-one thousand random tests and screens go through the whole command, with rates like 59.94 Hz
and 7.5 Hz among them, and with comments, every kind of line ending, nested holds, steps in
frames, and shapes on both sides of each edge of the canvas. A model that works frame by frame, and
searches every plan, decides whether each should compile. It checks the JSON, the text and the
refusals word for word, and plays each list. The planner is also compared with a second search, at
load times on both sides of an exact fit, and has to plan tests with hundreds of pictures and pauses
that leave no time to spare. Random steady trials are repeated, and each repeat has to get the same
frames. Scripts run 24-hour tests, one with 100,000 misses and four with ten million events through
the built program, and time tests that are large in other ways.
