# Notes

## Open questions
None.

## Rules that must always hold
1. Events that I declare together begin on the same frame.
2. Rounding never builds up. However many repeats came before it, an event starts and ends within
   half a frame of when I asked, or one frame with `rounding steady`.
3. If a duration or a flicker rate misses its tolerance, I get no playback list, and I'm told of
   every one that missed.
4. Each frame shows the shapes that I described for it, if they're on the canvas, and the timing that
   I'm told is the timing that plays.
5. Every picture is loaded before it's shown, and loading happens only before the test or in a
   pause that's long enough.
6. The loaded pictures never take more memory than the screen has.
7. A test isn't refused for memory or loading time if some plan could play it, with holds or
   without.
8. A drift that compiles is on for at least two frames.
9. No picture has a shape whose box is wholly off the canvas.
10. A held shape is in the picture on every frame of its block, pauses included.
11. Nothing is ever loaded into the slot whose picture is on the screen.
12. Putting steps in a hold never changes their frames or their misses.
13. In any playback list, a show or a pause that I wrote in frames has exactly that many.
14. A flicker's cut-off last cycle never gives me a flash that I didn't ask for.
15. A show or a pause in frames is never refused for its duration, with either rounding.
16. An earlier time never goes to a later frame than a later time does.

## Other rules
- A value exactly on the edge of its tolerance passes. Exact values are compared, so one frame at
  60 Hz isn't within 0 ms of 16.667 ms.
- `rounding nearest` is the default, so 25 ms at 60 Hz is two frames in one repeat and one in the
  next. With either rounding, every repeat is held to its tolerance, which is 5% unless one is given.
- A count of frames is written in digits alone, so `2.0 frames` is a mistake.
- Frames are added up exactly, and are turned into milliseconds only to be reported. Half a
  thousandth goes up. A row's error is the difference of its two durations as they're listed.
- A time halfway between two frames goes to the later. A rate halfway between two cycles goes to the
  faster, and none is faster than half the refresh rate.
- No tolerance excuses a show or a pause that gets no frames, a flicker that never goes off, or a
  drift that's on for only one frame. A drift with no frames isn't also told that it never moves,
  and one that ends where it starts isn't a drift.
- A flicker that misses its rate is told just that, even if it would also never go off.
- A flicker's cycle may have an odd number of frames, and the extra one is on. So 12 Hz at 60 Hz is
  3 frames on and 2 off.
- A flicker's cycles keep their actual rate from the show's first frame, and the last may be cut off.
  It counts as cut off even if it loses only frames that are off.
- A drift is in whole pixels, and would reach its goal on the frame after its last. So a drift that
  begins there carries on without a stutter. Halfway between two pixels, it takes the one nearer its
  goal.
- A shape is on the canvas if as little as half a pixel of its box is. Only the box counts, so that
  goes for a circle just outside a corner too.
- Two pictures are the same if they have the same forms, sizes, colors and places in the same order.
  Names and pixels don't count, and a shape that's hidden behind another does. The background alone
  takes no memory.
- A hold's start and end are rounded like any other times.
- Nothing loads while any show is in play, even one that has flickered off or left the canvas. A
  frame with only held shapes in play is a pause.
- Pause frames in a row are one pause for as long as the picture stays the same, even from one hold
  to the next. That picture is loaded before the pause begins, and stays until it ends. So the
  pictures between two pauses have to fit in memory together with those of both pauses.
- A picture loads in one frame, unless a load time is given. Loading before the test has no time
  limit. A load can't be split between two pauses.
- All the timing misses are reported at once, with one message for the repeats that miss alike.
  Loading is judged only after that. Too little memory is reported for the stretch that needs the
  most, and too little time for the first that isn't ready. Reading stops at the first mistake.
- A refusal for memory or loading time names the frame on which the pause before its stretch ends.
  It points to a show that begins there, or else a hold that begins there, or else one that ends
  there. Among several, it's the one that's written first.
- A refusal leaves the `--out` file as it was, and `--out` may not be the test itself.
- Times and rates have at most three decimal places. So that arithmetic is exact, a test lasts at
  most 24 hours, rates go up to 10,000 Hz, and sizes and places to a million pixels. Steps nest up
  to 1,000 deep.
- A test has at most ten million shows, pauses and holds, counting every repeat, since they're all
  in memory. That's more than one for every frame of 24 hours at 100 Hz.
- The playback list has no limit, since one would refuse tests that can be played. So a very large
  list can run the compiler out of memory.
- `MB` and `M` are powers of 1,000, `MiB` is a power of 1,024, and a plain number is bytes.
- A line ends with LF, CR LF, a lone CR, or Unicode's line or paragraph separator.
