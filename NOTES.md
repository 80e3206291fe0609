# Notes

## Open questions
None.

## Rules that must always hold
1. Events that I declare together begin on the same frame.
2. Rounding never builds up. However many repeats came before it, an event starts and ends within
   half a frame of when I asked, or one frame with `rounding steady`.
3. An earlier time never goes to a later frame than a later time does.
4. If a duration or a flicker rate misses its tolerance, I get no playback list, and I'm told of
   every one that missed.
5. A show or a pause that I wrote in frames gets exactly that many, and is never refused for its
   duration, with either rounding.
6. Each frame shows the shapes that I described for it, and none whose box is wholly off the canvas.
   That includes a held shape on every frame of its block, even in a pause.
7. The timing that I'm told is the timing that plays.
8. A drift that compiles is on for at least two frames.
9. A flicker's cut-off last cycle never gives me a flash that I didn't ask for.
10. Putting steps in a hold never changes their frames or their misses.
11. Every picture is loaded before it's shown. Loading happens only before the test or in a pause
    that's long enough, and never into the slot whose picture is on the screen.
12. The loaded pictures never take more memory than the screen has.
13. A test isn't refused for memory or loading time if some plan could play it.

## Other rules
These are the ones that neither SPEC.md nor README.md gives.

### Reading a test
- A line ends with LF, CR LF, a lone CR, or Unicode's line or paragraph separator.
- Times and rates have at most three decimal places, and one with too many digits to read is told
  that too. A count of frames is written in digits alone, so `2.0 frames` is a mistake.
- Rates go up to 10,000 Hz, and sizes and places to a million pixels. Steps nest up to 1,000 deep.
- `MB` and `M` are powers of 1,000, `MiB` is a power of 1,024, and a plain number is bytes.

### Timing
- A value exactly on the edge of its tolerance passes. Exact values are compared, so one frame at
  60 Hz isn't within 0 ms of 16.667 ms.
- A time halfway between two frames goes to the later. A rate halfway between two cycles goes to the
  faster, and none is faster than half the refresh rate.
- A reported time is rounded to a thousandth of a millisecond, and half a thousandth goes up. A row's
  error is the difference of its two durations as they're listed.
- A flicker's cycle may have an odd number of frames, and the extra one is on. So 12 Hz at 60 Hz is
  3 frames on and 2 off.
- A flicker's last cycle counts as cut off even if it would lose only frames that are off.

### Pictures
- A drift is in whole pixels, and would reach its goal on the frame after its last. So a drift that
  begins there carries on without a stutter. Halfway between two pixels, it takes the one nearer its
  goal. One that ends where it starts isn't a drift.
- A shape is on the canvas if as little as half a pixel of its box is. Only the box counts, so that
  goes for a circle just outside a corner too.
- A shape's name doesn't make two pictures differ, and a shape that's hidden behind another does.
  The background alone takes no memory.

### Refusals
- Reading stops at the first mistake. Loading is judged only if no timing misses.
- The repeats of a step that miss alike share one message.
- A drift with no frames isn't also told that it never moves. A flicker that misses its rate isn't
  also told that it never goes off.
- Too little memory is reported for the stretch between pauses that needs the most, and too little
  time for the first that isn't ready. The message names the frame on which the pause before that
  stretch ends. It points to a show that begins there, or else a hold that begins there, or else one
  that ends there. Among several, it's the one that's written first.
- A refusal leaves the `--out` file as it was, and `--out` may not be the test itself.
