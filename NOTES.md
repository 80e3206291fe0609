# Notes

## Open questions
- **Should every repeat of a stimulus get the same number of frames?** Something has to vary if
  rounding is never to accumulate. By default each start and end goes to its nearest frame, so 25 ms
  at 60 Hz is two frames in one repeat and one in the next. With `rounding steady` the pauses vary
  instead. Either way, every repeat is held to its tolerance. Steady may be the better default.
- **How fast does a screen load a picture?** The spec doesn't say. We assume one picture for each
  frame of a pause, unless the user gives a load time.
- **May a flicker's cycle have an odd number of frames?** We allow it, and the extra frame is on. So
  12 Hz at 60 Hz is 3 frames on and 2 off, which is brighter than half and half. The list says so.
- **What is the tolerance if a test gives none?** We take 5%, for durations and for flicker rates.

## Rules that must always hold
1. Events that I declare together begin on the same frame.
2. Rounding never builds up. However many repeats came before it, an event starts and ends within
   half a frame of when I asked, or one frame with `rounding steady`.
3. If a duration or a flicker rate misses its tolerance, I get no playback list, and I'm told of
   every one that missed.
4. Each frame shows the shapes that I described for it, and the timing that I'm told is the timing
   that plays.
5. Every picture is loaded before it's shown, and loading happens only before the test or in a
   pause that's long enough.
6. The loaded pictures never take more memory than the screen has.
7. A test isn't refused for memory or loading time if some plan could play it.
