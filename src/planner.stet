// Decides which pictures to load in each pause.
//
// Every pause looks as far ahead as its time and the memory allow. It loads the missing picture
// that's needed soonest, in place of the one that's needed latest, for as long as that brings a
// sooner picture in. So a long pause does the work that a later, shorter one has no time for.
// Pictures are all the same size, so no other choice leaves more of the near future loaded.
//
// A picture that a pause keeps up is needed by the stretches on both sides of it. So it's loaded
// before the pause begins, and nothing is needed sooner while the pause lasts.
part proofs/planner

import ./frames { Frame }
import ./playlist { PictureBytes, Playlist, Screen, loads_between, pauses_in, pictures_in }
import ./reel { Cue, Reel }

// Both are about the stretch that begins at `first_frame`.
pub type Shortage =
  | memory(first_frame: Frame, pictures: Size)  // It has the most pictures, and they don't fit.
  | time(first_frame: Frame, missing: Size)     // The pauses before it can't load all of them.

// When a picture is next needed. The number of stretches stands for never.
type Need { stretch: Size, picture: Size }

// The frames between two pauses, which may be none. Its pictures and those of both pauses have to
// be loaded before it begins. `after` has each of them once, with its next need after this stretch.
type Stretch { first_frame: Frame, after: List<Need> = [] }

// What the cues so far need.
type Survey {
  never_needed: Size,
  stretches: List<Stretch> = [Stretch { first_frame: 0 }],
  first_needs: List<Need> = [],
  last_uses: Map<Size, (Size, Size)> = Map(),  // a picture's latest stretch, and its index there
}

type Planner {
  cues: ProofOnly<List<Cue>>,
  list: Playlist,
  current: Size = 0,  // the stretch that's playing, or next to play
  never_needed: Size,
  missing: Heap<Need>,  // the pictures to load, soonest first

  // The loaded pictures that have been shown, latest need first. One that hasn't been shown since
  // it was loaded is never worth replacing, as it's needed no later than any that's missing. An
  // entry stays after its stretch has played, but is then too soon to be chosen.
  replaceable: Heap<Need> = Heap(),
}
  claim is_heap(@missing.items(), is_sooner) and is_heap(@replaceable.items(), is_later)

pub fn plan(reel: Reel, screen: Screen, picture_bytes: PictureBytes) -> Playlist {
  claim if succeeds { playlist.cues_of(result.entries) == reel.cues }
  claim if succeeds {
    result.screen == screen and result.picture_bytes == picture_bytes
  }

  claim (fails Shortage.memory(_, _)) == playlist.overflows(reel.cues, screen, picture_bytes)
  claim if fails Shortage.time(_, _) { playlist.overruns(reel.cues, screen, picture_bytes) }

  (stretches, first_needs) = stretches_of(reel)
  prove every at, stretch in stretches {
    stretch.after.size == pictures_in(reel.cues, at, at).size
  } by {
    needs_are_counted(stretch.after, reel.cues, at, stretches.size)
  }

  list = Playlist.new(screen, picture_bytes)
  largest = stretches.max_by(stretch => (stretch.after.size, -stretch.first_frame))
    else panic("there's always a stretch, though it may be empty")
  if largest.after.size > list.capacity() {
    fail Shortage.memory(largest.first_frame, largest.after.size)
  }

  missing = Heap.of(first_needs, is_sooner)
  var planner = Planner { cues: proof_only(reel.cues), list, never_needed: stretches.size, missing }
  planner.load_ahead()
  for at, cue in reel.cues {
    // If any plan could play the cues, what has been loaded so far still can.
    invariant planner.current == pauses_in(reel.cues[..at]) and planner.is_on_course(0)
    invariant planner.has_stretch_loaded(reel.cues[..at])

    stretch = stretches[planner.current]
    spec before = planner
    proof cue_is_in_stretch(reel.cues, at)
    proof on_course_is_ready(planner)
    if not planner.list.play(cue) {
      absent = stretch.after.count(need => not planner.list.is_loaded(need.picture))
      fail Shortage.time(stretch.first_frame, absent)
    }

    if cue.view is :pause(_) {
      planner.finish(stretch)
      proof stretch_is_over(reel.cues, at)
      proof pause_keeps_course(before, planner, at, stretch.after)
      planner.load_ahead()
    }
  }

  planner.list
}

// Moves on from a stretch that has played, whose pictures may now be replaced.
fn Planner.finish(edit self, stretch: Stretch) {
  claim @current == old @current + 1
  claim is_permutation(@replaceable.items(), (old @replaceable).items() + stretch.after)

  for need in stretch.after { @replaceable.push(need, is_later) }
  @current += 1
}

fn Planner.load_ahead(edit self) {
  proved require @is_on_course(@list.spare_loads()), @needs_screen()
  claim @is_on_course(0) and @list.on_screen == old @list.on_screen
  claim playlist.cues_of(@list.entries) == playlist.cues_of(old @list.entries)

  while @list.has_time_to_load() and @missing.peek() is some(wanted) {
    invariant @is_on_course(@list.spare_loads()) and @needs_screen()

    spec before = self
    proof best_is_on_course(self, wanted)
    var replacing: Size? = none
    if @list.slots.size >= @list.capacity() {
      latest = @replaceable.peek() else return
      if latest.stretch <= wanted.stretch { return }
      proof screen_is_spared(self, wanted, latest)
      @replaceable.pop(is_later)
      if latest.stretch < @never_needed { @missing.push(latest, is_sooner) }
      replacing = latest.picture
    }

    @missing.pop(is_sooner)
    @list.load(wanted.picture, replacing)
    proof load_keeps_course(before, self, wanted)
  }
}

// Returns the stretches, and the first need of each picture.
fn stretches_of(reel: Reel) -> (List<Stretch>, List<Need>) {
  claim result.0.size == pauses_in(reel.cues) + 1
  claim are_needs_of(result.0, result.1, reel.cues, result.0.size)

  var survey = Survey { never_needed: reel.cues.count(cue => cue.view is :pause(_)) + 1 }
  for at, cue in reel.cues {
    invariant survey.stretches.size == pauses_in(reel.cues[..at]) + 1 <= survey.never_needed
    invariant are_needs_of(
      survey.stretches,
      survey.first_needs,
      reel.cues[..at],
      survey.never_needed,
    )
    invariant are_last_uses(
      survey.last_uses,
      survey.stretches,
      reel.cues[..at],
      survey.never_needed,
    )

    if cue.view.on_screen() is some(picture) { survey.add_need(picture) }
    :pause(held) = cue.view else continue
    survey.stretches.push(Stretch { first_frame: cue.span.end })
    if held is some(picture) { survey.add_need(picture) }
  }

  (take survey.stretches, take survey.first_needs)
}

// Notes that the latest stretch needs the picture.
fn Survey.add_need(edit self, picture: Size) {
  current = @stretches.size - 1
  match @last_uses.get(picture) {
    none => @first_needs.push(Need { stretch: current, picture })
    some((stretch, _)) if stretch == current => return
    some((stretch, index)) => @stretches[stretch].after[index].stretch = current
  }

  @last_uses[picture] = (current, @stretches[current].after.size)
  @stretches[current].after.push(Need { stretch: @never_needed, picture })
}

fn is_sooner(a: Need, b: Need) -> Bool { (a.stretch, a.picture) < (b.stretch, b.picture) }

fn is_later(a: Need, b: Need) -> Bool { is_sooner(b, a) }
