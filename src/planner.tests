import random { Rng }
import ./frames { Length, Rate, Span }
import ./reel { Cue, View }

// In a script, a letter is a frame of that picture, `-` is a blank frame, and a digit is a pause of
// that many frames. Without a load time, it has time for as many loads. In `3:a`, the pause keeps
// the picture a up.
fn reel_from(script: Str) -> Reel {
  var cues = List<Cue>(), first: Frame = 0
  for at, c in script.bytes {
    if c == ':' or script[..at].ends_with(":") { continue }
    size = c.to_digit(10) else 1
    view: View = match c {
      '0'..='9' if script.get(at + 1) == ':' => :pause(Size(script[at + 2] - 'a'))
      '0'..='9' => :pause(none)
      '-' => :blank
      else => :picture(c - 'a')
    }

    cues.push(Cue { span: Span { first, end: first + size }, view })
    first += size
  }

  Reel { pictures: [], cues }
}

// Each is a refresh rate and a load time, with how many loads fit in a pause of 0 to 3 frames.
table Speed    | refresh: Rate | load_time: Length? | loads: [Int; 4] {
  unstated     | 60            | none               | [0, 1, 2, 3]
  half_a_frame | 50            | 10                 | [0, 2, 4, 6]
  exact_fit    | 60            | 25                 | [0, 0, 1, 2]
  just_over    | 60            | 25.001             | [0, 0, 1, 1]
  just_under   | 59.94         | 16.683             | [0, 1, 2, 3]
  over_a_frame | 59.94         | 16.684             | [0, 0, 1, 2]
  too_slow     | 60            | 51                 | [0, 0, 0, 0]
}

fn plan_script(script: Str, capacity: Size, speed: Speed = :unstated) -> Playlist {
  screen = Screen { refresh: speed.refresh, memory_bytes: capacity, load_time: speed.load_time }
  plan(reel_from(script), screen, 1)
}

// Returns the script with a capital letter for each load.
fn planned(script: Str, capacity: Size) -> Text {
  plan_script(script, capacity).entries
    .map(entry => match entry {
      :load(picture, _) => "{Char(u8(picture) + 'A')}"
      :show(_, picture, _) => "{Char(u8(picture) + 'a')}"
      :blank(_) => "-"
      :pause(span) => "{span.size()}"
      :pause_on(span, picture, _) => "{span.size()}:{Char(u8(picture) + 'a')}"
    })
    .join("")
}

test "with room for everything, all is loaded before the test begins" {
  expect planned("1ab1ca", 3) == "ABC1ab1ca"
  expect planned("5", 0) == "5"
}

test "the picture that is needed latest makes way" {
  expect planned("ab1c1a1b", 2) == "ABab1Cc1Ba1b"
}

test "a long pause loads for a later one that is too short" {
  expect planned("abcd9e1fgh", 4) == "ABCDabcd9EFGHe1fgh"
}

test "a picture makes way even if it has to be loaded again" {
  // Keeping a for the end would leave both c and d to a pause with time for one.
  expect planned("ab1b1cd1a", 2) == "ABab1Cb1Dcd1Aa"
}

test "too little memory names the stretch with the most pictures" {
  expect planned("ab2abca1bcd", 1) fails Shortage.memory(4, 3)
  expect planned("a", 0) fails Shortage.memory(0, 1)
}

test "too little time names the first stretch that isn't ready" {
  expect planned("abc1def", 3) fails Shortage.time(4, 2)
}

test "a blank frame neither ends a stretch nor gives time to load" {
  expect planned("a--b", 1) fails Shortage.memory(0, 2)
  expect planned("ab1--cd", 2) fails Shortage.time(3, 1)
  expect planned("ab1--1cd", 2) == "ABab1C--1Dcd"
}

test "a pause's picture is loaded before it, and stays until it ends" {
  expect planned("a1:bc", 2) == "ABa1:bCc"
  expect planned("1:a1:b1:c1:a", 2) == "AB1:a1:bC1:cA1:a"
  expect planned("a9:bc1d", 2) == "ABa9:bCc1Dd"
}

test "a stretch has to fit in memory with the pictures of both its pauses" {
  expect planned("1:ab1:c", 2) fails Shortage.memory(1, 3)
  expect planned("1:ab1:a", 2) == "AB1:ab1:a"
  expect planned("2:a1:b", 1) fails Shortage.memory(2, 2)
  expect planned("1:a", 0) fails Shortage.memory(0, 1)
}

test "a pause is too late to load its own picture" {
  expect planned("ab1c9:d", 2) fails Shortage.time(3, 1)
}

// A set of the five pictures a to e, as bits.
type Pictures = u8 where it < 32
type PictureId = u8 where it < 5
type PauseFrames = Int where 0 <= it <= 3
type Capacity = Int where 1 <= it <= 5

// A stretch and the pause after it. Each bit of `blanks` puts a blank frame in one of six places.
type Trial { needed: Pictures, blanks: u8, pause: PauseFrames, kept_up: PictureId? = none }

// Tries everything that the memory could hold in each stretch.
fn is_possible(trials: [Trial], capacity: Capacity, speed: Speed) -> Bool {
  fitting = List.filled_by(32, bits => u8(bits)).filter(loaded => loaded.count_ones() <= capacity)
  var possible = copy fitting
  for trial in trials {
    loads = speed.loads[trial.pause]
    on_screen: u8 = if trial.kept_up is some(picture) { u8(1) << picture } else { 0 }
    ready = possible.filter(loaded => ((trial.needed | on_screen) & ~loaded) == 0)
    if ready.is_empty() { return false }
    possible = fitting.filter(next => {
      (on_screen & ~next) == 0 and ready.any(loaded => (next & ~loaded).count_ones() <= loads)
    })
  }

  true
}

fn expect_plan_if_possible(trials: [Trial], capacity: Capacity, speed: Speed) {
  var script = ""
  for trial in trials {
    for bit in 0..=5 {
      if ((trial.blanks >> bit) & 1) == 1 { script.add("-") }
      if ((trial.needed >> bit) & 1) == 1 { script.push_char(Char(u8(bit) + 'a')) }
    }

    script.add("{trial.pause}")
    if trial.kept_up is some(picture) { script.add(":{Char(picture + 'a')}") }
  }

  is_planned = {
    _ = plan_script(script, capacity, speed)
    true
  } catch _ {
    false
  }

  expect (script, speed, is_planned) == (script, speed, is_possible(trials, capacity, speed))
}

test "a test is refused only if no plan could play it" (
  trials: List<Trial>,
  capacity: Capacity,
  speed: Speed,
) {
  expect_plan_if_possible(trials, capacity, speed)
}

// Generated lists mostly have a stretch that's too large, which hides the planner's choices.
test "a plan is found if one exists, where every stretch fits and time is short" {
  var rng = random.new(1)
  speed = each(Speed.all)
  longest_pause = speed.loads.count(loads => loads <= 2) - 1  // It has time for two loads at most.
  for _ in 0..3000 {
    capacity = 2 + rng.below(3)
    trials = List.filled_by(8, _ => {
      var needed: u8 = 0
      for _ in 0..=rng.below(capacity) { needed |= u8(1) << rng.below(5) }
      Trial { needed, blanks: u8(rng.below(64)), pause: rng.below(longest_pause + 1) }
    })

    expect_plan_if_possible(trials, capacity, speed)
  }
}

test "a plan is found if one exists, where pauses keep pictures up" {
  var rng = random.new(2)
  speed = each(Speed.all)
  for _ in 0..3000 {
    capacity = 2 + rng.below(3)
    trials = List.filled_by(8, _ => {
      var needed: u8 = 0
      for _ in 0..rng.below(capacity) { needed |= u8(1) << rng.below(5) }
      kept_up = PictureId.of(rng.below(8))
      Trial { needed, blanks: 0, pause: rng.below(4), kept_up }
    })

    expect_plan_if_possible(trials, capacity, speed)
  }
}

// No search reaches the size of a real test. So this makes up a plan first, and writes the cues
// that it plays, with no more time in any pause than the plan uses. A load takes two frames.
type Rehearsal {
  rng: Rng,
  cues: List<Cue> = [],
  unshown: List<Size>,     // loaded, and yet to be shown
  shown: List<Size> = [],  // loaded, and free to be replaced
  replaced: List<Size> = [],
  picture_count: Size,
  holds: Bool,  // whether pauses may keep a picture up
}

fn Rehearsal.add(edit self, view: View, size: Int) {
  first = @cues.last()?.span.end else 0
  @cues.push(Cue { span: Span { first, end: first + size }, view })
}

fn Rehearsal.show_unshown(edit self, count: Int) {
  for _ in 0..count {
    picture = @unshown.swap_remove(@rng.below(@unshown.size))
    @add(:picture(picture), 1)
    @shown.push(picture)
  }
}

// Unless it reloads, every load is of a new picture, and then no plan can afford to waste one.
fn Rehearsal.pause(edit self, loads: Int, reloads: Bool) {
  var kept_up: Size? = none
  if @holds and @shown.size > loads { kept_up = @shown.swap_remove(@rng.below(@shown.size)) }
  for _ in 0..loads {
    if reloads and not @replaced.is_empty() and @rng.below(2) == 0 {
      @unshown.push(@replaced.swap_remove(@rng.below(@replaced.size)))
    } else {
      @unshown.push(@picture_count)
      @picture_count += 1
    }

    @replaced.push(@shown.swap_remove(@rng.below(@shown.size)))
  }

  @add(:pause(kept_up), 2 * loads + 1)
  if kept_up is some(picture) { @shown.push(picture) }
}

// A block's trials are alike: a few that each change up to everything, or hundreds of quick ones.
fn Rehearsal.block(edit self, capacity: Size, reloads: Bool) {
  is_quick = @rng.below(2) == 0
  most_new = if is_quick { @rng.below(3) } else { capacity }
  most_loads = if is_quick { @rng.below(3) } else { capacity }
  for _ in 0..@rng.between(1, if is_quick { 400 } else { 4 }) {
    @add(if @rng.choice(@shown) is some(picture) { :picture(picture) } else { :blank }, 1)
    @show_unshown(min(@rng.between(0, most_new), @unshown.size))
    @pause(min(@rng.between(0, most_loads), @shown.size), reloads)
  }
}

fn expect_rehearsal_planned(seed: Int, reloads: Bool, holds: Bool) {
  var rng = random.new(u64(seed))
  capacity = rng.between(1, [4, 40, 900][rng.below(3)])
  var rehearsal = Rehearsal {
    rng,
    unshown: List.filled_by(capacity, id => id),
    picture_count: capacity,
    holds,
  }

  for _ in 0..8 { rehearsal.block(capacity, reloads) }
  rehearsal.show_unshown(rehearsal.unshown.size)

  screen = Screen { refresh: 100, memory_bytes: capacity, load_time: 20 }
  expect plan(Reel { pictures: [], cues: rehearsal.cues }, screen, 1) succeeds
}

test "hundreds of pictures and pauses are planned, with no time to spare" {
  expect_rehearsal_planned(each(0..150), reloads: each(false, true), holds: each(false, true))
}

test "any seed's rehearsal is planned" (seed: u32, reloads: Bool, holds: Bool) {
  expect_rehearsal_planned(seed, reloads, holds)
}
