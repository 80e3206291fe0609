import random
import ./frames { Span }
import ./reel { Cue, View }

// In a script, a letter is a frame of that picture, and a digit is a pause of that many frames,
// which has time for as many loads.
fn reel_from(script: Str) -> Reel {
  var cues = List<Cue>(), first: Frame = 0
  for c in script.bytes {
    size = c.to_digit(10) else 1
    view: View = if c.is_digit() { :pause } else { :picture(c - 'a') }
    cues.push(Cue { span: Span { first, end: first + size }, view })
    first += size
  }

  Reel { pictures: [], cues }
}

fn plan_script(script: Str, capacity: Size) -> Playlist {
  plan(reel_from(script), Screen { refresh: 60, memory_bytes: capacity, load_time: none }, 1)
}

// Returns the script with a capital letter for each load.
fn planned(script: Str, capacity: Size) -> Text {
  plan_script(script, capacity).entries
    .map(entry => match entry {
      :load(picture, _) => "{Char(u8(picture) + 'A')}"
      :show(_, picture, _) => "{Char(u8(picture) + 'a')}"
      :blank(_) => "-"
      :pause(span) => "{span.size()}"
    })
    .join("")
}

test "with room for everything, all is loaded before the test begins" {
  expect planned("1ab1ca", 3) == "ABC1ab1ca"
  expect planned("5", 0) == "5"
}

test "the picture that is needed latest makes way" {
  expect planned("ab1c1a1b", 2) == "ABab1Cc1Ba1b"
}

test "a long pause loads for a later one that is too short" {
  expect planned("abcd9e1fgh", 4) == "ABCDabcd9EFGHe1fgh"
}

test "a picture makes way even if it has to be loaded again" {
  // Keeping a for the end would leave both c and d to a pause with time for one.
  expect planned("ab1b1cd1a", 2) == "ABab1Cb1Dcd1Aa"
}

test "too little memory names the stretch with the most pictures" {
  expect planned("ab2abca1bcd", 1) fails Shortage.memory(4, 3)
  expect planned("a", 0) fails Shortage.memory(0, 1)
}

test "too little time names the first stretch that isn't ready" {
  expect planned("abc1def", 3) fails Shortage.time(4, 2)
}

// A set of the five pictures a to e, as bits.
type Pictures = u8 where 1 <= it < 32
type Loads = Int where 0 <= it <= 3
type Capacity = Int where 1 <= it <= 5

// Tries everything that the memory could hold in each stretch.
fn is_possible(stretches: [(Pictures, Loads)], capacity: Capacity) -> Bool {
  fitting = List.filled_by(32, bits => u8(bits)).filter(held => held.count_ones() <= capacity)
  var possible = copy fitting
  for (needed, loads) in stretches {
    ready = possible.filter(held => (held & needed) == needed)
    if ready.is_empty() { return false }
    possible = fitting.filter(next => ready.any(held => (next & ~held).count_ones() <= loads))
  }

  true
}

fn expect_plan_if_possible(stretches: [(Pictures, Loads)], capacity: Capacity) {
  var script = ""
  for (needed, loads) in stretches {
    for bit in 0..5 {
      if ((needed >> bit) & 1) == 1 { script.push_char(Char(u8(bit) + 'a')) }
    }

    script.add("{loads}")
  }

  is_planned = {
    _ = plan_script(script, capacity)
    true
  } catch _ {
    false
  }

  expect (script, is_planned) == (script, is_possible(stretches, capacity))
}

test "a test is refused only if no plan could play it" (
  stretches: List<(Pictures, Loads)>,
  capacity: Capacity,
) {
  expect_plan_if_possible(stretches, capacity)
}

// Generated lists mostly have a stretch that's too large, which hides the planner's choices.
test "the same holds where every stretch fits, and time is short" {
  var rng = random.new(1)
  for _ in 0..3000 {
    capacity = 2 + rng.below(3)
    stretches: List<(Pictures, Loads)> = List.filled_by(8, _ => {
      var needed: u8 = 0
      for _ in 0..=rng.below(capacity) { needed |= u8(1) << rng.below(5) }
      (needed, rng.below(3))
    })

    expect_plan_if_possible(stretches, capacity)
  }
}
