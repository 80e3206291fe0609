// The playback list, and the rules that make one safe to play. Picture memory is divided into
// slots that each hold one picture. What to load, and where, is up to the planner.
part proofs/playlist

import ./frames { Length, Rate, Span, ticks_per_frame }
import ./reel { Cue }

pub data Screen {
  refresh: Rate,
  memory_bytes: Int,
  load_time: Length?,  // for one picture. If it's none, a picture takes one frame.
} where memory_bytes >= 0

pub type PictureBytes = Int where 1 <= it <= 4_000_000_000_000

// A load happens in the pause that it follows. Those at the top happen before the test begins.
pub type Entry =
  | load(picture: Size, slot: Size)
  | show(span: Span, picture: Size, slot: Size)
  | blank(Span)
  | pause(Span)
  | pause_on(span: Span, picture: Size, slot: Size)

pub type Playlist {
  pub readonly screen: Screen,
  pub readonly picture_bytes: PictureBytes,
  pub readonly entries: List<Entry> = [],
  pub readonly slots: List<Size> = [],  // the picture in each slot that has been used
  slot_of: Map<Size, Size> = Map(),
  spare_ticks: Int? = none,  // the time left for loading, or none before the test begins
  pub readonly on_screen: Size? = none,  // the picture that the latest cue put up
}
  claim is_playable(@entries, @screen, @picture_bytes)
  claim @slots.size * @picture_bytes <= @screen.memory_bytes
  claim every picture, slot in @slot_of { slot < @slots.size and @slots[slot] == picture }
  claim every slot, picture in @slots { @slot_of.get(picture) == slot }
  claim every slot, picture in @slots { last_loaded(@entries, slot) == picture }
  claim every entry in @entries {
    if entry is :load(_, slot) { slot < @slots.size }
  }
  claim @spare_ticks == ticks_left(@entries, @screen)
  claim if @on_screen is some(picture) { @slot_of.has(picture) }
  claim if slot_on_screen(@entries) is some(slot) {
    slot < @slots.size and @on_screen == @slots[slot]
  }

// A picture is shown only from a slot that holds it. A load stays inside the memory, leaves the
// picture on the screen alone, and ends before its pause does.
pub spec fn is_playable(entries: [Entry], screen: Screen, picture_bytes: Int) -> Bool {
  last = entries.last() else return true
  before = entries[..entries.size - 1]
  is_playable(before, screen, picture_bytes) and match last {
    :show(_, picture, slot) | :pause_on(_, picture, slot) => last_loaded(before, slot) == picture
    :load(_, slot) => (slot + 1) * picture_bytes <= screen.memory_bytes
      and slot_on_screen(before) != slot
      and (ticks_left(entries, screen) else 0) >= 0
    :blank(_) | :pause(_) => true
  }
}

spec fn last_loaded(entries: [Entry], slot: Int) -> Size? {
  last = entries.last() else return none
  if last is :load(picture, into) and into == slot { return picture }
  last_loaded(entries[..entries.size - 1], slot)
}

spec fn slot_on_screen(entries: [Entry]) -> Size? {
  last = entries.last() else return none
  match last {
    :show(_, _, slot) | :pause_on(_, _, slot) => slot
    :blank(_) | :pause(_) => none
    :load(_, _) => slot_on_screen(entries[..entries.size - 1])
  }
}

// How much of the current pause hasn't been spent on loading, or none before the test begins.
spec fn ticks_left(entries: [Entry], screen: Screen) -> Int? {
  last = entries.last() else return none
  match last {
    :pause(span) | :pause_on(span, _, _) => (span.end - span.first) * 1_000_000_000
    :show(_, _, _) | :blank(_) => 0
    :load(_, _) => {
      left = try ticks_left(entries[..entries.size - 1], screen)
      left - ticks_per_load(screen)
    }
  }
}

spec fn ticks_per_load(screen: Screen) -> Int {
  claim result >= 1

  if screen.load_time is some(time) { time.units * screen.refresh.units } else { 1_000_000_000 }
}

// What someone who watches the entries sees.
pub spec fn cues_of(entries: [Entry]) -> [Cue] {
  last = entries.last() else return []
  before = cues_of(entries[..entries.size - 1])
  match last {
    :load(_, _) => before
    :show(span, picture, _) => before + [Cue { span, view: :picture(picture) }]
    :blank(span) => before + [Cue { span, view: :blank }]
    :pause(span) => before + [Cue { span, view: :pause(none) }]
    :pause_on(span, picture, _) => before + [Cue { span, view: :pause(picture) }]
  }
}

// A stretch is what lies between two pauses. They count from 0, so this is the last one's number.
pub spec fn pauses_in(cues: [Cue]) -> Int { cues.count(cue => cue.view is :pause(_)) }

// The distinct pictures of the stretches from `first` to `last`. A pause's picture belongs to the
// stretches on both sides of it.
pub spec fn pictures_in(cues: [Cue], first: Int, last: Int) -> [Size] {
  claim every i in 0..result.size, j in 0..i { result[i] != result[j] }

  cue = cues.last() else return []
  earlier = cues[..cues.size - 1]
  before = pictures_in(earlier, first, last)
  picture = cue.view.on_screen() else return before
  if max(first, pauses_in(earlier)) <= min(last, pauses_in(cues)) and not before.has(picture) {
    before + [picture]
  } else {
    before
  }
}

// Whether the pictures between two pauses, with those of both, are more than the memory holds.
pub spec fn overflows(cues: [Cue], screen: Screen, picture_bytes: Int) -> Bool {
  any stretch in 0..=pauses_in(cues) {
    pictures_in(cues, stretch, stretch).size * picture_bytes > screen.memory_bytes
  }
}

// So no list at all, however it was planned, can play cues that overflow.
pub proof fn playable_lists_fit(entries: [Entry], screen: Screen, picture_bytes: PictureBytes) {
  require is_playable(entries, screen, picture_bytes)
  claim not overflows(cues_of(entries), screen, picture_bytes)

  playable_lists_keep_up(entries, screen, picture_bytes)
}

// How many loads there's time for in the pauses between those stretches.
pub spec fn loads_between(cues: [Cue], first: Int, last: Int, screen: Screen) -> Int {
  claim result >= 0

  cue = cues.last() else return 0
  earlier = cues[..cues.size - 1]
  is_between = cue.view is :pause(_) and first <= pauses_in(earlier) < last
  loads_between(earlier, first, last, screen)
    + if is_between { loads_in(cue.span, screen) } else { 0 }
}

pub spec fn loads_in(pause: Span, screen: Screen) -> Int {
  (pause.end - pause.first) * 1_000_000_000 / ticks_per_load(screen)
}

// Whether some stretches in a row have more pictures than the memory holds at their start and
// their pauses can load.
pub spec fn overruns(cues: [Cue], screen: Screen, picture_bytes: PictureBytes) -> Bool {
  any last in 0..=pauses_in(cues), first in 0..=last {
    pictures_in(cues, first, last).size
      > screen.memory_bytes / picture_bytes + loads_between(cues, first, last, screen)
  }
}

// So no list at all, however it was planned, can play cues that overrun.
pub proof fn playable_lists_keep_up(entries: [Entry], screen: Screen, picture_bytes: PictureBytes) {
  require is_playable(entries, screen, picture_bytes)
  claim not overruns(cues_of(entries), screen, picture_bytes)

  cues = cues_of(entries)
  prove every last in 0..=pauses_in(cues), first in 0..=last {
    pictures_in(cues, first, last).size
      <= screen.memory_bytes / picture_bytes + loads_between(cues, first, last, screen)
  } by {
    each_takes_a_load(entries, screen, picture_bytes, pictures_in(cues, first, last), first, last)
  }
}

fn Screen.load_ticks(self) -> Int {
  if @load_time is some(time) { frames.ticks_in(time, @refresh) } else { ticks_per_frame }
}

pub fn Playlist.new(screen: Screen, picture_bytes: PictureBytes) -> Playlist {
  Playlist { screen, picture_bytes }
}

// How many pictures fit in the memory.
pub fn Playlist.capacity(self) -> Int { @screen.memory_bytes / @picture_bytes }

pub fn Playlist.is_loaded(self, picture: Size) -> Bool { @slot_of.has(picture) }

// How many more loads there's time for, or none before the test begins.
pub spec fn Playlist.spare_loads(self) -> Int? { (try @spare_ticks) / ticks_per_load(@screen) }

pub fn Playlist.has_time_to_load(self) -> Bool {
  claim result == ((@spare_loads() else 1) >= 1)

  spare = @spare_ticks else return true
  spare >= @screen.load_ticks()
}

// Loads a picture in place of another, or else into a slot that hasn't been used.
pub fn Playlist.load(edit self, picture: Size, replacing: Size?) {
  require @has_time_to_load(), not @is_loaded(picture)
  require if replacing is some(other) { @is_loaded(other) } else { @slots.size < @capacity() }
  proved require replacing is none or replacing != @on_screen
  claim cues_of(@entries) == cues_of(old @entries)
  claim @spare_loads() == (old self).spare_loads().map(spare => spare - 1)
  claim every other: Size {
    @is_loaded(other) == (other == picture or ((old self).is_loaded(other) and replacing != other))
  }

  var slot = @slots.size
  if replacing is some(other) {
    slot = @slot_of.swap_remove(other) else never
    @slots[slot] = picture
  } else {
    @slots.push(picture)
  }

  @slot_of[picture] = slot
  @entries.push(:load(picture, slot))
  @spare_ticks = @spare_ticks.map(spare => spare - @screen.load_ticks())
}

// Returns false, and adds nothing, if the cue's picture isn't loaded.
pub fn Playlist.play(edit self, cue: Cue) -> Bool {
  claim cues_of(@entries)
    == if result { cues_of(old @entries) + [cue] } else { cues_of(old @entries) }
  claim result == if cue.view.on_screen() is some(picture) { @is_loaded(picture) } else { true }
  claim if result { @on_screen == cue.view.on_screen() }
  claim if result and cue.view is :pause(_) { @spare_loads() == loads_in(cue.span, @screen) }

  entry: Entry = match cue.view {
    :pause(none) => :pause(cue.span)
    :pause(some(picture)) => :pause_on(cue.span, picture, @slot_of.get(picture) else return false)
    :blank => :blank(cue.span)
    :picture(picture) => :show(cue.span, picture, @slot_of.get(picture) else return false)
  }

  @entries.push(entry)
  @on_screen = cue.view.on_screen()
  @spare_ticks = if cue.view is :pause(_) { cue.span.size() * ticks_per_frame } else { 0 }
  true
}
