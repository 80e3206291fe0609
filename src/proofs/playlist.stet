// Why, in any list that can be played, the pictures between two pauses are all in memory at once,
// and each picture beyond those that the memory holds takes a load.
part of playlist

// Returns a slot that holds the picture, among the first `count`, or else -1.
spec fn slot_with(entries: [Entry], picture: Size, count: Int) -> Int {
  claim result == -1 or (0 <= result < count and last_loaded(entries, result) == picture)
  claim every slot in 0..count {
    if last_loaded(entries, slot) == picture { result >= 0 }
  }

  decreases count

  if count <= 0 { return -1 }
  if last_loaded(entries, count - 1) == picture {
    count - 1
  } else {
    slot_with(entries, picture, count - 1)
  }
}

proof fn loaded_slot_fits(
  entries: [Entry],
  screen: Screen,
  picture_bytes: PictureBytes,
  slot: Int,
) {
  require is_playable(entries, screen, picture_bytes), last_loaded(entries, slot) is not none
  claim 0 <= slot < screen.memory_bytes / picture_bytes
}

proof fn nothing_comes_early(cues: [Cue], first: Int, last: Int) {
  require pauses_in(cues) < first
  claim pictures_in(cues, first, last).is_empty()
}

// A pause's picture can't be replaced while it's on the screen, and after that there's no time to
// load. So each picture of a stretch stays until the next pause.
proof fn shown_picture_stays(
  entries: [Entry],
  screen: Screen,
  picture_bytes: PictureBytes,
  picture: Size,
  first: Int,
  last: Int,
) {
  require is_playable(entries, screen, picture_bytes), pauses_in(cues_of(entries)) <= first
  require pictures_in(cues_of(entries), first, last).has(picture)
  claim any slot in 0..screen.memory_bytes / picture_bytes {
    last_loaded(entries, slot) == picture
      and (ticks_left(entries, screen) == 0 or slot_on_screen(entries) == slot)
  }

  decreases entries.size

  entry = entries.last() else return
  earlier = entries[..entries.size - 1]
  prove every slot: Int {
    (entry is :load(_, into) and into == slot)
      or last_loaded(entries, slot) == last_loaded(earlier, slot)
  }

  if entry is :show(_, shown, slot) | :pause_on(_, shown, slot) and shown == picture {
    loaded_slot_fits(earlier, screen, picture_bytes, slot)
  } else {
    if pauses_in(cues_of(earlier)) < first { nothing_comes_early(cues_of(earlier), first, last) }
    shown_picture_stays(earlier, screen, picture_bytes, picture, first, last)
  }
}

spec fn is_in_memory(entries: [Entry], picture: Size, capacity: Int) -> Bool {
  any slot in 0..capacity { last_loaded(entries, slot) == picture }
}

proof fn pictures_in_memory_fit(entries: [Entry], pictures: [Size], capacity: Int) {
  require capacity >= 0, pictures.all_distinct(picture => picture)
  require every picture in pictures { is_in_memory(entries, picture, capacity) }
  claim pictures.size <= capacity

  pigeonhole_in_range(pictures, picture => slot_with(entries, picture, capacity), 0, capacity)
}

// How many more loads the current pause has time for.
spec fn loads_left(entries: [Entry], screen: Screen) -> Int {
  (ticks_left(entries, screen) else 0) / ticks_per_load(screen)
}

proof fn ticks_are_left(entries: [Entry], screen: Screen, picture_bytes: PictureBytes) {
  require is_playable(entries, screen, picture_bytes)
  claim if ticks_left(entries, screen) is some(left) {
    left >= 0
  } else {
    cues_of(entries).is_empty()
  }

  decreases entries.size

  if not entries.is_empty() {
    ticks_are_left(entries[..entries.size - 1], screen, picture_bytes)
  }
}

// The pictures have each been shown in the stretches from `first` to `last`, or are in memory
// before those end. Undoing a load loses at most one of them, and the rest were in memory together
// in the first stretch.
proof fn each_takes_a_load(
  entries: [Entry],
  screen: Screen,
  picture_bytes: PictureBytes,
  pictures: [Size],
  first: Int,
  last: Int,
) {
  spec cues = cues_of(entries)
  spec capacity = screen.memory_bytes / picture_bytes

  require is_playable(entries, screen, picture_bytes), 0 <= first <= last
  require pictures.all_distinct(picture => picture)
  require every picture in pictures {
    pictures_in(cues, first, last).has(picture)
      or (pauses_in(cues) <= last and is_in_memory(entries, picture, capacity))
  }

  claim pictures.size
      + (if first < pauses_in(cues) <= last { loads_left(entries, screen) } else { 0 })
    <= capacity + loads_between(cues, first, last, screen)

  decreases entries.size

  if pauses_in(cues) <= first {
    prove every picture in pictures { is_in_memory(entries, picture, capacity) } by {
      if pictures_in(cues, first, last).has(picture) {
        shown_picture_stays(entries, screen, picture_bytes, picture, first, last)
      }
    }

    pictures_in_memory_fit(entries, pictures, capacity)
    return
  }

  entry = entries.last() else return
  earlier = entries[..entries.size - 1]
  ticks_are_left(earlier, screen, picture_bytes)

  if entry is :show(_, _, slot) | :pause_on(_, _, slot) {
    loaded_slot_fits(earlier, screen, picture_bytes, slot)
  }

  if entry is :load(_, _) {
    prove loads_left(entries, screen) == loads_left(earlier, screen) - 1
  }

  if entry is :load(loaded, _) and pauses_in(cues) <= last and pictures.find(loaded) is some(at) {
    each_takes_a_load(earlier, screen, picture_bytes, pictures.without(at), first, last)
  } else {
    each_takes_a_load(earlier, screen, picture_bytes, pictures, first, last)
  }
}
