// Why the pictures between two pauses are all in memory at once, in any list that can be played.
part of playlist

// Returns a slot that holds the picture, among the first `count`, or else -1.
spec fn slot_holding(entries: [Entry], picture: Size, count: Int) -> Int {
  claim result == -1 or (0 <= result < count and last_loaded(entries, result) == picture)
  claim every slot in 0..count {
    if last_loaded(entries, slot) == picture { result >= 0 }
  }

  decreases count

  if count <= 0 { return -1 }
  if last_loaded(entries, count - 1) == picture {
    count - 1
  } else {
    slot_holding(entries, picture, count - 1)
  }
}

proof fn loaded_slot_fits(
  entries: [Entry],
  screen: Screen,
  picture_bytes: PictureBytes,
  slot: Int,
) {
  require is_playable(entries, screen, picture_bytes), last_loaded(entries, slot) is not none
  claim 0 <= slot < screen.memory_bytes / picture_bytes
}

// Once a picture has been shown there's no time to load, so it stays until the next pause.
proof fn shown_picture_stays(
  entries: [Entry],
  screen: Screen,
  picture_bytes: PictureBytes,
  picture: Size,
) {
  require is_playable(entries, screen, picture_bytes), since_pause(cues_of(entries)).has(picture)
  claim ticks_left(entries, screen) == 0
  claim any slot in 0..screen.memory_bytes / picture_bytes { last_loaded(entries, slot) == picture }
  decreases entries.size

  last = entries.last() else return
  earlier = entries[..entries.size - 1]
  prove every slot: Int {
    last is :load(_, _) or last_loaded(entries, slot) == last_loaded(earlier, slot)
  }

  if last is :show(_, shown, slot) and shown == picture {
    loaded_slot_fits(earlier, screen, picture_bytes, slot)
  } else {
    shown_picture_stays(earlier, screen, picture_bytes, picture)
  }
}

proof fn shown_pictures_fit(entries: [Entry], screen: Screen, picture_bytes: PictureBytes) {
  require is_playable(entries, screen, picture_bytes)
  claim since_pause(cues_of(entries)).size * picture_bytes <= screen.memory_bytes

  shown = since_pause(cues_of(entries))
  capacity = screen.memory_bytes / picture_bytes
  prove every picture in shown { slot_holding(entries, picture, capacity) >= 0 } by {
    shown_picture_stays(entries, screen, picture_bytes, picture)
  }

  pigeonhole_in_range(shown, picture => slot_holding(entries, picture, capacity), 0, capacity)
}
