import ./frames { Frame }
import ./reel { View }

fn cue(first: Frame, end: Frame, view: View) -> Cue { Cue { span: Span { first, end }, view } }

// It has room for two pictures.
fn empty_list(load_time: Length? = none) -> Playlist {
  Playlist.new(Screen { refresh: 60, memory_bytes: 1199, load_time }, 400)
}

fn loads_in_pause(frames: Frame, load_time: Length?) -> Int {
  var list = empty_list(load_time), count = 0
  list.load(0, none)
  expect list.play(cue(0, frames, :pause(none)))
  while list.has_time_to_load() {
    list.load(count + 1, count)
    count += 1
  }

  count
}

test "a picture can be shown from when it's loaded until it's replaced" {
  var list = empty_list()
  expect list.capacity() == 2
  expect not list.play(cue(0, 1, :picture(7)))
  list.load(6, none)
  list.load(7, none)
  expect list.play(cue(0, 1, :picture(7))) and list.play(cue(1, 2, :pause(none)))
  list.load(8, 7)
  expect not list.play(cue(2, 3, :picture(7)))
  expect list.play(cue(2, 3, :picture(8)))
  expect list.entries.last() == :show(Span { first: 2, end: 3 }, 8, 1)
}

test "nothing loads while a shape is in play, even if it has flickered off" {
  var list = empty_list()
  list.load(0, none)
  expect list.play(cue(0, 60, :pause(none)))
    and list.play(cue(60, 120, each(View.blank, View.picture(0))))
  expect not list.has_time_to_load()
}

test "a pause holds as many whole loads as fit in its frames" {
  expect loads_in_pause(6, none) == 6
  expect loads_in_pause(6, 25) == 4
  expect loads_in_pause(6, 25.001) == 3
  expect loads_in_pause(6, 100.001) == 0
}

test "a pause may keep a loaded picture up, and load another meanwhile" {
  var list = empty_list()
  list.load(6, none)
  expect not list.play(cue(0, 1, :pause(7)))
  list.load(7, none)
  expect list.play(cue(0, 1, :pause(7)))
  expect list.entries.last() == :pause_on(Span { first: 0, end: 1 }, 7, 1)
  list.load(8, 6)
  expect not list.has_time_to_load()
}

test "a pause's picture may be replaced once that pause ends" {
  var list = empty_list()
  list.load(7, none)
  expect list.play(cue(0, 9, :pause(7)))
  list.load(8, none)
  expect list.on_screen == 7
  expect list.play(cue(9, 10, :pause(each(none, some(Size(8))))))
  list.load(9, 7)
  expect list.entries.last() == :load(9, 0)
}
