import ./samples { schedule_of }

// A frame lasts 10 ms.
fn reel_from(steps: Str) -> Reel {
  reel_of(schedule_of(steps, 100), Extent { width: 10, height: 10 })
}

// Writes each cue as its view and its number of frames.
fn cues(steps: Str) -> Text {
  reel_from(steps).cues
    .map(cue => {
      view = match cue.view {
        :pause(none) => "pause"
        :pause(some(id)) => "pause_on_{id}"
        :blank => "blank"
        :picture(id) => "{id}"
      }

      "{view}:{cue.span.size()}"
    })
    .join(" ")
}

// Writes each layer as its width, which is 1 for the shape a, 2 for b and 3 for c, and its place.
fn pictures(steps: Str) -> List<Text> {
  reel_from(steps).pictures.map(picture => {
    picture.layers.map(layer => "{layer.shape.extent.width}@{layer.at.x},{layer.at.y}").join(" ")
  })
}

test "a picture that comes back is the same picture" {
  steps = "repeat 2 \{ show a for 30ms pause 20ms show b for 10ms }"
  expect cues(steps) == "0:3 pause:2 1:1 0:3 pause:2 1:1"
  expect pictures(steps) == ["1@0,0", "2@0,0"]
}

test "shapes that look the same make one picture and one cue" {
  expect cues("shape twin circle 1 #ff0000 show a for 10ms show twin for 20ms") == "0:3"
}

test "what is written later is in front, even if it appears first" {
  steps = "together \{ sequence \{ pause 10ms show a for 10ms } show b for 30ms }"
  expect cues(steps) == "0:1 1:1 0:1"
  expect pictures(steps) == ["2@0,0", "1@0,0 2@0,0"]
}

test "a flicker's frames off aren't a pause" {
  expect cues("show a for 90ms flicker 20Hz pause 10ms") == "0:3 blank:2 0:3 blank:1 pause:1"
}

test "two flickers make a picture for each way that they combine" {
  steps = "together \{ show a for 40ms flicker 50Hz show b for 40ms flicker 25Hz }"
  expect cues(steps) == "0:1 1:1 2:1 blank:1"
  expect pictures(steps) == ["1@0,0 2@0,0", "2@0,0", "1@0,0"]
}

test "a drift is steady, and the next carries on from it" {
  steps = "show a at -4,5 for 20ms drift to 0,0 show a for 20ms drift to 4,-5"
  expect pictures(steps) == ["1@-4,5", "1@-2,2", "1@0,0", "1@2,-3"]
}

test "a slow drift needs a picture only when it has moved a pixel" {
  expect cues("show a for 1000ms drift to 2,0") == "0:25 1:50 2:25"
}

test "frames off the canvas are blank, and join the blanks beside them" {
  expect cues("show a at -8,0 for 80ms drift to 8,0 flicker 25Hz") == "blank:4 0:1 1:1 blank:2"
  expect cues("show a for 20ms drift to 0,20 show b at 20,0 for 20ms drift to -20,0")
    == "0:1 blank:2 1:1"
}

test "a drift that jumps the canvas is blank throughout" {
  expect cues("show a at -10,0 for 20ms drift to 30,0 pause 10ms") == "blank:2 pause:1"
}

test "a shape that leaves the canvas leaves the picture to the others" {
  steps = "together \{ show a for 40ms drift to 0,-40 show b for 50ms }"
  expect cues(steps) == "0:1 1:4"
  expect pictures(steps) == ["1@0,0 2@0,0", "2@0,0"]
}

test "a pause counts only once every shape is gone" {
  expect cues("together \{ show a for 20ms pause 50ms } pause 10ms") == "0:2 pause:4"
}

test "a held shape is in front of its steps, and behind what's written after it" {
  steps = `together { hold a { hold b { show c for 10ms } } show c at 1,1 for 10ms }`
  expect pictures(steps) == ["3@0,0 2@0,0 1@0,0 3@1,1"]
}

test "a pause lasts for as long as the held shapes look the same" {
  steps = `pause 10ms hold a { pause 10ms } hold a { pause 10ms hold b { pause 10ms } pause 10ms }`
  expect cues(steps + " pause 10ms") == "pause:1 pause_on_0:2 pause_on_1:1 pause_on_0:1 pause:1"
}

test "while a show is in play but isn't seen, the held shapes are shown and it's no pause" {
  expect cues(`hold a { show b for 40ms flicker 25Hz pause 10ms }`) == "0:2 1:2 pause_on_1:1"
  expect cues(`hold a { show b for 20ms drift to 0,20 pause 10ms }`) == "0:1 1:1 pause_on_1:1"
  expect cues(`together { hold a { pause 30ms } show b for 10ms }`) == "0:1 pause_on_1:2"
}
