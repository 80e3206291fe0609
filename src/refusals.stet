// Says why a screen can't play a test.
import ./compiler { NotLoadable }
import ./flicker { Period }
import ./frames { Frame, Rate, Time, brief }
import ./pattern { Action, Flicker, Place }
import ./playlist { Screen }
import ./schedule { Fault, Miss }
import ./tolerance { Tolerance }

pub data Message { place: Place?, text: Text }

// The runs of one action that miss in the same way.
type Group { action: Frozen<Action>, fault: Fault, first_start: Time, count: Int = 0 }

// Returns a message for each way that each action misses, in the order that they're written.
pub fn of_misses(misses: [Miss], refresh: Rate) -> List<Message> {
  var groups = Map<(Place, Fault), Group>()
  for miss in misses {
    event = miss.run.event
    first = Group { action: event.action, fault: miss.fault, first_start: event.start }
    edit group = groups.get_or_insert((event.action.place, miss.fault), first)
    group.count += 1
  }

  groups.values()
    .sorted_by(group => (group.action.place.line, group.action.place.column))
    .map(group => Message { place: group.action.place, text: group.describe(refresh) })
}

pub fn of_shortage(refusal: NotLoadable, screen: Screen) -> Message {
  text = match refusal.shortage {
    :memory(frame, count) => {
      needed = "{i128(count) * refusal.picture_bytes}".with_commas()
      "too little memory: from here (frame {frame}) to the next pause, the test shows "
        + "{count.with_noun("picture", "pictures")} in {needed} bytes, "
        + "and the screen has {screen.memory_bytes.with_commas()}"
    }
    :time(frame, count) => "too little time to load: the pauses before here (frame {frame}) leave "
      + "{count.with_noun("picture", "pictures")} unloaded, so they have to be longer, "
      + "or the memory larger"
  }

  Message { place: refusal.place, text }
}

fn Group.describe(self, refresh: Rate) -> Text {
  problem = match @fault {
    :no_frames => "{brief(@action.length)} ms gets no frames, as a frame lasts {ms(1, refresh)}"
    :duration(count) => wrong_duration(@action, count, refresh)
    :rate(period) => wrong_rate(@asked_flicker(), period, refresh)
    :never_off(period) => "it ends before its flicker of {brief(@asked_flicker().rate)} Hz turns "
      + "it off, which takes more than {flicker.frames_on(period).with_noun("frame", "frames")}"
  }

  runs = if @count == 1 { "at" } else { "{@count} times, first at" }
  "{@action.title()}: {problem} ({runs} {brief(@first_start)} ms)"
}

fn Group.asked_flicker(self) -> Flicker {
  @action.show?.flicker else panic("only an action that flickers has a fault in its flicker")
}

fn wrong_duration(action: Action, count: Frame, refresh: Rate) -> Text {
  "{brief(action.length)} ms would last {ms(count, refresh)} ({count.with_noun("frame", "frames")}), "
    + "which isn't within {margin(action.tolerance, "ms")}"
}

fn wrong_rate(asked: Flicker, period: Period, refresh: Rate) -> Text {
  "flicker of {brief(asked.rate)} Hz would be {brief(flicker.rate_of(period, refresh))} Hz "
    + "({period} frames a cycle), which isn't within {margin(asked.tolerance, "Hz")}"
}

fn ms(count: Frame, refresh: Rate) -> Text { "{brief(frames.duration_of(count, refresh))} ms" }

fn margin(tolerance: Tolerance, unit: Str) -> Text {
  match tolerance {
    :absolute(amount) => "{brief(amount)} {unit}"
    :percent(share) => "{brief(share)}%"
  }
}
