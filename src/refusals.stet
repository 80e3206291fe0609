// Says why a screen can't play a test.
import ./compiler { Mistimed, NotLoadable }
import ./flicker { Period }
import ./frames { Frame, Rate, brief, ticks_per_frame }
import ./judge { Fault, Miss }
import ./pattern { Action, Flicker, Place }
import ./playlist { Screen }
import ./timeline { Event }
import ./tolerance { Tolerance }

pub data Message { place: Place?, text: Text }

// The runs of one action that miss in the same way.
type Group { first: Event, fault: Fault, count: Int = 0 }

fn Group.place(self) -> Place { @first.action.place }

spec fn Group.includes(self, miss: Miss) -> Bool {
  miss.run.event.action.place == @place() and miss.fault == @fault
}

// Whether the group describes the first of its misses, and counts them all.
spec fn Group.sums_up(self, misses: [Miss]) -> Bool {
  at = misses.find_where(miss => @includes(miss)) else return false
  @first == misses[at].run.event and @count == misses.count(miss => @includes(miss))
}

const steady_hint = Message { place: none, text: `with "rounding steady", no timing would miss` }

pub fn of_timing(refusal: Mistimed, refresh: Rate) -> List<Message> {
  claim result
    == of_misses(refusal.misses, refresh)
      + if refusal.is_fixed_by_steady { [steady_hint] } else { [] }

  var messages = of_misses(refusal.misses, refresh)
  if refusal.is_fixed_by_steady { messages.push(steady_hint) }
  messages
}

// Returns a message for each way that each action misses, in the order that they're written.
fn of_misses(misses: [Miss], refresh: Rate) -> List<Message> {
  claim every miss in misses {
    any message in result { message.place == miss.run.event.action.place }
  }

  // Each group has a message of its own.
  claim result.size == groups_of(misses).size
    and every at, group in groups_of(misses) { result[at] == group.message(refresh) }

  groups_of(misses).map(group => group.message(refresh))
}

fn groups_of(misses: [Miss]) -> List<Group> {
  claim every miss in misses {
    any group in result { group.includes(miss) }
  }

  claim every group in result { group.sums_up(misses) }

  // So no miss is in two groups.
  claim result.sum(group => group.count) == misses.size

  var groups = Map<(Place, Fault), Group>()
  for at, miss in misses {
    invariant every key, group in groups {
      key == (group.place(), group.fault) and group.sums_up(misses[..at])
    }

    invariant every done in misses[..at] { groups.has((done.run.event.action.place, done.fault)) }
    invariant groups.values().sum(group => group.count) == at

    (first, fault) = (miss.run.event, miss.fault)
    edit group = groups.get_or_insert_by((first.action.place, fault), () => Group { first, fault })
    group.count += 1
  }

  groups.values().sorted_by(group => (group.place().line, group.place().column))
}

pub fn of_shortage(refusal: NotLoadable, screen: Screen) -> Message {
  text = match refusal.shortage {
    :memory(frame, count) => {
      needed = "{i128(count) * refusal.picture_bytes}".with_commas()
      "too little memory: from here (frame {frame}) to the next pause, the test shows "
        + "{count.with_noun("picture", "pictures")} in {needed} bytes, "
        + "and the screen has {screen.memory_bytes.with_commas()}"
    }
    :time(frame, count) => "too little time to load: the pauses before here (frame {frame}) leave "
      + "{count.with_noun("picture", "pictures")} unloaded, so they have to be longer, "
      + "or the memory larger"
  }

  Message { place: refusal.place, text }
}

fn Group.message(self, refresh: Rate) -> Message {
  Message { place: @place(), text: @describe(refresh) }
}

fn Group.describe(self, refresh: Rate) -> Text {
  asked = ms(@first.length(), refresh)
  problem = match @fault {
    :no_frames => "{asked} gets no frames, as a frame lasts {ms(ticks_per_frame, refresh)}"
    :duration(count) => "{asked} {wrong_duration(@first.action, count, refresh)}"
    :rate(period) => wrong_rate(@asked_flicker(), period, refresh)
    :never_off(period) => "it ends before its flicker of {brief(@asked_flicker().rate)} Hz turns "
      + "it off, which takes more than {flicker.frames_on(period).with_noun("frame", "frames")}"
    :never_moves => "it's on for only one frame, so its drift never moves"
  }

  runs = if @count == 1 { "at" } else { "{@count} times, first at" }
  "{@first.action.title()}: {problem} ({runs} {ms(@first.start, refresh)})"
}

fn Group.asked_flicker(self) -> Flicker {
  @first.action.flicker() else panic("only an action that flickers has a fault in its flicker")
}

fn wrong_duration(action: Action, count: Frame, refresh: Rate) -> Text {
  :show(_, :time(_, allowed)) | :pause(:time(_, allowed)) =
    action.kind else panic("only a duration in milliseconds can miss")
  "would last {ms(count * ticks_per_frame, refresh)} ({count.with_noun("frame", "frames")}), "
    + "which isn't within {margin(allowed, "ms")}"
}

fn wrong_rate(asked: Flicker, period: Period, refresh: Rate) -> Text {
  "flicker of {brief(asked.rate)} Hz would be {brief(flicker.rate_of(period, refresh))} Hz "
    + "({period} frames a cycle), which isn't within {margin(asked.tolerance, "Hz")}"
}

fn ms(ticks: Int, refresh: Rate) -> Text { "{brief(frames.ms_of(ticks, refresh))} ms" }

fn margin(tolerance: Tolerance, unit: Str) -> Text {
  match tolerance {
    :absolute(amount) => "{brief(amount)} {unit}"
    :percent(share) => "{brief(share)}%"
  }
}
