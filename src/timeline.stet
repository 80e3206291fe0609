// Unrolls a test's steps into events with exact times. Nothing is rounded here.
import ./frames { Length, Time }
import ./pattern { Action, Hold, Step }

// One run of an action.
pub data Event { action: Frozen<Action>, start: Time, end: Time }
  where end.units == start.units + action.length.units

// The test would last more than 24 hours.
pub data TooLong {}

// The test would have over ten million events. They're all held in memory, with a row for each.
pub data TooManyEvents {}

type EventCount = Int where 0 <= it <= 10_000_000

// How many microseconds a step takes.
pub spec fn exact_length(step: Step) -> Int {
  claim result >= 0

  match step {
    :act(action) => action.length.units
    :sequence(parts) => parts.sum(part => exact_length(part))
    :together(parts) => longest(parts)
    :repeat(count, body) => count * exact_length(body)
    :hold(_, body) => exact_length(body)
  }
}

spec fn longest(parts: [Step]) -> Int {
  claim result >= 0

  last = parts.last() else return 0
  max(longest(parts[..parts.size - 1]), exact_length(last))
}

// How many events a step calls for.
pub spec fn exact_count(step: Step) -> Int {
  claim result >= 0

  match step {
    :act(_) => 1
    :sequence(parts) | :together(parts) => parts.sum(part => exact_count(part))
    :repeat(count, body) => count * exact_count(body)
    :hold(_, body) => exact_count(body) + 1
  }
}

// Whether a step that begins at `start` calls for the action at `time`. All the parts of a
// `together` begin when it does.
pub spec fn is_due(step: Step, start: Int, action: Action, time: Time) -> Bool {
  match step {
    :act(own) => own == action and time.units == start
    :sequence(parts) => any i in 0..parts.size {
      is_due(parts[i], start + parts[..i].sum(done => exact_length(done)), action, time)
    }
    :together(parts) => any part in parts { is_due(part, start, action, time) }
    :repeat(count, body) => any run in 0..count {
      is_due(body, start + run * exact_length(body), action, time)
    }
    :hold(hold, body) => is_due(body, start, action, time)
      or (time.units == start
        and action.length.units == exact_length(body)
        and keeps_up(action, hold))
  }
}

// Whether the action is the hold's, with its shape still and unflickering.
pub spec fn keeps_up(action: Action, hold: Hold) -> Bool {
  action.is_hold()
    and action.place == hold.place
    and action.show is some(show)
    and (show.name, show.shape) == (hold.name, hold.shape)
    and (show.from, show.to) == (hold.at, hold.at)
    and show.flicker is none
}

// Whether there's an event for everything that the step calls for.
pub spec fn has_all(events: [Event], step: Step, start: Int) -> Bool {
  every action: Action, time: Time {
    if is_due(step, start, action, time) {
      any event in events { event.action == action and event.start == time }
    }
  }
}

// Returns the events in the order that they're written, with each repeat written out. A hold comes
// just after its steps, since it's drawn in front of them.
pub fn events_of(steps: Step) -> List<Event> {
  claim if succeeds {
    every event in result { is_due(steps, 0, event.action, event.start) }
  }

  claim if succeeds { has_all(result, steps, 0) }
  claim if succeeds { result.size == exact_count(steps) }
  claim (fails TooLong(_)) == (exact_length(steps) > 86_400_000_000)
  claim fails == (exact_length(steps) > 86_400_000_000 or exact_count(steps) > 10_000_000)

  // Measuring first refuses a mistyped count before it fills the memory with events.
  _ = length_of(steps)
  _ = count_of(steps)
  var events = List<Event>()
  _ = add_events(steps, 0, edit events)
  events
}

fn length_of(step: Step) -> Time {
  claim fails == (exact_length(step) > 86_400_000_000)
  claim if succeeds { result.units == exact_length(step) }

  match step {
    :act(action) => action.length
    :sequence(parts) => {
      var total: Time = 0
      for part in parts {
        total = Time.of(total + length_of(part)) else fail TooLong {}
      }

      total
    }
    :together(parts) => parts.map(part => length_of(part)).max() else 0
    :repeat(count, body) => {
      total = length_of(body).mul_div(count, 1, :down) else fail TooLong {}
      Time.of(total) else fail TooLong {}
    }
    :hold(_, body) => length_of(body)
  }
}

fn count_of(step: Step) -> EventCount {
  claim fails == (exact_count(step) > 10_000_000)
  claim if succeeds { result == exact_count(step) }

  match step {
    :act(_) => 1
    :sequence(parts) | :together(parts) => {
      var total: EventCount = 0
      for part in parts {
        total = EventCount.of(total + count_of(part)) else fail TooManyEvents {}
      }

      total
    }
    :repeat(count, body) => {
      total = count.checked_mul(count_of(body)) else fail TooManyEvents {}
      EventCount.of(total) else fail TooManyEvents {}
    }
    :hold(_, body) => EventCount.of(count_of(body) + 1) else fail TooManyEvents {}
  }
}

// Adds the events of a step that begins at `start`, and returns when it ends.
fn add_events(step: Step, start: Time, edit events: List<Event>) -> Time {
  proved require events.size + exact_count(step) <= 10_000_000
  claim events.size == (old events).size + exact_count(step)
  claim result.units == start.units + exact_length(step)
  claim (old events).is_prefix_of(events)
  claim every i in (old events).size..events.size {
    is_due(step, start.units, events[i].action, events[i].start)
  }

  claim has_all(events, step, start.units)

  var end = start
  match step {
    :act(action) => {
      end = start + action.length
      events.push(Event { action, start, end })
    }
    :sequence(parts) => for at, part in parts {
      invariant events.size == (old events).size + parts[..at].sum(done => exact_count(done))
      invariant end.units == start.units + parts[..at].sum(done => exact_length(done))
      invariant every i in 0..at {
        has_all(events, parts[i], start.units + parts[..i].sum(done => exact_length(done)))
      }

      proof count_so_far_fits(parts, at)
      end = add_events(part, end, edit events)
    }
    :together(parts) => for at, part in parts {
      // Every part begins at `start`, and the group ends with the longest so far.
      invariant end.units == start.units + longest(parts[..at])
      invariant every i in 0..at { has_all(events, parts[i], start.units) }
      invariant events.size == (old events).size + parts[..at].sum(done => exact_count(done))

      end = max(end, add_events(part, start, edit events))
    }
    :repeat(count, body) => for run in 0..count {
      invariant events.size == (old events).size + run * exact_count(body)
      invariant end.units == start.units + run * exact_length(body)
      invariant every i in 0..run { has_all(events, body, start.units + i * exact_length(body)) }

      end = add_events(body, end, edit events)
    }
    :hold(hold, body) => {
      end = add_events(body, start, edit events)
      length = Length.of(end - start) else panic("a block has a step, which takes time")
      events.push(Event { action: Frozen.of(hold.lasting(length)), start, end })
    }
  }

  end
}

proof fn count_so_far_fits(parts: [Step], at: Size) {
  require at < parts.size
  claim parts[..at].sum(done => exact_count(done)) + exact_count(parts[at])
    <= parts.sum(part => exact_count(part))
}
