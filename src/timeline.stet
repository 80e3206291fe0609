// Unrolls a test's steps into events with exact times on one screen. Nothing is rounded here.
import ./frames { Length, Rate, Time }
import ./pattern { Action, AskedDuration, Step }

// One run of an action.
pub data Event { action: Frozen<Action>, start: Time, end: Time } where start <= end

pub fn Event.length(self) -> Time { @end - @start }

// The test would last more than 24 hours.
pub data TooLong {}

// The test would have over ten million events. They're all in memory, with a row for each.
pub data TooManyEvents {}

const day: Length = 86_400_000

type EventCount = Int where 0 <= it <= 10_000_000

// How many ticks a step takes.
pub spec fn exact_length(step: Step, refresh: Rate) -> Int {
  claim result >= 0

  match step {
    :act(action) => match action.kind {
      :show(_, duration) | :pause(duration) => exact_ticks(duration, refresh)
      :hold(_, block) => exact_length(block, refresh)
    }
    :sequence(parts) => parts.sum(part => exact_length(part, refresh))
    :together(parts) => longest(parts, refresh)
    :repeat(count, body) => count * exact_length(body, refresh)
  }
}

spec fn exact_ticks(duration: AskedDuration, refresh: Rate) -> Int {
  match duration {
    :time(length, _) => length.units * refresh.units
    :frames(count) => count * 1_000_000_000
  }
}

spec fn longest(parts: [Step], refresh: Rate) -> Int {
  claim result >= 0

  last = parts.last() else return 0
  max(longest(parts[..parts.size - 1], refresh), exact_length(last, refresh))
}

// How many events a step calls for.
pub spec fn exact_count(step: Step) -> Int {
  claim result >= 0

  match step {
    :act(action) => if action.kind is :hold(_, block) { exact_count(block) + 1 } else { 1 }
    :sequence(parts) | :together(parts) => parts.sum(part => exact_count(part))
    :repeat(count, body) => count * exact_count(body)
  }
}

// Whether a step that begins at `start` calls for the event. All the parts of a `together` begin
// when it does.
pub spec fn is_due(step: Step, start: Int, refresh: Rate, event: Event) -> Bool {
  claim if result and event.action.kind is :show(_, :frames(count)) | :pause(:frames(count)) {
    event.end == event.start + count * 1_000_000_000
  }

  match step {
    :act(own) => (own == event.action and event.spans(start, exact_length(step, refresh)))
      or (own.kind is :hold(_, block) and is_due(block, start, refresh, event))
    :sequence(parts) => any i in 0..parts.size {
      is_due(parts[i], start + parts[..i].sum(done => exact_length(done, refresh)), refresh, event)
    }
    :together(parts) => any part in parts { is_due(part, start, refresh, event) }
    :repeat(count, body) => any run in 0..count {
      is_due(body, start + run * exact_length(body, refresh), refresh, event)
    }
  }
}

spec fn Event.spans(self, start: Int, length: Int) -> Bool {
  @start == start and @end == start + length
}

// Whether there's an event for everything that the step calls for.
pub spec fn has_all(events: [Event], step: Step, start: Int, refresh: Rate) -> Bool {
  every event: Event {
    if is_due(step, start, refresh, event) { events.has(event) }
  }
}

// Returns the events in the order that they're written, with each repeat written out. A hold comes
// just after its steps, since it's drawn in front of them.
pub fn events_of(steps: Step, refresh: Rate) -> List<Event> {
  claim if succeeds {
    every event in result { is_due(steps, 0, refresh, event) }
  }

  claim if succeeds { has_all(result, steps, 0, refresh) }
  claim if succeeds { result.size == exact_count(steps) }
  claim (fails TooLong(_)) == (exact_length(steps, refresh) > 86_400_000_000 * refresh.units)
  claim fails
    == (exact_length(steps, refresh) > 86_400_000_000 * refresh.units
      or exact_count(steps) > 10_000_000)

  // Measuring first refuses a mistyped count before it fills the memory with events.
  _ = length_of(steps, refresh)
  _ = count_of(steps)
  var events = List<Event>()
  _ = add_events(steps, 0, refresh, edit events)
  events
}

fn length_of(step: Step, refresh: Rate) -> Time {
  claim fails == (exact_length(step, refresh) > 86_400_000_000 * refresh.units)
  claim if succeeds { result == exact_length(step, refresh) }

  match step {
    :act(action) => match action.kind {
      :show(_, duration) | :pause(duration) => within_a_day(ticks_of(duration, refresh), refresh)
      :hold(_, block) => length_of(block, refresh)
    }
    :sequence(parts) => {
      var total: Time = 0
      for part in parts {
        invariant total <= frames.ticks_in(day, refresh)

        total = within_a_day(total + length_of(part, refresh), refresh)
      }

      total
    }
    :together(parts) => {
      var most: Time = 0
      for at, part in parts {
        invariant most == longest(parts[..at], refresh) and most <= frames.ticks_in(day, refresh)

        most = max(most, length_of(part, refresh))
      }

      most
    }
    :repeat(count, body) => within_a_day(i128(count) * length_of(body, refresh), refresh)
  }
}

fn ticks_of(duration: AskedDuration, refresh: Rate) -> i128 {
  match duration {
    :time(length, _) => frames.ticks_in(length, refresh)
    :frames(count) => i128(count) * frames.ticks_per_frame
  }
}

fn within_a_day(ticks: i128, refresh: Rate) -> Time {
  if ticks > frames.ticks_in(day, refresh) { fail TooLong {} }
  Time(ticks)
}

fn count_of(step: Step) -> EventCount {
  claim fails == (exact_count(step) > 10_000_000)
  claim if succeeds { result == exact_count(step) }

  match step {
    :act(action) => match action.kind {
      :show(_, _) | :pause(_) => 1
      :hold(_, block) => EventCount.of(count_of(block) + 1) else fail TooManyEvents {}
    }
    :sequence(parts) | :together(parts) => {
      var total: EventCount = 0
      for part in parts {
        total = EventCount.of(total + count_of(part)) else fail TooManyEvents {}
      }

      total
    }
    :repeat(count, body) => {
      total = count.checked_mul(count_of(body)) else fail TooManyEvents {}
      EventCount.of(total) else fail TooManyEvents {}
    }
  }
}

// Adds the events of a step that begins at `start`, and returns when it ends.
fn add_events(step: Step, start: Time, refresh: Rate, edit events: List<Event>) -> Time {
  proved require events.size + exact_count(step) <= 10_000_000
  claim events.size == (old events).size + exact_count(step)
  claim result == start + exact_length(step, refresh)
  claim (old events).is_prefix_of(events)
  claim every i in (old events).size..events.size { is_due(step, start, refresh, events[i]) }

  claim has_all(events, step, start, refresh)

  var end = start
  match step {
    :act(action) => {
      end = match action.kind {
        :show(_, duration) | :pause(duration) => Time(start + ticks_of(duration, refresh))
        :hold(_, block) => add_events(block, start, refresh, edit events)
      }

      events.push(Event { action, start, end })
    }
    :sequence(parts) => for at, part in parts {
      invariant events.size == (old events).size + parts[..at].sum(done => exact_count(done))
      invariant end == start + parts[..at].sum(done => exact_length(done, refresh))
      invariant every i in 0..at {
        has_all(
          events,
          parts[i],
          start + parts[..i].sum(done => exact_length(done, refresh)),
          refresh,
        )
      }

      proof count_so_far_fits(parts, at)
      end = add_events(part, end, refresh, edit events)
    }
    :together(parts) => for at, part in parts {
      // Every part begins at `start`, and the group ends with the longest so far.
      invariant end == start + longest(parts[..at], refresh)
      invariant every i in 0..at { has_all(events, parts[i], start, refresh) }
      invariant events.size == (old events).size + parts[..at].sum(done => exact_count(done))

      end = max(end, add_events(part, start, refresh, edit events))
    }
    :repeat(count, body) => for run in 0..count {
      invariant events.size == (old events).size + run * exact_count(body)
      invariant end == start + run * exact_length(body, refresh)
      invariant every i in 0..run {
        has_all(events, body, start + i * exact_length(body, refresh), refresh)
      }

      end = add_events(body, end, refresh, edit events)
    }
  }

  end
}

proof fn count_so_far_fits(parts: [Step], at: Size) {
  require at < parts.size
  claim parts[..at].sum(done => exact_count(done)) + exact_count(parts[at])
    <= parts.sum(part => exact_count(part))
}
