// Short ways for tests to write a visual test.
import ./frames { Rate }
import ./grid { Grid }
import ./parser
import ./schedule { Schedule }
import ./timeline

// Steps that follow this begin on line 2. A picture takes 400 bytes.
pub const header = "canvas 10 shape a circle 1 red shape b circle 2 red shape c circle 3 red\n"

pub fn schedule_of(steps: Str, refresh: Rate = 60) -> Schedule {
  pattern = parser.parse(header + steps)
  events = timeline.events_of(pattern.steps, refresh)
  Schedule.new(events, Grid.new(events, refresh, pattern.rounding))
}
