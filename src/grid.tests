import random { Rng }
import ./cases { short }
import ./parser
import ./samples
import ./timeline

// Writes a step that has no pause that could part two trials. `longest_pause` is in microseconds.
fn draw_trial(edit rng: Rng, depth: Int, longest_pause: Int) -> Text {
  kind = rng.below(if depth == 0 { 5 } else { 9 })
  match kind {
    0 => "show a for {short(rng.between(1, 100_000))}ms"
    1 => "{if rng.below(2) == 0 { "pause" } else { "show a for" }} {rng.between(1, 4)} frames"
    2 => "pause {short(longest_pause)}ms"
    3 | 4 => "pause {short(rng.between(1, longest_pause))}ms"
    else => {
      steps = List.filled_by(rng.between(1, 3), _ => draw_trial(edit rng, depth - 1, longest_pause))
      "{["sequence", "together", "hold b", "repeat 2"][kind - 5]} \{ {steps.join(" ")} }"
    }
  }
}

test "equal steady trials get equal frames, whatever they're made of" (seed: u64) {
  var rng = random.new(seed)
  refresh: Rate = each(50, 59.94, 60, 144)
  longest_pause = (2 * ticks_per_frame - 1) / refresh.units
  trial = draw_trial(edit rng, 3, longest_pause)
  gap = longest_pause + if rng.below(2) == 0 { 1 } else { rng.between(1, 1_000_000) }
  pattern = parser.parse(samples.header + "repeat 8 \{ pause {short(gap)}ms {trial} }")
  events = timeline.events_of(pattern.steps, refresh)
  grid = Grid.new(events, refresh, :steady)

  // Each repeat's first event is the pause, which may vary. The rest are counted from its end.
  trials = events.chunks(events.size / 8).map(run => {
    first = grid.frame_of(run[0].end)
    run[1..].map(event => (grid.frame_of(event.start) - first, grid.frame_of(event.end) - first))
  })

  for later in trials { expect later == trials[0] }
}
