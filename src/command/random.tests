// Random tests and screens go through the whole command, and have to agree with the model.
import server/scenarios
import ../cases { Extras, Kind }
import ../main { with_machine }
import ../model { Outcome }

// A batch runs the seeds from 0 up to `count`. So that it's known to reach what it's for, each of
// its `common` outcomes has to come up at least `least` times, and the hint about steady rounding
// at least `hints` times.
table Batch | kind: Kind | extras: Extras | count: Size | least: Int | hints: Int
    | common: List<Outcome> {
  mixed        | :anything | :neither | 6000 | 600 | 20 | of_timing
  mixed_holds  | :anything | :holds   | 4000 | 300 | 10 | of_timing
  mixed_frames | :anything | :frames  | 3000 | 300 | 5  | of_timing
  mixed_both   | :anything | :both    | 3000 | 300 | 5  | of_timing
  trials       | :trials   | :neither | 4000 | 200 | 0  | of_loading
  trials_holds | :trials   | :holds   | 3000 | 200 | 0  | of_loading
  trials_both  | :trials   | :both    | 3000 | 100 | 0  | of_either
  edges        | :edges    | :neither | 3000 | 300 | 0  | of_edges
  edges_holds  | :edges    | :holds   | 2000 | 200 | 0  | of_edges
}

const of_timing: List<Outcome> = [:played, :too_little_memory, :mistimed]
const of_loading: List<Outcome> = [:played, :too_little_memory, :too_little_time]
const of_either: List<Outcome> = [:played, :too_little_memory, :mistimed, :too_little_time]
const of_edges: List<Outcome> = [:played, :too_little_memory, :off_canvas]

test "every frame, timing and refusal in a batch of cases agrees with the model" with scenarios {
  set_time_limit(120s)
  batch = each(Batch.all)
  with_machine(() => {
    var tally = Map.of(Outcome.all, outcome => (outcome, 0))
    for seed in 0..batch.count {
      tally.increment(model.compare(batch.kind, batch.extras, seed))
    }

    for outcome in batch.common { expect tally[outcome] >= batch.least }
    expect tally[:mistimed_unless_steady] >= batch.hints
  })
}

// Unlike the batches, this tries new cases for as long as `stet test --for` runs.
test "any seed's case agrees with the model" (kind: Kind, extras: Extras, seed: u32)
    with scenarios {
  with_machine(() => { _ = model.compare(kind, extras, seed) })
}
