// Checks streams that pick keys by age.
import workloads { Fallback, Mix, Phase, Plan, Workload }

// This skew is so steep that only rank 1 is ever drawn.
const reading = Phase { operations: 1, mix: Mix { reads: 1 }, skew: 100.0 }
const expiring = Phase { ..reading, mix: Mix { deletes: 1 }, victims: :oldest_key }

fn run(edit workload: Workload) -> Text {
  var lines = List<Text>()
  while workload.next() is some(operation) { lines.push("{operation.kind} {operation.key}") }
  lines.join(", ")
}

test "deletions take the oldest key, wherever the hot spots put it" {
  phase = Phase { ..expiring, operations: 11 }
  var workload = Workload(Plan { initial_keys: 9, hot_spots: 3, phases: [phase] }, each(0..5))
  expect run(edit workload)
    == List.filled_by(9, key => "delete {key}").join(", ") + ", insert 9, delete 9"
  expect workload.tallies[0].emitted == Mix { deletes: 10, inserts: 1 }
  expect workload.tallies[0].replaced == Mix { deletes: 1 }
}

test "a deletion that's a fallback takes the oldest key too" {
  fallback = Fallback { when_full: :delete }
  phase = Phase { ..expiring, operations: 6, mix: Mix { inserts: 1 }, fallback }
  var workload = Workload(Plan { initial_keys: 3, capacity: 3, phases: [phase] }, each(0..5))
  expect run(edit workload) == "delete 0, insert 3, delete 1, insert 4, delete 2, insert 5"
  expect workload.tallies[0].replaced == Mix { inserts: 3 }
}
