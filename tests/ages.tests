// Checks streams that pick keys by age.
import workloads { Drift, Fallback, InvalidPlan, Mix, Phase, Plan, Ranking, Workload }
import ./helpers { run }

// This skew is so steep that only rank 1 is ever drawn.
const reading = Phase { operations: 1, mix: Mix { reads: 1 }, skew: 100.0 }
const newest = Phase { ..reading, ranking: :newest_first }
const expiring = Phase { ..reading, mix: Mix { deletes: 1 }, victims: :oldest_key }

test "deletions take the oldest key, wherever the hot spots put it" {
  phase = Phase { ..expiring, operations: 11, ranking: each(Ranking.all) }
  var workload = Workload(Plan { initial_keys: 9, hot_spots: 3, phases: [phase] }, each(0..5))
  expect run(edit workload)
    == List.filled_by(9, key => "delete {key}").join(", ") + ", insert 9, delete 9"
  expect workload.tallies[0].emitted == Mix { deletes: 10, inserts: 1 }
  expect workload.tallies[0].replaced == Mix { deletes: 1 }
}

test "a deletion that's a fallback takes the oldest key too" {
  fallback = Fallback { when_full: :delete }
  phase = Phase { ..expiring, operations: 6, mix: Mix { inserts: 1 }, fallback }
  var workload = Workload(Plan { initial_keys: 3, capacity: 3, phases: [phase] }, each(0..5))
  expect run(edit workload) == "delete 0, insert 3, delete 1, insert 4, delete 2, insert 5"
  expect workload.tallies[0].replaced == Mix { inserts: 3 }
}

test "rank 1 is the newest live key, as keys come and go" {
  phases = [
    (1, Mix { reads: 1 }),
    (2, Mix { inserts: 1 }),
    (1, Mix { reads: 1 }),
    (3, Mix { deletes: 1 }),
    (1, Mix { reads: 1 }),
    (1, Mix { inserts: 1 }),
    (1, Mix { updates: 1 }),
  ].map(((operations, mix)) => Phase { ..newest, operations, mix, victims: :popular_keys })

  var workload = Workload(Plan { initial_keys: 5, phases }, each(0..5))
  expect run(edit workload)
    == "read 4, insert 5, insert 6, read 6, delete 6, delete 5, delete 4, read 3, insert 7, update 7"
}

test "the keys that an earlier phase left are ranked with no gaps" {
  deleting = Phase { ..reading, operations: 997, mix: Mix { deletes: 1 } }
  phases = [deleting, Phase { ..newest, operations: 110_000, skew: 1.0 }]
  keys = Workload(Plan { initial_keys: 1000, phases }).map(operation => operation.key)
  expect keys[..997]
    == Workload(Plan { initial_keys: 1000, phases: [deleting] }).map(operation => operation.key)

  left = List.filled_by(1000, key => key).filter(key => not keys[..997].has(key))
  for index, reads in [20_000, 30_000, 60_000] {
    expect (keys.count(key => key == left[index]) - reads).abs() <= 1000
  }
}

// A ring that never changes has the key r - 1 at rank r, so it shows which ranks a seed draws. Its
// reads with no skew use up the same random numbers as the other plan's deletions.
test "each rank that's drawn has one fewer newer keys" (seed: Int) {
  deleting = Phase { operations: 600, mix: Mix { deletes: 1 }, skew: 0.0 }
  waiting = Phase { ..deleting, mix: Mix { reads: 1 } }
  drawing = Phase { ..reading, operations: 50, skew: 0.5 }
  ring = Workload(Plan { initial_keys: 400, phases: [waiting, drawing] }, seed).list()

  phases = [deleting, Phase { ..drawing, ranking: :newest_first }]
  stream = Workload(Plan { initial_keys: 1000, phases }, seed).list()
  for at in 600..650 {
    key = stream[at].key
    expect 999 - key - stream[..600].count(deletion => deletion.key > key) == ring[at].key
  }
}

test "the ring waits where it drifted to, and a newest-first phase can't drift" {
  drift = Drift { period: 2, step: 3 }
  drifting = Phase { ..reading, operations: 2, drift }
  var plan = Plan { initial_keys: 10, phases: [drifting, newest, reading] }
  expect Workload(plan, each(0..5)).map(operation => operation.key) == [0, 0, 9, 3]

  plan.phases[1].drift = each(drift, Drift { period: 1, step: 0 }, Drift { period: 0, step: 1 })
  expect Workload(plan) fails InvalidPlan { problem: :drift_without_ring, phase: 1 }
}
