// Checks streams whose keys are scattered.
import workloads {
  Drift, InvalidPlan, Mix, Operation, Phase, Plan, Problem, Repeat, Scatter, Workload,
}
import ./helpers { Log, hit_rate, log_of, run, trace_of }

// This skew is so steep that only rank 1 is ever drawn.
const reading = Phase { operations: 1, mix: Mix { reads: 1 }, skew: 100.0 }
const newest = Phase { ..reading, ranking: :newest_first }
const inserting = Phase { ..reading, mix: Mix { inserts: 1 } }
const small = Scatter { stride: 37, range: 100 }

test "keys are loaded, named and looked up in their scattered form, and age goes by number" {
  expiring = Phase { ..reading, operations: 3, mix: Mix { deletes: 1 }, victims: :oldest_key }
  phases = [Phase { ..inserting, operations: 2 }, expiring, newest]
  var workload = Workload(Plan { initial_keys: 5, phases, scatter: small }, each(0..5))
  expect List.filled_by(5, number => workload.key_of(number)) == [0, 37, 74, 11, 48]
  expect run(edit workload) == "insert 85, insert 22, delete 0, delete 37, delete 74, read 22"
  for key in -100..=200 { expect workload.is_live(key) == (key is 11 | 22 | 48 | 85) }
}

test "without a scatter, a key is its own number" {
  workload = Workload(Plan { initial_keys: 5, phases: [] })
  expect List.filled_by(5, number => workload.key_of(number)) == [0, 1, 2, 3, 4]
}

test "drift goes by number" {
  phase = Phase { ..reading, operations: 6, drift: Drift { period: 2, step: 3 } }
  workload = Workload(Plan { initial_keys: 10, phases: [phase], scatter: small }, each(0..5))
  expect (take workload).map(operation => operation.key) == [0, 0, 11, 11, 22, 22]
}

test "a scatter changes nothing but the keys" {
  mix = Mix { reads: 1, updates: 1, inserts: 1, deletes: 1, read_misses: 1, delete_misses: 1 }
  phase = Phase {
    operations: 10_000,
    mix,
    skew: 0.99,
    repeat: Repeat { chance: 0.3, farthest: 50 },
  }

  plan = Plan { initial_keys: 1000, hot_spots: 4, phases: [phase] }
  scatter = Scatter { stride: 2_654_435_761, range: 1 << 32 }
  seed = each(0..3)
  var plain = Workload(plan, seed), scattered = Workload(Plan { ..plan, scatter }, seed)
  while plain.next() is some(original) {
    key = original.key * 2_654_435_761 % (1 << 32)
    expect scattered.next() == Operation { ..original, key }
  }

  expect scattered.next() is none and scattered.tallies == plain.tallies
}

test "a page cache hits less often on scattered keys" {
  phase = Phase { ..reading, operations: 100_000, skew: 0.99 }
  plan = Plan { initial_keys: 1_000_000, phases: [phase] }
  scatter = Scatter { stride: 618_033, range: 1_000_000 }
  seed = each(0..3)
  expect 20.8 <= hit_rate_by_key_range(log_of(Plan { ..plan, scatter }, seed)) <= 22.8
  expect 55.5 <= hit_rate_by_key_range(log_of(plan, seed)) <= 57.5
}

// The hit rate of a cache of 100 pages, where a page covers 100 possible keys, live or not.
fn hit_rate_by_key_range(log: Log) -> F64 {
  hit_rate(log.map(((kind, key)) => (kind, key / 100)), 100)
}

test "a scattered trace gets the same suggestion, with no scatter" {
  phase = Phase { operations: 5000, mix: Mix { reads: 9, inserts: 1 }, skew: 1.0 }
  plan = Plan { initial_keys: 1000, phases: [phase] }
  scatter = Scatter { stride: 6181, range: 10_000 }
  suggestion = trace_of(log_of(Plan { ..plan, scatter })).suggest()
  expect suggestion.scatter is none and suggestion == trace_of(log_of(plan)).suggest()
}

test "keys are exact when a number times the stride is far beyond an Int" {
  scatter = Scatter { stride: 5_566_755_282_872_655, range: 1 << 53 }
  plan = Plan { initial_keys: 1_000_000_000_000, phases: [newest, inserting], scatter }
  var workload = Workload(plan, each(0..5))
  expect workload.next() is some(first)
    and first.kind is :read
    and first.key == 2_492_810_080_028_337
  expect not workload.is_live(8_059_565_362_900_992)
  expect run(edit workload) == "insert 8059565362900992"
  expect workload.is_live(8_059_565_362_900_992)
}

test "a stride and a range are each from 1 to 2^53" {
  ends = Scatter { stride: each(1, 1 << 53), range: each(1, 1 << 53) }
  _ = Workload(Plan { initial_keys: 1, phases: [reading], scatter: ends })

  bad = each(Int.min_value(), -1, 0, (1 << 53) + 1, Int.max_value())
  (scatter, problem) = each(
    (Scatter { ..ends, stride: bad }, Problem.bad_scatter_stride),
    (Scatter { ..ends, range: bad }, Problem.bad_scatter_range),
  )

  plan = Plan { initial_keys: 1, phases: [reading], scatter }
  expect Workload(plan) fails InvalidPlan { problem: problem, phase: none }
}

test "a scatter needs different keys for the initial ones, the insertions and the misses" {
  (mix, most_keys) = each(
    (Mix { reads: 1, updates: 1, deletes: 1 }, 100),
    (Mix { reads: 99, inserts: 1 }, 90),
    (Mix { read_misses: 1 }, 50),
    (Mix { inserts: 1, delete_misses: 1 }, 41),
  )

  // Each of these has 100 different keys.
  (scatter, problem) = each(
    (small, Problem.scatter_too_small),
    (Scatter { stride: 370, range: 1000 }, Problem.scatter_collides),
  )

  plan = Plan {
    initial_keys: most_keys,
    phases: [Phase { ..reading, operations: 10, mix }],
    scatter,
  }

  expect Workload(plan).count() == 10
  expect Workload(Plan { ..plan, initial_keys: most_keys + 1 }) fails InvalidPlan {
    problem: problem,
    phase: none,
  }
}
