// Pins the streams that some plans and seeds give, so that a benchmark can be compared with one
// from an earlier version. If a change fails these tests, it has changed its users' streams. Only
// record new values if that's meant, and say so in README.md.
import crc
import workloads { Drift, Fallback, Mix, Phase, Plan, Repeat, Workload }
import ./helpers { run }

const reading = Phase { operations: 2000, mix: Mix { reads: 1 }, skew: 1.0 }

const everything = Phase {
  ..reading,
  mix: Mix { reads: 6, updates: 5, inserts: 4, deletes: 3, read_misses: 2, delete_misses: 1 },
  repeat: Repeat { chance: 0.4, nearest: 2, farthest: 30 },
  drift: Drift { period: 70, step: 11 },
}

fn text_of(take workload: Workload) -> Text { run(edit workload) }

fn fingerprint(plan: Plan, seed: Int = 42) -> Text {
  crc.crc32(0, text_of(Workload(plan, seed))).hex(8)
}

test "a short stream is as it was, and the default seed is 0" {
  plan = Plan { initial_keys: 100, phases: [Phase { ..everything, operations: 8 }] }
  expect text_of(Workload(plan))
    == "insert 100, delete 10, update 99, update 46, read_miss 112, read 99, update 0, insert 101"
  expect text_of(Workload(plan, 0)) == text_of(Workload(plan))
}

test "each seed's stream is as it was" {
  plan = Plan { initial_keys: 100, phases: [everything] }
  expect [1, -1, Int.min_value(), Int.max_value()].map(seed => fingerprint(plan, seed))
    == ["10029f6f", "50463084", "6ff82807", "47b0f9df"]
}

test "each skew's stream is as it was, over few keys and many" {
  skews = [0.0, 0.5, 0.99, 1.0, 2.5].map(skew => Phase { ..reading, skew })
  expect [10, 1_000_000, 1 << 44, 1 << 52].map(keys => fingerprint(Plan {
    initial_keys: keys,
    phases: skews,
  })) == ["95044b0c", "659622eb", "ea6ac925", "cf7445d0"]
}

test "a stream that fills and empties its store is as it was" {
  draining = Phase {
    ..everything,
    mix: Mix { reads: 3, inserts: 1, deletes: 2 },
    victims: :popular_keys,
    fallback: Fallback { when_empty: :delete_miss, when_full: :delete },
  }

  // No repeat's distance is likely to hold a live key, so many use up all their attempts.
  searching = Phase { ..everything, repeat: Repeat { chance: 1.0, nearest: 100, farthest: 900 } }
  phases = [everything, draining, searching, reading]
  expect fingerprint(Plan { initial_keys: 100, capacity: 120, hot_spots: 3, phases }) == "cb6f0d70"
}

test "a stream that picks keys by age is as it was" {
  feed = Phase { ..everything, drift: none, ranking: :newest_first, victims: :oldest_key }
  phases = [everything, feed, Phase { ..feed, victims: :popular_keys }, everything]
  expect fingerprint(Plan { initial_keys: 1000, hot_spots: 3, phases }) == "1bcb327d"
}
