// Checks that streams have the statistics that their plans ask for.
import workloads { Drift, Kind, Mix, Operation, Phase, Plan, Repeat, Workload }

const reading = Phase { operations: 20_000, mix: Mix { reads: 1 }, skew: 1.0 }

// This skew is so steep that only the hottest key is ever drawn.
const hottest_only = Phase { ..reading, operations: 6, skew: 100.0 }

fn keys_of(plan: Plan) -> List<Int> { Workload(plan).map(operation => operation.key) }

// The keys that are named most often, in the order of their numbers.
fn hottest(keys: [Int], count: Size) -> List<Int> {
  var touches = Map<Int, Int>()
  for key in keys { touches.increment(key) }
  touches.keys().sorted_by(key => -touches[key]).first_items(count).sorted()
}

test "each kind gets its share of the mix" {
  mix = Mix { reads: 8, updates: 5, inserts: 3, deletes: 2, read_misses: 1, delete_misses: 1 }
  stream = Workload(Plan { initial_keys: 1000, phases: [Phase { ..reading, mix }] }).list()
  for index, expected in [8000, 5000, 3000, 2000, 1000, 1000] {
    count = stream.count(operation => operation.kind == Kind.all[index])
    expect (count - expected).abs() < 4 * expected.isqrt()
  }
}

test "each phase has its own skew" {
  keys = keys_of(Plan { initial_keys: 3, phases: [reading, Phase { ..reading, skew: 2.0 }] })
  for key in 0..3 {
    share = F64(keys[..20_000].count(other => other == key)) / 20_000.0
    expect share.is_near([6.0, 3.0, 2.0][key] / 11.0, 0.012)
    steeper_share = F64(keys[20_000..].count(other => other == key)) / 20_000.0
    expect steeper_share.is_near([36.0, 9.0, 4.0][key] / 49.0, 0.012)
  }
}

test "updates follow the skew as reads do" {
  updating = Phase { ..reading, mix: each(Mix { updates: 1 }, Mix { reads: 1, updates: 1 }) }
  stream = Workload(Plan { initial_keys: 3, phases: [updating] }).list()
  updates = stream.filter(operation => operation.kind is :update)
  for key in 0..3 {
    share = F64(updates.count(operation => operation.key == key)) / F64(updates.size)
    expect share.is_near([6.0, 3.0, 2.0][key] / 11.0, 0.016)
  }
}

test "a repeat that isn't found, and a popular victim, follow the skew too" {
  once = Phase { operations: 1, mix: Mix { updates: 1 }, skew: 1.0 }
  phase = each(
    Phase { ..once, repeat: Repeat { chance: 1.0, farthest: 5 } },
    Phase { ..once, mix: Mix { deletes: 1 }, victims: :popular_keys },
  )

  plan = Plan { initial_keys: 3, phases: [phase] }
  keys = List.filled_by(5000, seed => Workload(plan, seed).list()[0].key)
  for key in 0..3 {
    share = F64(keys.count(other => other == key)) / 5000.0
    expect share.is_near([6.0, 3.0, 2.0][key] / 11.0, 0.025)
  }
}

test "the ranks cover the live keys as the store grows and shrinks" {
  growing = Phase { ..reading, operations: 2, mix: Mix { inserts: 1 } }
  shrinking = Phase {
    ..hottest_only,
    operations: 1,
    mix: Mix { deletes: 1 },
    victims: :popular_keys,
  }

  phases = [reading, growing, reading, shrinking, reading]
  stream = Workload(Plan { initial_keys: 2, phases }).list()
  for (phase, ranked) in [(0, [0, 1][..]), (2, [0, 1, 2, 3][..]), (4, [3, 1, 2][..])] {
    harmonic = List.filled_by(ranked.size, i => 1.0 / F64(i + 1)).sum()
    for i, key in ranked {
      count = stream.count(operation => operation.phase == phase and operation.key == key)
      expect (F64(count) / 20_000.0).is_near(1.0 / F64(i + 1) / harmonic, 0.012)
    }
  }
}

test "hot spots are evenly spaced, and drift together" {
  drifting = Phase { ..reading, drift: Drift { period: 10_000, step: 30 } }
  keys = keys_of(Plan { initial_keys: 3000, hot_spots: 3, phases: [drifting] })
  expect hottest(keys[..10_000], 5) == [0, 1, 1000, 1001, 2000]
  expect hottest(keys[10_000..], 5) == [10, 11, 1010, 1011, 2010]
}

test "drift is on time, wraps around, and lasts into the next phase" {
  drifting = Phase { ..hottest_only, drift: Drift { period: 2, step: 4 } }
  keys = keys_of(Plan { initial_keys: 10, phases: [drifting, hottest_only] })
  expect keys == [0, 0, 4, 4, 8, 8, 2, 2, 2, 2, 2, 2]
}

test "each phase counts its drift's period afresh" {
  (period, keys) = each((2, [0, 0, 3, 3, 3, 6]), (4, [0, 0, 0, 0, 0, 0]))
  drifting = Phase { ..hottest_only, operations: 3, drift: Drift { period, step: 3 } }
  expect keys_of(Plan { initial_keys: 10, phases: [drifting, drifting] }) == keys
}

test "hot keys stay hot while other keys come and go" {
  churning = Phase { ..reading, mix: Mix { reads: 8, inserts: 1, deletes: 2 } }
  keys = keys_of(Plan { initial_keys: 1_000_000, phases: [churning] })
  expect hottest(keys[10_000..], 3) == [0, 1, 2]
}

test "deletions aim at popular keys only if they're asked to" {
  deleting = Phase { ..hottest_only, operations: 3, mix: Mix { deletes: 1 } }
  expect not keys_of(Plan { initial_keys: 1000, phases: [deleting] }).has(0)

  // The last key takes over each deleted key's rank.
  aiming = Phase { ..deleting, victims: :popular_keys }
  expect keys_of(Plan { initial_keys: 1000, phases: [aiming] }) == [0, 999, 998]
}

test "by default, a deletion is as likely to take one live key as another" {
  plan = Plan {
    initial_keys: 4,
    phases: [Phase { ..reading, operations: 2, mix: Mix { deletes: 1 } }],
  }

  pairs = List.filled_by(6000, seed => Workload(plan, seed).map(operation => operation.key))
  expect Set.of(pairs).size == 12
  for pair in Set.of(pairs) { expect 420 < pairs.count(other => other == pair) < 580 }
}

test "repeats are found from the start, though their farthest is beyond it" {
  loading = Phase { ..reading, operations: 1, mix: Mix { inserts: 1 } }
  distant = Phase { ..hottest_only, repeat: Repeat { chance: 1.0, farthest: 1 << 56 } }
  stream = Workload(Plan { initial_keys: 10, phases: [loading, distant] }).list()
  expect stream[1..].all(operation => operation.key == 10 and operation.repeated == :at_distance(1))
}

test "repeats get their share, cover their distances, and are counted" {
  chance = each(0.1, 0.5, 0.9)
  mix = each(Mix { reads: 1 }, Mix { updates: 1 })
  repeating = Phase { ..reading, mix, repeat: Repeat { chance, nearest: 20, farthest: 60 } }
  var workload = Workload(Plan { initial_keys: 1_000_000, phases: [repeating] })
  var distances = List<Int>(), not_found = 0
  while workload.next() is some(operation) {
    if operation.repeated is :at_distance(distance) { distances.push(distance) }
    if operation.repeated is :not_found { not_found += 1 }
  }

  expect (F64(distances.size) / 20_000.0).is_near(chance, 0.012)
  expect Set.of(distances) == Set.of(List.filled_by(41, i => 20 + i))
  expect workload.tallies[0].repeats == distances.size
  expect workload.tallies[0].repeats_not_found == not_found
}

test "a repeat can reach into the phase before" {
  loading = Phase { ..reading, operations: 5, mix: Mix { inserts: 1 } }
  cycling = Phase { ..hottest_only, repeat: Repeat { chance: 1.0, nearest: 3, farthest: 3 } }
  expect keys_of(Plan { phases: [loading, cycling] }) == [0, 1, 2, 3, 4, 2, 3, 4, 2, 3, 4]
}

test "a repeat that no key fits is drawn by popularity, and counted" {
  distant = Phase { ..hottest_only, repeat: Repeat { chance: 1.0, nearest: 2, farthest: 1 << 56 } }
  var workload = Workload(Plan { initial_keys: 1, phases: [distant] })
  while workload.next() is some(operation) {
    expect operation.key == 0 and operation.repeated is :not_found
  }

  expect workload.tallies[0].repeats == 0 and workload.tallies[0].repeats_not_found == 6
}

test "a repeat reaches its farthest distance, though other phases repeat nearer or not at all" {
  loading = Phase { ..reading, operations: 3000, mix: Mix { inserts: 1 } }
  near = Phase { ..hottest_only, operations: 1, repeat: Repeat { chance: 1.0, farthest: 1 } }
  far = Phase { ..near, repeat: Repeat { chance: 1.0, nearest: 2900, farthest: 2900 } }
  expect keys_of(Plan { phases: [loading, near, far, near] })[3000..] == [2999, 101, 101]
}

test "the colder half of 2^52 keys gets its share of a mild skew" {
  keys = keys_of(Plan { initial_keys: 1 << 52, phases: [Phase { ..reading, skew: 0.1 }] })
  share = F64(keys.count(key => key >= 1 << 51)) / 20_000.0
  expect share.is_near(1.0 - 0.5.pow(0.9), 0.012)
}
