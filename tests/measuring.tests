import workloads { Drift, InvalidPlan, Kind, Mix, Phase, Plan, Repeat, Trace, Workload }
import ./helpers { stream, trace_of }

const reading = Phase { operations: 40_000, mix: Mix { reads: 1 }, skew: 1.0 }

test "a trace counts its operations, keys and repeats" {
  var log = Trace<Text>()
  log.record(:read, "ann")
  log.record(:insert, "bob")
  log.record(:read_miss, "cat")
  log.record(:update, "ann")  // Distance 3.
  log.record(:read, "ann")    // Distance 1.
  log.record(:delete, "bob")
  log.record(:read, "bob")  // The log must have dropped an insertion, so this is a new bob.

  expect log.counts == Mix { reads: 3, updates: 1, inserts: 1, deletes: 1, read_misses: 1 }
  expect log.distinct_keys() == 2
  expect [0, 1, 2, 3, 9].map(distance => log.repeats_within(distance)) == [0, 1, 1, 2, 2]
}

test "a trace's counts agree with a search of its operations" (events: List<(Kind, u8)>) {
  var log = Trace<u8>(), touches = List<(Kind, u8)?>(), distances = List<Int>()
  for (kind, number) in events {
    key = number % 4
    log.record(kind, key)
    last = touches.find_last_where(touch => touch?.1 == key)
    if kind is :read | :update and last is some(then) and touches[then]?.0 != :delete {
      distances.push(touches.size - then)
    }

    touches.push(if kind is :read_miss | :delete_miss { none } else { (kind, key) })
  }

  expect log.distinct_keys() == Set.of(touches.filter_map(touch => touch?.1)).size
  for kind in Kind.all {
    expect log.counts.get(kind) == events.count(event => event.0 == kind)
  }

  for farthest in 0..=events.size {
    expect log.repeats_within(farthest) == distances.count(distance => distance <= farthest)
  }
}

test "an empty trace suggests an empty phase, and only the keys that it's given" {
  phases = [Phase { operations: 0, mix: Mix {}, skew: 0.0 }]
  expect Trace<Int>().suggest() == Plan { initial_keys: 0, phases }
  expect Trace<Int>().suggest(5) == Plan { initial_keys: 5, phases }
}

test "a trace of misses has no keys" {
  log = trace_of([(Kind.read_miss, 1), (:read_miss, 2), (:delete_miss, 3)])
  phase = Phase { operations: 3, mix: Mix { read_misses: 2, delete_misses: 1 }, skew: 0.0 }
  expect log.distinct_keys() == 0 and log.suggest() == Plan { initial_keys: 0, phases: [phase] }
}

test "a key that's inserted twice is one key, and not an initial one" {
  log = trace_of([(Kind.insert, 7), (:insert, 7), (:read, 7)])
  expect log.counts == Mix { inserts: 2, reads: 1 } and log.distinct_keys() == 1
  expect log.repeats_within(1) == 1 and log.repeats_within(9) == 1
  expect log.suggest().initial_keys == 0
}

test "a trace with every kind of operation, repeats and drift gets exactly these suggestions" {
  phase = Phase {
    operations: 100_000,
    mix: Mix { reads: 70, updates: 15, inserts: 5, deletes: 5, read_misses: 4, delete_misses: 1 },
    skew: 0.99,
    repeat: Repeat { chance: 0.3, farthest: 50 },
    drift: Drift { period: 10_000, step: 2000 },
  }

  log = trace_of(stream(100_000, phase))
  expect Kind.all.map(kind => log.counts.get(kind)) == [70_236, 14_923, 4845, 4976, 3996, 1024]
  expect log.distinct_keys() == 32_123

  (given_keys, initial_keys, skew, step) =
    each((some(100_000), 100_000, 0.99, 316), (none, 53_036, 0.97, 230))
  suggested = Phase {
    operations: 100_000,
    mix: log.counts,
    skew,
    repeat: Repeat { chance: 0.29, nearest: 1, farthest: 50 },
    drift: Drift { period: 10_270, step },
    victims: :any_key,
    ranking: :ring,
  }

  expect log.suggest(given_keys) == Plan { initial_keys, phases: [suggested] }
}

test "the skew is recovered when the number of keys is known" {
  skew = each(0.5, 0.8, 1.0, 1.5)
  keys = each(1000, 1_000_000)
  plan = trace_of(stream(keys, Phase { ..reading, skew })).suggest(keys)
  expect plan.initial_keys == keys and plan.phases[0].skew.is_near(skew, 0.025)
}

test "the skew is recovered from a store that grows or shrinks" {
  (keys, mix) =
    each((10_000, Mix { reads: 1, inserts: 1 }), (30_000, Mix { updates: 1, deletes: 1 }))
  plan = trace_of(stream(keys, Phase { ..reading, mix, skew: 0.7 })).suggest(keys)
  expect plan.phases[0].skew.is_near(0.7, 0.015)
}

test "keys that the trace never touched are estimated" {
  log = trace_of(stream(100_000, Phase { ..reading, skew: 0.0 }))
  plan = log.suggest()
  expect log.distinct_keys() < 40_000 and 95_000 < plan.initial_keys < 105_000
  expect plan.phases[0].skew < 0.15
}

test "inserted keys aren't initial ones, and keys that are only deleted are" {
  mix = Mix { reads: 1, inserts: 1 }
  expect trace_of(stream(0, Phase { ..reading, operations: 500, mix })).suggest().initial_keys == 0
  deleting = Phase { ..reading, operations: 500, mix: Mix { deletes: 1 } }
  expect trace_of(stream(500, deleting)).suggest().initial_keys == 500
}

test "a key that's first read or updated is an initial one" {
  mix = each(Mix { reads: 1 }, Mix { updates: 1 })
  expect trace_of(stream(20, Phase { ..reading, operations: 2000, mix })).suggest().initial_keys
    == 20
}

test "any trace suggests a plan that runs, with its own length" (
  events: List<(Kind, u8)>,
  initial_keys: u8?,
) {
  log = trace_of(events.map(((kind, key)) => (kind, key % 8)))
  expect Workload(log.suggest(initial_keys.map(keys => Size(keys)))).count() == events.size
}

test "drift is found, and doesn't flatten the skew" {
  period = each(3000, 8000, 20_000)
  drifting = Phase { ..reading, skew: 1.1, drift: Drift { period, step: 1000 } }
  phase = trace_of(stream(100_000, drifting)).suggest(100_000).phases[0]
  expect phase.drift is some(drift) and 0.75 < F64(drift.period) / F64(period) < 1.35
  expect phase.skew.is_near(1.1, 0.03)
}

test "a suggested drift replaces the hot keys" {
  drifting = Phase { ..reading, skew: 1.1, drift: Drift { period: 8000, step: 1000 } }
  phase = trace_of(stream(10_000, drifting)).suggest(10_000).phases[0]
  expect phase.drift?.step == 100
}

test "chance matches in a short trace aren't drift" {
  phase = Phase { ..reading, operations: 300, skew: 0.5 }
  for seed in 0..100 {
    expect trace_of(stream(2000, phase, seed)).suggest().phases[0].drift is none
  }
}

test "a steady trace has no drift, and its hot keys aren't repeats" {
  log = trace_of(stream(each(10, 1000, 1_000_000), Phase { ..reading, skew: each(0.0, 0.8, 1.5) }))
  phase = log.suggest().phases[0]
  expect phase.drift is none and phase.repeat is none
}

test "repeats are found, and aren't taken for skew or drift" {
  chance = each(0.2, 0.7)
  (nearest, farthest) = each((1, 8), (100, 200))
  repeating = Phase { ..reading, skew: 0.8, repeat: Repeat { chance, nearest, farthest } }
  phase = trace_of(stream(10_000, repeating)).suggest(10_000).phases[0]
  repeat = phase.repeat else panic("no repeats were found")
  expect repeat.chance.is_near(chance, 0.025)
  expect (repeat.nearest - nearest).abs() <= nearest / 20
  expect (repeat.farthest - farthest).abs() <= farthest / 20
  expect phase.skew.is_near(0.8, 0.03) and phase.drift is none
}

test "drift is found behind many repeats" {
  repeat = Repeat { chance: 0.8, farthest: 20 }
  both = Phase { ..reading, repeat, drift: Drift { period: 10_000, step: 300 } }
  phase = trace_of(stream(10_000, both)).suggest(10_000).phases[0]
  expect phase.drift is some(drift) and 7500 < drift.period < 13_500
  expect phase.repeat is some(found) and found.chance.is_near(0.8, 0.025)
  expect phase.skew.is_near(1.0, 0.05)
}

test "keys that come and go aren't drift" {
  churning = Phase { ..reading, mix: Mix { reads: 8, inserts: 1, deletes: 1 }, skew: 0.0 }
  expect trace_of(stream(each(500, 4000), churning)).suggest().phases[0].drift is none
}

test "a scan that loops is all repeats at its own length" {
  length = each(7, 100, 1500)
  var log = Trace<Int>()
  for step in 0..30_000 { log.record(:read, step % length) }
  plan = log.suggest()
  expect plan.initial_keys == length and plan.phases[0].drift is none
  expect plan.phases[0].repeat is some(repeat)
    and repeat.chance > 0.9
    and repeat.nearest == length
    and repeat.farthest == length
}

// Short random traces seldom have enough repeats or drift to reach the code that estimates them.
test "a trace of short loops suggests a plan that runs" (loops: [(Kind, u8, u8); 8]) {
  var log = Trace<Int>()
  for (kind, first_key, length) in loops {
    width = 1 + Int(first_key) % 5
    for step in 0..Int(length) { log.record(kind, Int(first_key) + step % width) }
  }

  expect Workload(log.suggest()).remaining(0) == log.counts.total()
}

test "more initial keys than a plan may have are refused by the workload" {
  mix = Mix { reads: 9, inserts: 1 }
  drifting = Phase { ..reading, mix, skew: 1.5, drift: Drift { period: 5000, step: 100 } }
  plan = trace_of(stream(10_000, drifting)).suggest(1 << 56)
  expect plan.phases[0].drift is not none
  expect Workload(plan) fails InvalidPlan { problem: :too_many_keys, .. }
}

test "sessions of 300 reads aren't imitated by reading one key forever" {
  var log = Trace<Int>()
  for step in 0..30_000 { log.record(:read, step / 300) }
  plan = log.suggest()
  expect 70 < trace_of(stream(plan.initial_keys, plan.phases[0])).distinct_keys() < 130
}

type SessionLength = Int where 2 <= it <= 600

// Only the accesses that aren't repeats bring in other keys, so they decide a cache's misses.
test "a suggestion starts as many sessions as the trace did, however long they are" (
  length: SessionLength,
  users: u8,
) {
  at_once = 1 + Int(users) % 3
  var log = Trace<(Int, Int)>()
  for step in 0..24 * length { log.record(:read, (step % at_once, step / at_once / length)) }
  phase = log.suggest().phases[0]
  expect (F64(phase.operations) * (1.0 - (phase.repeat?.chance else 0.0))).is_near(24.0, 3.0)
}

test "one insertion doesn't turn a loop over 1,500 keys into a skewed million" {
  var log = Trace<Int>()
  for step in 0..30_000 { log.record(:read, step % 1500) }
  log.record(:insert, 1500)
  plan = log.suggest()
  expect plan.initial_keys == 1500
  expect plan.phases[0].skew == 0.0
}

test "misses at its end don't hide the keys that a trace never touched" {
  var log = trace_of(stream(100_000, Phase { ..reading, skew: 0.0 }))
  for _ in 0..reading.operations { log.record(:read_miss, -1) }
  expect 95_000 < log.suggest().initial_keys < 105_000
}

type LoopLength = Int where 40 <= it <= 200

// A few keys that are seen once may stand for some more, but for no more in a longer loop.
test "a loop has its own keys, whatever other operations join it and wherever it stops" (
  length: LoopLength,
  extra_steps: u8,
  others: [(Kind, u8)?; 2],
) {
  steps = 3 * length / 2 + 4 * Int(extra_steps)
  var log = Trace<Int>()
  for step in 0..steps {
    log.record(:read, step % length)
    for index, other in others {
      (kind, place) = other else continue
      if step == (steps - 1) * Int(place) / 255 { log.record(kind, -1 - index) }
    }
  }

  expect length <= log.suggest().initial_keys <= length + 40
}

test "operations on other keys at a trace's ends don't change its initial keys" (
  before: u8,
  after: u8,
  seed: Int,
) {
  kind = each(Kind.insert, :read_miss, :delete_miss)
  plain = stream(300, Phase { ..reading, operations: 100, skew: 0.0 }, seed)
  padded = List.filled_by(Int(before), step => (kind, 1000 + step))
    + plain
    + List.filled_by(Int(after), step => (kind, 2000 + step))
  expect trace_of(padded).suggest().initial_keys == trace_of(plain).suggest().initial_keys
}
