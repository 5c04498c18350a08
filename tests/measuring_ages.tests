// Checks what's suggested for traces whose keys are picked by age.
import random
import workloads { Drift, Kind, Mix, Phase, Plan, Ranking, Repeat, Trace, Victims, Workload }
import ./helpers { Log, hit_rate, log_of, stream, trace_of }

const feed = Phase {
  operations: 30_000,
  mix: Mix { reads: 95, inserts: 5 },
  skew: 0.99,
  ranking: :newest_first,
}

// The names sort in no relation to their numbers.
fn name_of(key: Int) -> Text { "post/{key *% 0x5851_f42d_4c95_7f2d}" }

fn named(log: Log) -> List<(Kind, Text)> { log.map(((kind, key)) => (kind, name_of(key))) }

fn record_all(edit log: Trace<Text>, kind: Kind, keys: [Text]) {
  for key in keys { log.record(kind, key) }
}

fn names(first: Int, end: Int) -> List<Text> {
  List.filled_by(end - first, offset => name_of(first + offset))
}

test "deletions are oldest first if there are 100, and 95% take the oldest key" {
  (keys, newest_deleted_first, victims) = each(
    (100, 0, Victims.oldest_key),
    (99, 0, Victims.any_key),
    (100, 100, Victims.any_key),
    (100, 5, Victims.oldest_key),
    (100, 6, Victims.any_key),
  )

  var log = Trace<Text>()
  record_all(edit log, :insert, names(0, keys))
  record_all(edit log, :delete, names(keys - newest_deleted_first, keys).reversed())
  record_all(edit log, :delete, names(0, keys - newest_deleted_first))
  expect log.suggest().phases[0].victims == victims
}

test "deletions of keys whose age is unknown count neither for oldest first nor against it" {
  (keys, victims) = each((100, Victims.oldest_key), (99, Victims.any_key))
  var log = Trace<Text>()
  record_all(edit log, :insert, names(0, keys))
  record_all(edit log, :delete, names(500, 600))
  record_all(edit log, :delete_miss, names(0, keys).reversed())
  record_all(edit log, :delete, names(0, keys) + names(0, keys))
  expect log.suggest().phases[0].victims == victims
}

test "only an insertion renews a key" {
  kind = each(Kind.insert, :update, :read)
  var log = Trace<Text>()
  record_all(edit log, :insert, names(0, 100))
  record_all(edit log, kind, names(0, 50))
  record_all(edit log, :delete, names(50, 100) + names(0, 50))
  expect (log.suggest().phases[0].victims is :oldest_key) == (kind is :insert)
}

const long_feed = Phase { ..feed, operations: 200_000 }

test "a feed mostly reads inserted keys, and its imitation has the same hit rates" {
  set_time_limit(120s)
  log = stream(100_000, long_feed)
  reads = log.filter(entry => entry.0 is :read)
  expect 0.70 <= F64(reads.count(entry => entry.1 >= 100_000)) / F64(reads.size) <= 0.73

  plan = trace_of(named(log)).suggest(100_000)
  phase = plan.phases[0]
  expect phase.ranking is :newest_first and phase.skew.is_near(0.99, 0.015)
  expect phase.drift is none and phase.repeat is none

  imitation = log_of(plan)
  for (size, expected) in [(100, 29.4), (1000, 50.5), (10_000, 72.6)] {
    rate = hit_rate(log, size)
    expect rate.is_near(expected, 1.0) and hit_rate(imitation, size).is_near(rate, 3.0)
  }
}

test "a feed's mix on the ring is suggested as a ring, with no setting of age" {
  log = trace_of(named(stream(100_000, Phase { ..long_feed, ranking: :ring })))
  phase = Phase { operations: 200_000, mix: log.counts, skew: 0.99 }
  expect log.suggest(100_000) == Plan { initial_keys: 100_000, phases: [phase] }
}

test "a feed's skew is recovered without its number of keys" {
  skew = each(0.5, 0.8, 1.5)
  updating = Phase { ..feed, skew, mix: Mix { updates: 9, inserts: 1, read_misses: 1 } }
  phase = trace_of(named(stream(each(0, 50_000), updating))).suggest().phases[0]
  expect phase.ranking is :newest_first and phase.skew.is_near(skew, 0.025)
  expect phase.drift is none and phase.repeat is none
}

test "a queue's ranking and its deletions are found apart from each other" {
  ranking = each(Ranking.all)
  victims = each(Victims.any_key, :oldest_key)
  queue = Phase { ..feed, mix: Mix { reads: 3, inserts: 1, deletes: 1 }, ranking, victims }
  phase = trace_of(named(stream(1000, queue))).suggest().phases[0]
  expect phase.ranking == ranking and phase.victims == victims
  if ranking is :newest_first {
    expect phase.skew.is_near(0.99, 0.025) and phase.repeat is none
  }
}

test "a feed's repeats are told from its ranking" {
  (chance, nearest, farthest) = each((0.3, 1, 50), (0.7, 1, 8), (0.5, 100, 200))
  repeating = Phase { ..feed, repeat: Repeat { chance, nearest, farthest } }
  phase = trace_of(named(stream(100_000, repeating))).suggest(100_000).phases[0]
  expect phase.ranking is :newest_first and phase.skew.is_near(0.99, 0.03)
  repeat = phase.repeat else panic("no repeats were found")
  expect repeat.chance.is_near(chance, 0.025)
  expect (repeat.nearest - nearest).abs() <= nearest / 20
  expect (repeat.farthest - farthest).abs() <= farthest / 10
}

// Each ranking needs its own way to count a deleted key's wait. With the other's, the ring's chance
// comes out as 0.98, and newest first's as 0.13.
test "repeats are found in a store that turns over quickly, under either ranking" {
  (ranking, keys, reads, skew) =
    each((Ranking.ring, 500, 8, 0.0), (Ranking.newest_first, 100, 2, 0.99))
  churning = Phase {
    operations: 40_000,
    mix: Mix { reads, inserts: 1, deletes: 1 },
    skew,
    repeat: Repeat { chance: 0.3, farthest: 50 },
    ranking,
  }

  phase = trace_of(stream(keys, churning)).suggest(keys).phases[0]
  expect phase.ranking == ranking
  expect phase.repeat is some(repeat) and repeat.chance.is_near(0.3, 0.025)
}

test "repeats of new keys aren't newest first" {
  repeat = Repeat { chance: 0.7, farthest: 20 }
  phase = Phase { ..feed, ranking: :ring, skew: each(0.0, 1.0), repeat }
  expect trace_of(named(stream(each(0, 100_000), phase))).suggest().phases[0].ranking is :ring
}

test "a hot spot that drifts over the new keys isn't newest first" {
  drifting = Phase { ..feed, ranking: :ring, drift: Drift { period: 5000, step: 500 } }
  phase = trace_of(named(stream(1000, drifting))).suggest(1000).phases[0]
  expect phase.ranking is :ring and phase.drift is not none
}

test "reading each new key back once isn't newest first, if most reads ignore age" {
  phase = Phase { ..feed, ranking: :ring, skew: each(0.0, 1.0) }
  var log = Log()
  for (kind, key) in stream(100_000, phase) {
    log.push((kind, key))
    if kind is :insert { log.push((:read, key)) }
  }

  expect trace_of(log).suggest().phases[0].ranking is :ring
}

test "one hot key that happens to be fairly new isn't newest first" {
  var log = Trace<Text>(), rng = random.new(1)
  record_all(edit log, :insert, names(0, 1000))
  for _ in 0..10_000 {
    log.record(:read, name_of(if rng.chance(0.3) { 960 } else { rng.below(1000) }))
  }

  expect log.suggest().phases[0].ranking is :ring
}

test "reads among the latest few keys are newest first, but only if those are inserted" {
  kind = each(Kind.insert, :update)
  width = each(1, 10, 100)
  var log = Trace<Int>(), rng = random.new(1)
  for key in 0..1000 {
    log.record(kind, key)
    for _ in 0..5 { log.record(:read, key - rng.below(min(width, key + 1))) }
  }

  expect (log.suggest().phases[0].ranking is :newest_first) == (kind is :insert)
}

test "chance in a short trace isn't newest first" {
  phase = Phase { operations: each(10, 100), mix: Mix { reads: 4, inserts: 1 }, skew: 0.0 }
  for seed in 0..100 {
    expect trace_of(named(stream(0, phase, seed))).suggest().phases[0].ranking is :ring
  }
}
