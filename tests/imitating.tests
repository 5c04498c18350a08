// Checks suggestions by a cache's hit rates, and that a few odd operations don't sway them.
import random
import workloads { Drift, Kind, Mix, Phase, Plan, Repeat, Trace, Workload }
import ./helpers { Log, hit_rate, log_of, stream, trace_of }

const reading = Phase { operations: 100_000, mix: Mix { reads: 1 }, skew: 0.0 }

fn reads(keys: Size, skew: F64) -> Log { stream(keys, Phase { ..reading, skew }) }

// Adds some operations after the log's first one, and after every `one_in` from there. `extra` is
// given the position that they follow.
fn with_every(steady: Log, one_in: Int, extra: fn(Int) -> Log) -> Log {
  var log = Log()
  for at, entry in steady {
    log.push(entry)
    if at % one_in == 0 { log.append(extra(at)) }
  }

  log
}

// The most points that a plan's hit rate is from the log's, at any of these sizes of cache.
fn imitation_error(plan: Plan, log: Log, sizes: [Size]) -> F64 {
  imitation = log_of(plan, seed: 1)
  var worst = 0.0
  for size in sizes {
    worst = max(worst, (hit_rate(imitation, size) - hit_rate(log, size)).abs())
  }

  worst
}

// Traces with no odd operations.

test "repeats over a wide range are imitated, even if most of them are near" {
  repeat = Repeat { chance: each(0.5, 0.9), farthest: 1000 }
  log = stream(1_000_000, Phase { ..reading, skew: 0.8, repeat })
  expect imitation_error(trace_of(log).suggest(1_000_000), log, [10, 100, 1000, 10_000]) <= 3.0
}

test "a steep skew is imitated, along with the cold keys that it reads once" {
  log = reads(1_000_000, 1.5)
  trace = trace_of(log)
  plan = trace.suggest()
  expect plan.initial_keys > trace.distinct_keys()
  expect imitation_error(plan, log, [10, 100, 1000, 10_000]) <= 3.0
}

// Far repeats.

test "late reads of a few keys don't lose the updates that follow each read" {
  (one_in, rate, points) = each((20, 48.8, 5.0), (5, 45.6, 10.0))
  var log = Log()
  for key in 0..100_000 {
    log.extend([(:read, key), (:update, key)])
    if key % one_in == 0 and key >= 2500 { log.push((:read, key - 2500)) }
  }

  sizes: List<Size> = [10, 100, 1000]
  for size in sizes { expect hit_rate(log, size).is_near(rate, 0.05) }
  plan = trace_of(log).suggest(each(some(1_000_000), none))
  expect imitation_error(plan, log, sizes) <= points
}

test "a long tail of distances doesn't lose the near repeats" {
  var log = Log(), rng = random.new(0)
  for at in 0..100_000 {
    distance = (1.0 - rng.float()).powi(-2).to_int() else panic("the distance is too far")
    is_repeat = rng.chance(0.5) and distance <= at
    log.push(if is_repeat { log[at - distance] } else { (:read, rng.below(1_000_000)) })
  }

  for (size, rate) in [(10, 38.0), (100, 47.0), (1000, 49.0)] {
    expect hit_rate(log, size).is_near(rate, 1.0)
  }

  expect imitation_error(trace_of(log).suggest(1_000_000), log, [10, 100, 1000]) <= 12.0
}

type Near = Int where 1 <= it <= 30
type Far = Int where 300 <= it <= 3000
type OneIn = Int where 8 <= it <= 100

// A single range has to move the far repeats, but that should be all that it gets wrong.
test "far repeats cost an imitation no more than their own share of the hits" (
  near: Near,
  far: Far,
  spread: u8,
  one_in: OneIn,
  seed: Int,
) {
  repeat = Repeat { chance: 0.5, farthest: near }
  steady = stream(1_000_000, Phase { ..reading, operations: 20_000, repeat }, seed)
  var log = Log(), rng = random.new(seed)
  for at, entry in steady {
    log.push(entry)
    distance = far + rng.between(0, 10 * Int(spread))
    if at % one_in == 0 and distance <= at { log.push(steady[at - distance]) }
  }

  far_share = 100.0 * F64(log.size - steady.size) / F64(log.size)
  expect imitation_error(trace_of(log).suggest(1_000_000), log, [50, 10_000]) <= far_share + 3.0
}

// Keys that are read once.

// Adds visits that each name a new key.
fn with_strays(steady: Log, one_in: Int, visit: [Kind] = [:read]) -> Log {
  with_every(steady, one_in, at => visit.map(kind => (kind, -1 - at)))
}

test "keys that are read once don't inflate a store of 1,000" {
  (skew, one_in, rate, distinct_keys) = each(
    (0.0, 1000, 98.4, 1100),
    (0.0, 100, 94.7, 2000),
    (0.99, 1000, 98.6, 1100),
    (0.99, 100, 96.4, 2000),
  )

  log = with_strays(reads(1000, skew), one_in)
  trace = trace_of(log)
  expect hit_rate(log, 1000).is_near(rate, 0.05) and trace.distinct_keys() == distinct_keys
  expect imitation_error(trace.suggest(), log, [100, 1000]) <= 6.0
}

type SmallStore = Int where 2 <= it <= 300
type Percent = Int where 0 <= it <= 100
type StrayGap = Int where 30 <= it <= 1000

test "a store whose keys are all read many times keeps its size and skew among strays" (
  keys: SmallStore,
  skew: Percent,
  one_in: StrayGap,
  is_update: Bool,
  seed: Int,
) {
  steady = stream(keys, Phase { ..reading, operations: 20_000, skew: F64(skew) / 100.0 }, seed)
  log = with_strays(steady, one_in, [if is_update { :update } else { :read }])
  trace = trace_of(log)
  plan = trace.suggest()
  expect (plan.initial_keys - keys).abs() <= keys / 50
  expect plan.phases[0].operations == log.size and plan.phases[0].mix == trace.counts

  // The imitation has no strays, so it hits where they miss.
  stray_share = 100.0 / F64(one_in)
  expect imitation_error(plan, log, [keys / 2, 2 * keys]) <= 2.0 * stray_share + 3.0
}

test "strays that are deleted stay in the plan, which would run out of keys without them" {
  var log = with_strays(stream(100, Phase { ..reading, operations: 20_000 }), 100)
  log += log.filter(entry => entry.1 < 0).map(entry => (Kind.delete, entry.1))
  expect trace_of(log).suggest().initial_keys == 300
}

// Keys that the trace keeps coming back to, and keys that get one brief visit.

test "each of three pages that are read over and over is in the suggestion" {
  rounds = each(100, 10_000)
  var log = Trace<Text>()
  for _ in 0..rounds {
    for page in ["home", "news", "home", "shop", "home", "news"] { log.record(:read, page) }
  }

  expect log.suggest().initial_keys == 3 and log.repeats_within(2) == 4 * rounds - 2
}

// Adds polls that go around this many other keys.
fn with_polls(steady: Log, keys: Size, one_in: Int, kind: Kind = :read) -> Log {
  with_every(steady, one_in, at => [(kind, 1_000_000 + at / one_in % keys)])
}

test "1,000 keys that are polled as often as the store is read are imitated too" {
  (skew, kind, small_rate, large_rate) =
    each((0.0, Kind.read, 2.5, 21.5), (0.0, :update, 2.5, 21.5), (0.99, :read, 21.0, 37.4))

  log = with_polls(reads(1000, skew), 1000, 1, kind)
  plan = trace_of(log).suggest()
  expect hit_rate(log, 100).is_near(small_rate, 0.05)
  expect hit_rate(log, 1000).is_near(large_rate, 0.05)
  expect 2000 <= plan.initial_keys <= 2100
  expect imitation_error(plan, log, [100, 1000]) <= 10.0
}

test "1,000 keys that are polled a quarter as often are imitated too" {
  log = with_polls(reads(1000, 0.0), 1000, 4)
  plan = trace_of(log).suggest()
  expect hit_rate(log, 1000).is_near(55.6, 0.05)
  expect 2000 <= plan.initial_keys <= 2100
  expect imitation_error(plan, log, [1000]) <= 10.0
}

test "polled keys count, whether they're many or few" {
  (polled, one_in, fewest, most) = each((5000, 1, 6000, 6300), (100, 20, 1100, 1155))
  log = with_polls(reads(1000, 0.0), polled, one_in)
  expect fewest <= trace_of(log).suggest().initial_keys <= most
}

test "polled keys don't let strays inflate a store" {
  (keys, operations, polled, one_in) = each((6, 15_000, 2, 3), (1000, 100_000, 20_000, 1))
  used = with_polls(stream(keys, Phase { ..reading, operations }), polled, one_in)
  log = with_strays(used, used.size / 149)
  expect trace_of(log).suggest().initial_keys == keys + polled
}

test "a skewed store with both polls and strays gets exactly this suggestion" {
  trace = trace_of(with_every(reads(3000, 0.99), 4, at => {
    poll = (Kind.read, 1_000_000 + at / 4 % 1000)
    if at % 100 == 0 { [poll, (:read, -1 - at)] } else { [poll] }
  }))

  mix = Mix { reads: 126_000 }
  repeat = Repeat { chance: 0.2, nearest: 5022, farthest: 5040 }
  phase = Phase { operations: 126_000, mix, skew: 1.0, repeat, drift: none }
  expect trace.counts == mix and trace.distinct_keys() == 4988
  expect trace.suggest() == Plan { initial_keys: 4103, phases: [phase] }
}

test "keys that get one brief visit don't inflate a store of 1,000" {
  (reads_each, updates_each, rate) = each((1, 0, 94.7), (1, 1, 94.8), (10, 0, 95.2))
  visit = List.filled(reads_each, Kind.read) + List.filled(updates_each, Kind.update)
  log = with_strays(reads(1000, 0.0), 100, visit)
  plan = trace_of(log).suggest()
  expect hit_rate(log, 1000).is_near(rate, 0.05)
  expect plan.initial_keys == 1000
  expect imitation_error(plan, log, [1000]) <= 6.0
}

test "brief visits that fill half of a trace are imitated" {
  log = with_strays(reads(1000, 0.0), 20, List.filled(20, Kind.read))
  expect hit_rate(log, 1000).is_near(91.6, 0.05)
  expect imitation_error(trace_of(log).suggest(), log, [1000]) <= 10.0
}

test "keys are strays until their visits span over a tenth of the reads and updates" {
  (span, gap, keys) = each((1000, 100, 100), (1001, 143, 200))
  var log = stream(100, Phase { ..reading, operations: 10_000 })
  for key in 1..=100 {
    for step in 0..=span by gap { log[5000 + key + step] = (:read, -key) }
  }

  expect trace_of(log).suggest().initial_keys == keys
}

type PolledKeys = Int where 1 <= it <= 1000
type PollGap = Int where 1 <= it <= 5
type VisitSize = Int where 0 <= it <= 5

test "a suggestion has every key that's used all through the trace, among strays or not" (
  keys: SmallStore,
  skew: Percent,
  polled: PolledKeys,
  poll_gap: PollGap,
  is_update: Bool,
  visit_size: VisitSize,
  seed: Int,
) {
  steady = stream(keys, Phase { ..reading, operations: 10_000, skew: F64(skew) / 100.0 }, seed)
  used = with_polls(steady, polled, poll_gap, if is_update { :update } else { :read })
  log = with_strays(used, 200, List.filled(visit_size, Kind.read))
  plan = trace_of(log).suggest()
  expect plan.initial_keys >= keys_used_throughout(log)
  expect Workload(plan).remaining(0) == log.size
}

type Rounds = Int where 5 <= it <= 4000

test "polls that go around at least five times add just their own keys to a store with strays" (
  keys: SmallStore,
  skew: Percent,
  rounds: Rounds,
  poll_gap: PollGap,
  visit_size: VisitSize,
  seed: Int,
) {
  steady = stream(keys, Phase { ..reading, operations: 20_000, skew: F64(skew) / 100.0 }, seed)
  polled = steady.size / poll_gap / rounds
  log = with_strays(with_polls(steady, polled, poll_gap), 200, List.filled(visit_size, Kind.read))
  expect (trace_of(log).suggest().initial_keys - keys - polled).abs() <= keys / 20
}

// The number of keys that are named in both the first and the last third of the log.
fn keys_used_throughout(log: Log) -> Int {
  early = Set.of(log.first_items(log.size / 3).map(entry => entry.1))
  early.intersection(Set.of(log.last_items(log.size / 3).map(entry => entry.1))).size
}

// Bursts.

// Adds reads of one key from `start` on, with `gap` of the other operations after each.
fn with_burst(steady: Log, start: Size, retries: Size, key: Int = 777, gap: Size = 0) -> Log {
  var log = copy steady[..start], at = start
  for _ in 0..retries {
    log.push((:read, key))
    log.extend(steady[at..at + gap])
    at += gap
  }

  log + steady[at..]
}

test "one burst doesn't give a steady trace a drift" {
  (retries, rate) = each((700, 45.7), (1000, 45.9))
  log = with_burst(reads(100_000, 0.8), 50_000, retries)
  plan = trace_of(log).suggest(100_000)
  expect hit_rate(log, 10_000).is_near(rate, 0.05)
  expect plan.phases[0].drift is none
  expect imitation_error(plan, log, [10_000]) <= 3.0
}

test "a real drift is found with a burst or without" {
  drifting = Phase { ..reading, skew: 1.1, drift: Drift { period: 8000, step: 1000 } }
  log = with_burst(stream(100_000, drifting), 50_000, each(0, 700))
  drift = trace_of(log).suggest(100_000).phases[0].drift
  expect drift is some(found) and 6000 <= found.period <= 10_800
}

test "a burst gives a feed no repeats, and leaves its ranking and skew alone" {
  feed = Phase { ..reading, mix: Mix { reads: 95, inserts: 5 }, skew: 0.7, ranking: :newest_first }
  log = with_burst(stream(10_000, feed), 50_000, each(0, 1500))
  phase = trace_of(log).suggest(10_000).phases[0]
  expect phase.ranking is :newest_first and phase.skew == 0.7 and phase.repeat is none
}

type Retries = Int where 100 <= it <= 1500
type BurstGap = Int where 0 <= it <= 3

test "a burst changes none of the settings, wherever it is and whichever key it names" (
  skew: Percent,
  drifts: Bool,
  repeats: Bool,
  place: Percent,
  retries: Retries,
  key: u16,
  gap: BurstGap,
  seed: Int,
) {
  // Drift is only sure to be found under a fairly steep skew.
  phase = Phase {
    ..reading,
    operations: 40_000,
    skew: if drifts { 0.9 + F64(skew) / 500.0 } else { F64(skew) / 100.0 },
    drift: if drifts { Drift { period: 8000, step: 1000 } } else { none },
    repeat: if repeats { Repeat { chance: 0.3, nearest: 20, farthest: 40 } } else { none },
  }

  steady = stream(100_000, phase, seed)
  log = with_burst(steady, (steady.size - retries * gap) * place / 100, retries, key, gap)
  expected = trace_of(steady).suggest(100_000).phases[0]
  found = trace_of(log).suggest(100_000).phases[0]
  expect found.operations == log.size and found.mix == Mix { reads: log.size }

  // Mild skews are hard to tell apart, and hardly differ to a cache.
  expect max(found.skew, 0.4).is_near(max(expected.skew, 0.4), 0.05)
  period = expected.drift?.period else 0
  expect ((found.drift?.period else 0) - period).abs() <= period / 4
  expect (found.repeat?.chance else 0.0).is_near(expected.repeat?.chance else 0.0, 0.025)
  expect found.repeat?.nearest == expected.repeat?.nearest
}

// Rereads at the end.

test "a few rereads at the end don't shrink a store of 10 million keys" {
  (rereads, fewest) = each((300, 3_000_000), (1000, 2_000_000))
  sample = reads(10_000_000, 0.0)
  plan = trace_of(sample + sample[..rereads]).suggest()
  expect fewest <= plan.initial_keys <= 15_000_000
  expect hit_rate(log_of(plan, seed: 1), 10_000) < 1.0
}

type LargeStore = Int where 50_000 <= it <= 2_000_000
type SampleSize = Int where 10_000 <= it <= 20_000
type Rereads = Int where 1 <= it <= 800

// Rereads that are taken for repeats don't count at all. Nor do chance rereads from as far back, so
// the estimate can even rise a little.
test "rereads at the end shrink a store no more than they do in the middle" (
  keys: LargeStore,
  operations: SampleSize,
  skew: Percent,
  count: Rereads,
  seed: Int,
) {
  sample = stream(keys, Phase { ..reading, operations, skew: F64(skew) / 100.0 }, seed)
  middle = operations / 2
  rereads = sample[..count]
  without = trace_of(sample).suggest().initial_keys
  in_middle = trace_of(sample[..middle] + rereads + sample[middle..]).suggest().initial_keys
  at_end = trace_of(sample + rereads).suggest().initial_keys
  expect 0.9 * F64(in_middle) <= F64(at_end) <= 1.5 * F64(without)
}
