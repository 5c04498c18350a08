// Runs large workloads through an optimized build, checks them, and prints how long they take.
import workloads { Drift, Mix, Phase, Plan, Repeat, Scatter, Trace, Workload }

const operations = 2_000_000
const reading = Phase { operations, mix: Mix { reads: 1 }, skew: 1.0 }

const everything = Phase {
  ..reading,
  mix: Mix { reads: 70, updates: 15, inserts: 5, deletes: 5, read_misses: 4, delete_misses: 1 },
  repeat: Repeat { chance: 0.3, farthest: 1000 },
  drift: Drift { period: 200_000, step: 5000 },
}

const feed = Phase { ..everything, drift: none, ranking: :newest_first, victims: :oldest_key }

fn main() {
  for initial_keys in [1_000_000, (1 << 53) - operations] {
    time_stream("reads", Plan { initial_keys, phases: [reading] })
    for (name, phase) in [("everything", everything), ("feed", feed)] {
      plan = Plan { initial_keys, hot_spots: 7, phases: [phase] }
      time_stream(name, plan)
      check_keys(plan)
    }
  }

  check_largest_scatter()
  check_suggestion(Plan { initial_keys: 1_000_000, phases: [everything] })
  check_feed_suggestion(Plan { initial_keys: 10_000, phases: [feed] })

  // This has a time limit, so it goes last, when fewer other tests are using the machine.
  check_scattered_deletions()
}

fn time_stream(name: Str, plan: Plan) {
  start = Clock.monotonic()
  if Workload(plan).count() != operations { panic("the stream has the wrong length") }
  nanoseconds = (Clock.monotonic() - start).micros() * 1000 / operations
  Console.print("{name}, {plan.initial_keys} keys: {nanoseconds} ns an operation")
}

fn check_keys(plan: Plan) {
  var changed = Map<Int, Bool>()
  for operation in Workload(plan) {
    is_live = changed.get(operation.key) else (0 <= operation.key < plan.initial_keys)
    if is_live != (operation.kind is :read | :update | :delete) { panic("wrong key: {operation}") }
    if operation.kind is :insert | :delete { changed[operation.key] = not is_live }
  }
}

// Misses need as many numbers again as the keys do, so this plan fills the largest range.
fn check_largest_scatter() {
  scatter = Scatter { stride: 5_566_755_282_872_655, range: 1 << 53 }
  plan = Plan { initial_keys: (1 << 52) - operations + 1, hot_spots: 7, phases: [everything] }
  time_stream("everything, scattered", Plan { ..plan, scatter })

  var scattered = Workload(Plan { ..plan, scatter })
  for original in Workload(plan) {
    key = (original.key *% scatter.stride) & (scatter.range - 1)
    if scattered.next()?.key != key { panic("wrong key for {original}") }
    if scattered.is_live(key) != (original.kind is :read | :update | :insert) {
      panic("is_live is wrong after {original}")
    }
  }
}

// Deletions all over a huge store are the most work for ranking by age.
fn check_scattered_deletions() {
  deleting = Phase { operations: 1_000_000, mix: Mix { deletes: 1 }, skew: 0.99 }
  phases = [deleting, Phase { ..deleting, mix: Mix { reads: 1 }, ranking: :newest_first }]
  start = Clock.monotonic()
  time_stream("deletions, then newest first", Plan { initial_keys: 1_000_000_000_000, phases })
  if Clock.monotonic() - start >= 10s { panic("ranking by age is too slow") }
}

fn suggested_phase(plan: Plan) -> Phase {
  var log = Trace<Int>()
  for operation in Workload(plan) { log.record(operation.kind, operation.key) }

  start = Clock.monotonic()
  phase = log.suggest().phases[0]
  Console.print("suggesting from {operations} operations: {Clock.monotonic() - start}")
  phase
}

fn check_feed_suggestion(plan: Plan) {
  phase = suggested_phase(plan)
  check_skew_and_repeats(phase)
  if phase.ranking is not :newest_first { panic("the ranking wasn't recovered") }
  if phase.victims is not :oldest_key { panic("the deletions weren't recovered") }
}

fn check_skew_and_repeats(phase: Phase) {
  if not phase.skew.is_near(1.0, 0.03) { panic("the skew wasn't recovered") }
  if not (phase.repeat is some(repeat) and repeat.chance.is_near(0.3, 0.03)) {
    panic("the repeats weren't recovered")
  }
}

fn check_suggestion(plan: Plan) {
  phase = suggested_phase(plan)
  check_skew_and_repeats(phase)
  if not (phase.drift is some(drift) and 150_000 < drift.period < 250_000) {
    panic("the drift wasn't recovered")
  }
}
