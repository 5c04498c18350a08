const reading = Phase { operations: 10, mix: Mix { reads: 1 }, skew: 1.0 }

test "a bad phase is refused, with its position" {
  (phase, problem) = each(
    (Phase { ..reading, mix: Mix {} }, Problem.empty_mix),
    (Phase { ..reading, skew: -0.1 }, Problem.bad_skew),
    (Phase { ..reading, skew: F64.nan() }, Problem.bad_skew),
    (Phase { ..reading, skew: F64.infinity() }, Problem.bad_skew),
    (Phase { ..reading, drift: Drift { period: 0, step: 1 } }, Problem.bad_drift),
    (Phase { ..reading, fallback: Fallback { when_empty: :delete } }, Problem.impossible_fallback),
    (Phase { ..reading, fallback: Fallback { when_full: :insert } }, Problem.impossible_fallback),
  )

  expect Plan { phases: [reading, phase] }.check() fails InvalidPlan { problem: problem, phase: 1 }
}

test "a bad repeat is refused" {
  (repeat, problem) = each(
    (Repeat { chance: -0.1, farthest: 5 }, Problem.bad_repeat_chance),
    (Repeat { chance: 1.1, farthest: 5 }, Problem.bad_repeat_chance),
    (Repeat { chance: F64.nan(), farthest: 5 }, Problem.bad_repeat_chance),
    (Repeat { chance: 0.5, nearest: 0, farthest: 5 }, Problem.bad_repeat_distance),
    (Repeat { chance: 0.5, nearest: 6, farthest: 5 }, Problem.bad_repeat_distance),
  )

  plan = Plan { phases: [Phase { ..reading, repeat }] }
  expect plan.check() fails InvalidPlan { problem: problem, phase: 0 }
}

test "the capacity has to hold the initial keys, and at least one" {
  Plan { initial_keys: 5, capacity: 5, phases: [] }.check()
  plan = each(Plan { capacity: 0, phases: [] }, Plan { initial_keys: 5, capacity: 4, phases: [] })
  expect plan.check() fails InvalidPlan { problem: :capacity_too_small, phase: none }
}

test "each hot spot needs a key" {
  Plan { initial_keys: 5, hot_spots: 5, phases: [] }.check()
  plan = Plan { initial_keys: 5, hot_spots: each(0, 6), phases: [] }
  expect plan.check() fails InvalidPlan { problem: :bad_hot_spots, phase: none }
}

test "a plan can't run out of keys" {
  Plan { initial_keys: key_limit - 20, phases: [reading, reading] }.check()
  plan = each(
    Plan { initial_keys: key_limit - 19, phases: [reading, reading] },
    Plan { phases: List.filled(300, Phase { ..reading, operations: 1 << 56 }) },
  )

  expect plan.check() fails InvalidPlan { problem: :too_many_keys, phase: none }
}

test "a phase with no operations needs no mix" {
  Plan { phases: [Phase { operations: 0, mix: Mix {}, skew: 0.0 }] }.check()
}

expect "{InvalidPlan { problem: :bad_skew, phase: 2 }}"
  == "phases[2]: skew must be finite, and 0 or more"

expect Fallback {} == Fallback { when_empty: :insert, when_full: :update }
expect "{InvalidPlan { problem: :bad_hot_spots }}" == Problem.bad_hot_spots.message
