// Checks the exact rules from a user's side.
import workloads {
  Drift, Fallback, InvalidPlan, Kind, Mix, Operation, Phase, Plan, Ranking, Repeat, Scatter, Tally,
  Victims, Workload,
}

// Small numbers make a store that's often empty or full.
type Few = Int where 0 <= it <= 4

type SmallPhase {
  operations: u8,
  weights: [Few; 6],
  skew: Few,
  repeat: (Few, Few, Few)?,
  drift: (Few, u8)?,
  victims: Victims,
  ranking: Ranking,
  when_empty: Few,
  when_full: Few,
}

fn SmallPhase.phase(self) -> Phase {
  [reads, updates, inserts, deletes, read_misses, delete_misses] = @weights
  mix = Mix { reads, updates, inserts, deletes, read_misses, delete_misses }
  Phase {
    operations: if mix.total() == 0 { 0 } else { @operations },
    mix,
    skew: F64(@skew) / 2.0,
    repeat: @repeat.map(((quarters, skipped, width)) => Repeat {
      chance: F64(quarters) / 4.0,
      nearest: skipped + 1,
      farthest: skipped + 1 + width,
    }),
    drift: @drift.map(((wait, step)) => Drift { period: wait + 1, step }),
    ranking: if @drift is none { @ranking } else { :ring },
    victims: @victims,
    fallback: Fallback {
      when_empty: [Kind.insert, :read_miss, :delete_miss][@when_empty % 3],
      when_full: [Kind.read, :update, :delete, :read_miss, :delete_miss][@when_full],
    },
  }
}

test "a plain store accepts every operation, and the tallies match the stream" (
  initial_keys: Few,
  room: Few?,
  spots: Few,
  phases: List<SmallPhase>,
  seed: Int,
) {
  capacity = room.map(extra => Size(max(initial_keys + extra, 1)))
  hot_spots = 1 + spots % max(initial_keys, 1)
  plan = Plan { initial_keys, capacity, hot_spots, phases: phases.map(small => small.phase()) }
  var workload = Workload(plan, seed), store = Set.of(List.filled_by(initial_keys, key => key))
  var touched = List<Int?>()
  for index, phase in plan.phases {
    var emitted = List<Kind>(), replaced = List<Kind>()
    for _ in 0..phase.operations {
      operation = workload.next() else panic("the stream ended early")
      expect operation.phase == index

      wanted = operation.replaces else operation.kind
      expect phase.mix.get(wanted) > 0
      if wanted is :read | :update | :delete and store.is_empty() {
        expect operation.kind == phase.fallback.when_empty
        replaced.push(wanted)
      } else if wanted is :insert and capacity == store.size {
        expect operation.kind == phase.fallback.when_full
        replaced.push(wanted)
      } else {
        expect operation.replaces is none
      }

      match operation.kind {
        :read | :update => expect store.has(operation.key)
        :insert => expect store.add(operation.key)
        :delete => expect store.swap_remove(operation.key)
        :read_miss | :delete_miss => expect not store.has(operation.key)
      }

      if operation.repeated is :at_distance(distance) {
        expect phase.repeat is some(repeat) and repeat.nearest <= distance <= repeat.farthest
        expect touched.find_last_where(key => key == operation.key) == touched.size - distance
      }

      // With only one distance to try, a repeat that's possible is always found.
      if operation.repeated is :not_found
          and phase.repeat is some(repeat)
          and repeat.nearest == repeat.farthest {
        then = touched.size - repeat.nearest
        if then >= 0 and touched[then] is some(key) {
          expect not store.has(key) or touched[then + 1..].has(key)
        }
      }

      touched.push(if operation.kind is :read_miss | :delete_miss { none } else { operation.key })
      emitted.push(operation.kind)
      expect workload.live_count() == store.size
      expect workload.is_live(operation.key) == store.has(operation.key)
    }

    for kind in Kind.all {
      expect workload.tallies[index].emitted.get(kind) == emitted.count(other => other == kind)
      expect workload.tallies[index].replaced.get(kind) == replaced.count(other => other == kind)
    }
  }

  expect workload.next() is none and workload.next() is none
}

// With so steep a skew, a draw always gives the hottest key, so a plain list can predict it.
test "the hottest key follows a plain ring of keys, as they come, go and drift" (
  initial: u8,
  room: Few?,
  spots: u8,
  phases: List<SmallPhase>,
  seed: Int,
) {
  initial_keys = Int(initial) % 20
  capacity = room.map(extra => Size(max(initial_keys + extra, 1)))
  hot_spots = 1 + Int(spots) % max(initial_keys, 1)
  steep = phases.map(small => Phase { ..small.phase(), skew: 100.0 })

  // The hot spots take turns, and keys that are left over come last.
  var ring = List<Int>(), hottest = 0, unused = initial_keys
  stretch = initial_keys / hot_spots
  for offset in 0..stretch {
    for spot in 0..hot_spots { ring.push(spot * stretch + offset) }
  }

  for key in ring.size..initial_keys { ring.push(key) }

  var workload = Workload(Plan { initial_keys, capacity, hot_spots, phases: steep }, seed)
  for phase in steep {
    for emitted in 1..=phase.operations {
      Operation { kind, key, repeated, .. } = workload.next() else panic("the stream ended early")
      favorite = if phase.ranking is :ring { ring.get(hottest) } else { ring.max() }
      match kind {
        :read | :update => if repeated is not :at_distance(_) { expect key == favorite }
        :insert => {
          expect key == unused
          ring.push(key)
          unused += 1
        }
        :delete => {
          if phase.victims is :popular_keys { expect key == favorite }
          if phase.victims is :oldest_key { expect key == ring.min() }
          _ = ring.swap_remove(ring.find(key) else panic("the key isn't live"))
          if hottest == ring.size { hottest = 0 }
        }
        :read_miss | :delete_miss => expect key >= 0 and not ring.has(key)
      }

      if phase.drift is some(drift) and emitted % drift.period == 0 and not ring.is_empty() {
        hottest = (hottest + drift.step) % ring.size
      }
    }
  }
}

test "adding phases to a plan's end doesn't change the earlier operations" (
  initial_keys: u8,
  earlier: [SmallPhase; 2],
  later: [SmallPhase; 2],
  seed: Int,
) {
  plan = Plan { initial_keys, phases: earlier.map(small => small.phase()) }
  longer = Plan { ..plan, phases: plan.phases + later.map(small => small.phase()) }
  stream = Workload(plan, seed).list()
  expect Workload(longer, seed).list()[..stream.size] == stream
}

test "the tightest scatter that's accepted renames the keys, and a plain store still agrees" (
  initial_keys: Few,
  room: Few?,
  spots: Few,
  smalls: [SmallPhase; 3],
  gap: u8,
  seed: Int,
) {
  capacity = room.map(extra => Size(max(initial_keys + extra, 1)))
  phases = smalls.map(small => SmallPhase { ..small, operations: small.operations % 12 }.phase())
  plan = Plan { initial_keys, capacity, hot_spots: 1 + spots % max(initial_keys, 1), phases }
  stride = Int(gap) % 40 + 1
  var plain = Workload(plan, seed), workload = with_tightest_scatter(plan, stride, seed)
  range = workload.plan.scatter?.range else panic("the scatter was lost")
  var store = Set<Int>()
  for number in 0..initial_keys { expect store.add(workload.key_of(number)) }
  while plain.next() is some(original) {
    key = original.key * stride % range
    expect workload.next() == Operation { ..original, key }
    match original.kind {
      :read | :update => expect store.has(key)
      :insert => expect store.add(key)
      :delete => expect store.swap_remove(key)
      :read_miss | :delete_miss => expect not store.has(key)
    }

    for other in -1..=range + 1 { expect workload.is_live(other) == store.has(other) }
  }

  expect workload.next() is none and workload.tallies == plain.tallies
}

fn with_tightest_scatter(plan: Plan, stride: Int, seed: Int) -> Workload {
  for range in 1..=100 * stride {
    return Workload(Plan { ..plan, scatter: Scatter { stride, range } }, seed) catch _ { continue }
  }

  panic("no range was accepted")
}

test "deletions that outlast the keys become the declared misses" {
  fallback = Fallback { when_empty: :delete_miss }
  draining = Phase { operations: 10, mix: Mix { deletes: 1 }, skew: 1.0, fallback }
  var workload = Workload(Plan { initial_keys: 3, phases: [draining] })
  while workload.next() is not none {}
  expect workload.tallies[0].emitted == Mix { deletes: 3, delete_misses: 7 }
  expect workload.tallies[0].replaced == Mix { deletes: 7 }
}

test "insertions into a full store are counted, though the mix has their fallback too" {
  writing = Phase { operations: 10_000, mix: Mix { inserts: 3, updates: 1 }, skew: 1.0 }
  var workload = Workload(Plan { initial_keys: 5, capacity: 5, phases: [writing] })
  while workload.next() is not none {}
  Tally { emitted, replaced, .. } = workload.tallies[0]
  expect emitted == Mix { updates: 10_000 }
  expect 7300 < replaced.inserts < 7700 and replaced.total() == replaced.inserts
}

test "reads of an empty store are counted, though the mix has their fallback too" {
  fallback = Fallback { when_empty: :read_miss }
  reading = Phase { operations: 10_000, mix: Mix { reads: 3, read_misses: 1 }, skew: 1.0, fallback }
  var workload = Workload(Plan { phases: [reading] })
  while workload.next() is not none {}
  Tally { emitted, replaced, .. } = workload.tallies[0]
  expect emitted == Mix { read_misses: 10_000 }
  expect 7300 < replaced.reads < 7700 and replaced.total() == replaced.reads
}

test "misses name both deleted keys and keys that never existed" {
  halving = Phase { operations: 500, mix: Mix { deletes: 1 }, skew: 0.0 }
  mix = each(Mix { read_misses: 1 }, Mix { delete_misses: 1 })
  missing = Phase { operations: 1000, mix, skew: 0.0 }
  stream = Workload(Plan { initial_keys: 1000, phases: [halving, missing] }).list()
  expect 450 < stream[500..].count(operation => operation.key < 1000) < 550
}

test "every miss names key 0 if the store has never held a key" {
  missing = Phase { operations: 100, mix: Mix { read_misses: 1, delete_misses: 1 }, skew: 0.0 }
  expect Workload(Plan { phases: [missing] }).map(operation => operation.key) == List.filled(100, 0)
}

test "the seed decides the stream, and a copy carries on from the same place" {
  phase = Phase { operations: 100, mix: Mix { reads: 2, inserts: 1, deletes: 1 }, skew: 0.9 }
  plan = Plan { initial_keys: 50, phases: [phase] }
  stream = Workload(plan, 1).list()
  expect Workload(plan, 1).list() == stream and Workload(plan, 2).list() != stream

  var workload = Workload(plan, 1)
  for _ in 0..40 { _ = workload.next() }
  expect (copy workload).list() == stream[40..] and (take workload).list() == stream[40..]
}

test "a bad plan is refused before any operation" {
  plan = Plan { phases: [Phase { operations: 1, mix: Mix {}, skew: 1.0 }] }
  expect Workload(plan) fails InvalidPlan { problem: :empty_mix, phase: 0 }
}
