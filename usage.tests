import ./mix { Mix }
import ./plan { Fallback }

const when_empty = [Kind.insert, :read_miss, :delete_miss]
const when_full = [Kind.read, :update, :delete, :read_miss, :delete_miss]

// Each of the low six bits of `kinds` puts a kind in the mix.
fn phase_of(operations: Size, kinds: Int, fallback: Fallback) -> Phase {
  var mix = Mix {}
  for bit, kind in Kind.all {
    if ((kinds >> bit) & 1) == 1 { mix.increment(kind) }
  }

  Phase { operations, mix, skew: 0.0, fallback }
}

// Follows every order of kinds that the plan allows, as pairs of live keys and numbers used.
fn needed_by_search(settings: Plan) -> Int {
  var needed: Int = settings.initial_keys
  var states = Set.of([(needed, needed)])
  for phase in settings.phases {
    for _ in 0..phase.operations {
      var following = Set<(Int, Int)>()
      for (live, used) in states {
        for wanted in Kind.all.filter(kind => phase.mix.get(kind) > 0) {
          var kind = wanted
          if wanted.needs_live_key and live == 0 { kind = phase.fallback.when_empty }
          if wanted is :insert and settings.capacity == live { kind = phase.fallback.when_full }
          if kind is :insert { needed = max(needed, used + 1) }
          if kind.is_miss and live > 0 { needed = max(needed, 2 * used) }
          added = Int(kind is :insert)
          following.add((live + added - Int(kind is :delete), used + added))
        }
      }

      states = following
    }
  }

  needed
}

test "one phase needs exactly what its worst order of operations does" {
  initial_keys = each(0, 1, 3)
  capacity: Size? = each(none, 3, 4)
  fallback = Fallback { when_empty: each(when_empty), when_full: each(when_full) }
  for operations in [0, 1, 2, 3, 4, 7] {
    for kinds in 1..64 {
      settings = Plan { initial_keys, capacity, phases: [phase_of(operations, kinds, fallback)] }
      expect numbers_needed(settings) == needed_by_search(settings)
    }
  }
}

type Few = Int where 0 <= it <= 4

test "no order of several phases' operations needs more" (
  initial_keys: Few,
  room: Few?,
  shapes: [(Few, u8, Few, Few); 4],
) {
  capacity = room.map(extra => Size(max(initial_keys + extra, 1)))
  phases = shapes.map(((operations, kinds, empty, full)) => {
    fallback = Fallback { when_empty: when_empty[empty % 3], when_full: when_full[full] }
    phase_of(operations, 1 + Int(kinds) % 63, fallback)
  })

  settings = Plan { initial_keys, capacity, phases }
  expect needed_by_search(settings) <= numbers_needed(settings) <= 2 * settings.most_keys()
}

test "loading a store, reading it and emptying it needs one number for each key" {
  phases = [Mix { read_misses: 1 }, Mix { inserts: 1 }, Mix { reads: 1 }, Mix { deletes: 1 }].map(
    mix => Phase { operations: 1_000_000_000_000, mix, skew: 0.0 }
  )

  expect numbers_needed(Plan { phases }) == 1_000_000_000_000
}
