// Works out how many key numbers a plan could use, whatever its seed. A scatter has to give each
// of them its own key, or else an insertion or a miss could name a key that's live.
part proofs/usage

import ./mix { Kind }
import ./plan { Phase, Plan }

// The most numbers that can have been given to keys so far, and the most keys deleted.
internal data Usage { numbers: Size, deletions: Size } where deletions <= numbers

internal fn numbers_needed(settings: Plan) -> Int {
  require settings.most_keys() <= plan.key_limit
  claim never panics
  claim every index in 0..=settings.phases.size { usage_before(settings, index).numbers <= result }
  claim every index in 0..settings.phases.size { misses_need(settings, index) <= result }

  // Workload's claims show that this is enough. These two keep it from refusing every scatter.
  claim settings.initial_keys <= result <= 2 * settings.most_keys()
  claim if settings.initial_keys > 0 and settings.phases.all(only_reads_and_updates) {
    result == settings.initial_keys
  }

  var usage = Usage { numbers: settings.initial_keys, deletions: 0 }, for_misses = 0
  for at, phase in settings.phases {
    invariant usage == usage_before(settings, at) and for_misses <= 2 * settings.most_keys()
    invariant every index in 0..=at { usage_before(settings, index).numbers <= usage.numbers }
    invariant if settings.initial_keys > 0 and settings.phases.all(only_reads_and_updates) {
      usage.numbers == settings.initial_keys and usage.deletions == 0 and for_misses == 0
    }

    for_misses = max(for_misses, usage.numbers_for_misses(phase, settings.capacity))
    usage = usage.after(phase.operations, phase, settings.capacity)
  }

  max(usage.numbers, for_misses)
}

// In these methods, self is the usage at the phase's start.

fn Usage.after(self, operations: Size, phase: Phase, capacity: Size?) -> Usage {
  require @numbers + operations <= plan.key_limit

  deletions = @deletions + if @can_emit(:delete, phase, capacity) { operations } else { 0 }
  var numbers = @numbers + if can_insert(phase) { operations } else { 0 }
  if insertion_ceiling(phase, capacity) is some(ceiling) {
    // At the ceiling, an insertion has to wait for a deletion, which takes an operation too.
    reachable = min(ceiling + deletions, (ceiling + @deletions + numbers) / 2)
    numbers = max(@numbers, min(numbers, reachable))
  }

  Usage { numbers, deletions: min(deletions, numbers) }
}

// A miss's number is below twice the numbers used before it, unless no key is live. Then any key
// is a miss, so the fallback for an empty store needs none.
fn Usage.numbers_for_misses(self, phase: Phase, capacity: Size?) -> Int {
  require @numbers + phase.operations <= plan.key_limit

  can_miss = @can_emit(:read_miss, phase, capacity) or @can_emit(:delete_miss, phase, capacity)
  if phase.operations == 0 or not can_miss { return 0 }
  2 * @after(phase.operations - 1, phase, capacity).numbers
}

// Whether the phase could emit this kind while any key is live.
fn Usage.can_emit(self, kind: Kind, phase: Phase, capacity: Size?) -> Bool {
  can_be_full = capacity is some(most) and @numbers + phase.operations > most
  phase.mix.get(kind) > 0
    or (phase.mix.inserts > 0 and can_be_full and phase.fallback.when_full == kind)
}

fn can_insert(phase: Phase) -> Bool {
  needs_live_key = phase.mix.reads + phase.mix.updates + phase.mix.deletes > 0
  phase.mix.inserts > 0 or (needs_live_key and phase.fallback.when_empty is :insert)
}

// The phase only inserts while fewer keys than this are live. It's none if there's no such limit.
fn insertion_ceiling(phase: Phase, capacity: Size?) -> Size? {
  if phase.mix.inserts > 0 { capacity } else { 1 }
}

spec fn only_reads_and_updates(phase: Phase) -> Bool {
  phase.mix.reads + phase.mix.updates == phase.mix.total()
}
