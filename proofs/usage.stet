// Why no stream outgrows its plan's usage.
part of usage

spec fn usage_before(settings: Plan, index: Int) -> Usage {
  claim if 0 <= index <= settings.phases.size {
    result.numbers
      <= settings.initial_keys + settings.phases[..index].sum(phase => i128(phase.operations))
  }

  decreases index

  last = settings.phases.get(index - 1)
    else return Usage { numbers: settings.initial_keys, deletions: 0 }
  start = usage_before(settings, index - 1)
  if start.numbers + last.operations > plan.key_limit { return start }  // The plan is refused.
  start.after(last.operations, last, settings.capacity)
}

spec fn misses_need(settings: Plan, index: Int) -> Int {
  phase = settings.phases.get(index) else return 0
  start = usage_before(settings, index)
  if start.numbers + phase.operations > plan.key_limit { return 0 }  // The plan is refused.
  start.numbers_for_misses(phase, settings.capacity)
}

// Whether the worst case allows for this many numbers used and keys live, partway through a phase.
internal spec fn covers(settings: Plan, index: Int, emitted: Int, used: Int, live: Int) -> Bool {
  opaque

  phase = settings.phases.get(index) else return true
  usage_before(settings, index).covers(phase, settings.capacity, emitted, used, live)
}

spec fn Usage.covers(
  self,
  phase: Phase,
  capacity: Size?,
  emitted: Int,
  used: Int,
  live: Int,
) -> Bool {
  if emitted < 0 or @numbers + emitted > plan.key_limit { return false }

  most = @after(emitted, phase, capacity)
  deleted = used - live
  used <= most.numbers
    and deleted <= most.deletions
    and used + deleted <= @numbers + @deletions + emitted
}

internal proof fn covers_start(settings: Plan) {
  require settings.most_keys() <= plan.key_limit
  claim covers(settings, 0, 0, settings.initial_keys, settings.initial_keys)
}

internal proof fn covers_next_phase(settings: Plan, index: Size, used: Size, live: Size) {
  require index < settings.phases.size
  require covers(settings, index, settings.phases[index].operations, used, live)
  claim covers(settings, index + 1, 0, used, live)
}

internal proof fn covers_next_operation(
  settings: Plan,
  index: Size,
  emitted: Int,
  used: Size,
  live: Size,
  wanted: Kind,
  kind: Kind,
) {
  require settings.is_valid() and index < settings.phases.size
  require 0 <= emitted < settings.phases[index].operations
  require covers(settings, index, emitted, used, live)
  require live <= used and live <= (settings.capacity else live)
  require is_emitted(settings.phases[index], settings.capacity, live, wanted, kind)

  spec added = Int(kind is :insert)

  claim covers(settings, index, emitted + 1, used + added, live + added - Int(kind is :delete))
  claim used + added <= numbers_needed(settings)
  claim if kind.is_miss and live > 0 { 2 * used <= numbers_needed(settings) }

  phase_is_within_plan(settings, index)
  prove usage_before(settings, index).covers(
    settings.phases[index],
    settings.capacity,
    emitted + 1,
    used + added,
    live + added - Int(kind is :delete),
  )
}

// Whether the mix can ask for `wanted`, and the phase then emits `kind`.
spec fn is_emitted(phase: Phase, capacity: Size?, live: Int, wanted: Kind, kind: Kind) -> Bool {
  if phase.mix.get(wanted) == 0 { return false }
  if wanted.needs_live_key and live == 0 { return kind == phase.fallback.when_empty }
  if wanted is :insert and capacity == live { return kind == phase.fallback.when_full }
  kind == wanted
}

proof fn phase_is_within_plan(settings: Plan, index: Size) {
  require index < settings.phases.size
  claim usage_before(settings, index).numbers + settings.phases[index].operations
    <= settings.most_keys()
}
