// Turns a plan into a stream of operations.
//
// The other modules here know a key only by its number. A scatter is applied on the way out.
import ../mix { Kind, Mix }
import ../plan { Drift, Fallback, InvalidPlan, Phase, Plan }
import ../scatter { Numbering }
import ../usage
import ./picker { Picker, Repeated }
import ./population { Population }

pub data Operation {
  kind: Kind,
  key: Int,
  phase: Size,      // A position in the plan's list.
  replaces: Kind?,  // The impossible kind that the mix asked for, if this is its fallback.
  repeated: Repeated,
}

// What a phase has done so far.
pub data Tally {
  emitted: Mix = Mix {},   // Every operation, including fallbacks.
  replaced: Mix = Mix {},  // Impossible operations, by the kind that the mix asked for.
  repeats: Size = 0,
  repeats_not_found: Size = 0,
}

// A copy goes on to yield the same operations as the original.
pub type Workload {
  pub readonly plan: Plan,
  pub readonly tallies: List<Tally>,  // One for each phase.
  phase: Size,
  population: Population,
  picker: Picker,
  numbering: Numbering?,
}
  claim @plan.is_valid()
  claim @tallies.size == @plan.phases.size and @phase <= @tallies.size
  claim every index in 0..@tallies.size { @remaining(index) >= 0 }
  claim every index in 0..@phase { @remaining(index) == 0 }
  claim if @plan.capacity is some(capacity) { @population.size <= capacity }

  // No repeat is out of the history's reach.
  claim every phase in @plan.phases { (phase.repeat?.farthest else 0) <= @picker.history.span }

  // Ages are indexed from the start if any phase will need them, and otherwise cost nothing.
  claim @population.indexes_ages() == @plan.phases.any(phase => phase.uses_age())

  // A scatter has room for the plan's worst case, and the stream never outgrows that.
  claim @numbering?.scatter == @plan.scatter
  claim every index in @phase + 1..@tallies.size { @tallies[index].emitted.total() == 0 }
  claim usage.covers(
    @plan,
    @phase,
    emitted_in(@tallies, @phase),
    @population.next_key,
    @population.size,
  )

  // No key or count can overflow.
  claim @population.limit == @plan.most_keys()
  claim @population.next_key <= @plan.initial_keys + @tallies.sum(tally => tally.emitted.total())
  claim every tally in @tallies {
    max(tally.replaced.total(), tally.repeats + tally.repeats_not_found) <= tally.emitted.total()
  }

// The same plan and seed always give the same operations.
pub fn Workload.new(take plan: Plan, seed: Int = 0) -> Workload fails InvalidPlan {
  claim succeeds == plan.is_valid()
  claim if succeeds {
    identical(result.plan, plan) and result.live_count() == plan.initial_keys
  }

  claim if succeeds {
    every key: Int { result.is_live(key) == plan.starts_with(key) }
  }

  claim if succeeds {
    every tally in result.tallies { tally == Tally {} }
  }

  claim if succeeds { result.remembered() == 0 }

  plan.check()
  proof usage.covers_start(plan)
  Workload {
    tallies: List.filled(plan.phases.size, Tally {}),
    phase: 0,
    population: Population(
      plan.initial_keys,
      limit: Size(plan.most_keys()),
      hot_spots: plan.hot_spots,
      indexes_ages: plan.phases.any(phase => phase.uses_age()),
    ),
    picker: Picker(plan.phases, seed),
    numbering: plan.scatter.map(settings => Numbering(settings)),
    plan,
  }
}

// The key that has this number. A store starts with those of 0 to initial_keys - 1.
pub fn Workload.key_of(self, number: Int) -> Int {
  claim never panics
  claim result == @plan.key_of(number)

  if @numbering is some(numbering) { numbering.key_of(number) } else { number }
}

// Whether a store would hold this key after the operations so far.
pub fn Workload.is_live(self, key: Int) -> Bool {
  claim never panics

  @number_of(key) is some(number) and @population.has(number)
}

pub fn Workload.live_count(self) -> Size { @population.size }

// The number of operations that a phase has yet to emit.
pub fn Workload.remaining(self, phase: Int) -> Int {
  require 0 <= phase < @plan.phases.size

  @plan.phases[phase].operations - @tallies[phase].emitted.total()
}

pub Workload is Iterator {
  // Returns the next operation, or none once every phase is done.
  fn next(edit self) -> Operation? {
    spec before = old self

    claim never panics
    claim identical(@plan, before.plan) and @numbering == before.numbering
    claim (result is none) == every index in 0..@tallies.size { before.remaining(index) == 0 }
    claim if result is some(operation) {
      before.is_due(operation.phase)
        and before.follows_mix(operation)
        and before.is_live(operation.key) == operation.kind.needs_live_key
        and @has_applied(operation, before)
        and @has_counted(operation, before)
    } else {
      @tallies == before.tallies and identical(@population, before.population)
    }

    claim if result is some(operation) {
      before.follows_repeat(operation)
        and @picker.history.has_added(
          if operation.kind.is_miss { none } else { before.number_of(operation.key) },
          before.picker.history,
        )
    }

    claim if result is some(operation) { @has_drifted(operation.phase, before) }

    claim if result is some(operation) and @plan.scatter is some(settings) {
      0 <= operation.key < settings.range
    }

    // A higher number is a newer key, which is what the claims about age rely on.
    claim if result is some(Operation { kind: :insert, key: inserted, .. }) {
      before.number_of(inserted) is some(newest) and every number: Int {
        if before.population.has(number) { number < newest }
      }
    }

    // The mix is asked once, and the operation says what it asked for. Without this, a fallback of
    // a kind that's also in the mix could pass for an ordinary operation, and go uncounted.
    claim Picker.kind.calls.size <= 1
    claim if result is some(operation) {
      any Picker.kind(_, weights) returned asked {
        weights == @plan.phases[operation.phase].mix
          and asked == (operation.replaces else operation.kind)
      }
    }

    // A fallback's key is picked like any other, so Picker.key's claims hold of every operation.
    claim if result is some(operation) {
      any Picker.key(_, picked_kind, settings, live) returned picked {
        picked_kind == operation.kind
          and identical(settings, @plan.phases[operation.phase])
          and identical(live, before.population)
          and @plan.key_of(picked.0) == operation.key
          and picked.1 == operation.repeated
      }
    }

    while @phase < @tallies.size and @remaining(@phase) == 0 {
      proof usage.covers_next_phase(@plan, @phase, @population.next_key, @population.size)
      @phase += 1
    }

    phase = try @plan.phases.get(@phase)

    proof emitted_is_within_plan(@tallies, @plan.phases, @phase)
    wanted = @picker.kind(phase.mix)
    replacement = @replacement(wanted, phase.fallback)
    kind = replacement else wanted
    (number, repeated) = @picker.key(kind, phase, @population)
    proof usage.covers_next_operation(
      @plan,
      @phase,
      emitted_in(@tallies, @phase),
      @population.next_key,
      @population.size,
      wanted,
      kind,
    )
    proof before.key_is_its_own(number)
    key = @key_of(number)
    match kind {
      :insert => @population.insert()
      :delete => @population.delete(number)
      :read | :update | :read_miss | :delete_miss => {}
    }

    operation = Operation {
      kind,
      key,
      phase: @phase,
      replaces: replacement.map(_ => wanted),
      repeated,
    }

    // Without this step, the claim about repeats takes a much longer search.
    prove before.follows_repeat(operation)

    @tallies[@phase].count(operation)
    @picker.remember(kind, number)
    @picker.move_hot_spots(phase.drift, @tallies[@phase].emitted.total(), @population.size)
    operation
  }
}

fn Workload.number_of(self, key: Int) -> Int? {
  if @numbering is some(numbering) { numbering.number_of(key) } else { key }
}

// Returns none if the wanted kind is possible.
fn Workload.replacement(self, wanted: Kind, fallback: Fallback) -> Kind? {
  if wanted.needs_live_key and @population.size == 0 { return fallback.when_empty }
  if wanted is :insert and @plan.capacity == @population.size { return fallback.when_full }
  none
}

fn Tally.count(edit self, operation: Operation) {
  claim @is_one_more(operation, old self)

  @emitted.increment(operation.kind)
  if operation.replaces is some(wanted) { @replaced.increment(wanted) }
  match operation.repeated {
    :no => {}
    :at_distance(_) => @repeats += 1
    :not_found => @repeats_not_found += 1
  }
}

// The claims above are written in terms of these definitions.

spec fn emitted_in(tallies: [Tally], phase: Int) -> Int {
  tallies.get(phase)?.emitted.total() else 0
}

// Whether this is the first phase that has operations left.
spec fn Workload.is_due(self, phase: Int) -> Bool {
  0 <= phase < @tallies.size
    and @remaining(phase) > 0
    and every earlier in 0..phase { @remaining(earlier) == 0 }
}

// The kind is one that the mix asks for, or else the declared fallback for an impossible one.
spec fn Workload.follows_mix(self, operation: Operation) -> Bool {
  phase = @plan.phases.get(operation.phase) else return false
  wanted = operation.replaces else return phase.mix.get(operation.kind) > 0
  phase.mix.get(wanted) > 0 and match wanted {
    :read | :update | :delete => @live_count() == 0 and operation.kind == phase.fallback.when_empty
    :insert => @plan.capacity == @live_count() and operation.kind == phase.fallback.when_full
    :read_miss | :delete_miss => false
  }
}

// A repeat's key was last touched at exactly its distance, which is one that the phase asks for.
spec fn Workload.follows_repeat(self, operation: Operation) -> Bool {
  :at_distance(distance) = operation.repeated else return true
  repeat = @plan.phases.get(operation.phase)?.repeat else return false
  operation.kind is :read | :update
    and repeat.nearest <= distance <= repeat.farthest
    and @number_of(operation.key) is some(number)
    and @picker.history.was_last_touched(number, distance)
}

// These two let proved.stet compare the history with the stream.
pub spec fn Workload.remembered(self) -> Int { @picker.history.size() }

pub spec fn Workload.remembers(self, distance: Int, touched: Int?) -> Bool {
  number = @picker.history.touched_at(distance) else return touched is none
  touched is some(key) and @number_of(key) == number and @plan.key_of(number) == key
}

spec fn Workload.has_applied(self, operation: Operation, before: Workload) -> Bool {
  @live_count()
      == before.live_count() + Int(operation.kind is :insert) - Int(operation.kind is :delete)
    and every key: Int {
      @is_live(key) == match operation.kind {
        :insert => before.is_live(key) or key == operation.key
        :delete => before.is_live(key) and key != operation.key
        else => before.is_live(key)
      }
    }
}

// The hot spots move by a step after each period of a phase's operations, and otherwise stay put.
spec fn Workload.has_drifted(self, phase: Int, before: Workload) -> Bool {
  start = if before.picker.hottest_slot < @live_count() { before.picker.hottest_slot } else { 0 }
  emitted = @tallies.get(phase)?.emitted.total() else return false
  if @plan.phases.get(phase)?.drift is some(Drift { period, step })
      and period > 0
      and emitted % period == 0
      and @live_count() > 0 {
    @picker.hottest_slot == (start + step) % @live_count()
  } else {
    @picker.hottest_slot == start
  }
}

spec fn Workload.has_counted(self, operation: Operation, before: Workload) -> Bool {
  @tallies.size == before.tallies.size and every index, tally in @tallies {
    if index == operation.phase {
      tally.is_one_more(operation, before.tallies[index])
    } else {
      tally == before.tallies[index]
    }
  }
}

spec fn Tally.is_one_more(self, operation: Operation, before: Tally) -> Bool {
  @emitted.total() == before.emitted.total() + 1
    and @repeats == before.repeats + Int(operation.repeated is :at_distance(_))
    and @repeats_not_found == before.repeats_not_found + Int(operation.repeated is :not_found)
    and every kind: Kind {
      @emitted.get(kind) == before.emitted.get(kind) + Int(operation.kind == kind)
        and @replaced.get(kind) == before.replaced.get(kind) + Int(operation.replaces == kind)
    }
}

// A number that the plan could use has exactly one key, which leads back to it.
proof fn Workload.key_is_its_own(self, number: Int) {
  claim if 0 <= number < usage.numbers_needed(@plan) {
    every key: Int { (@number_of(key) == number) == (key == @plan.key_of(number)) }
  }
}

// While a phase has operations left, so does the whole plan.
proof fn emitted_is_within_plan(tallies: [Tally], phases: [Phase], unfinished: Size) {
  require tallies.size == phases.size
  require every index, tally in tallies {
    tally.emitted.total() + Int(index == unfinished) <= phases[index].operations
  }

  claim tallies.sum(tally => tally.emitted.total()) + Int(unfinished < tallies.size)
    <= phases.sum(phase => i128(phase.operations))

  last = tallies.size - 1
  if last >= 0 {
    emitted_is_within_plan(tallies[..last], phases[..last], unfinished)
  }
}
