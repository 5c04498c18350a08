// Laws about whole streams and traces. This file is only here for its proofs, and users can't
// import it.
import ./workloads { Kind, Operation, Plan, Trace, Workload }

// Whether a store holds a key after a stream. It knows nothing of how the package tracks keys.
spec fn holds(plan: Plan, stream: [Operation], key: Int) -> Bool {
  last = stream.last() else return plan.starts_with(key)
  if last.key == key and last.kind is :insert { return true }
  if last.key == key and last.kind is :delete { return false }
  holds(plan, stream[..stream.size - 1], key)
}

spec fn names_right_keys(plan: Plan, stream: [Operation]) -> Bool {
  last = stream.last() else return true
  earlier = stream[..stream.size - 1]
  holds(plan, earlier, last.key) == (last.kind is :read | :update | :delete)
    and names_right_keys(plan, earlier)
}

// Reads, updates and deletions find their keys in the store, and insertions and misses don't.
pub fn store_accepts_stream(plan: Plan, seed: Int) -> List<Operation> {
  claim if succeeds { names_right_keys(plan, result) }

  var workload = Workload(plan, seed), stream = List<Operation>()
  loop {
    invariant every key: Int { workload.is_live(key) == holds(plan, stream, key) }

    stream.push(workload.next() else return stream)
  }
}

// Loading a store never gives it the same key twice.
pub fn keys_to_load_differ(plan: Plan, first: Size, second: Size) -> Bool {
  require first < second < plan.initial_keys
  claim if succeeds { result }

  workload = Workload(plan)
  workload.is_live(workload.key_of(first)) and workload.key_of(first) != workload.key_of(second)
}

// Each phase emits exactly its stated number of operations.
pub fn phases_are_exact(plan: Plan, seed: Int, index: Size) -> List<Operation> {
  require index < plan.phases.size
  claim if succeeds {
    result.count(operation => operation.phase == index) == plan.phases[index].operations
  }

  var workload = Workload(plan, seed), stream = List<Operation>()
  loop {
    invariant stream.count(operation => operation.phase == index)
      == workload.tallies[index].emitted.total()

    stream.push(workload.next() else return stream)
  }
}

// A phase's tally counts every operation that stands in for an impossible one, and no others.
pub fn replacements_are_counted(
  plan: Plan,
  seed: Int,
  index: Size,
  kind: Kind,
) -> (List<Operation>, Int) {
  require index < plan.phases.size
  claim if succeeds {
    result.0.count(operation => operation.phase == index and operation.replaces == kind) == result.1
  }

  var workload = Workload(plan, seed), stream = List<Operation>()
  loop {
    invariant stream.count(operation => operation.phase == index and operation.replaces == kind)
      == workload.tallies[index].replaced.get(kind)

    stream.push(workload.next() else break)
  }

  (stream, workload.tallies[index].replaced.get(kind))
}

spec fn touched_by(operation: Operation) -> Int? {
  if operation.kind is :read_miss | :delete_miss { none } else { operation.key }
}

// Whether an operation that's marked as a repeat is one, given the operations before it.
spec fn is_true_repeat(plan: Plan, earlier: [Operation], operation: Operation) -> Bool {
  :at_distance(distance) = operation.repeated else return true
  repeat = plan.phases.get(operation.phase)?.repeat else return false
  then = earlier.size - distance
  repeat.nearest <= distance <= repeat.farthest
    and 0 <= then < earlier.size
    and touched_by(earlier[then]) == operation.key
    and every since in then + 1..earlier.size { touched_by(earlier[since]) != operation.key }
}

spec fn has_true_repeats(plan: Plan, stream: [Operation]) -> Bool {
  last = stream.last() else return true
  earlier = stream[..stream.size - 1]
  is_true_repeat(plan, earlier, last) and has_true_repeats(plan, earlier)
}

// A repeat names a key that was last touched at exactly its distance, from nearest to farthest.
pub fn repeats_are_exact(plan: Plan, seed: Int) -> List<Operation> {
  claim if succeeds { has_true_repeats(plan, result) }

  var workload = Workload(plan, seed), stream = List<Operation>()
  loop {
    invariant identical(workload.plan, plan) and has_true_repeats(plan, stream)
    invariant workload.remembered() <= stream.size
    invariant every at in stream.size - workload.remembered()..stream.size {
      workload.remembers(stream.size - at, touched_by(stream[at]))
    }

    operation = workload.next() else return stream
    prove is_true_repeat(plan, stream, operation)
    stream.push(operation)
  }
}

// Whatever a log holds, it can be measured, and the plan that it suggests is accepted.
pub fn any_trace_can_be_imitated(events: [(Kind, Text)], seed: Int) -> Workload {
  claim never panics
  claim succeeds and result.plan.phases.size == 1 and result.remaining(0) == events.size

  var log = Trace<Text>()
  for at, (kind, key) in events {
    invariant log.counts.total() == at

    log.record(kind, key)
  }

  Workload(log.suggest(), seed)
}
