// Laws about whole streams. This file is only here for its proofs, and users can't import it.
import ./workloads { Kind, Operation, Plan, Workload }

// Whether a store holds a key after a stream. It knows nothing of how the package tracks keys.
spec fn holds(initial_keys: Int, stream: [Operation], key: Int) -> Bool {
  last = stream.last() else return 0 <= key < initial_keys
  if last.key == key and last.kind is :insert { return true }
  if last.key == key and last.kind is :delete { return false }
  holds(initial_keys, stream[..stream.size - 1], key)
}

spec fn names_right_keys(initial_keys: Int, stream: [Operation]) -> Bool {
  last = stream.last() else return true
  earlier = stream[..stream.size - 1]
  holds(initial_keys, earlier, last.key) == (last.kind is :read | :update | :delete)
    and names_right_keys(initial_keys, earlier)
}

// Reads, updates and deletions find their keys in the store, and insertions and misses don't.
pub fn store_accepts_stream(plan: Plan, seed: Int) -> List<Operation> {
  claim if succeeds { names_right_keys(plan.initial_keys, result) }

  var workload = Workload(plan, seed), stream = List<Operation>()
  loop {
    invariant every key: Int {
      workload.is_live(key) == holds(plan.initial_keys, stream, key)
    }

    stream.push(workload.next() else return stream)
  }
}

// Each phase emits exactly its stated number of operations.
pub fn phases_are_exact(plan: Plan, seed: Int, index: Size) -> List<Operation> {
  require index < plan.phases.size
  claim if succeeds {
    result.count(operation => operation.phase == index) == plan.phases[index].operations
  }

  var workload = Workload(plan, seed), stream = List<Operation>()
  loop {
    invariant stream.count(operation => operation.phase == index)
      == workload.tallies[index].emitted.total()

    stream.push(workload.next() else return stream)
  }
}

// A phase's tally counts every operation that stands in for an impossible one, and no others.
pub fn replacements_are_counted(
  plan: Plan,
  seed: Int,
  index: Size,
  kind: Kind,
) -> (List<Operation>, Int) {
  require index < plan.phases.size
  claim if succeeds {
    result.0.count(operation => operation.phase == index and operation.replaces == kind) == result.1
  }

  var workload = Workload(plan, seed), stream = List<Operation>()
  loop {
    invariant stream.count(operation => operation.phase == index and operation.replaces == kind)
      == workload.tallies[index].replaced.get(kind)

    stream.push(workload.next() else break)
  }

  (stream, workload.tallies[index].replaced.get(kind))
}
