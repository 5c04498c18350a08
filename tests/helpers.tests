// What the tests in this folder share.
import lru
import workloads { Kind, Phase, Plan, Trace, Workload }

// Operations as a store's log would have them.
pub type Log = List<(Kind, Int)>

pub fn log_of(plan: Plan, seed: Int = 0) -> Log {
  Workload(plan, seed).map(operation => (operation.kind, operation.key))
}

// The log of a plan of one phase.
pub fn stream(initial_keys: Size, phase: Phase, seed: Int = 0) -> Log {
  log_of(Plan { initial_keys, phases: [phase] }, seed)
}

pub fn trace_of<K: Key + Copy + Owned>(log: [(Kind, K)]) -> Trace<K> {
  var trace = Trace<K>()
  for (kind, key) in log { trace.record(kind, key) }
  trace
}

// Runs a workload to its end, and returns its operations as in "insert 5, read 0".
pub fn run(edit workload: Workload) -> Text {
  var lines = List<Text>()
  while workload.next() is some(operation) { lines.push("{operation.kind} {operation.key}") }
  lines.join(", ")
}

// The percentage of the reads and updates that a least-recently-used cache of this size answers.
// An insertion puts its key in the cache too.
pub fn hit_rate(log: Log, size: Size) -> F64 {
  require log.all(entry => entry.0 is :read | :update | :insert)

  var cache = lru.Lru<Int, ()>.new(size, size), hits = 0.0
  for (kind, key) in log {
    if cache.get(key) is none {
      _ = cache.put(key, (), 1)
    } else if kind is not :insert {
      hits += 1.0
    }
  }

  100.0 * hits / F64(log.count(entry => entry.0 is not :insert))
}
