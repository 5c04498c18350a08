# Feeds, logs and queues

Feeds, logs and queues read what was just written, and delete what's oldest. A phase does that with `ranking: :newest_first` and `victims: :oldest_key`.

```stet
import bench/workloads { Fallback, Mix, Phase, Plan, Workload }

fn main() {
  feed = Phase {
    operations: 1000,
    mix: Mix { reads: 90, inserts: 10 },
    skew: 0.99,
    ranking: :newest_first,
    victims: :oldest_key,
    fallback: Fallback { when_full: :delete },  // A full feed expires its oldest post.
  }

  for operation in Workload(Plan { initial_keys: 100_000, capacity: 100_000, phases: [feed] }) {
    Console.print("{operation.kind} post/{operation.key}")
  }
}
```

Keys are as old as their insertions, over the whole stream, and number 0 is the oldest. Reads and updates don't renew a key. Under `:newest_first`, rank r is the r-th newest live key at that moment, whatever the hot spots. The ring keeps its own rules meanwhile, and a later phase can return to it. A newest-first phase with any drift is refused as `drift_without_ring`, even if its step is 0 or its period is never reached. `:oldest_key` works under either ranking.

If any phase has either setting, the whole stream keeps an index of its deletions. A trillion keys still start at once, an operation's time grows only with the logarithm of the plan's keys and operations, and the index stays small while few keys are live. A feed's operation took 200 to 500 ns, or about 1,000 ns with a million deletions scattered over a trillion keys.
