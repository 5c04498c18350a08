# workloads

A Stet package that generates reads, writes and deletions for benchmarks, over a changing set of keys. Popularity follows Zipf's law, hot spots drift, and keys come back at distances that you choose. It can also measure a real trace and suggest settings that imitate it.

Add it to your project with `stet add PATH/TO/THIS/FOLDER bench/workloads`. [demo/main.stet](demo/main.stet) is a program to start from, which benchmarks a cache. To see it run:

    stet build demo/main.stet -o tmp/demo && tmp/demo

## Generating operations

```stet
import bench/workloads { Drift, Mix, Phase, Plan, Repeat, Workload }

fn main() {
  serving = Phase {
    operations: 1000,
    mix: Mix { reads: 80, updates: 10, inserts: 5, deletes: 3, read_misses: 2 },
    skew: 0.99,
    repeat: Repeat { chance: 0.3, farthest: 50 },
    drift: Drift { period: 200, step: 100 },
  }

  var workload = Workload(Plan { initial_keys: 5000, capacity: 5010, phases: [serving] }, seed: 42)
  while workload.next() is some(operation) { Console.print("{operation.kind} user/{operation.key}") }
  Console.print("{workload.tallies[0].replaced.inserts} insertions became updates")
}
```

Keys are Ints. Load keys 0 to `initial_keys - 1` into your store first, or start with none and a phase of insertions. An operation's kind is `read`, `update`, `insert`, `delete`, `read_miss` or `delete_miss`. `Workload(…)` fails with `InvalidPlan` if a setting makes no sense.

| Setting | What it means | Default |
|-|-|-|
| `Plan.initial_keys` | How many keys are live at the start | 0 |
| `Plan.capacity` | The most that may be live at once | No limit |
| `Plan.hot_spots` | The popular keys form this many runs of neighbors, evenly spaced among the initial keys | 1 |
| `Phase.operations` | Exactly how many operations the phase emits | |
| `Phase.mix` | A weight for each kind. They needn't add up to 100 | |
| `Phase.skew` | The key of rank r is drawn in proportion to 1 / r^skew. 0 is uniform, and about 1 is typical | |
| `Phase.repeat` | With this `chance`, a read or update names a key that was last touched from `nearest` to `farthest` operations ago | None |
| `Phase.drift` | After every `period` operations, the `step` hottest keys go cold and the rest move up | None |
| `Phase.victims` | Deletions pick `:any_key` or `:popular_keys` | `:any_key` |
| `Phase.fallback` | What replaces an operation that needs a key `when_empty`, and an insertion `when_full` | `:insert`, `:update` |

A fallback says what it `replaces`, and a repeat gives its distance in `repeated`. `workload.tallies` counts both for each phase, along with the repeats that found no key and were drawn by popularity instead. `is_live(key)`, `live_count()` and `remaining(phase)` tell you where the stream stands.

There's no table of keys, so a trillion start as quickly as ten. Memory grows only with insertions, deletions and the farthest repeat. An operation took 50 to 250 ns in [test/scale.stet](test/scale.stet).

## Measuring a trace

```stet
import bench/workloads { Trace, Workload }

fn main() {
  var log = Trace<Text>()
  for _ in 0..100 {
    for page in ["home", "news", "home", "shop", "home", "news"] { log.record(:read, page) }
  }

  plan = log.suggest()  // Or log.suggest(initial_keys: n), if you know your store's size.
  Console.print("{plan.initial_keys} keys, and {log.repeats_within(2)} repeats within 2 operations")
  for operation in Workload(plan) { Console.print("{operation.kind} {operation.key}") }
}
```

`counts`, `distinct_keys()` and `repeats_within(n)` are exact. `suggest` returns a plan of one phase, with the trace's own length and mix, and estimates of its keys, skew, repeats and drift. Measure each phase of a trace separately, and give it tens of thousands of operations. It takes about a second and 65 MB for each million.

The estimates are a starting point, and have these limits:
- The number of keys comes out low when the trace is skewed and misses most of them.
- Skews below about 0.4 are hard to tell from 0, unless most keys are touched several times.
- Drift is missed if few keys get hot within a period, and repeats are missed if they reach further than a few percent of a drift's period. The skew then comes out low.
- Gradual drift is suggested as occasional jumps. `hot_spots`, `capacity` and `victims` aren't estimated.

## What's proved, and what's tested

These are proved for every valid plan and every seed ([proved.stet](proved.stet), [generate/workload.stet](generate/workload.stet)):
- Reads, updates and deletions name live keys. Misses and insertions name keys that aren't live.
- Phases come in order, and each has emitted exactly its stated number of operations when the stream ends.
- Every operation is of a kind in its phase's mix, or is the declared fallback for one that was impossible. Each replacement is counted.
- The live keys never exceed the capacity.
- `next` never panics. That it returns isn't proved, since a Zipf draw retries at random until it's accepted.

These are only tested: the shares of the mix and of the ranks, hot spots and their drift, repeat distances and their tallies, that a seed repeats its stream, which settings are refused, the use of memory, and what a trace measures and suggests. The estimates are tested on generated and hand-made traces, and not yet on one from a real system. The measuring code's indexes are checked at run time.
