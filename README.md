# workloads

A Stet package that generates reads, writes and deletions for benchmarks, over a changing set of keys. Popularity follows Zipf's law, hot spots drift, and keys come back at distances that you choose. It can also measure a real trace and suggest settings that imitate it.

Add it to your project with `stet add PATH/TO/THIS/FOLDER bench/workloads`. [demo/main.stet](demo/main.stet) is a program to start from, which benchmarks a cache. To see it run:

    stet build demo/main.stet -o tmp/demo && tmp/demo

## Generating operations

```stet
import bench/workloads { Drift, Mix, Phase, Plan, Repeat, Workload }

fn main() {
  serving = Phase {
    operations: 1000,
    mix: Mix { reads: 80, updates: 10, inserts: 5, deletes: 3, read_misses: 2 },
    skew: 0.99,
    repeat: Repeat { chance: 0.3, farthest: 50 },
    drift: Drift { period: 200, step: 100 },
  }

  var workload = Workload(Plan { initial_keys: 5000, capacity: 5010, phases: [serving] }, seed: 42)
  while workload.next() is some(operation) { Console.print("{operation.kind} user/{operation.key}") }
  Console.print("{workload.tallies[0].replaced.inserts} insertions became updates")
}
```

Keys are Ints. Load keys 0 to `initial_keys - 1` into your store first, or start with none and a phase of insertions. An operation's kind is `read`, `update`, `insert`, `delete`, `read_miss` or `delete_miss`. `Workload(…)` fails with `InvalidPlan` if a setting makes no sense.

| Setting | What it means | Default |
|-|-|-|
| `Plan.initial_keys` | How many keys are live at the start | 0 |
| `Plan.capacity` | The most that may be live at once | No limit |
| `Plan.hot_spots` | The popular keys form this many runs of neighbors, which start `initial_keys / hot_spots` apart, rounded down | 1 |
| `Phase.operations` | Exactly how many operations the phase emits | |
| `Phase.mix` | A weight for each kind. They needn't add up to 100 | |
| `Phase.skew` | The key of rank r is drawn in proportion to 1 / r^skew. 0 is uniform, and about 1 is typical | |
| `Phase.repeat` | With this `chance`, a read or update names a key that was last touched from `nearest` to `farthest` operations ago | None |
| `Phase.drift` | After every `period` operations, the `step` hottest keys go cold and the rest move up | None |
| `Phase.victims` | Deletions pick `:any_key` or `:popular_keys` | `:any_key` |
| `Phase.fallback` | What replaces an operation that needs a key `when_empty`, and an insertion `when_full` | `:insert`, `:update` |

A fallback says what it `replaces`, and a repeat gives its distance in `repeated`. `workload.tallies` counts both for each phase, along with the repeats that found no key and were drawn by popularity instead. Look at that count if `farthest` is far more than the number of keys in use, since most repeats then find none. `is_live(key)`, `live_count()` and `remaining(phase)` tell you where the stream stands.

There's no table of keys, so a trillion start as quickly as ten. Memory grows only with insertions, deletions and the farthest repeat. An operation took 50 to 250 ns in [test/scale.stet](test/scale.stet).

## Measuring a trace

```stet
import bench/workloads { Trace, Workload }

fn main() {
  var log = Trace<Text>()
  for _ in 0..100 {
    for page in ["home", "news", "home", "shop", "home", "news"] { log.record(:read, page) }
  }

  plan = log.suggest()  // Or log.suggest(initial_keys: n), if you know your store's size.
  Console.print("{plan.initial_keys} keys, and {log.repeats_within(2)} repeats within 2 operations")
  for operation in Workload(plan) { Console.print("{operation.kind} {operation.key}") }
}
```

`counts`, `distinct_keys()` and `repeats_within(n)` are exact. `suggest` returns a plan of one phase, with the trace's own length and mix, and estimates of its keys, skew, repeats and drift. Measure each phase of a trace separately, and give it tens of thousands of operations. It takes about a second and 65 MB for each million, or over twice that memory if all their keys differ.

The estimates are a starting point, and have these limits:
- The number of keys comes out low when the trace is skewed and misses most of them, or when insertions far outnumber them. A scan that never comes back to a key looks like a sample of a huge store, so pass `initial_keys` for one.
- Skews below about 0.4 are hard to tell from 0, unless most keys are touched several times. With a billion keys, that goes for skews up to about 0.65.
- Drift is missed if few keys get hot within a period, and repeats are missed if they reach further than a few percent of a drift's period. The skew then comes out low.
- Keys that are hot only briefly, because drift is fast or deletions replace the store many times over, are suggested as repeats, with little or no skew.
- Repeats can be missed under a steep skew, which then comes out low.
- A repeat's `chance` is the share that the trace shows. The imitation has fewer if its own repeats often find no key, as with many misses and a narrow range of distances.
- Gradual drift is suggested as occasional jumps or as repeats, and a store that grows or turns over can pass for slow drift.
- `hot_spots`, `capacity`, `victims` and a drift's `step` aren't estimated. The step is the square root of the number of keys.

## What's proved, and what's tested

These are proved for every valid plan and every seed ([proved.stet](proved.stet), [generate/](generate)):
- Reads, updates and deletions name live keys. Misses and insertions name keys that aren't live.
- Phases come in order, and each has emitted exactly its stated number of operations when the stream ends.
- Every operation is of the kind that was drawn from its phase's mix, or is the declared fallback because that kind was impossible. Each replacement is marked and counted, even if the mix has the fallback's kind too.
- An operation that's marked as a repeat names a key that was last touched at exactly its distance, which is from `nearest` to `farthest`. The tallies count those, and the ones marked `not_found`. That the search finds repeats at all is only tested.
- Every other read or update, and a deletion of `:popular_keys`, takes its rank from the Zipf sampler, which is given the phase's skew and the current number of live keys. That the sampler follows Zipf's law is only tested.
- The hottest place in the ring of ranks moves by `step` after each `period` of a phase. It otherwise stays put, unless deletions remove that place. Which keys fill the ring's places is only tested.
- The live keys never exceed the capacity.
- `next` never panics. That it returns isn't proved, since a Zipf draw retries at random until it's accepted.

These are proved for every plan:
- `Workload(…)` refuses exactly the plans that break `Plan.is_valid` in [plan.stet](plan.stet). Which problem it reports is only tested.
- Setting up the live keys and the record of recent touches allocates no memory, however many keys or however far the repeats.

These are proved for every trace of Text or Int keys ([measure/trace.stet](measure/trace.stet)). Other types of key run the same code, but aren't covered by these proofs:
- `record`, `repeats_within` and `suggest` never panic, and `suggest` always returns.
- `counts` is exact, and the suggested plan has one phase, with the trace's own length and mix.
- `Workload(…)` accepts that plan, unless the `initial_keys` that you passed and the trace's length add up to more than 2^53. This says nothing of how good the estimates are, since the code keeps each one within its range.

The proofs assume that memory doesn't run out, and rely on the claims of Stet's own libraries.

These are only tested:
- The shares of the mix, the ranks, the repeats and their distances, and which keys misses and other deletions pick.
- Where the hot spots start, and that an insertion takes the next unused number.
- That a plan and seed give the same stream as in earlier versions. [tests/pinned.tests](tests/pinned.tests) pins a sample of streams. Skewed streams over more than 2^44 live keys differ from those of versions before 2027-01-08. Run it after you change your version of Stet too, which doesn't promise to keep the results of `Rng.between` and `Rng.chance`.
- That streams over about 2^53 keys run as smaller ones do, and the memory that a stream uses after it starts.
- `distinct_keys()` and `repeats_within(n)`, against a plain search.
- The estimates, on generated and hand-made traces, and not yet on one from a real system.
