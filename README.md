# workloads

This Stet package generates reads, writes and deletions for benchmarking a cache or a store. A benchmark misleads when every key is equally popular, so here a few keys are hot and most are cold, following Zipf's law. The hot keys can change over time, and keys come back as soon as you choose. The package tracks which keys exist, so a read finds its key unless you asked for a miss. It can also measure a real trace, and suggest settings that imitate it.

## Getting started

Make a project, and add this package to it:

    stet new bench tool empty
    cd bench
    stet add PATH/TO/THIS/FOLDER bench/workloads

Put this in src/main.stet. It describes a plan of one phase over 5,000 keys, and prints each operation where a benchmark would send it to a store.

```stet
import bench/workloads { Drift, Mix, Phase, Plan, Repeat, Workload }

fn main() {
  serving = Phase {
    operations: 8,
    mix: Mix { reads: 60, updates: 20, inserts: 10, deletes: 10 },
    skew: 0.99,
    repeat: Repeat { chance: 0.3, farthest: 50 },
    drift: Drift { period: 4, step: 100 },
  }

  for operation in Workload(Plan { initial_keys: 5000, phases: [serving] }, seed: 42) {
    Console.print("{operation.kind} user/{operation.key}")
  }
}
```

Run it with `stet run src/main.stet`. The same plan and seed always give the same operations, so it prints this:

    read user/295
    delete user/4959
    update user/1341
    update user/302
    read user/110
    update user/267
    insert user/5000
    update user/100

[demo/main.stet](demo/main.stet) is a larger program to start from, which benchmarks a cache. Run it from this package's folder:

    stet build demo/main.stet -o tmp/demo && tmp/demo

## Describing a workload

Keys are Ints. Load `workload.key_of(n)` into your store first, for each number n from 0 to `initial_keys - 1`, or start with none and a phase of insertions. A key is its own number unless the plan has a scatter.

An operation's kind is `read`, `update`, `insert`, `delete`, `read_miss` or `delete_miss`. A write is an update of a live key, or an insertion, which takes the next unused number. `Workload(…)` fails with `InvalidPlan` if a setting makes no sense.

| Setting | What it means | Default |
|-|-|-|
| `Plan.initial_keys` | How many keys are live at the start | 0 |
| `Plan.capacity` | The most that may be live at once | No limit |
| `Plan.hot_spots` | The popular keys form this many runs of neighbors, which start `initial_keys / hot_spots` apart, rounded down | 1 |
| `Plan.scatter` | The key of number n is (n × `stride`) mod `range` | None |
| `Phase.operations` | Exactly how many operations the phase emits | |
| `Phase.mix` | A weight for each kind. They needn't add up to 100 | |
| `Phase.skew` | The key of rank r is drawn in proportion to 1 / r^skew. 0 is uniform, and about 1 is typical. It governs only the draws that aren't repeats | |
| `Phase.ranking` | Ranks go around a `:ring` of keys from the hot spots, or `:newest_first` | `:ring` |
| `Phase.repeat` | With this `chance`, a read or update names a key that was last touched from `nearest` to `farthest` operations ago | None |
| `Phase.drift` | After every `period` operations, the `step` hottest keys go cold and the rest move up. Each phase counts afresh, so one that's shorter than its period never drifts. Only the ring can drift | None |
| `Phase.victims` | Deletions pick `:any_key`, `:popular_keys` or the `:oldest_key` | `:any_key` |
| `Phase.fallback` | What replaces an operation that needs a key `when_empty`, and an insertion `when_full` | `:insert`, `:update` |

An operation that's a fallback says what it `replaces`, and one that's a repeat gives its distance in `repeated`. `workload.tallies` counts both for each phase, along with the repeats that found no key and were drawn by popularity instead. Look at that count if `farthest` is far more than the number of keys in use, since most repeats then find none. `is_live(key)`, `live_count()` and `remaining(phase)` tell you where the stream stands. To use them, keep the workload in a `var` and loop with `while workload.next() is some(operation)`.

There's no table of keys, so a trillion start as quickly as ten. Memory grows only with insertions, deletions and the farthest repeat. An operation took 50 to 250 ns in [test/scale.stet](test/scale.stet).

Two kinds of workload have a page of their own:
- [docs/FEEDS.md](docs/FEEDS.md) covers feeds, logs and queues, which read their newest keys and delete their oldest.
- [docs/SCATTER.md](docs/SCATTER.md) shows how to scatter the keys. Otherwise hot keys are neighbors, which flatters a store that keeps its keys in pages.

## Measuring a trace

Record each operation of a real log in a `Trace`, and ask it to suggest a plan. This example prints "3 keys, and 398 repeats within 2 operations", and then the 600 operations of its imitation.

```stet
import bench/workloads { Trace, Workload }

fn main() {
  var log = Trace<Text>()
  for _ in 0..100 {
    for page in ["home", "news", "home", "shop", "home", "news"] { log.record(:read, page) }
  }

  plan = log.suggest()  // Or log.suggest(initial_keys: n), if you know how many are in use.
  Console.print("{plan.initial_keys} keys, and {log.repeats_within(2)} repeats within 2 operations")
  for operation in Workload(plan) { Console.print("{operation.kind} {operation.key}") }
}
```

`counts`, `distinct_keys()` and `repeats_within(n)` are exact. `suggest` returns a plan of one phase, with the trace's own length and mix, and estimates of its keys, ranking, skew, repeats, drift and deletions. Measure each phase of a trace separately, and give it tens of thousands of operations. It takes about a second and 65 MB for each million, or over twice that memory if all their keys differ. A trace with insertions can take about 60% longer, and 25 MB more for each million.

The estimates are only a starting point, so compare the imitation with your trace before you rely on it. [docs/ESTIMATES.md](docs/ESTIMATES.md) says how they treat odd operations, and where they go wrong.

## What's proved, and what's tested

In short, it's proved that a stream names the right keys and has the right length, and that any trace can be measured. It's only tested that a stream has the statistics that you asked for, and that a suggestion resembles its trace.

These are proved for every valid plan and every seed ([proved.stet](proved.stet), [generate/](generate)):
- Reads, updates and deletions name live keys. Misses and insertions name keys that aren't live. `is_live` is true of just the keys that your store holds.
- With a scatter, every operation's key is from 0 to `range - 1`, and the keys to load all differ. The key of number n is exactly (n × `stride`) mod `range`, both in operations and from `key_of`.
- Phases come in order, and each has emitted exactly its stated number of operations when the stream ends.
- Every operation is of the kind that was drawn from its phase's mix, or is the declared fallback because that kind was impossible. Each replacement is marked and counted, even if the mix has the fallback's kind too.
- An operation that's marked as a repeat names a key that was last touched at exactly its distance, which is from `nearest` to `farthest`. The tallies count those, and the ones marked `not_found`. That the search finds repeats at all is only tested.
- Every other read or update, and a deletion of `:popular_keys`, draws a rank among the keys that are live at that moment, using its phase's skew. That the draws follow Zipf's law is only tested.
- Under newest first, the key that's picked for rank r has exactly r − 1 newer live keys. An oldest-first deletion leaves no older key live, even as a fallback.
- The hottest place in the ring of ranks moves by `step` after each `period` of a phase. It otherwise stays put, unless deletions remove that place. Which keys fill the ring's places is only tested.
- The live keys never exceed the capacity.
- `next` never panics. That it returns isn't proved, since a Zipf draw retries at random until it's accepted.

These are proved for every plan:
- `Workload(…)` never accepts an invalid plan or refuses a valid one, as `Plan.is_valid` in [plan.stet](plan.stet) defines them. That it doesn't panic instead, and which problem it reports, are only tested.
- A scatter always has enough room if it has 2 × (initial keys + all operations) different keys. A plan that starts with some keys, and only reads and updates them, needs room for just those. That other plans are refused only if some stream could outgrow the scatter is only tested, on small plans of one phase.
- Setting up the live keys, the index of deletions and the record of recent touches allocates no memory, however many keys or however far the repeats. The cost of the rest of `Workload(…)` isn't proved. That only `:newest_first` and `:oldest_key` turn that index on is only tested.

These are proved for every trace of Text or Int keys ([measure/trace.stet](measure/trace.stet)). Other types of key run the same code, but aren't covered by these proofs:
- `record` and `suggest` never panic, and `suggest` always returns. `repeats_within` never panics either, which is proved for Int keys only.
- `counts` is exact, and the suggested plan has one phase, with the trace's own length and mix. It has no scatter.
- Unless you pass `initial_keys`, the suggestion has at least as many initial keys as the trace comes back to. Those are the keys whose first and last read or update are over a tenth of its reads and updates apart, less any that it first saw being inserted. Recording each operation under the right key and kind is only tested, and so is leaving out strays, which are keys that get just one brief visit.
- A trace with no insertions is never given newest first, or oldest-first deletions.
- `Workload(…)` accepts the suggested plan, unless the `initial_keys` that you passed and the trace's length add up to more than 2^53. Nothing is proved about how well that plan imitates the trace.

The proofs assume that memory doesn't run out, and rely on the claims of Stet's own libraries.

These are only tested:
- The shares of the mix, the ranks, the repeats and their distances, and which keys misses and other deletions pick.
- Where the hot spots start, and that an insertion takes the next unused number.
- That a plan and seed give the same stream as in earlier versions. [tests/pinned.tests](tests/pinned.tests) pins a sample of streams. Skewed streams over more than 2^44 live keys differ from those of versions before 2027-01-08. Run it after you change your version of Stet too, which doesn't promise to keep the results of `Rng.between` and `Rng.chance`.
- That streams over about 2^53 keys run as smaller ones do, and the time and memory that a stream uses after it starts.
- That a scatter changes nothing in a stream but its keys, and that the recipe in docs/SCATTER.md finds a stride that spreads them.
- That adding phases to a plan's end leaves the earlier operations alone.
- `distinct_keys()` and `repeats_within(n)`, against a plain search.
- A trace's ranks by age, against a plain list, and when the two settings of age are suggested.
- The rules for odd operations, on traces that have each kind added ([tests/imitating.tests](tests/imitating.tests)).
- The estimates, on generated and hand-made traces, and not yet on one from a real system.
