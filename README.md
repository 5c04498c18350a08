# workloads

A Stet package that generates reads, writes and deletions for benchmarks, over a changing set of keys. Popularity follows Zipf's law, hot spots drift or follow the newest keys, and keys come back at distances that you choose. It can also measure a real trace and suggest settings that imitate it.

Add it to your project with `stet add PATH/TO/THIS/FOLDER bench/workloads`. [demo/main.stet](demo/main.stet) is a program to start from, which benchmarks a cache. To see it run:

    stet build demo/main.stet -o tmp/demo && tmp/demo

## Generating operations

```stet
import bench/workloads { Drift, Mix, Phase, Plan, Repeat, Workload }

fn main() {
  serving = Phase {
    operations: 1000,
    mix: Mix { reads: 80, updates: 10, inserts: 5, deletes: 3, read_misses: 2 },
    skew: 0.99,
    repeat: Repeat { chance: 0.3, farthest: 50 },
    drift: Drift { period: 200, step: 100 },
  }

  var workload = Workload(Plan { initial_keys: 5000, capacity: 5010, phases: [serving] }, seed: 42)
  while workload.next() is some(operation) { Console.print("{operation.kind} user/{operation.key}") }
  Console.print("{workload.tallies[0].replaced.inserts} insertions became updates")
}
```

Keys are Ints. Load `workload.key_of(n)` into your store first, for each number n from 0 to `initial_keys - 1`, or start with none and a phase of insertions. A key is its own number unless the plan has a scatter. An operation's kind is `read`, `update`, `insert`, `delete`, `read_miss` or `delete_miss`. A write is an update of a live key, or an insertion, which takes the next unused number. `Workload(…)` fails with `InvalidPlan` if a setting makes no sense.

| Setting | What it means | Default |
|-|-|-|
| `Plan.initial_keys` | How many keys are live at the start | 0 |
| `Plan.capacity` | The most that may be live at once | No limit |
| `Plan.hot_spots` | The popular keys form this many runs of neighbors, which start `initial_keys / hot_spots` apart, rounded down | 1 |
| `Plan.scatter` | The key of number n is (n × `stride`) mod `range` | None |
| `Phase.operations` | Exactly how many operations the phase emits | |
| `Phase.mix` | A weight for each kind. They needn't add up to 100 | |
| `Phase.skew` | The key of rank r is drawn in proportion to 1 / r^skew. 0 is uniform, and about 1 is typical. It governs only the draws that aren't repeats | |
| `Phase.ranking` | Ranks go around a `:ring` of keys from the hot spots, or `:newest_first` | `:ring` |
| `Phase.repeat` | With this `chance`, a read or update names a key that was last touched from `nearest` to `farthest` operations ago | None |
| `Phase.drift` | After every `period` operations, the `step` hottest keys go cold and the rest move up. Each phase counts afresh, so one that's shorter than its period never drifts. Only the ring can drift | None |
| `Phase.victims` | Deletions pick `:any_key`, `:popular_keys` or the `:oldest_key` | `:any_key` |
| `Phase.fallback` | What replaces an operation that needs a key `when_empty`, and an insertion `when_full` | `:insert`, `:update` |

A fallback says what it `replaces`, and a repeat gives its distance in `repeated`. `workload.tallies` counts both for each phase, along with the repeats that found no key and were drawn by popularity instead. Look at that count if `farthest` is far more than the number of keys in use, since most repeats then find none. `is_live(key)`, `live_count()` and `remaining(phase)` tell you where the stream stands.

There's no table of keys, so a trillion start as quickly as ten. Memory grows only with insertions, deletions and the farthest repeat. An operation took 50 to 250 ns in [test/scale.stet](test/scale.stet).

## Feeds, logs and queues

These read what was just written, and delete what's oldest.

```stet
import bench/workloads { Fallback, Mix, Phase, Plan, Workload }

fn main() {
  feed = Phase {
    operations: 1000,
    mix: Mix { reads: 90, inserts: 10 },
    skew: 0.99,
    ranking: :newest_first,
    victims: :oldest_key,
    fallback: Fallback { when_full: :delete },  // A full feed expires its oldest post.
  }

  for operation in Workload(Plan { initial_keys: 100_000, capacity: 100_000, phases: [feed] }) {
    Console.print("{operation.kind} post/{operation.key}")
  }
}
```

Keys are as old as their insertions, over the whole stream, and number 0 is the oldest. Reads and updates don't renew a key. Under `:newest_first`, rank r is the r-th newest live key at that moment, whatever the hot spots. The ring keeps its own rules meanwhile, and a later phase can return to it. A newest-first phase with any drift is refused as `drift_without_ring`, even if its step is 0 or its period is never reached. `:oldest_key` works under either ranking.

If any phase has either setting, the whole stream keeps an index of its deletions. A trillion keys still start at once, an operation's time grows only with the logarithm of the plan's keys and operations, and the index stays small while few keys are live. A feed's operation took 200 to 500 ns, or about 1,000 ns with a million deletions scattered over a trillion keys.

## Scattering the keys

Without a scatter, hot keys are neighbors and insertions arrive in rising order, which flatters a store that keeps its keys in pages.

```stet
import bench/workloads { Mix, Phase, Plan, Scatter, Workload }

fn main() {
  serving = Phase { operations: 1000, mix: Mix { reads: 90, inserts: 5, deletes: 5 }, skew: 0.99 }
  scatter = Scatter { stride: 2_654_435_771, range: 1 << 32 }
  plan = Plan { initial_keys: 5000, phases: [serving], scatter }

  var workload = Workload(plan), store = Set<Int>(), found = 0
  for number in 0..plan.initial_keys { store.add(workload.key_of(number)) }

  while workload.next() is some(operation) {
    match operation.kind {
      :read | :read_miss => if store.has(operation.key) { found += 1 }
      :insert | :update => store.add(operation.key)
      :delete | :delete_miss => store.swap_remove(operation.key)
    }
  }

  Console.print("{found} of {workload.tallies[0].emitted.reads} reads found their key")
}
```

The key of number n is exactly (n × `stride`) mod `range`, and each setting is from 1 to 2^53. Operations give their keys in that form, and `is_live` takes it. Ranks, hot spots, drift and age still go by the numbers, so nothing else in the stream changes. [Choosing a stride](#choosing-a-stride) has a recipe.

A scatter has `range / gcd(stride, range)` different keys. That has to cover every number that the plan could use, or else an insertion or a miss could name a live key. **It's always enough if the stride shares no factor with the range, and the range is at least 2 × (initial keys + all operations).** Less will often do:
- Each initial key needs a number, so a million keys that are only read or updated fit a range of a million.
- So does each insertion that any seed could bring, including fallbacks. If insertions have any weight in a phase, that's all its operations, unless the capacity holds them back.
- A miss needs twice the numbers that could have been used before it.

Each phase is taken to start after both the most insertions and the most deletions that were possible, so a plan of several phases can be asked for more room than any one stream of it needs.

| Problem | Why the plan was refused |
|-|-|
| `bad_scatter_stride`, `bad_scatter_range` | That setting isn't from 1 to 2^53 |
| `scatter_too_small` | The range is less than the numbers that are needed |
| `scatter_collides` | The range is large enough, but a factor that it shares with the stride leaves too few keys |

### Choosing a stride

Multiply the range by 0.618033988749894848, exactly, and round down, to no less than 1. From there, count up to the first number that passes `spreads_well`:

```stet
fn stride_for(range: Int) -> Int {
  var stride = max(Int(i128(range) * 618_033_988_749_894_848 / 1_000_000_000_000_000_000), 1)
  while not spreads_well(stride, range) { stride += 1 }
  stride
}

// Whether Euclid's algorithm finds no common factor, and no quotient above 9 on the way.
fn spreads_well(stride: Int, range: Int) -> Bool {
  var dividend = range, divisor = stride
  while divisor > 0 {
    if dividend / divisor > 9 { return false }
    (dividend, divisor) = (divisor, dividend % divisor)
  }

  dividend == 1
}

fn main() { Console.print("{stride_for(1 << 32)}") }
```

| Range | Stride |
|-|-|
| 10^6 | 618,049 |
| 2^20 | 648,055 |
| 10^9 | 618,034,009 |
| 2^32 | 2,654,435,771 |
| 2^53 | 5,566,755,282,872,659 |

**Use every digit, and don't round the multiplier or the stride.** 0.618 is 309/500, so a stride of 0.618 of the range makes neighbors of numbers that are 500 apart. Such a plan is accepted, but it's hardly scattered. With a million keys at skew 0.99, stored in order and 100 to a page, a cache of 1,000 pages hits on 76% of reads with that stride or with no scatter, and on about 44% with the recipe's.

## Measuring a trace

```stet
import bench/workloads { Trace, Workload }

fn main() {
  var log = Trace<Text>()
  for _ in 0..100 {
    for page in ["home", "news", "home", "shop", "home", "news"] { log.record(:read, page) }
  }

  plan = log.suggest()  // Or log.suggest(initial_keys: n), if you know your store's size.
  Console.print("{plan.initial_keys} keys, and {log.repeats_within(2)} repeats within 2 operations")
  for operation in Workload(plan) { Console.print("{operation.kind} {operation.key}") }
}
```

`counts`, `distinct_keys()` and `repeats_within(n)` are exact. `suggest` returns a plan of one phase, with the trace's own length and mix, and estimates of its keys, ranking, skew, repeats, drift and deletions. Measure each phase of a trace separately, and give it tens of thousands of operations. It takes about a second and 65 MB for each million, or over twice that memory if all their keys differ. A trace with insertions can take about 60% longer, and 25 MB more for each million.

The estimates are a starting point, and have these limits:
- The number of keys comes out low when the trace is skewed and misses most of them, or when insertions far outnumber them. A scan that never comes back to a key looks like a sample of a huge store, so pass `initial_keys` for one.
- Skews below about 0.4 are hard to tell from 0, unless most keys are touched several times. With a billion keys, that goes for skews up to about 0.65.
- Drift is missed if few keys get hot within a period, and repeats are missed if they reach further than a few percent of a drift's period. The skew then comes out low.
- Keys that are hot only briefly, because drift is fast or deletions replace the store many times over, are suggested as repeats, with little or no skew.
- Repeats can be missed under a steep skew, which then comes out low.
- A repeat's `chance` is the share that the trace shows. The imitation has fewer if its own repeats often find no key, as with many misses and a narrow range of distances.
- Gradual drift is suggested as occasional jumps or as repeats, and a store that grows or turns over can pass for slow drift.
- A suggestion has no scatter, whatever the trace's keys look like.
- `hot_spots`, `capacity`, deletions of `:popular_keys` and a drift's `step` aren't estimated. The step is the square root of the number of keys.

### Odd operations in a trace

Real logs hold some odd operations, and a trace can't always show which they are. Each kind below has one rule, which keeps it from deciding the estimates. The counts, and the suggestion's length and mix, still include every operation.

**Far repeats.** The suggested range of distances is at most 7 times as wide as the range from `nearest` to the median distance. Repeats beyond that don't set `farthest`, but still count in the `chance`.
- The imitation makes those repeats near ones, so a small cache hits more often on it, by up to their share of the trace.
- The rule stops working if half of the repeats are far. It also lets a minority stretch the range within that width, as repeats at 300 do to those from 1 to 100, and lets a near minority set `nearest`.

**Keys that are read once.** These are strays if they get at most a tenth of the reads, and at most a tenth of the other keys are read just twice. The estimate then counts no more of them than there are keys that are read twice, so a suggestion may have fewer keys than the trace names. Here an update counts as a read and a repeat doesn't, and the keys are those that were there before the trace began.
- The imitation has no strays, so it hits where they miss. A cache that only just holds the store gains more: 4 points for 1% of strays among 1,000 keys, and 15 points for 5%.
- The rule stops working past either tenth. Strays then look like the cold keys of a larger store, as they do among keys that are read fewer than about five times each, or in a loop.
- A stray that the trace deletes stays in the plan, and `initial_keys` that you pass are used as they are.

**Brief visits.** A key's visit is brief if it spans at most a tenth of the trace's reads and updates. Only a key with one brief visit can be a stray, as when it's read and at once updated. A key that comes back later than that always counts in the number of keys, however regularly it comes, as it does for a poller or a refresh job.
- The rule stops working at that tenth, in both directions. A poller that runs for less can have its keys left out. A one-off key that's used for longer counts as one more key, as when it's read and then updated much later.
- A polled key can seem to be read only once or twice, since its later reads are taken for repeats. It doesn't count toward the two tenths for strays if it has a second visit, or a fifth if it seems to be read twice. So polls that go around fewer than five times can still let strays inflate a store.
- The imitation doesn't go around polled keys in order, so it flatters a cache that's a little too small for them. With 1,000 polled keys beside 1,000 others, a cache of 1,000 gains 6 points, but one of 1,500 gains 60.

**Bursts.** The trace is cut into stretches of 1,000 reads and updates, and a stretch's peak is the most that any one key gets there. The usual peak is the one that a quarter of the stretches reach. A stretch whose peak is over twice that, plus 15, holds a burst, and is left out of the drift, the repeats and the ring's skew.
- The imitation has no burst, so it lacks those hits.
- The rule stops working if bursts touch a quarter of the stretches, as one can in a trace of under 10,000 reads and updates. It also misses a burst that's spread so thinly, over time or over keys, that no peak stands out.
- It can take a store's first or last moments for a burst, if few keys are live then.

**Rereads at the end.** A trace that has stopped meeting new keys has seen its whole store, as a loop has. That's judged over at least the last tenth of its reads and updates, so fewer rereads than that count as they do in the middle.
- The rule stops working when the rereads fill that tenth. The suggestion then has about as many keys as the trace names. A loop that stops before its second pass fills a tenth looks like a scan.
- Wherever they come, rereads lower the estimate unless they're taken for repeats, which is likelier at the end. 300 of them in 100,000 reads turn 10 million keys into 6 million.

### Age in a trace

A key is as old as its latest insertion in the trace, whatever its name, and even if it was already live. So only keys that the trace has inserted, and not since deleted, have a known rank by age, and the others count as older than all of those. A trace with no insertions gets neither of these settings.

**Oldest first** is suggested if at least 100 deletions name such a key, and at least 95% of those name the oldest one. A trace that ends before its own insertions expire doesn't show it.

**Newest first** is suggested if Zipf's law by age fits the reads and updates, with a skew of at least 0.25. Repeats that the ranks don't explain are set aside, and the skew is the one that makes the known ranks likeliest. It fits if:
- it makes those ranks a million times as likely as no skew does,
- the newest tenth of the inserted keys get at least half of the reads and updates that it predicts for them, and
- no key gets over twice what it predicts for rank 1.

The suggestion then has that skew, those repeats and no drift. The test has these limits:
- It misses a skew so mild, or a store so large, that few reads name inserted keys. With a billion keys, that can be a skew of 0.7. Pass `initial_keys` for a huge store, since a low estimate predicts too much for the newest keys.
- It misses a feed that also has one key that's always far hotter than the newest.
- It can't tell why new keys are favored. A ring can pass if its hot spot stays near the newest keys, if deletions keep handing its hot ranks to new keys, as those of `:popular_keys` do, or if it has many insertions and many repeats.
- Only inserted keys set the skew. If other keys get more reads than the law gives them, the imitation is easier to cache than the trace.
- Repeats are missed at distances where they don't about double the reads that the ranks explain, as with far repeats in a small store. The skew then comes out low. Many near repeats among many insertions make it come out high, and a skew as steep as 3 can bring up to about 15% of repeats that aren't there.

## What's proved, and what's tested

These are proved for every valid plan and every seed ([proved.stet](proved.stet), [generate/](generate)):
- Reads, updates and deletions name live keys. Misses and insertions name keys that aren't live. `is_live` is true of just the keys that your store holds.
- With a scatter, every operation's key is from 0 to `range - 1`, and the keys to load all differ. The key of number n is exactly (n × `stride`) mod `range`, both in operations and from `key_of`.
- Phases come in order, and each has emitted exactly its stated number of operations when the stream ends.
- Every operation is of the kind that was drawn from its phase's mix, or is the declared fallback because that kind was impossible. Each replacement is marked and counted, even if the mix has the fallback's kind too.
- An operation that's marked as a repeat names a key that was last touched at exactly its distance, which is from `nearest` to `farthest`. The tallies count those, and the ones marked `not_found`. That the search finds repeats at all is only tested.
- Every other read or update, and a deletion of `:popular_keys`, draws a rank among the keys that are live at that moment, using its phase's skew. That the draws follow Zipf's law is only tested.
- Under newest first, the key that's picked for rank r has exactly r − 1 newer live keys. An oldest-first deletion leaves no older key live, even as a fallback.
- The hottest place in the ring of ranks moves by `step` after each `period` of a phase. It otherwise stays put, unless deletions remove that place. Which keys fill the ring's places is only tested.
- The live keys never exceed the capacity.
- `next` never panics. That it returns isn't proved, since a Zipf draw retries at random until it's accepted.

These are proved for every plan:
- `Workload(…)` never accepts an invalid plan or refuses a valid one, as `Plan.is_valid` in [plan.stet](plan.stet) defines them. That it doesn't panic instead, and which problem it reports, are only tested.
- A scatter always has enough room if it has 2 × (initial keys + all operations) different keys. A plan that starts with some keys, and only reads and updates them, needs room for just those. That other plans are refused only if some stream could outgrow the scatter is only tested, on small plans of one phase.
- Setting up the live keys, the index of deletions and the record of recent touches allocates no memory, however many keys or however far the repeats. The cost of the rest of `Workload(…)` isn't proved, nor that only `:newest_first` and `:oldest_key` turn that index on.

These are proved for every trace of Text or Int keys ([measure/trace.stet](measure/trace.stet)). Other types of key run the same code, but aren't covered by these proofs:
- `record` and `suggest` never panic, and `suggest` always returns. `repeats_within` never panics either, which is proved for Int keys only.
- `counts` is exact, and the suggested plan has one phase, with the trace's own length and mix. It has no scatter.
- Unless you pass `initial_keys`, the suggestion has at least as many initial keys as the trace comes back to. Those are the keys whose first and last read or update are over a tenth of its reads and updates apart, less any that it first saw being inserted. Recording each operation under the right key and kind is only tested, and so is leaving strays out.
- A trace with no insertions is never given newest first, or oldest-first deletions.
- `Workload(…)` accepts the suggested plan, unless the `initial_keys` that you passed and the trace's length add up to more than 2^53. Nothing is proved about how well that plan imitates the trace.

The proofs assume that memory doesn't run out, and rely on the claims of Stet's own libraries.

These are only tested:
- The shares of the mix, the ranks, the repeats and their distances, and which keys misses and other deletions pick.
- Where the hot spots start, and that an insertion takes the next unused number.
- That a plan and seed give the same stream as in earlier versions. [tests/pinned.tests](tests/pinned.tests) pins a sample of streams. Skewed streams over more than 2^44 live keys differ from those of versions before 2027-01-08. Run it after you change your version of Stet too, which doesn't promise to keep the results of `Rng.between` and `Rng.chance`.
- That streams over about 2^53 keys run as smaller ones do, and the time and memory that a stream uses after it starts.
- That a scatter changes nothing in a stream but its keys, and that the recipe finds a stride that spreads them.
- That adding phases to a plan's end leaves the earlier operations alone.
- `distinct_keys()` and `repeats_within(n)`, against a plain search.
- A trace's ranks by age, against a plain list, and when the two settings of age are suggested.
- The rules for odd operations, on traces that have each kind added ([tests/imitating.tests](tests/imitating.tests)).
- The estimates, on generated and hand-made traces, and not yet on one from a real system.
