# Reviews

## 2027-01-08, at 7add2b6

I found one bug, in a trace's suggestion, and none in the streams or the scatter. Hit rates below are those of reads and updates, in a least-recently-used cache that starts empty.

### What I tried
All of it ran from a separate project that added the package.
- README.md's four examples.
- 100,000 random plans of up to four phases, with every setting, and skews from 0 to 1.7e308. Most had the smallest range that their stride was accepted with, and the rest one near 2^53. Each stream agreed with a plain set of keys, with the unscattered stream and its tallies, and with the start of a longer plan. `is_live` was right for keys outside the range too.
- 10 million scattered operations under each kind of deletion, over 1,000 keys and over 2^52. Memory stayed flat with 1,000. Also 100,000 phases (0.1 s), and a trace of 5 million (7 s, 350 MB).
- Suggestions for 1,581 traces of known plans, given their initial keys. For 1,449, the imitation's hit rates at four cache sizes were all within 5 points. The worst of the rest mostly fall under README.md's limits.
- About 40 hand-made traces: empty, one key, ties, loops, scans, the same trace twice, queues, feeds, locks, a cache filling, and 99% misses.

### Bug: a few far repeats make the imitation lose nearly all the near ones
**Input.** Each key is read and at once updated, and one in 20 is read again later.

```stet
var log = Trace<Int>()
for key in 0..100_000 {
  log.record(:read, key)
  log.record(:update, key)
  if key % 20 == 0 and key >= 2500 { log.record(:read, key - 2500) }
}

plan = log.suggest(initial_keys: 1_000_000)
```

**Right answer.** A plan in which about half the operations still come straight back to a key. README.md says that a suggestion imitates its trace, and here 100,000 repeats are at distance 1 and only 4,875 are far. Such a plan exists, since it's suggested when the late reads are left out, or are one in 50.

**What it did.** It suggested `Repeat { chance: 0.51, nearest: 1, farthest: 5126 }`, with or without `initial_keys`.

| Keys in the cache | 10 | 100 | 1,000 |
|-|-|-|-|
| The trace | 48.8% | 48.8% | 48.8% |
| The plan suggested without the late reads, seed 1 | 50.1% | 50.1% | 50.2% |
| The plan suggested for this trace, seed 1 | 0.2% | 1.6% | 14.6% |

Nothing warns of it: `repeats_not_found` is 0, and none of README.md's limits applies. A smooth tail shows it too. Where half the reads repeat the key from ⌊1 / u²⌋ operations ago, for a uniform u from 0 to 1, a cache of 10 hits on 38% of the trace and 2% of the imitation.

### For the owner to decide
README.md and NOTES.md don't mention the first three.
1. **README.md's "stride near 0.618 of the range" can undo most of a scatter.** 0.618 is 309/500, so numbers that are 500 apart become neighbors. Take a million keys at skew 0.99, in a range of 2^32, stored in order with 100 to a page. Over 100,000 reads, a cache of 1,000 pages hits on 76.2% with stride 2,654,289,789, which is 0.618 of the range. It hits on 76.4% with stride 1, and on 43.7% with the example's 2,654,435,761. Should the advice give the golden ratio in full?
2. **One hot key sets the whole skew.** In 100,000 uniform reads of 100,000 keys, make every tenth read a health check of one key. The suggested skew is 0.99, and a cache of 10,000 hits on 70% of the imitation and 18% of the trace. No skew fits that trace well. Should the suggestion, or its limits, say so?
3. **Repeats flatten the skew,** though NOTES.md's rule 5 promises both. Of 100,000 reads over a million keys at skew 0.99, the hottest key gets 6,403, but 3,375 with repeats of chance 0.5 up to distance 1,000.
4. **A scatter is refused for plans that would fit,** as README.md and NOTES.md's open questions say. Each of these gets `scatter_too_small`:
   - 1,000 keys and a million operations with 1% insertions, in a range of a million. A stream would use about 11,000 numbers.
   - 600,000 keys that are only read, with 1% misses, in a range of a million.
   - A full queue of 1,000 keys, with two phases of 1,000 insertions that fall back to deletions, in a range of 2,000. It needs a range of 2,250, though the same operations as one phase are accepted.
5. **The 32 tries can lose most repeats,** as README.md warns. With 100 keys at skew 0.8, and repeats of chance 0.5 up to distance 10,000, 70% of them found no key. They were counted.

## 2027-01-08, at 4d9d244

I found three more bugs in a trace's suggestion, and none in the streams. In each, 1% of a trace or less changes the plan for all of it. Hit rates are measured as above, and imitations use seed 1.

### What I tried
I looked where the review above didn't, mostly from a separate project that added the package.
- Steady traces with a small disturbance: a burst, keys that are read once, a scan, rereads at either end, and short-lived keys. Also batches of reads that are then updated, keys that are deleted and inserted again, job queues, and most of README.md's limits on drift and feeds.
- Zipf's shares by rank, at 12 skews that include the floats next to 0 and 1, and whether neighboring seeds give related first draws. I saw no bias.
- Weights, a step and a `farthest` of 2^56, and a copy of a workload that's halfway through.
- 20,000 random plans against the version before scatters (279d27b). The streams were the same, and `stet profile` couldn't tell the times apart, to within 9%.
- The pinned streams as JavaScript and as Wasm, where they're the same.
- Keys that might hash badly: up to 2^52 hot spots, and traces of multiples of 2^40 or of long, nearly equal texts. None was slow.

The inputs below are lists of keys, each recorded as a `:read` in a `Trace<Int>`. They start from this:

```stet
fn reads(keys: Size, skew: F64) -> List<Int> {
  phase = Phase { operations: 100_000, mix: Mix { reads: 1 }, skew }
  Workload(Plan { initial_keys: keys, phases: [phase] }).map(operation => operation.key)
}
```

### Bug 1: a few keys that are read once turn a small, uniform store into a large, skewed one
**Input.** Uniform reads of 1,000 keys, and after every 1,000th a read of a key that's never seen again. Then `suggest()`.

```stet
var keys = List<Int>()
for at, key in reads(1000, 0.0) {
  keys.push(key)
  if at % 1000 == 0 { keys.push(1000 + at) }
}
```

**Right answer.** A plan whose reads nearly all fit a cache of 1,000, as the trace's do. Such a plan exists: without the strays it suggests 1,000 keys at skew 0.01, and that cache hits on 99.0%.

**What it did.**

| Strays | Suggested keys | Suggested skew | A cache of 1,000 on the trace | On the imitation |
|-|-|-|-|-|
| 1 in 1,000 | 6,050 | 0.64 | 98.4% | 36.6% |
| 1 in 100 | 501,500 | 0.84 | 94.7% | 16.8% |

The second trace touches 2,000 keys, and its imitation 55,689. README.md warns of too many keys only for a scan that never comes back to a key, and 98% of these reads do come back. Passing the trace's own number of keys helps only in part, giving 91.0% and 60.3%.

### Bug 2: one short burst gives a steady trace a drift
**Input.** A client retries one key 700 times in a row, once. With `steady = reads(100_000, 0.8)`, record `steady[..50_000] + List.filled(700, 777) + steady[50_000..]`, and call `suggest(initial_keys: 100_000)`.

**Right answer.** No drift, since the same keys are hot from the start to the end. That's what it suggests without the burst, or with one of 500.

**What it did.** It suggested `Drift { period: 862, step: 316 }`, which replaces the hot keys 116 times. A cache of 10,000 hits on 45.7% of the trace and 30.5% of the imitation, against 45.0% with no drift. Four other seeds for the trace gave the same drift, to within 3 operations, and a burst of 2,000 in a million reads gives one too. None of README.md's limits applies.

### Bug 3: a few rereads at a trace's end shrink the store 66 times
**Input.** A run ends by checking 300 keys that it has read. With `sample = reads(10_000_000, 0.0)`, record `sample + sample[..300]`, and call `suggest()`.

**Right answer.** Millions of keys, since 99,518 of the first 100,000 reads name different keys. It suggests 10,295,181 without the rereads, and 6,356,959 if they come in the middle.

**What it did.** It suggested 154,464 keys. The imitation touches only 73,930, and a cache of 10,000 hits on 6.1% of it, against 0.1% of the trace. README.md says that the number comes out low under skew or many insertions, and this trace has neither.

### For the owner to decide
README.md and NOTES.md don't mention the first two.
1. **Giving the store's true size can spoil a suggestion,** though README.md recommends it. If a trace reads 1,000 keys evenly in a store of a million, `suggest(initial_keys: 1_000_000)` gives skew 0.85. A cache of 1,000 hits on 15.4% of that imitation, and on 99.0% of both the trace and the imitation from `suggest()`. Should the advice ask for the keys in use?
2. **A key that's inserted again is imitated by a new key.** In 200,000 reads of 100,000 keys at skew 0.99, record a fifth as insertions, as a log of puts would. The trace has 39,129 keys, and its imitation 74,096. Should README.md say to record an overwrite as an update?
3. **A drift whose period is longer than its phase never moves,** since each phase counts afresh. With 100 phases of 1,000 reads and a period of 5,000, one key stays hottest throughout. The plan isn't refused.
4. **Rule 12 doesn't hold if `farthest` is as long as the stream,** as when 2^56 stands for "any distance". README.md allows memory to grow with the farthest repeat, but the rule has no such exception. With 1,000 keys and a chance of 1, 2 million reads took 18 MB, and 20 million took 172 MB.
5. **Some of the listed limits are costly:**
   - With repeats of chance 0.9 up to distance 1,000, the nearest tenth of the distances gets 8 times as many as the farthest tenth. At 0.99 it's 62 times.
   - With 100,000 keys at skew 0.99 and a drift of 1 step in 100 operations, a cache of 1,000 hits on 48.5% of the trace and 30.4% of the imitation.
   - With no drift, but 5% insertions and 5% deletions of `:popular_keys`, the ring is taken for newest first, and those rates are 48.8% and 27.5%.
   - In a feed where every fifth operation reads one old key, a cache of 100 hits on 44.1% of the trace and 9.4% of the imitation.
   - `capacity` isn't estimated, so a queue that holds 10 or 11 keys over 300,000 jobs is imitated by one that ranges from 0 to 1,404.
