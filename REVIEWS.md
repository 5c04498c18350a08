# Reviews

## 2027-01-08, at 7add2b6

I found one bug, in a trace's suggestion, and none in the streams or the scatter. Hit rates below are those of reads and updates, in a least-recently-used cache that starts empty.

### What I tried
All of it ran from a separate project that added the package.
- README.md's four examples.
- 100,000 random plans of up to four phases, with every setting, and skews from 0 to 1.7e308. Most had the smallest range that their stride was accepted with, and the rest one near 2^53. Each stream agreed with a plain set of keys, with the unscattered stream and its tallies, and with the start of a longer plan. `is_live` was right for keys outside the range too.
- 10 million scattered operations under each kind of deletion, over 1,000 keys and over 2^52. Memory stayed flat with 1,000. Also 100,000 phases (0.1 s), and a trace of 5 million (7 s, 350 MB).
- Suggestions for 1,581 traces of known plans, given their initial keys. For 1,449, the imitation's hit rates at four cache sizes were all within 5 points. The worst of the rest mostly fall under README.md's limits.
- About 40 hand-made traces: empty, one key, ties, loops, scans, the same trace twice, queues, feeds, locks, a cache filling, and 99% misses.

### Bug: a few far repeats make the imitation lose nearly all the near ones
**Input.** Each key is read and at once updated, and one in 20 is read again later.

```stet
var log = Trace<Int>()
for key in 0..100_000 {
  log.record(:read, key)
  log.record(:update, key)
  if key % 20 == 0 and key >= 2500 { log.record(:read, key - 2500) }
}

plan = log.suggest(initial_keys: 1_000_000)
```

**Right answer.** A plan in which about half the operations still come straight back to a key. README.md says that a suggestion imitates its trace, and here 100,000 repeats are at distance 1 and only 4,875 are far. Such a plan exists, since it's suggested when the late reads are left out, or are one in 50.

**What it did.** It suggested `Repeat { chance: 0.51, nearest: 1, farthest: 5126 }`, with or without `initial_keys`.

| Keys in the cache | 10 | 100 | 1,000 |
|-|-|-|-|
| The trace | 48.8% | 48.8% | 48.8% |
| The plan suggested without the late reads, seed 1 | 50.1% | 50.1% | 50.2% |
| The plan suggested for this trace, seed 1 | 0.2% | 1.6% | 14.6% |

Nothing warns of it: `repeats_not_found` is 0, and none of README.md's limits applies. A smooth tail shows it too. Where half the reads repeat the key from ⌊1 / u²⌋ operations ago, for a uniform u from 0 to 1, a cache of 10 hits on 38% of the trace and 2% of the imitation.

### For the owner to decide
README.md and NOTES.md don't mention the first three.
1. **README.md's "stride near 0.618 of the range" can undo most of a scatter.** 0.618 is 309/500, so numbers that are 500 apart become neighbors. Take a million keys at skew 0.99, in a range of 2^32, stored in order with 100 to a page. Over 100,000 reads, a cache of 1,000 pages hits on 76.2% with stride 2,654,289,789, which is 0.618 of the range. It hits on 76.4% with stride 1, and on 43.7% with the example's 2,654,435,761. Should the advice give the golden ratio in full?
2. **One hot key sets the whole skew.** In 100,000 uniform reads of 100,000 keys, make every tenth read a health check of one key. The suggested skew is 0.99, and a cache of 10,000 hits on 70% of the imitation and 18% of the trace. No skew fits that trace well. Should the suggestion, or its limits, say so?
3. **Repeats flatten the skew,** though NOTES.md's rule 5 promises both. Of 100,000 reads over a million keys at skew 0.99, the hottest key gets 6,403, but 3,375 with repeats of chance 0.5 up to distance 1,000.
4. **A scatter is refused for plans that would fit,** as README.md and NOTES.md's open questions say. Each of these gets `scatter_too_small`:
   - 1,000 keys and a million operations with 1% insertions, in a range of a million. A stream would use about 11,000 numbers.
   - 600,000 keys that are only read, with 1% misses, in a range of a million.
   - A full queue of 1,000 keys, with two phases of 1,000 insertions that fall back to deletions, in a range of 2,000. It needs a range of 2,250, though the same operations as one phase are accepted.
5. **The 32 tries can lose most repeats,** as README.md warns. With 100 keys at skew 0.8, and repeats of chance 0.5 up to distance 10,000, 70% of them found no key. They were counted.
