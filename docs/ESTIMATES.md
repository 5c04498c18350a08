# The limits of a trace's estimates

`Trace.suggest` estimates a plan from a trace, and the stream of that plan is the trace's *imitation*. This page gives the rules that the estimates follow, and the traces that they get wrong. [README.md](../README.md#measuring-a-trace) shows how to record one. Hit rates here are those of a least-recently-used cache, and a point is one percent of the reads and updates.

## General limits

- The `initial_keys` that you pass should be the keys in use, and not your store's whole size. If a trace reads 1,000 keys evenly and you pass a million, a cache of 1,000 hits on 15% of the imitation, against a real 99%.
- Record an overwrite as an update, since an insertion is imitated by a new key.
- The number of keys comes out low when the trace is skewed and misses most of them, or when insertions far outnumber them. A scan that never comes back to a key looks like a sample of a huge store, so pass `initial_keys` for one.
- Skews below about 0.4 are hard to tell from 0, unless most keys are touched several times. With a billion keys, that goes for skews up to about 0.65.
- One hot key sets the whole skew. With a health check as every tenth of 100,000 even reads of 100,000 keys, a cache of 10,000 hits on 70% of the imitation, against a real 18.5%.
- Drift is missed if few keys get hot within a period, and repeats are missed if they reach further than a few percent of a drift's period. The skew then comes out low.
- Keys that are hot only briefly, because drift is fast or deletions replace the store many times over, are suggested as repeats, with little or no skew.
- Repeats can be missed under a steep skew, which then comes out low.
- A repeat's `chance` is the share that the trace shows. The imitation has fewer if its own repeats often find no key, as with many misses and a narrow range of distances.
- Gradual drift is suggested as occasional jumps or as repeats, and a store that grows or turns over can pass for slow drift.
- A suggestion has no scatter, whatever the trace's keys look like.
- `hot_spots`, `capacity`, deletions of `:popular_keys` and a drift's `step` aren't estimated. The step is the square root of the number of keys.

## Odd operations in a trace

Real logs hold some odd operations, and a trace can't always show which they are. Each kind below has one rule, which keeps it from deciding the estimates. The counts, and the suggestion's length and mix, still include every operation.

**Far repeats.** The suggested range of distances is at most 7 times as wide as the range from `nearest` to the median distance. Repeats beyond that don't set `farthest`, but still count in the `chance`.
- The imitation makes those repeats near ones, so a small cache hits more often on it, by up to their share of the trace.
- The rule stops working if half of the repeats are far. It also lets a minority stretch the range within that width, as repeats at 300 do to those from 1 to 100, and lets a near minority set `nearest`.

**Keys that are read once.** These are strays if they get at most a tenth of the reads, and at most a tenth of the other keys are read just twice. The estimate then counts no more of them than there are keys that are read twice, so a suggestion may have fewer keys than the trace names. Here an update counts as a read and a repeat doesn't, and the keys are those that were there before the trace began.
- The imitation has no strays, so it hits where they miss. A cache that only just holds the store gains more: 4 points for 1% of strays among 1,000 keys, and 15 points for 5%.
- The rule stops working past either tenth. Strays then look like the cold keys of a larger store, as they do among keys that are read fewer than about five times each, or in a loop.
- A stray that the trace deletes stays in the plan, and `initial_keys` that you pass are used as they are.

**Brief visits.** A key's visit is brief if it spans at most a tenth of the trace's reads and updates. Only a key with one brief visit can be a stray, as when it's read and at once updated. A key that comes back later than that always counts in the number of keys, however regularly it comes, as it does for a poller or a refresh job.
- The rule stops working at that tenth, in both directions. A poller that runs for less can have its keys left out. A one-off key that's used for longer counts as one more key, as when it's read and then updated much later.
- A polled key can seem to be read only once or twice, since its later reads are taken for repeats. It doesn't count toward the two tenths for strays if it has a second visit, or a fifth if it seems to be read twice. So polls that go around fewer than five times can still let strays inflate a store.
- The imitation doesn't go around polled keys in order, so it flatters a cache that's a little too small for them. With 1,000 polled keys beside 1,000 others, a cache of 1,000 gains 6 points, but one of 1,500 gains 60.

**Bursts.** The trace is cut into stretches of 1,000 reads and updates, and a stretch's peak is the most that any one key gets there. The usual peak is the one that a quarter of the stretches reach. A stretch whose peak is over twice that, plus 15, holds a burst, and is left out of the drift, the repeats and the ring's skew.
- The imitation has no burst, so it lacks those hits.
- The rule stops working if bursts touch a quarter of the stretches, as one can in a trace of under 10,000 reads and updates. It also misses a burst that's spread so thinly, over time or over keys, that no peak stands out.
- It can take a store's first or last moments for a burst, if few keys are live then.

**Rereads at the end.** A trace that has stopped meeting new keys has seen its whole store, as a loop has. That's judged over at least the last tenth of its reads and updates, so fewer rereads than that count as they do in the middle.
- The rule stops working when the rereads fill that tenth. The suggestion then has about as many keys as the trace names. A loop that stops before its second pass fills a tenth looks like a scan.
- Wherever they come, rereads lower the estimate unless they're taken for repeats, which is likelier at the end. 300 of them in 100,000 reads turn 10 million keys into 6 million.

## Age in a trace

A key is as old as its latest insertion in the trace, whatever its name, and even if it was already live. So only keys that the trace has inserted, and not since deleted, have a known rank by age, and the others count as older than all of those. A trace with no insertions gets neither of these settings.

**Oldest first** is suggested if at least 100 deletions name such a key, and at least 95% of those name the oldest one. A trace that ends before its own insertions expire doesn't show it.

**Newest first** is suggested if Zipf's law by age fits the reads and updates, with a skew of at least 0.25. Repeats that the ranks don't explain are set aside, and the skew is the one that makes the known ranks likeliest. It fits if:
- it makes those ranks a million times as likely as no skew does,
- the newest tenth of the inserted keys get at least half of the reads and updates that it predicts for them, and
- no key gets over twice what it predicts for rank 1.

The suggestion then has that skew, those repeats and no drift. The test has these limits:
- It misses a skew so mild, or a store so large, that few reads name inserted keys. With a billion keys, that can be a skew of 0.7. Pass `initial_keys` for a huge store, since a low estimate predicts too much for the newest keys.
- It misses a feed that also has one key that's always far hotter than the newest.
- It can't tell why new keys are favored. A ring can pass if its hot spot stays near the newest keys, if deletions keep handing its hot ranks to new keys, as those of `:popular_keys` do, or if it has many insertions and many repeats.
- A feed whose reads fade faster than Zipf's law is imitated as much harder to cache, most of all if you pass `initial_keys`.
- Only inserted keys set the skew. If other keys get more reads than the law gives them, the imitation is easier to cache than the trace.
- Repeats are missed at distances where they don't about double the reads that the ranks explain, as with far repeats in a small store. The skew then comes out low. Many near repeats among many insertions make it come out high, and a skew as steep as 3 can bring up to about 15% of repeats that aren't there.
