# Notes

## Open questions
- Should deletions follow popularity? If they do, a hot key is deleted after a few touches, and no key stays popular. So by default they pick any live key, and a phase can ask for popular ones.
- May an insertion bring back a deleted key? SPEC.md only rules out live ones. Here it never does.
- Should a hot spot survive the deletion of other keys? Ranks belong to places in a ring, which shrinks from its end. So a hot spot that has drifted near that end breaks up, and then jumps to the ring's start, even in a phase with no drift. The alternative is to add and remove places at the coldest rank.
- Should a repeat always be found if some key fits? It gives up after 32 tries, so with 100 keys and a `farthest` of 10,000, about 70% are counted as not found. The alternative is an index of the keys that fit, which costs time on every operation.
- Should misses have a range of their own? They're spread over about as many keys as have ever been live, so on a store that has never held a key, every miss names key 0.

Another answer to any of these would change existing streams, against rule 6, unless it came as a new setting.

## Rules that must always hold
1. A read, an update or a deletion names a key that my store holds, unless it's marked as a miss. A miss names a key that my store doesn't hold.
2. An insertion never names a key that my store already holds.
3. Each phase gives me exactly as many operations as I asked for, and phases come in my order.
4. An operation is replaced only when it's impossible, only by the fallback that I declared, and every replacement is counted.
5. The stream has the mix, the skew, the drift and the repeat distances that I asked for.
6. The same plan and seed give me the same stream, in this version and in later ones.
7. Starting with a trillion keys costs me no more memory or time than starting with ten.
8. Whatever my trace holds, measuring it never crashes, and the plan that it suggests runs, unless I give it more initial keys than a plan may have.

## Other rules
- A write is an update of a live key or an insertion of a new one.
- A distance counts operations, and not distinct keys. A miss counts as an operation, but touches no key.
- An insertion takes the next unused number, and joins the end of the ring of ranks, which is the coldest place until the hot spots drift.
- When a key is deleted, the key at the end of that ring takes over its rank. So deletions slowly mix other keys into a hot spot's run of neighbors.
- A miss names a deleted key or one that hasn't been inserted yet, and ignores popularity.
- Hot spots stay where they drifted to, and repeats can reach back, from one phase to the next.
- A repeat tries 32 distances before it gives up. Near ones succeed more often than far ones, most of all when the chance is high.
- A key that's drawn by popularity may come back at any distance, even one below a repeat's `nearest`.
- A fallback that would itself be impossible is refused with the plan.
- A plan's initial keys and operations add up to at most 2^53, because ranks are drawn as floats. Above about 10^14 keys, rounding skips some of the coldest ranks.
- A trace believes each operation's kind, even if it contradicts earlier ones.
