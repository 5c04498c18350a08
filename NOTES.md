# Notes

## Open questions
None.

## Rules that must always hold
1. A read, an update or a deletion names a key that my store holds, unless it's marked as a miss. A miss or an insertion names a key that my store doesn't hold.
2. Each phase gives me exactly as many operations as I asked for, and phases come in my order.
3. An operation is replaced only when it's impossible, only by the fallback that I declared, and every replacement is counted.
4. The stream has the mix, the skew, the drift and the repeat distances that I asked for. The skew governs only the draws that aren't repeats, and each phase counts its drift's period afresh.
5. Under newest first, the key of rank r has exactly r − 1 newer live keys. An oldest-first deletion never leaves an older key live.
6. The same plan and seed give me the same stream, in this version and in later ones, and adding phases to the plan's end never changes the earlier operations. The one accepted exception is the correction of 2027-01-08 to skewed streams over more than 2^44 keys.
7. Starting with a trillion keys costs me no more memory or time than starting with ten, and an operation's time doesn't grow in proportion to the keys or the deletions so far. While few keys are live, memory doesn't grow with the stream's length, though it may grow with the farthest repeat.
8. With a scatter, every operation's key is from 0 to range − 1. Its room is judged by my plan's worst case over all seeds, in which a miss keeps the number that it has without a scatter.
9. Whatever my trace holds, measuring it never crashes and its counts are exact. Its suggestion is one phase with the trace's own length and mix, which runs unless I give it more initial keys than a plan may have.
10. A few far repeats, strays, a burst, or rereads at the end don't decide the rest of a suggestion, within the limits that docs/ESTIMATES.md gives for each. A key that my trace keeps coming back to, from its start to its end, is never left out as a stray.

## Other rules
- A distance counts operations, and not distinct keys. A miss counts as an operation, but touches no key.
- A deleted key never returns. An inserted key joins the end of the ring of ranks, which is the coldest place until the hot spots drift.
- When a key is deleted, the key at the end of the ring takes over its place there. So deletions slowly mix other keys into a hot spot's run of neighbors.
- The ring shrinks from its end. A hot spot whose place is removed jumps to the ring's start, even in a phase with no drift.
- A miss names a deleted key or one that hasn't been inserted yet, and ignores popularity. Misses are spread over about as many keys as have ever been live, so on a store that has never held a key, every miss names key 0.
- Hot spots stay where they drifted to, and repeats can reach back, from one phase to the next.
- A repeat tries 32 distances before it gives up and is counted, even if some key would fit. Near ones succeed more often than far ones, most of all when the chance is high.
- A key that's drawn by popularity may come back at any distance, even one below a repeat's `nearest`.
- A fallback that would itself be impossible is refused with the plan.
- A plan's initial keys and operations add up to at most 2^53, because ranks are drawn as floats. Above about 10^14 keys, rounding skips some of the coldest ranks.
- A scatter is refused if an insertion's number could come around to an earlier key, even one that's sure to have been deleted by then.
- A miss that's a fallback for an empty store needs no room in a scatter, since any key will do.
- A trace believes each operation's kind, even if it contradicts earlier ones.
