# Notes

## Open questions
None.

## Rules that must always hold
1. A read, an update or a deletion names a key that my store holds, unless it's marked as a miss. A miss names a key that my store doesn't hold.
2. An insertion never names a key that my store already holds.
3. Each phase gives me exactly as many operations as I asked for, and phases come in my order.
4. An operation is replaced only when it's impossible, only by the fallback that I declared, and every replacement is counted.
5. The stream has the mix, the skew, the drift and the repeat distances that I asked for. The skew governs only the draws that aren't repeats, and each phase counts its drift's period afresh.
6. The same plan and seed give me the same stream, in this version and in later ones. The one accepted exception is the correction of 2027-01-08 to skewed streams over more than 2^44 keys.
7. Starting with a trillion keys costs me no more memory or time than starting with ten.
8. Whatever my trace holds, measuring it never crashes, and the plan that it suggests runs, unless I give it more initial keys than a plan may have.
9. Under newest first, the key of rank r has exactly r − 1 newer live keys.
10. An oldest-first deletion never leaves an older key live.
11. Adding phases to my plan's end never changes the earlier phases' operations.
12. An operation's time doesn't grow in proportion to the keys or the deletions so far. While few keys are live, memory doesn't grow with the stream's length, though it may grow with the farthest repeat.
13. With a scatter, every operation's key is from 0 to range − 1.
14. A plan without a scatter gives the stream that it gave before there were scatters, at the same cost.
15. A scatter is judged by my plan's worst case over all seeds, so a phase with 1% insertions needs as much room as one with nothing else.
16. A miss keeps the number that it has without a scatter, and so needs twice the room.
17. My trace's counts are exact, odd operations included, and its suggestion is one phase with the trace's own length and mix.
18. A few far repeats, keys that are read once or get one brief visit, a burst, or rereads at the end don't decide the rest of a suggestion, within the limits that README.md gives for each.
19. A key that my trace keeps coming back to, from its start to its end, is never left out as a stray.

## Other rules
- A write is an update of a live key or an insertion of a new one.
- A distance counts operations, and not distinct keys. A miss counts as an operation, but touches no key.
- An insertion takes the next unused number, so a deleted key never returns, and a higher number is a newer key. It joins the end of the ring of ranks, which is the coldest place until the hot spots drift.
- Deletions pick any live key unless a phase says otherwise, since deleting popular keys keeps any from staying hot.
- When a key is deleted, the key at the end of the ring takes over its place there. So deletions slowly mix other keys into a hot spot's run of neighbors.
- The ring shrinks from its end. A hot spot whose place is removed jumps to the ring's start, even in a phase with no drift.
- The ring follows these rules during a newest-first phase too, and a later phase finds it as they left it.
- A miss names a deleted key or one that hasn't been inserted yet, and ignores popularity. Misses are spread over about as many keys as have ever been live, so on a store that has never held a key, every miss names key 0.
- Hot spots stay where they drifted to, and repeats can reach back, from one phase to the next.
- A repeat tries 32 distances before it gives up and is counted, even if some key would fit. Near ones succeed more often than far ones, most of all when the chance is high.
- A key that's drawn by popularity may come back at any distance, even one below a repeat's `nearest`.
- A fallback that would itself be impossible is refused with the plan.
- A newest-first phase is refused with any drift, even one whose step is 0 or whose period it never reaches.
- A plan's initial keys and operations add up to at most 2^53, because ranks are drawn as floats. Above about 10^14 keys, rounding skips some of the coldest ranks.
- A scatter is refused if an insertion's number could come around to an earlier key, even one that's sure to have been deleted by then.
- A miss that's a fallback for an empty store needs no room in a scatter, since any key will do.
- A trace believes each operation's kind, even if it contradicts earlier ones.
- A trace's key is as old as its latest insertion there, even if it was already live. One that the trace hasn't inserted, or has deleted since, counts as older than all the rest.
