# Notes

## Open questions
- Should deletions follow popularity? If they do, a hot key is deleted after a few touches, and no key stays popular. So by default they pick any live key, and a phase can ask for popular ones.
- May an insertion bring back a deleted key? SPEC.md only rules out live ones. Here it never does.

## Rules that must always hold
1. A read, an update or a deletion names a key that my store holds, unless it's marked as a miss. A miss names a key that my store doesn't hold.
2. An insertion never names a key that my store already holds.
3. Each phase gives me exactly as many operations as I asked for, and phases come in my order.
4. An operation is replaced only when it's impossible, only by the fallback that I declared, and every replacement is counted.
5. The stream has the mix, the skew, the drift and the repeat distances that I asked for.
6. The same plan and seed give me the same stream.
7. A trillion keys cost me no more memory or start-up time than ten do.
