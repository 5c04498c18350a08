# Scattering the keys

Without a scatter, hot keys are neighbors and insertions arrive in rising order, which flatters a store that keeps its keys in pages.

```stet
import bench/workloads { Mix, Phase, Plan, Scatter, Workload }

fn main() {
  serving = Phase { operations: 1000, mix: Mix { reads: 90, inserts: 5, deletes: 5 }, skew: 0.99 }
  scatter = Scatter { stride: 2_654_435_771, range: 1 << 32 }
  plan = Plan { initial_keys: 5000, phases: [serving], scatter }

  var workload = Workload(plan), store = Set<Int>(), found = 0
  for number in 0..plan.initial_keys { store.add(workload.key_of(number)) }

  while workload.next() is some(operation) {
    match operation.kind {
      :read | :read_miss => if store.has(operation.key) { found += 1 }
      :insert | :update => store.add(operation.key)
      :delete | :delete_miss => store.swap_remove(operation.key)
    }
  }

  Console.print("{found} of {workload.tallies[0].emitted.reads} reads found their key")
}
```

The key of number n is exactly (n × `stride`) mod `range`, and each setting is from 1 to 2^53. Operations give their keys in that form, and `is_live` takes it. Ranks, hot spots, drift and age still go by the numbers, so nothing else in the stream changes. [Choosing a stride](#choosing-a-stride) has a recipe.

## How much room a plan needs

A scatter has `range / gcd(stride, range)` different keys. That has to cover every number that the plan could use, or else an insertion or a miss could name a live key. **It's always enough if the stride shares no factor with the range, and the range is at least 2 × (initial keys + all operations).** Less will often do:
- Each initial key needs a number, so a million keys that are only read or updated fit a range of a million.
- So does each insertion that any seed could bring, including fallbacks. If insertions have any weight in a phase, that's all its operations, unless the capacity holds them back.
- A miss needs twice the numbers that could have been used before it.

Each phase is taken to start after both the most insertions and the most deletions that were possible, so a plan of several phases can be asked for more room than any one stream of it needs.

| Problem | Why the plan was refused |
|-|-|
| `bad_scatter_stride`, `bad_scatter_range` | That setting isn't from 1 to 2^53 |
| `scatter_too_small` | The range is less than the numbers that are needed |
| `scatter_collides` | The range is large enough, but a factor that it shares with the stride leaves too few keys |

## Choosing a stride

Multiply the range by 0.618033988749894848, exactly, and round down, to no less than 1. From there, count up to the first number that passes `spreads_well`:

```stet
fn stride_for(range: Int) -> Int {
  var stride = max(Int(i128(range) * 618_033_988_749_894_848 / 1_000_000_000_000_000_000), 1)
  while not spreads_well(stride, range) { stride += 1 }
  stride
}

// Whether Euclid's algorithm finds no common factor, and no quotient above 9 on the way.
fn spreads_well(stride: Int, range: Int) -> Bool {
  var dividend = range, divisor = stride
  while divisor > 0 {
    if dividend / divisor > 9 { return false }
    (dividend, divisor) = (divisor, dividend % divisor)
  }

  dividend == 1
}

fn main() { Console.print("{stride_for(1 << 32)}") }
```

| Range | Stride |
|-|-|
| 10^6 | 618,049 |
| 2^20 | 648,055 |
| 10^9 | 618,034,009 |
| 2^32 | 2,654,435,771 |
| 2^53 | 5,566,755,282,872,659 |

**Use every digit, and don't round the multiplier or the stride.** 0.618 is 309/500, so a stride of 0.618 of the range makes neighbors of numbers that are 500 apart. Such a plan is accepted, but it's hardly scattered. With a million keys at skew 0.99, stored in order and 100 to a page, a cache of 1,000 pages hits on 76% of reads with that stride or with no scatter, and on about 44% with the recipe's.
