// Checks SCATTER.md's recipe for a stride, by how well it hides the hot keys from a page cache.
import workloads { Mix, Phase, Plan, Scatter, Workload }
import ./helpers { hit_rate, log_of }

// These two functions are copied from docs/SCATTER.md.
fn stride_for(range: Int) -> Int {
  var stride = max(Int(i128(range) * 618_033_988_749_894_848 / 1_000_000_000_000_000_000), 1)
  while not spreads_well(stride, range) { stride += 1 }
  stride
}

// Whether Euclid's algorithm finds no common factor, and no quotient above 9 on the way.
fn spreads_well(stride: Int, range: Int) -> Bool {
  var dividend = range, divisor = stride
  while divisor > 0 {
    if dividend / divisor > 9 { return false }
    (dividend, divisor) = (divisor, dividend % divisor)
  }

  dividend == 1
}

// The hit rate of a cache of a tenth of the pages, in a store that holds its keys in rising order
// and fills each page with 100 of them.
fn hit_rate_by_full_page(initial_keys: Size, reads: Size, range: Int) -> F64 {
  phase = Phase { operations: reads, mix: Mix { reads: 1 }, skew: 0.99 }
  scatter = Scatter { stride: stride_for(range), range }
  plan = Plan { initial_keys, phases: [phase], scatter }
  workload = Workload(plan)
  var store = List.filled_by(initial_keys, number => workload.key_of(number))
  store.sort_by_int(key => key)

  pages = log_of(plan).map(((kind, key)) => (kind, store.partition_point(held => held < key) / 100))
  hit_rate(pages, initial_keys / 1000)
}

const guide: [u8] = embed "../docs/SCATTER.md"

test "the recipe scatters a million keys in the usual ranges, with SCATTER.md's strides" {
  range = each(1_000_000, 1 << 20, 1_000_000_000, 1 << 32, 1 << 53)
  expect guide.contains("| {stride_for(range).with_commas()} |")
  expect hit_rate_by_full_page(1_000_000, 100_000, range) <= 46.0
}

// The first stride with no common factor isn't enough here. It gives 64% hits.
expect hit_rate_by_full_page(1_000_000, 100_000, 1_390_073) <= 46.0

type Range = Int where 1 <= it <= 1 << 53

// If keys were spread evenly, n of them would be range / n apart. Whatever n is, two of the first n
// numbers should never be far closer than that.
test "in any range, the recipe is accepted and keeps every run of numbers apart" (range: Range) {
  scatter = Scatter { stride: stride_for(range), range }
  workload = Workload(Plan { initial_keys: range, phases: [], scatter })
  for apart in 1..min(range, 5000) {
    key = workload.key_of(apart)
    expect i128(min(key, range - key)) * apart * 11 >= range
  }
}
