// Checks README.md's recipe for a stride, by how well it hides the hot keys from a page cache.
import lru
import workloads { Mix, Phase, Plan, Scatter, Workload }

// These two functions are copied from README.md.
fn stride_for(range: Int) -> Int {
  var stride = max(Int(i128(range) * 618_033_988_749_894_848 / 1_000_000_000_000_000_000), 1)
  while not spreads_well(stride, range) { stride += 1 }
  stride
}

// Whether Euclid's algorithm finds no common factor, and no quotient above 9 on the way.
fn spreads_well(stride: Int, range: Int) -> Bool {
  var dividend = range, divisor = stride
  while divisor > 0 {
    if dividend / divisor > 9 { return false }
    (dividend, divisor) = (divisor, dividend % divisor)
  }

  dividend == 1
}

// How many of the reads hit in a cache of a tenth of the pages. The store holds its keys in rising
// order, 100 to a page.
fn page_hits(initial_keys: Size, reads: Size, range: Int) -> Int {
  phase = Phase { operations: reads, mix: Mix { reads: 1 }, skew: 0.99 }
  scatter = Scatter { stride: stride_for(range), range }
  workload = Workload(Plan { initial_keys, phases: [phase], scatter })
  var store = List.filled_by(initial_keys, number => workload.key_of(number))
  store.sort_by_int(key => key)

  var cache = lru.Lru<Int, ()>.new(initial_keys / 1000, initial_keys / 1000), hits = 0
  for operation in take workload {
    page = store.partition_point(key => key < operation.key) / 100
    if cache.get(page) is none { _ = cache.put(page, (), 1) } else { hits += 1 }
  }

  hits
}

const readme: [u8] = embed "../README.md"

test "the recipe scatters a million keys in the usual ranges, with the README's strides" {
  range = each(1_000_000, 1 << 20, 1_000_000_000, 1 << 32, 1 << 53)
  expect readme.contains("| {stride_for(range).with_commas()} |")
  expect page_hits(1_000_000, 100_000, range) <= 46_000
}

// The first stride with no common factor isn't enough here. It gives 64% hits.
expect page_hits(1_000_000, 100_000, 1_390_073) <= 46_000

type Range = Int where 1 <= it <= 1 << 53

// If keys were spread evenly, n of them would be range / n apart. Whatever n is, two of the first n
// numbers should never be far closer than that.
test "in any range, the recipe is accepted and keeps every run of numbers apart" (range: Range) {
  scatter = Scatter { stride: stride_for(range), range }
  workload = Workload(Plan { initial_keys: range, phases: [], scatter })
  for apart in 1..min(range, 5000) {
    key = workload.key_of(apart)
    expect i128(min(key, range - key)) * apart * 11 >= range
  }
}
