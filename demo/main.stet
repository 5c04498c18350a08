// Benchmarks a small cache under a shop's day, and then imitates a trace from its measurements.
import lru
import workloads { Drift, Mix, Phase, Plan, Repeat, Trace, Workload }

const products = 100_000
const cache_size = 1000

const uniform = Phase {
  operations: 100_000,
  mix: Mix { reads: 90, updates: 6, inserts: 1, deletes: 1, read_misses: 2 },
  skew: 0.0,
}

const skewed = Phase { ..uniform, skew: 1.0 }
const drifting = Phase { ..skewed, drift: Drift { period: 10_000, step: 2000 } }
const repeating = Phase { ..drifting, repeat: Repeat { chance: 0.4, farthest: 50 } }

fn main() {
  Console.print("Hit rates of a cache that holds {cache_size} of {products} keys")
  for (name, phase) in [
    ("uniform", uniform),
    ("with skew", skewed),
    ("and drift", drifting),
    ("and repeats", repeating),
  ] {
    Console.print(
      "  {name.pad_end(12)} {hit_rate(Plan { initial_keys: products, phases: [phase] })}"
    )
  }

  // In your own program, these operations would come from a log.
  var log = Trace<Text>()
  for operation in Workload(Plan { initial_keys: products, phases: [repeating] }) {
    log.record(operation.kind, "product/{operation.key}")
  }

  imitation = log.suggest(initial_keys: products)
  Console.print("Settings measured from the last one's trace")
  phase = imitation.phases[0]
  Console.print("  skew {phase.skew}")
  if phase.drift is some(drift) { Console.print("  {drift}") }
  if phase.repeat is some(repeat) { Console.print("  {repeat}") }
  Console.print("Hit rate with those settings: {hit_rate(imitation)}")
}

fn hit_rate(plan: Plan) -> Text {
  var cache = lru.Lru<Int, ()>.new(cache_size, cache_size), reads = 0, hits = 0
  for operation in Workload(plan, seed: 7) {
    match operation.kind {
      :read => {
        reads += 1
        if cache.get(operation.key) is none {
          _ = cache.put(operation.key, (), 1)
        } else {
          hits += 1
        }
      }
      :read_miss => reads += 1
      :update | :insert => _ = cache.put(operation.key, (), 1)
      :delete | :delete_miss => cache.remove(operation.key)
    }
  }

  "{(100.0 * F64(hits) / F64(reads)).to_fixed(1)}%"
}
