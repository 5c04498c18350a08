// The settings that describe a workload, and what makes them valid.
import ./mix { Kind, Mix }
import ./scatter { Scatter }
import ./usage

// Ranks are drawn as F64s, which can't tell larger whole numbers apart.
pub const key_limit = 1 << 53

pub data Plan {
  // The keys numbered 0 to initial_keys - 1 are live at the start. Insertions carry on from there.
  initial_keys: Size = 0,

  // The most keys that may be live at once. With that many, an insertion is impossible.
  capacity: Size? = none,

  // The popular keys form this many runs of neighbors, which start initial_keys / hot_spots apart.
  hot_spots: Size = 1,

  phases: List<Phase>,

  // Without one, a key is its own number. Ranks, hot spots, drift and age go by the numbers.
  scatter: Scatter? = none,
}

pub data Phase {
  operations: Size,
  mix: Mix,

  // The key of rank r is drawn in proportion to 1 / r^skew. 0 makes all keys equally popular.
  skew: F64,

  repeat: Repeat? = none,
  drift: Drift? = none,
  victims: Victims = :any_key,
  fallback: Fallback = Fallback {},
  ranking: Ranking = :ring,
}

// Which key has which rank. The ring starts at the hot spots, and can drift. With newest_first,
// rank r is the r-th newest live key at that moment.
pub type Ranking = ring | newest_first

// With this chance, a read or an update ignores popularity, and names a key that was last touched
// from `nearest` to `farthest` operations ago. The operation just before is at distance 1.
pub data Repeat { chance: F64, nearest: Size = 1, farthest: Size }

// After every `period` operations of a phase, the hot spots move on: the `step` hottest keys become
// the coldest, and all the others rise by that many ranks. Later phases start from there.
pub data Drift { period: Size, step: Size }

// How deletions pick their keys. Deleting popular keys keeps any key from staying hot for long.
pub type Victims = any_key | popular_keys | oldest_key

// What to emit in place of an impossible operation.
pub data Fallback {
  // Replaces a read, an update or a deletion when no key is live.
  when_empty: Kind = :insert,

  // Replaces an insertion when the plan's capacity is reached.
  when_full: Kind = :update,
}

// phase is a position in the plan's list, or none if the problem isn't in one phase.
pub data InvalidPlan { problem: Problem, phase: Int? = none }

pub table Problem     | message: Str {
  capacity_too_small  | "capacity must be at least 1, and at least initial_keys"
  too_many_keys       | "initial_keys and all the operations must add up to at most 2^53"
  bad_hot_spots       | "hot_spots must be 1, or from 1 to initial_keys"
  empty_mix           | "the mix must give some kind of operation a weight"
  bad_skew            | "skew must be finite, and 0 or more"
  bad_repeat_chance   | "a repeat's chance must be from 0 to 1"
  bad_repeat_distance | "a repeat's nearest must be from 1 to its farthest"
  bad_drift           | "a drift's period must be at least 1"
  impossible_fallback | "when_empty can't need a live key, and when_full can't be an insertion"
  drift_without_ring  | "a newest-first phase can't have a drift"
  bad_scatter_stride  | "a scatter's stride must be from 1 to 2^53"
  bad_scatter_range   | "a scatter's range must be from 1 to 2^53"
  scatter_too_small   | "a scatter's range must hold the initial keys, and all possible insertions and misses"
  scatter_collides    | "a scatter's stride and range share a factor, which leaves too few different keys"
}

InvalidPlan is Shown {
  fn text(self) -> Text {
    if @phase is some(index) { "phases[{index}]: {@problem.message}" } else { @problem.message }
  }
}

internal fn Plan.check(self) fails InvalidPlan {
  claim succeeds == @is_valid()

  if @problem() is some(problem) { fail InvalidPlan { problem } }
  for index, phase in @phases {
    if phase.problem() is some(problem) { fail InvalidPlan { problem, phase: index } }
  }
}

// Whether the phase picks any keys by their age.
internal fn Phase.uses_age(self) -> Bool { @ranking is :newest_first or @victims is :oldest_key }

// Any operation might turn out to be an insertion, which uses up a key.
internal fn Plan.most_keys(self) -> i128 {
  @initial_keys + @phases.sum(phase => i128(phase.operations))
}

internal spec fn Plan.key_of(self, number: Int) -> Int {
  if @scatter is some(settings) { settings.key_of(number) } else { number }
}

// Whether a store holds this key before the first operation.
internal spec fn Plan.starts_with(self, key: Int) -> Bool {
  settings = @scatter else return 0 <= key < @initial_keys
  any number in 0..@initial_keys { settings.key_of(number) == key }
}

// These say what's valid without calling the checks below, so that a slip in a check shows.
// They do share numbers_needed, which has claims of its own.
internal spec fn Plan.is_valid(self) -> Bool {
  room = max(@initial_keys, 1)
  (@capacity else room) >= room
    and 1 <= @hot_spots <= room
    and @initial_keys + @phases.sum(phase => i128(phase.operations)) <= 1 << 53
    and (if @scatter is some(Scatter { stride, range }) {
      1 <= stride <= 1 << 53
        and 1 <= range <= 1 << 53
        and usage.numbers_needed(self) <= range / stride.gcd(range)
    } else {
      true
    })
    and every phase in @phases { phase.is_valid() }
}

spec fn Phase.is_valid(self) -> Bool {
  (@operations == 0 or @mix.total() > 0)
    and @skew.is_finite()
    and @skew >= 0.0
    and (if @repeat is some(Repeat { chance, nearest, farthest }) {
      0.0 <= chance <= 1.0 and 1 <= nearest <= farthest
    } else {
      true
    })
    and (@drift?.period else 1) >= 1
    and (@drift is none or @ranking is :ring)
    and @fallback.when_empty is :insert | :read_miss | :delete_miss
    and @fallback.when_full is not :insert
}

fn Plan.problem(self) -> Problem? {
  if @capacity is some(capacity) and capacity < max(@initial_keys, 1) { return :capacity_too_small }
  if not (1 <= @hot_spots <= max(@initial_keys, 1)) { return :bad_hot_spots }
  if @most_keys() > key_limit { return :too_many_keys }
  if @scatter is some(settings) {
    if not (1 <= settings.stride <= key_limit) { return :bad_scatter_stride }
    if not (1 <= settings.range <= key_limit) { return :bad_scatter_range }

    needed = usage.numbers_needed(self)
    if settings.range < needed { return :scatter_too_small }
    if settings.distinct_keys() < needed { return :scatter_collides }
  }

  none
}

fn Phase.problem(self) -> Problem? {
  if @mix.total() == 0 and @operations > 0 { return :empty_mix }
  if not @skew.is_finite() or @skew < 0.0 { return :bad_skew }
  if @repeat is some(repeat) {
    if not (0.0 <= repeat.chance <= 1.0) { return :bad_repeat_chance }
    if not (1 <= repeat.nearest <= repeat.farthest) { return :bad_repeat_distance }
  }

  if @ranking is :newest_first and @drift is not none { return :drift_without_ring }
  if @drift?.period == 0 { return :bad_drift }
  if @fallback.when_empty.needs_live_key or @fallback.when_full is :insert {
    return :impossible_fallback
  }

  none
}
