// Records a real trace, and measures it.
import ../mix { Kind, Mix }
import ../plan { Drift, Phase, Plan }
import ./age { Standing }
import ./bursts { Bursts }
import ./draws
import ./drift
import ./newest
import ./popularity
import ./repeats
import ./touch { Touch }
import ./visits

// K is the trace's own type of key, such as Text or Int.
pub type Trace<K: Key + Copy + Owned> {
  pub readonly counts: Mix,
  keys: Map<K, KeyState>,
  touches: List<Touch?>,
}
  claim @counts.total() == @touches.size and @keys.size <= @touches.size
  claim touch.has_keys_below(@touches, @keys.size) and touch.has_distances_inside(@touches)
  claim every _, state in @keys { (state.last_touched else -1) < @touches.size }

// A key is initial unless the trace first saw it being inserted.
type KeyState { is_initial: Bool, last_touched: Size? = none }

pub fn Trace.new() -> Trace<K> { Trace { counts: Mix {}, keys: Map(), touches: [] } }

// Adds the trace's next operation. Its kind is believed even if it contradicts earlier ones, since
// real stores expire keys and real logs drop lines.
pub fn Trace.record(edit self, kind: Kind, key: K) {
  claim never panics
  claim every other: Kind {
    @counts.get(other) == (old @counts).get(other) + Int(other == kind)
  }

  @counts.increment(kind)
  if kind.is_miss {
    @touches.push(none)
    return
  }

  now = @touches.size
  number = @keys.position_or_insert(key, KeyState { is_initial: kind is not :insert })
  edit state = @keys.value_at(number)
  distance = state.last_touched.map(then => Size(now - then))
  state.last_touched = if kind is :delete { none } else { now }
  @touches.push(Touch { key: number, distance, kind })
}

// The number of different keys in the trace, apart from those that only misses named.
pub fn Trace.distinct_keys(self) -> Size { @keys.size }

// The number of reads and updates whose key was last touched at most this many operations before.
pub fn Trace.repeats_within(self, distance: Size) -> Int {
  claim never panics

  touch.repeats_within(@touches, distance)
}

// Returns a plan of one phase that resembles the trace. Its length and mix are the trace's own, and
// the rest are estimates. Pass initial_keys if you know it, since a trace only hints at the keys
// that it never touched.
pub fn Trace.suggest(self, initial_keys: Size? = none) -> Plan {
  claim never panics
  claim terminates

  // Any trace gives a valid plan, unless the caller asks for more keys than a plan may have.
  claim result.is_valid() == ((initial_keys else 0) + @counts.total() <= plan.key_limit)
  claim if initial_keys is some(keys) { result.initial_keys == keys }
  claim result.phases.size == 1 and result.phases[0].mix == @counts
  claim result.phases[0].operations == @counts.total()
  claim result.scatter is none

  // An estimate has room for every initial key that the trace comes back to, however regularly.
  claim if initial_keys is none { result.initial_keys >= @lasting_keys(@keys.size) }

  // Only insertions say anything of age.
  claim if @counts.inserts == 0 { not result.phases[0].uses_age() }

  if @counts.inserts == 0 { return @ring_plan(initial_keys) }

  standings = age.standings(@touches, @keys.size)
  var suggestion = @newest_first_plan(initial_keys, standings) else @ring_plan(initial_keys)
  suggestion.phases[0].victims = age.victims(@touches, standings)
  suggestion
}

// How many of the trace's first keys are initial ones that get more than one brief visit.
spec fn Trace.lasting_keys(self, keys: Int) -> Int {
  range_list(0, keys).count(
    number => 0 <= number < @keys.size
      and @keys.value_at(number).is_initial
      and touch.comes_back_to(touch.accessed_keys(@touches), number)
  )
}

// Returns none unless the trace clearly favors its latest insertions.
fn Trace.newest_first_plan(self, initial_keys: Size?, standings: [Standing]) -> Plan? {
  proved require age.are_possible(standings)
  proved require standings.size == @touches.size and @counts.inserts > 0

  shares = draws.shares_under_newest_first(@touches, standings)
  keys = initial_keys else @estimate_initial_keys(shares)
  key_draws = popularity.draws_by_key(@touches, shares, @keys.size)
  phase = Phase {
    operations: @touches.size,
    mix: @counts,
    skew: try newest.clear_skew(standings, shares, key_draws, @keys_midway(keys)),
    repeat: repeats.suggest(@touches, shares, Bursts(@touches)),
    ranking: :newest_first,
  }

  Plan { initial_keys: keys, phases: [phase] }
}

fn Trace.ring_plan(self, initial_keys: Size?) -> Plan {
  // Drift, repeats and skew all make keys come back sooner, so each is measured with the earlier
  // ones taken out.
  var steady_stretch = max(@touches.size, 1)
  var shares = draws.shares_on_ring(@touches, steady_stretch)
  bursts = Bursts(@touches)
  period = drift.period(@touches, shares, bursts, @keys.size)
  if period is some(length) {
    steady_stretch = length / 4  // Most such stretches fall between two moves.
    shares = draws.shares_on_ring(@touches, steady_stretch)
  }

  keys = initial_keys else @estimate_initial_keys(shares)
  keys_midway = @keys_midway(keys)
  calm_shares = bursts.leave_out(shares)
  collision = popularity.typical_collision_chance(@touches, calm_shares, steady_stretch)
  skew = if collision is some(chance) { popularity.skew_for(chance, keys_midway) } else { 0.0 }
  phase = Phase {
    operations: @touches.size,
    mix: @counts,
    skew,
    repeat: repeats.suggest(@touches, shares, bursts),
    drift: if period is some(length) { @drift_for(length, keys_midway) } else { none },
  }

  Plan { initial_keys: keys, phases: [phase] }
}

fn Trace.keys_midway(self, initial_keys: Size) -> Int {
  max(initial_keys + (@counts.inserts - @counts.deletes) / 2, 1)
}

// Hot keys also change because they're deleted. The mix does that already, so it takes a faster
// change than that to suggest drift.
fn Trace.drift_for(self, period: Size, live_keys: Int) -> Drift? {
  proved require live_keys >= 1

  turnovers = F64(@counts.deletes) / F64(live_keys)
  if not drift.is_clearly_shorter(period, F64(@touches.size) / (1.0 + turnovers)) { return none }

  // This step replaces the hot keys, and leaves many moves before they come around again.
  Drift { period, step: live_keys.isqrt() }
}

fn Trace.estimate_initial_keys(self, shares: [F64]) -> Size {
  proved require shares.size == @touches.size
  claim never panics
  claim result + @touches.size <= plan.key_limit
  claim result >= @lasting_keys(@keys.size)

  visit_counts = visits.count_by_key(touch.accessed_keys(@touches), @keys.size)
  var initial_draws = List<F64>(), regular_draws = List<F64>(), spare_keys = 0
  for number, count in popularity.draws_by_key(@touches, shares, @keys.size) {
    invariant initial_draws.size - spare_keys >= @lasting_keys(number)
    invariant popularity.keys_drawn(regular_draws, 2.0) <= popularity.keys_drawn(initial_draws, 2.0)

    KeyState { is_initial, last_touched } = @keys.value_at(number)
    if not is_initial { continue }
    initial_draws.push(count)
    if popularity.is_regular(count, visit_counts[number]) {
      regular_draws.push(count)
    } else if count.round() == 1.0 and last_touched is not none {
      spare_keys += 1
    }
  }

  drawn = initial_draws.count(count => count > 0.0)
  surplus = popularity.surplus_keys(initial_draws, regular_draws, shares.sum())
  strays = max(surplus - popularity.keys_drawn(regular_draws, 1.0), 0)
  estimate = F64(drawn - strays) + popularity.undrawn_keys(initial_draws, surplus, @discoveries())

  // Deletions can reveal more keys than that, and need a stray that they name to stay in the plan.
  // A long scan can imply more than a plan may have.
  fewest = initial_draws.size - min(strays, spare_keys)
  estimate.to_int_clamped(fewest, plan.key_limit - @touches.size)
}

// For each access, whether it's the trace's first sight of an initial key.
fn Trace.discoveries(self) -> List<Bool> {
  claim never panics

  var discoveries = List<Bool>(), keys_seen = 0
  for entry in @touches {
    touch = entry else continue
    if touch.is_access() {
      discoveries.push(touch.key == keys_seen and @keys.value_at(touch.key).is_initial)
    }

    keys_seen = max(keys_seen, touch.key + 1)
  }

  discoveries
}
