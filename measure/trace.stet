// Records a real trace, and counts what's in it. The estimates start in suggestion.stet.
import ../mix { Kind, Mix }
import ../plan { Plan }
import ./recording { Lifetime, Recording }
import ./suggestion
import ./touch { Touch }

// K is the trace's own type of key, such as Text or Int.
pub type Trace<K: Key + Copy + Owned> {
  pub readonly counts: Mix,
  keys: Map<K, KeyState>,
  touches: List<Touch?>,
}
  claim @counts.total() == @touches.size and @keys.size <= @touches.size
  claim touch.has_keys_below(@touches, @keys.size) and touch.has_distances_inside(@touches)
  claim every _, state in @keys { (state.last_touched else -1) < @touches.size }

// A key is initial unless the trace first saw it being inserted.
type KeyState { is_initial: Bool, last_touched: Size? = none }

pub fn Trace.new() -> Trace<K> { Trace { counts: Mix {}, keys: Map(), touches: [] } }

// Adds the trace's next operation. Its kind is believed even if it contradicts earlier ones, since
// real stores expire keys and real logs drop lines.
pub fn Trace.record(edit self, kind: Kind, key: K) {
  claim never panics
  claim every other: Kind {
    @counts.get(other) == (old @counts).get(other) + Int(other == kind)
  }

  @counts.increment(kind)
  if kind.is_miss {
    @touches.push(none)
    return
  }

  now = @touches.size
  number = @keys.position_or_insert(key, KeyState { is_initial: kind is not :insert })
  edit state = @keys.value_at(number)
  distance = state.last_touched.map(then => Size(now - then))
  state.last_touched = if kind is :delete { none } else { now }
  @touches.push(Touch { key: number, distance, kind })
}

// The number of different keys in the trace, apart from those that only misses named.
pub fn Trace.distinct_keys(self) -> Size { @keys.size }

// The number of reads and updates whose key was last touched at most this many operations before.
pub fn Trace.repeats_within(self, distance: Size) -> Int {
  claim never panics

  touch.repeats_within(@touches, distance)
}

// Returns a plan of one phase that resembles the trace. Its length and mix are the trace's own, and
// the rest are estimates. Pass initial_keys if you know how many keys are in use, since a trace
// only hints at those that it never touched.
pub fn Trace.suggest(self, initial_keys: Size? = none) -> Plan {
  claim never panics
  claim terminates

  // Any trace gives a valid plan, unless the caller asks for more keys than a plan may have.
  claim result.is_valid() == ((initial_keys else 0) + @counts.total() <= plan.key_limit)
  claim if initial_keys is some(keys) { result.initial_keys == keys }
  claim result.phases.size == 1 and result.phases[0].mix == @counts
  claim result.phases[0].operations == @counts.total()
  claim result.scatter is none

  // An estimate has room for every initial key that the trace comes back to, however regularly.
  claim if initial_keys is none { result.initial_keys >= @lasting_keys(@keys.size) }

  // Only insertions say anything of age.
  claim if @counts.inserts == 0 { not result.phases[0].uses_age() }

  lifetimes = @keys.map((_, state) => Lifetime {
    is_initial: state.is_initial,
    is_deleted: state.last_touched is none,
  })

  suggestion.plan_for(Recording(@counts, @touches, lifetimes), initial_keys)
}

// How many of the trace's first keys are initial ones that get more than one brief visit.
spec fn Trace.lasting_keys(self, keys: Int) -> Int {
  range_list(0, keys).count(
    number => 0 <= number < @keys.size
      and @keys.value_at(number).is_initial
      and touch.comes_back_to(touch.accessed_keys(@touches), number)
  )
}
