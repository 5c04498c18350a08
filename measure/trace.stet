// Records a real trace, and measures it.
import ../mix { Kind, Mix }
import ./touch { Touch }

// K is the trace's own type of key, such as Text or Int.
pub type Trace<K: Key + Copy + Owned> {
  pub readonly counts: Mix,
  keys: Map<K, KeyState>,
  touches: List<Touch?>,
}

type KeyState { last_touched: Size? = none }

pub fn Trace.new() -> Trace<K> { Trace { counts: Mix {}, keys: Map(), touches: [] } }

// Adds the trace's next operation. Its kind is believed even if it contradicts earlier ones, since
// real stores expire keys and real logs drop lines.
pub fn Trace.record(edit self, kind: Kind, key: K) {
  claim every other: Kind {
    @counts.get(other) == (old @counts).get(other) + Int(other == kind)
  }

  @counts.increment(kind)
  if kind.is_miss {
    @touches.push(none)
    return
  }

  now = @touches.size
  number = @keys.position_or_insert(key, KeyState {})
  edit state = @keys.value_at(number)
  distance = state.last_touched.map(then => Size(now - then))
  state.last_touched = if kind is :delete { none } else { now }
  @touches.push(Touch { key: number, distance, is_access: kind is :read | :update })
}

// The number of different keys in the trace, apart from those that only misses named.
pub fn Trace.distinct_keys(self) -> Size { @keys.size }

// The number of reads and updates whose key was last touched at most this many operations before.
pub fn Trace.repeats_within(self, distance: Size) -> Int {
  touch.repeats_within(@touches, distance)
}
