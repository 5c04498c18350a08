// The form in which a trace is kept: one Touch for each operation, or none for a miss.
import ../mix { Kind }

pub data Touch {
  key: Size,        // Keys are numbered from 0, in the order that they first appear.
  distance: Size?,  // Operations since the key's last touch, or none if it's new or was deleted.
  kind: Kind,
}

// Reads and updates are accesses. Only they say anything about a key's popularity.
pub fn Touch.is_access(self) -> Bool { @kind is :read | :update }

// Returns none unless the operation is an access.
pub fn access_in(entry: Touch?) -> Touch? {
  if entry is some(touch) and touch.is_access() { touch } else { none }
}

pub fn repeats_within(touches: [Touch?], farthest: Int) -> Int {
  touches.count(entry => access_in(entry)?.distance is some(distance) and distance <= farthest)
}

// 1 for each access, and 0 for any other operation.
pub fn access_weights(touches: [Touch?]) -> List<F64> {
  touches.map(entry => if access_in(entry) is none { 0.0 } else { 1.0 })
}

// The key of each access, in order.
pub fn accessed_keys(touches: [Touch?]) -> List<Size> {
  touches.filter_map(entry => access_in(entry)?.key)
}

// Whether two of these accesses name the key, and are over a tenth of them apart.
pub spec fn comes_back_to(accessed: [Size], key: Int) -> Bool {
  any last in 0..accessed.size {
    any first in 0..last {
      accessed[first] == key and accessed[last] == key and 10 * (last - first) > accessed.size
    }
  }
}

// Whether every key's number is below this one.
pub spec fn has_keys_below(touches: [Touch?], keys: Int) -> Bool {
  every entry in touches {
    if entry is some(touch) { touch.key < keys }
  }
}

// Whether every distance leads to an earlier operation.
pub spec fn has_distances_inside(touches: [Touch?]) -> Bool {
  every at, entry in touches {
    if entry?.distance is some(steps) { 1 <= steps <= at }
  }
}
