// What the estimates know of a trace, whatever its own type of key.
import ../mix { Mix }
import ./touch { Touch }

pub type Recording {
  pub readonly counts: Mix,
  pub readonly touches: [Touch?],
  pub readonly keys: List<Lifetime>,  // By the keys' numbers.
}
  claim @counts.total() == @touches.size and @keys.size <= @touches.size
  claim touch.has_keys_below(@touches, @keys.size) and touch.has_distances_inside(@touches)

// Whether a key was there before the trace began, and whether its last touch deleted it.
pub data Lifetime { is_initial: Bool, is_deleted: Bool }

pub fn Recording.new(counts: Mix, touches: [Touch?], take keys: List<Lifetime>) -> Recording {
  proved require counts.total() == touches.size and keys.size <= touches.size
  proved require touch.has_keys_below(touches, keys.size) and touch.has_distances_inside(touches)

  Recording { counts, touches, keys }
}

// How many of the first keys are initial ones that get more than one brief visit.
pub spec fn Recording.lasting_keys(self, keys: Int) -> Int {
  range_list(0, keys).count(
    number => 0 <= number < @keys.size
      and @keys[number].is_initial
      and touch.comes_back_to(touch.accessed_keys(@touches), number)
  )
}
