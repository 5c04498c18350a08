// Measures how often a trace drew each key, and how skewed the draws were.
//
// `shares` says how far each operation counts as a draw, so that repeats don't pass for popularity.
import ../generate/zipf
import ./touch { Touch }

// At this skew, an F64 can't tell the first rank's share from 1.
pub const steepest_skew = 64.0

// How often each key was drawn.
pub fn draws_by_key(touches: [Touch?], shares: [F64], keys: Size) -> List<F64> {
  proved require shares.size == touches.size and touch.has_keys_below(touches, keys)
  claim never panics
  claim result.size == keys

  var draws = List.filled(keys, 0.0)
  for at, entry in touches {
    if entry is some(touch) { draws[touch.key] += shares[at] }
  }

  draws
}

// The chance that two draws name the same key, or none if there aren't two. Unlike the slope of the
// sorted counts, it isn't biased by a trace that's too short to see most keys.
fn collision_chance(touches: [Touch?], shares: [F64]) -> F64? {
  var draws = Map<Size, F64>(), total = 0.0, collisions = 0.0, pairs = 0.0
  for at, share in shares {
    key = touches[at]?.key else continue
    edit earlier = draws.get_or_insert(key, 0.0)
    collisions += share * earlier
    pairs += share * total
    earlier += share
    total += share
  }

  if pairs > 0.0 { collisions / pairs } else { none }
}

// Drift makes a whole trace look flatter than any part of it, so this takes the median over
// stretches that are too short for much drift.
pub fn typical_collision_chance(touches: [Touch?], shares: [F64], stretch: Size) -> F64? {
  proved require shares.size == touches.size and stretch >= 1
  claim never panics

  var chances = List<F64>()
  for start in 0..touches.size by stretch {
    end = min(start + stretch, touches.size)
    if collision_chance(touches[start..end], shares[start..end]) is some(chance) {
      chances.push(chance)
    }
  }

  chances.sort_by(chance => chance)
  chances.get(chances.size / 2)
}

// The skew at which draws from this many keys collide with this chance.
pub fn skew_for(collision: F64, keys: Int) -> F64 {
  claim never panics
  claim result.is_finite() and result >= 0.0

  if keys <= 1 { return 0.0 }

  var low = 0.0, high = steepest_skew
  for _ in 0..30 {
    invariant 0.0 <= low <= steepest_skew and 0.0 <= high <= steepest_skew

    skew = (low + high) / 2.0
    chance = total_weight(keys, 2.0 * skew) / total_weight(keys, skew).powi(2)
    if chance < collision { low = skew } else { high = skew }
  }

  low.round_to(2)
}

// The sum of rank^-skew over all ranks. After the first few, an integral is close enough.
pub fn total_weight(ranks: Int, skew: F64) -> F64 {
  summed = min(ranks, 100)
  var total = zipf.area_to(F64(ranks) + 0.5, skew) - zipf.area_to(F64(summed) + 0.5, skew)
  for rank in 1..=summed { total += zipf.weight(rank, skew) }
  total
}
