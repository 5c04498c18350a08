// Estimates how many keys a trace drew from, and how skewed the draws were.
import ../generate/zipf
import ./touch { Touch }

// At this skew, an F64 can't tell the first rank's share from 1.
const steepest_skew = 64.0

// How often each key was drawn.
pub fn draws_by_key(touches: [Touch?], keys: Size) -> List<F64> {
  var draws = List.filled(keys, 0.0)
  for entry in touches {
    if entry is some(touch) and touch.is_access { draws[touch.key] += 1.0 }
  }

  draws
}

// The chance that two draws name the same key, or none if there aren't two. Unlike the slope of the
// sorted counts, it isn't biased by a trace that's too short to see most keys.
fn collision_chance(touches: [Touch?]) -> F64? {
  var draws = Map<Size, F64>(), total = 0.0, collisions = 0.0, pairs = 0.0
  for entry in touches {
    some(Touch { is_access: true, key, .. }) = entry else continue
    edit earlier = draws.get_or_insert(key, 0.0)
    collisions += earlier
    pairs += total
    earlier += 1.0
    total += 1.0
  }

  if pairs > 0.0 { collisions / pairs } else { none }
}

// Drift makes a whole trace look flatter than any part of it, so this takes the median over
// stretches that are too short for much drift.
pub fn typical_collision_chance(touches: [Touch?], stretch: Size) -> F64? {
  chances = touches.chunks(stretch).filter_map(collision_chance).sorted_by(chance => chance)
  chances.get(chances.size / 2)
}

// The number of keys that were never drawn, judging by those that were drawn only once or twice.
// This is Chao's estimate, which is right for equally popular keys, and low for skewed ones.
pub fn undrawn_keys(draws: [F64]) -> Int {
  once = F64(draws.count(count => count.round() == 1.0))
  twice = F64(draws.count(count => count.round() == 2.0))
  (once * (once - 1.0) / (2.0 * (twice + 1.0))).to_int() else panic("a trace has under 2^32 keys")
}

// The skew at which draws from this many keys collide with this chance.
pub fn skew_for(collision: F64, keys: Int) -> F64 {
  if keys <= 1 { return 0.0 }

  var low = 0.0, high = steepest_skew
  for _ in 0..30 {
    skew = (low + high) / 2.0
    chance = total_weight(keys, 2.0 * skew) / total_weight(keys, skew).powi(2)
    if chance < collision { low = skew } else { high = skew }
  }

  low.round_to(2)
}

// The sum of rank^-skew over all ranks. After the first few, an integral is close enough.
fn total_weight(ranks: Int, skew: F64) -> F64 {
  summed = min(ranks, 100)
  var total = zipf.area_to(F64(ranks) + 0.5, skew) - zipf.area_to(F64(summed) + 0.5, skew)
  for rank in 1..=summed { total += zipf.weight(rank, skew) }
  total
}
