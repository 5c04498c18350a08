// Estimates how many keys a trace drew from, and how skewed the draws were.
//
// `shares` says how far each operation counts as a draw, so that repeats don't pass for popularity.
import ../generate/zipf
import ./touch { Touch }

// At this skew, an F64 can't tell the first rank's share from 1.
pub const steepest_skew = 64.0

// How often each key was drawn.
pub fn draws_by_key(touches: [Touch?], shares: [F64], keys: Size) -> List<F64> {
  proved require shares.size == touches.size and touch.has_keys_below(touches, keys)
  claim never panics
  claim result.size == keys

  var draws = List.filled(keys, 0.0)
  for at, entry in touches {
    if entry is some(touch) { draws[touch.key] += shares[at] }
  }

  draws
}

// The chance that two draws name the same key, or none if there aren't two. Unlike the slope of the
// sorted counts, it isn't biased by a trace that's too short to see most keys.
fn collision_chance(touches: [Touch?], shares: [F64]) -> F64? {
  var draws = Map<Size, F64>(), total = 0.0, collisions = 0.0, pairs = 0.0
  for at, share in shares {
    key = touches[at]?.key else continue
    edit earlier = draws.get_or_insert(key, 0.0)
    collisions += share * earlier
    pairs += share * total
    earlier += share
    total += share
  }

  if pairs > 0.0 { collisions / pairs } else { none }
}

// Drift makes a whole trace look flatter than any part of it, so this takes the median over
// stretches that are too short for much drift.
pub fn typical_collision_chance(touches: [Touch?], shares: [F64], stretch: Size) -> F64? {
  proved require shares.size == touches.size and stretch >= 1
  claim never panics

  var chances = List<F64>()
  for start in 0..touches.size by stretch {
    end = min(start + stretch, touches.size)
    if collision_chance(touches[start..end], shares[start..end]) is some(chance) {
      chances.push(chance)
    }
  }

  chances.sort_by(chance => chance)
  chances.get(chances.size / 2)
}

// Whether a key only seems rare because its later visits are taken for repeats, as a poll's are.
// A cold key's repeats often give it an extra visit or two, and the cold keys that are drawn twice
// are what tells a large store from strays. So it takes more visits to set one of those aside.
pub fn is_regular(draws: F64, visits: Int) -> Bool {
  (draws.round() == 1.0 and visits >= 2) or (draws.round() == 2.0 and visits >= 5)
}

// How many more of these keys are drawn once than chance explains, in a trace whose other keys are
// drawn many times. They're strays or regulars, and say nothing of the keys that it missed.
// `regular_draws` repeats the regulars' draws, and `all_draws` includes those of any other keys.
pub fn surplus_keys(draws: [F64], regular_draws: [F64], all_draws: F64) -> Size {
  proved require keys_drawn(regular_draws, 2.0) <= keys_drawn(draws, 2.0)
  claim result <= draws.size

  once = keys_drawn(draws, 1.0)
  twice = keys_drawn(draws, 2.0) - keys_drawn(regular_draws, 2.0)
  brief = once - keys_drawn(regular_draws, 1.0)

  // The cold keys of a steep skew get few draws too, but many of those are drawn twice.
  are_others_drawn_often = 10 * twice <= draws.count(count => count.round() >= 2.0)
  are_few = 10.0 * F64(brief) <= all_draws - regular_draws.sum()
  if not (are_others_drawn_often and are_few) { return 0 }

  // Even such a store has keys that are drawn once by chance, but fewer than are drawn twice.
  max(once - twice, 0)
}

pub fn keys_drawn(draws: [F64], times: F64) -> Size { draws.count(count => count.round() == times) }

// The number of keys that were never drawn, judging by those that were drawn only once or twice.
// This is Chao's estimate, which is right for equally popular keys, and low for skewed ones.
// `discoveries` says which of the trace's accesses met one of these keys for the first time.
pub fn undrawn_keys(draws: [F64], surplus: Size, discoveries: [Bool]) -> F64 {
  once = F64(keys_drawn(draws, 1.0) - surplus)
  twice = F64(keys_drawn(draws, 2.0))

  // A loop draws each key once and then repeats it, which looks like a sample of a huge store. But
  // such a sample would go on meeting new keys to its end.
  min(chao_estimate(once, twice), chao_estimate(discoveries_at_final_pace(discoveries), 0.0))
}

fn chao_estimate(once: F64, twice: F64) -> F64 { once * (once - 1.0) / (2.0 * (twice + 1.0)) }

// How many keys the trace would have met at its slowest pace from any discovery to its end. The
// pace is taken over at least a tenth of the accesses, since a shorter lull may be a few rereads.
fn discoveries_at_final_pace(discoveries: [Bool]) -> F64 {
  accesses = F64(discoveries.size)
  var fewest = accesses, found = 0.0
  for at, is_discovery in reverse discoveries {
    if not is_discovery { continue }
    found += 1.0
    rest = F64(discoveries.size - at)
    if rest >= accesses / 10.0 { fewest = min(fewest, found * accesses / rest) }
  }

  fewest.floor()
}

// The skew at which draws from this many keys collide with this chance.
pub fn skew_for(collision: F64, keys: Int) -> F64 {
  claim never panics
  claim result.is_finite() and result >= 0.0

  if keys <= 1 { return 0.0 }

  var low = 0.0, high = steepest_skew
  for _ in 0..30 {
    invariant 0.0 <= low <= steepest_skew and 0.0 <= high <= steepest_skew

    skew = (low + high) / 2.0
    chance = total_weight(keys, 2.0 * skew) / total_weight(keys, skew).powi(2)
    if chance < collision { low = skew } else { high = skew }
  }

  low.round_to(2)
}

// The sum of rank^-skew over all ranks. After the first few, an integral is close enough.
pub fn total_weight(ranks: Int, skew: F64) -> F64 {
  summed = min(ranks, 100)
  var total = zipf.area_to(F64(ranks) + 0.5, skew) - zipf.area_to(F64(summed) + 0.5, skew)
  for rank in 1..=summed { total += zipf.weight(rank, skew) }
  total
}
