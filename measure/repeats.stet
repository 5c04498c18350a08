// Chooses the chance and the range of distances for a trace's repeats, once draws.stet has told
// them from its draws.
import ../plan { Repeat }
import ./bursts { Bursts }
import ./touch { Touch }

// A smaller share of repeats than this is taken for noise.
const noise = 0.01

// The suggested range is at most this many times as wide as the nearer half of the repeats. A
// workload's own repeats thin out with distance, but 99% of them fit that at any chance.
const widest_range = 7

// Describes the repeats outside bursts, or returns none if there are too few. `shares` says how far
// each operation counts as a draw, and the rest of an access counts as a repeat.
pub fn suggest(touches: [Touch?], shares: [F64], bursts: Bursts) -> Repeat? {
  proved require bursts.operations == touches.size
  proved require shares.size == touches.size and touch.has_distances_inside(touches)
  claim never panics
  claim if result is some(repeat) {
    0.0 <= repeat.chance <= 1.0 and 1 <= repeat.nearest <= repeat.farthest
  }

  var by_distance = List.filled(touches.size, 0.0), accesses = 0.0
  for at, weight in bursts.leave_out(touch.access_weights(touches)) {
    if weight == 0.0 { continue }
    accesses += 1.0
    if touches[at]?.distance is some(steps) { by_distance[steps] += 1.0 - shares[at] }
  }

  chance = by_distance.sum() / accesses
  if not (chance > noise) { return none }  // With no accesses, it's NaN.

  (nearest, farthest) = range_for(by_distance)
  Repeat { chance: round_chance(chance).clamp(0.0, 1.0), nearest, farthest }
}

// Chooses the nearest and the farthest distance, given the repeats at each.
fn range_for(by_distance: [F64]) -> (Size, Size) {
  claim 1 <= result.0 <= result.1

  // The nearest and the farthest few are left out, as noise.
  nearest = distance_holding(by_distance, noise, from: 1)
  median = distance_holding(by_distance, 0.5, from: nearest)
  farthest = distance_holding(by_distance, 1.0 - noise, from: median)

  // A workload spreads its repeats over the whole range, so one that stretched to a far minority
  // would lose all the rest.
  too_far = nearest + widest_range * (median - nearest + 1)
  if farthest < too_far { return (nearest, farthest) }
  (nearest, distance_holding(by_distance[..too_far], 1.0 - noise, from: nearest))
}

// The first distance, starting at `from`, that has this share of the repeats within it.
fn distance_holding(by_distance: [F64], share: F64, from: Size) -> Size {
  claim from <= result <= max(from, by_distance.size - 1)

  wanted = share * by_distance.sum()
  var distance = from, held = by_distance.first_items(from + 1).sum()
  for next in from + 1..by_distance.size {
    if held >= wanted { break }
    distance = next
    held += by_distance[next]
  }

  distance
}

// Keeps two significant digits of the share that isn't repeats, since only that share brings in
// other keys. A chance of 0.99 brings in ten times as many as 0.999, and 1 may bring in none.
fn round_chance(chance: F64) -> F64 {
  places = (2.0 - (1.0 - chance).log10()).to_int_clamped(2, 15)
  chance.round_to(places)
}
