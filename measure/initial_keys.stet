// Estimates how many keys were live before a trace began.
//
// The estimate is the initial keys that the trace drew, less the strays, plus the keys that it
// never drew. Both corrections are judged by the keys that it drew only once or twice. Those are
// usually a store's *cold* keys, and the more of them there are, the more the trace has missed. But
// two other kinds look the same, and say nothing of what it missed:
// - A *stray* is no part of the store, and gets one brief visit.
// - A *polled* key keeps coming back, but its later visits are taken for repeats.
//
// A polled key is known by its visits. A stray can't be told from a cold key, so strays are only
// counted, as the excess over what a store would have.
import ../plan
import ./popularity
import ./recording { Lifetime, Recording }
import ./touch
import ./visits

// The initial keys that a trace names, by how often it drew them.
type Census {
  named: Size = 0,
  drawn: Size = 0,
  drawn_again: Size = 0,  // At least twice.

  // These leave out the polled keys, so they're cold keys or strays.
  once: Size = 0,
  twice: Size = 0,
  once_and_not_deleted: Size = 0,

  polled_once: Size = 0,
  polled_twice: Size = 0,
  polled_draws: F64 = 0.0,
}
  claim max(@drawn, @drawn_again) <= @named and @once_and_not_deleted <= @once
  claim @once + @twice + @polled_once + @polled_twice <= @named

// `shares` says how far each operation counts as a draw.
pub fn estimate_initial_keys(recording: Recording, shares: [F64]) -> Size {
  proved require shares.size == recording.touches.size
  claim never panics
  claim result + recording.touches.size <= plan.key_limit
  claim result >= recording.lasting_keys(recording.keys.size)

  census = take_census(recording, shares)
  all_draws = shares.sum()
  strays = census.strays(all_draws)
  undrawn = undrawn_keys(
    once: census.once_by_chance(all_draws),
    twice: census.twice + census.polled_twice,
    discoveries: find_discoveries(recording),
  )

  // Deletions can reveal more keys than were drawn, and need a stray that they name to stay in the
  // plan. A long scan can imply more than a plan may have.
  fewest = census.named - min(strays, census.once_and_not_deleted)
  most = plan.key_limit - recording.touches.size
  (F64(census.drawn - strays) + undrawn).to_int_clamped(fewest, most)
}

fn take_census(recording: Recording, shares: [F64]) -> Census {
  proved require shares.size == recording.touches.size

  Recording { touches, keys, .. } = recording
  visit_counts = visits.count_by_key(touch.accessed_keys(touches), keys.size)
  var census = Census {}
  for number, draws in popularity.draws_by_key(touches, shares, keys.size) {
    invariant census.named - census.once_and_not_deleted >= recording.lasting_keys(number)

    Lifetime { is_initial, is_deleted } = keys[number]
    if is_initial { census.add(draws, visit_counts[number], is_deleted) }
  }

  census
}

fn Census.add(edit self, draws: F64, visits: Int, is_deleted: Bool) {
  times = draws.round()
  @named += 1
  if draws > 0.0 { @drawn += 1 }
  if times >= 2.0 { @drawn_again += 1 }

  if is_polled(draws, visits) {
    if times == 1.0 { @polled_once += 1 } else { @polled_twice += 1 }
    @polled_draws += draws
  } else if times == 1.0 {
    @once += 1
    if not is_deleted { @once_and_not_deleted += 1 }
  } else if times == 2.0 {
    @twice += 1
  }
}

// A cold key's repeats often give it an extra visit or two, and the cold keys that are drawn twice
// are what tells a large store from strays. So it takes more visits to set one of those aside.
fn is_polled(draws: F64, visits: Int) -> Bool {
  (draws.round() == 1.0 and visits >= 2) or (draws.round() == 2.0 and visits >= 5)
}

// Whether the trace has drawn nearly all of its store many times, apart from a few draws that could
// be of strays. Such a store has keys that are drawn once by chance, but no more than are drawn
// twice. `all_draws` includes those of inserted keys.
fn Census.is_well_covered(self, all_draws: F64) -> Bool {
  // The cold keys of a steep skew get few draws too, but many of those are drawn twice.
  10 * @twice <= @drawn_again and 10.0 * F64(@once) <= all_draws - @polled_draws
}

fn Census.strays(self, all_draws: F64) -> Size {
  claim result <= @named

  if @is_well_covered(all_draws) { max(@once - @twice, 0) } else { 0 }
}

// How many of the keys that were drawn once are a sign of others that were never drawn.
fn Census.once_by_chance(self, all_draws: F64) -> Size {
  all = @once + @polled_once
  if @is_well_covered(all_draws) { min(all, @twice) } else { all }
}

// The number of keys that were never drawn, judging by how many were drawn once and twice. This is
// Chao's estimate, which is right for equally popular keys, and low for skewed ones.
fn undrawn_keys(once: Size, twice: Size, discoveries: [Bool]) -> F64 {
  // A loop draws each key once and then repeats it, which looks like a sample of a huge store. But
  // such a sample would go on meeting new keys to its end.
  min(
    chao_estimate(F64(once), F64(twice)),
    chao_estimate(discoveries_at_final_pace(discoveries), 0.0),
  )
}

fn chao_estimate(once: F64, twice: F64) -> F64 { once * (once - 1.0) / (2.0 * (twice + 1.0)) }

// How many keys the trace would have met at its slowest pace from any discovery to its end. The
// pace is taken over at least a tenth of the accesses, since a shorter lull may be a few rereads.
fn discoveries_at_final_pace(discoveries: [Bool]) -> F64 {
  accesses = F64(discoveries.size)
  var fewest = accesses, found = 0.0
  for at, is_discovery in reverse discoveries {
    if not is_discovery { continue }
    found += 1.0
    rest = F64(discoveries.size - at)
    if rest >= accesses / 10.0 { fewest = min(fewest, found * accesses / rest) }
  }

  fewest.floor()
}

// For each access, whether it's the trace's first sight of an initial key.
fn find_discoveries(recording: Recording) -> List<Bool> {
  claim never panics

  var discoveries = List<Bool>(), keys_seen = 0
  for entry in recording.touches {
    touch = entry else continue
    if touch.is_access() {
      discoveries.push(touch.key == keys_seen and recording.keys[touch.key].is_initial)
    }

    keys_seen = max(keys_seen, touch.key + 1)
  }

  discoveries
}
