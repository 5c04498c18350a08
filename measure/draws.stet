// Tells a trace's repeats from its draws by popularity.
//
// A short distance alone means little, since a hot key soon comes back anyway. So the model is that
// a key is accessed at the sum of two rates: its own draw rate, and a repeat rate that depends only
// on how long ago it was touched. Each access is split between the two in proportion, the rates are
// worked out again from the split, and so on (expectation-maximization).
//
// The result is a *share* for each operation, which is the probability that it was a draw.
import ./bands { Band, band_of, steps_by_band }
import ./dating { Rank, Standing }
import ./touch { Touch }

const rounds = 30

// Each band of distances has one repeat rate. It has repeats only if it has this many accesses, and
// this many times what draws explain.
const least_accesses = 10
const least_excess = 2.0

// A cell is what has one draw rate: a key during one steady stretch of the trace, or a band of
// ranks by age. A band's cell has the band's own number, and the keys' cells come after those.
type Cells { accesses: List<F64>, candidates: List<Candidate> }
  claim every candidate in @candidates { candidate.cell < @accesses.size }

// An access that may be a repeat, and the band of its distance.
type Candidate { at: Size, cell: Size, band: Band }

// On the ring, a key's draw rate is taken to be constant for `stretch` operations at a time.
pub fn shares_on_ring(touches: [Touch?], stretch: Size) -> List<F64> {
  proved require stretch >= 1 and touch.has_distances_inside(touches)
  claim never panics
  claim result.size == touches.size

  cells = sort_into_cells(touches, stretch, rank_at: _ => none)

  // A key's draws are averaged over its whole stretch, even if it's deleted partway, which lowers
  // its draw rate. Counting its wait after the deletion lowers the repeat rates too. Otherwise
  // nearly every access in a store that turns over quickly would pass for a repeat.
  waits = waits_by_band(touches, counts_deleted: true)
  split_accesses(touches, cells, waits, duration_of: _ => F64(stretch))
}

// Under newest first, a key's draw rate falls as it ages, so it's the rank that has a rate. A key
// whose rank is unknown has one rate for the whole trace.
pub fn shares_under_newest_first(touches: [Touch?], standings: [Standing]) -> List<F64> {
  proved require touches.size >= 1 and touch.has_distances_inside(touches)
  proved require standings.size == touches.size and dating.are_possible(standings)
  claim never panics
  claim result.size == touches.size

  times = rank_times(standings)
  cells = sort_into_cells(touches, touches.size, rank_at: at => standings[at].rank)

  // A rank's draws are averaged only over the time that a live key held it, so only live keys'
  // waits count. Otherwise the repeat rates would be low, and repeats would pass for draws by age.
  waits = waits_by_band(touches, counts_deleted: false)
  split_accesses(touches, cells, waits, duration_of: cell => times.get(cell) else F64(touches.size))
}

// `duration_of` says for how many operations a cell could be drawn.
fn split_accesses(
  touches: [Touch?],
  take cells: Cells,
  waits: [F64],
  duration_of: fn(Size) -> F64,
) -> List<F64> {
  proved require waits.size == bands.count
  proved require every candidate in cells.candidates { candidate.at < touches.size }
  claim result.size == touches.size

  var rates = first_repeat_rates(cells, waits, duration_of)

  // A rate of 0 stays so. Dropping those bands' candidates now makes every round shorter.
  cells.candidates.retain(candidate => rates[candidate.band] != 0.0)

  var draws = cells.accesses, shares = touch.access_weights(touches)
  for _ in 0..rounds {
    var repeats = List.filled(bands.count, 0.0), next_draws = copy cells.accesses
    for Candidate { at, cell, band } in cells.candidates {
      if rates[band] == 0.0 { continue }  // It has fallen to 0 in an earlier round.
      repeat_share = rates[band] / (rates[band] + draws[cell] / duration_of(cell))
      shares[at] = 1.0 - repeat_share
      repeats[band] += repeat_share
      next_draws[cell] -= repeat_share
    }

    rates = List.filled_by(bands.count, band => repeats[band] / waits[band])
    draws = next_draws
  }

  shares
}

// An access goes in its rank's cell if `rank_at` gives it one, and otherwise in its key's.
fn sort_into_cells(touches: [Touch?], stretch: Size, rank_at: fn(Size) -> Rank?) -> Cells {
  proved require stretch >= 1 and touch.has_distances_inside(touches)
  claim every candidate in result.candidates { candidate.at < touches.size }

  var of_ranks = List.filled(bands.count, 0.0), of_keys = Map<(Int, Int), F64>()
  var candidates = List<Candidate>()
  for at, entry in touches {
    invariant every candidate in candidates {
      candidate.at < at and candidate.cell < bands.count + of_keys.size
    }

    Touch { key, distance, .. } = touch.access_in(entry) else continue
    cell = if rank_at(at) is some(rank) {
      band = band_of(rank)
      of_ranks[band] += 1.0
      band
    } else {
      position = of_keys.position_or_insert((key, at / stretch), 0.0)
      of_keys.value_at(position) += 1.0
      bands.count + position
    }

    if distance is some(steps) {
      candidates.push(Candidate { at, cell, band: band_of(steps) })
    }
  }

  var accesses = of_ranks
  accesses.reserve(of_keys.size)
  for _, count in of_keys { accesses.push(count) }
  Cells { accesses, candidates }
}

// For each band, the total time that keys spent untouched at its distances. With
// `counts_deleted`, a key goes on waiting after its deletion.
fn waits_by_band(touches: [Touch?], counts_deleted: Bool) -> List<F64> {
  proved require touch.has_distances_inside(touches)
  claim never panics
  claim result.size == bands.count

  // Each touch starts a wait, which lasts to the end of the trace unless a later touch ends it.
  var by_length = List.filled(touches.size + 1, 0)
  for at, entry in touches {
    some(Touch { distance, kind, .. }) = entry else continue
    if counts_deleted or kind is not :delete { by_length[touches.size - at] += 1 }
    if distance is some(steps) {
      by_length[touches.size - (at - steps)] -= 1
      by_length[steps] += 1
    }
  }

  steps_by_band(by_length)
}

// For each band, the total time that its ranks were held by keys of a known age.
fn rank_times(standings: [Standing]) -> List<F64> {
  proved require dating.are_possible(standings)
  claim never panics

  var by_keys = List<Int>()
  for at, Standing { dated_keys, .. } in standings {
    invariant every count in by_keys { count <= at }

    by_keys.grow_to(dated_keys + 1, 0)
    by_keys[dated_keys] += 1
  }

  steps_by_band(by_keys)
}

// A band starts with all its accesses as repeats, unless draws alone could explain them. Then its
// rate is 0.
fn first_repeat_rates(cells: Cells, waits: [F64], duration_of: fn(Size) -> F64) -> List<F64> {
  proved require waits.size == bands.count
  claim never panics
  claim result.size == bands.count

  var counts = List.filled(waits.size, 0), expected_waits = List.filled(waits.size, 0.0)
  for Candidate { cell, band, .. } in cells.candidates {
    counts[band] += 1
    expected_waits[band] += duration_of(cell) / cells.accesses[cell]
  }

  List.filled_by(waits.size, band => {
    has_repeats =
      counts[band] >= least_accesses and expected_waits[band] > least_excess * waits[band]
    if has_repeats { F64(counts[band]) / waits[band] } else { 0.0 }
  })
}
