// Tells a trace's repeats from its draws by popularity.
//
// A short distance alone means little, since a hot key soon comes back anyway. So the model is that
// a key is accessed at the sum of two rates: its own draw rate, and a repeat rate that depends only
// on how long ago it was touched. Each access is split between the two in proportion, the rates are
// worked out again from the split, and so on (expectation-maximization).
//
// Under newest first, a key's draw rate falls as it ages, so it's the rank that has a rate.
import ./age { Standing }
import ./bands { Band, band_of, steps_by_band }
import ./touch { Touch }

const rounds = 30

// Each band of distances has one repeat rate. It has repeats only if it has this many accesses, and
// this many times what draws explain.
const least_accesses = 10
const least_excess = 2.0

// An access that may be a repeat. A cell is what has one draw rate: a key during one steady stretch
// of the trace, or a band of ranks by age. Those bands are the first cells.
type Candidate { at: Size, cell: Size, band: Band }

// For how many operations each cell could be drawn.
type Durations { of_ranks: List<F64>, stretch: Size }

fn Durations.of_cell(self, cell: Size) -> F64 { @of_ranks.get(cell) else F64(@stretch) }

// Returns the probability that each operation was a draw by popularity. A key's draw rate is taken
// to be constant for `stretch` operations at a time, except where `standings` gives its rank by
// age.
pub fn draw_shares(touches: [Touch?], stretch: Size, standings: [Standing] = []) -> List<F64> {
  proved require stretch >= 1
    and touch.has_distances_inside(touches)
    and age.are_possible(standings)
  claim never panics
  claim result.size == touches.size

  durations = Durations { of_ranks: rank_times(standings), stretch }
  (candidates, accesses) = find_candidates(touches, stretch, standings)

  // A deleted key can't be repeated, so counting its wait lowers the repeat rates, and new keys'
  // repeats then pass for draws by age. The ring's suggestions would change if they didn't count
  // it.
  waits = waits_by_band(touches, counts_deleted: standings.is_empty())
  var rates = first_repeat_rates(candidates, accesses, waits, durations), draws = accesses
  var shares = touch.access_weights(touches)
  for _ in 0..rounds {
    var repeats = List.filled(bands.count, 0.0), next_draws = copy accesses
    for Candidate { at, cell, band } in candidates {
      if rates[band] == 0.0 { continue }
      repeat_share = rates[band] / (rates[band] + draws[cell] / durations.of_cell(cell))
      shares[at] = 1.0 - repeat_share
      repeats[band] += repeat_share
      next_draws[cell] -= repeat_share
    }

    rates = List.filled_by(bands.count, band => repeats[band] / waits[band])
    draws = next_draws
  }

  shares
}

// Also returns the number of accesses in each cell.
fn find_candidates(
  touches: [Touch?],
  stretch: Size,
  standings: [Standing],
) -> (List<Candidate>, List<F64>) {
  proved require stretch >= 1 and touch.has_distances_inside(touches)
  claim never panics
  claim every candidate in result.0 {
    candidate.at < touches.size and candidate.cell < result.1.size
  }

  var candidates = List<Candidate>(), accesses = Map<(Int, Int), F64>()
  for band in 0..bands.count {
    invariant accesses.size == band and every cell, _ in accesses { cell.1 < band }

    accesses[(-1, band)] = 0.0  // No key is -1, so this keeps the cell for a band of ranks.
  }

  for at, entry in touches {
    invariant accesses.size >= bands.count
    invariant every candidate in candidates { candidate.at < at and candidate.cell < accesses.size }

    Touch { key, distance, .. } = touch.access_in(entry) else continue
    cell = if standings.get(at)?.rank is some(rank) {
      band_of(rank)
    } else {
      accesses.position_or_insert((key, at / stretch), 0.0)
    }

    accesses.value_at(cell) += 1.0
    if distance is some(steps) {
      candidates.push(Candidate { at, cell, band: band_of(steps) })
    }
  }

  (candidates, accesses.values())
}

// For each band, the total time that keys spent untouched at its distances.
fn waits_by_band(touches: [Touch?], counts_deleted: Bool) -> List<F64> {
  proved require touch.has_distances_inside(touches)
  claim never panics
  claim result.size == bands.count

  // Each touch starts a wait, which lasts to the end of the trace unless a later touch ends it.
  var by_length = List.filled(touches.size + 1, 0)
  for at, entry in touches {
    some(Touch { distance, kind, .. }) = entry else continue
    if counts_deleted or kind is not :delete { by_length[touches.size - at] += 1 }
    if distance is some(steps) {
      by_length[touches.size - (at - steps)] -= 1
      by_length[steps] += 1
    }
  }

  steps_by_band(by_length)
}

// For each band, the total time that its ranks were held by keys of a known age.
fn rank_times(standings: [Standing]) -> List<F64> {
  proved require age.are_possible(standings)
  claim never panics

  var by_keys = List<Int>()
  for at, Standing { dated_keys, .. } in standings {
    invariant every count in by_keys { count <= at }

    by_keys.grow_to(dated_keys + 1, 0)
    by_keys[dated_keys] += 1
  }

  steps_by_band(by_keys)
}

// A band starts with all its accesses as repeats, unless draws alone could explain them. Then its
// rate is 0, and stays so.
fn first_repeat_rates(
  candidates: [Candidate],
  accesses: [F64],
  waits: [F64],
  durations: Durations,
) -> List<F64> {
  proved require waits.size == bands.count
    and every candidate in candidates { candidate.cell < accesses.size }
  claim never panics
  claim result.size == bands.count

  var counts = List.filled(waits.size, 0), expected_waits = List.filled(waits.size, 0.0)
  for Candidate { cell, band, .. } in candidates {
    counts[band] += 1
    expected_waits[band] += durations.of_cell(cell) / accesses[cell]
  }

  List.filled_by(waits.size, band => {
    has_repeats =
      counts[band] >= least_accesses and expected_waits[band] > least_excess * waits[band]
    if has_repeats { F64(counts[band]) / waits[band] } else { 0.0 }
  })
}
