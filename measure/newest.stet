// Decides whether a trace's draws follow Zipf's law by age, and with what skew.
//
// The skew is fitted to the draws of dated keys, since only their ranks are known. So it doesn't
// depend on how many other keys the store is thought to hold.
import ./bands { band_of }
import ./dating { Standing }
import ./popularity { steepest_skew, total_weight }

const least_skew = 0.25

// The skew has to make the draws this many times as likely as no skew does.
const least_odds = 1_000_000.0

// The trace may differ from what the skew predicts by this factor.
const tolerance = 2.0

// The draws that were made while about the same number of keys were dated.
type Group {
  draws: F64 = 0.0,
  dated_draws: F64 = 0.0,
  newest_tenth_draws: F64 = 0.0,
  sum_of_dated_keys: F64 = 0.0,
  sum_of_log_ranks: F64 = 0.0,
}

// Returns none unless the draws clearly favor the newest keys. `shares` says how far each operation
// counts as a draw, and `draws_by_key` adds them up for each key.
pub fn clear_skew(
  standings: [Standing],
  shares: [F64],
  draws_by_key: [F64],
  live_keys: Int,
) -> F64? {
  proved require shares.size == standings.size
  claim never panics
  claim if result is some(found) { found.is_finite() and found >= least_skew }

  groups = group_draws(standings, shares)
  skew = likeliest_skew(groups)
  log_odds = log_likelihood(groups, skew) - log_likelihood(groups, 0.0)
  if not (skew >= least_skew and log_odds >= least_odds.ln()) { return none }

  // Reading each new key back once fits a steep skew, whatever the other reads do.
  draws = shares.sum()
  expected = draws * expected_share(groups, skew, live_keys, newest_tenth)
  if tolerance * groups.sum(group => group.newest_tenth_draws) < expected { return none }

  // A key that's hot for reasons of its own may happen to be a newer one.
  expected_of_first = draws * expected_share(groups, skew, live_keys, _ => 1)
  if draws_by_key.any(count => count > tolerance * expected_of_first) { return none }

  skew
}

fn group_draws(standings: [Standing], shares: [F64]) -> List<Group> {
  var groups = List.filled(bands.count, Group {})
  for at, Standing { dated_keys, rank } in standings {
    if dated_keys == 0 { continue }
    share = shares[at]
    edit group = groups[band_of(dated_keys)]
    group.draws += share
    group.sum_of_dated_keys += share * F64(dated_keys)
    known_rank = rank else continue
    group.dated_draws += share
    group.sum_of_log_ranks += share * F64(known_rank).ln()
    if known_rank <= newest_tenth(dated_keys) { group.newest_tenth_draws += share }
  }

  groups.filter(group => group.draws > 0.0)
}

fn newest_tenth(dated_keys: Size) -> Int { dated_keys.ceil_div(10) }

// The mean over the group's draws.
fn Group.dated_keys(self) -> Size {
  (@sum_of_dated_keys / @draws).round().to_int_clamped(1, 1 << 56)
}

// The likelihood has one peak, so each round can rule out a third of the range.
fn likeliest_skew(groups: [Group]) -> F64 {
  var low = 0.0, high = steepest_skew
  for _ in 0..30 {
    invariant 0.0 <= low <= steepest_skew and 0.0 <= high <= steepest_skew

    lower = (2.0 * low + high) / 3.0
    higher = (low + 2.0 * high) / 3.0
    if log_likelihood(groups, lower) < log_likelihood(groups, higher) {
      low = lower
    } else {
      high = higher
    }
  }

  low.round_to(2)
}

// How likely the known ranks are at this skew, given that each draw named a dated key.
fn log_likelihood(groups: [Group], skew: F64) -> F64 {
  -groups.sum(
    group => skew * group.sum_of_log_ranks
      + group.dated_draws * total_weight(group.dated_keys(), skew).ln()
  )
}

// The share of draws that a skew gives the first ranks. `ranks` says how many of the dated keys.
fn expected_share(groups: [Group], skew: F64, live_keys: Int, ranks: fn(Size) -> Int) -> F64 {
  var draws = 0.0, expected = 0.0
  for group in groups {
    dated_keys = group.dated_keys()
    whole = total_weight(max(live_keys, dated_keys), skew)
    expected += group.draws * total_weight(ranks(dated_keys), skew) / whole
    draws += group.draws
  }

  expected / draws
}
