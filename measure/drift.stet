// Estimates how long a trace's hot keys stay hot.
//
// Two accesses match if they name the same key. With steady popularity, matches are equally common
// at every lag. With drift, they get rarer as the lag grows. If the hot keys are all replaced once
// a period, matches have halved at half a period.
//
// Repeats give short lags extra matches too, so there are two ways to be sure of drift.
import ./bursts { Bursts }
import ./touch { Touch }

// Each band of lags is compared with the one that's this many doublings shorter.
const baseline_doublings = 3

// This many extra matches could be chance, in a short trace.
const noise_matches = 100.0

// Returns none if the hot keys don't change. `draw_shares` has each operation's chance of being a
// draw, supposing that there's no drift. Bursts are left out, since their matches also die away.
pub fn period(touches: [Touch?], draw_shares: [F64], bursts: Bursts, keys: Size) -> Size? {
  proved require bursts.operations == touches.size
  proved require draw_shares.size == touches.size and touch.has_keys_below(touches, keys)
  claim never panics
  claim if result is some(length) { length >= 4 }

  access_weights = touch.access_weights(touches)
  accesses = access_weights.sum()
  draws = draw_shares.sum()
  strong = find_period(
    touches,
    bursts.leave_out(access_weights),
    keys,
    lag => allowance_among_accesses(accesses, repeats: F64(touch.repeats_within(touches, lag))),
  )

  // Strong drift is taken out along with the repeats, so the draws only show the weaker kind.
  length = strong else try find_period(
    touches,
    bursts.leave_out(draw_shares),
    keys,
    _ => allowance_among_draws(accesses, draws),
  )

  // The trace's ends cut off matches just as moves do, so a steady trace looks like one period.
  if is_clearly_shorter(length, F64(touches.size)) { length } else { none }
}

// Allows for the error in an estimated period.
pub fn is_clearly_shorter(estimate: Size, length: F64) -> Bool { F64(estimate) < 0.75 * length }

// It takes more extra matches than this among all the accesses to be sure of drift. If a share p of
// them are repeats, they give each access only p / (1 - p), and this asks for more than twice that.
fn allowance_among_accesses(accesses: F64, repeats: F64) -> F64 {
  share = repeats / accesses
  accesses * (1.0 + 2.0 * share / (1.0 - share))
}

// It takes fewer in what's left when repeats are taken out. A hot key's repeats can't be told from
// its draws, and leave each draw with up to p extra matches, so this asks for a little more.
fn allowance_among_draws(accesses: F64, draws: F64) -> F64 {
  share = 1.0 - draws / accesses
  draws * (share + 0.1)
}

// `allowance` gives the extra matches up to a lag that might not be due to drift.
fn find_period(touches: [Touch?], weights: [F64], keys: Size, allowance: fn(Int) -> F64) -> Size? {
  proved require weights.size == touches.size and touch.has_keys_below(touches, keys)

  // Band b has the lags from 2^b up to twice that.
  var rates = List<F64>(), matches = 0.0
  for band in 0..u64(touches.size).bit_width() {
    lag = 1 << band
    rates.push(matches_per_lag(touches, weights, keys, lag))
    matches += rates[band] * F64(lag)
    if band <= baseline_doublings { continue }

    ratio = rates[band] / rates[band - baseline_doublings]
    earlier_ratio = rates[band - 1] / rates[band - 1 - baseline_doublings]
    if not (ratio < 0.5 <= earlier_ratio and earlier_ratio.is_finite()) { continue }

    extra_matches = matches - rates[band] * F64(2 * lag - 1)
    if extra_matches > noise_matches + allowance(2 * lag) {
      earlier_lag = 0.75 * F64(lag)  // The middle of the band before.
      half_life = earlier_lag * ((earlier_ratio - 0.5) / (earlier_ratio - ratio)).exp2()
      return (2.0 * half_life).to_int_clamped(3 * lag / 2, 3 * lag)  // Twice each band's middle.
    }
  }

  none
}

// The mean number of matches at each lag from `lag` up to twice that.
fn matches_per_lag(touches: [Touch?], weights: [F64], keys: Size, lag: Size) -> F64 {
  proved require weights.size == touches.size and touch.has_keys_below(touches, keys)
  claim never panics

  var window = List.filled(keys, 0.0), matches = 0.0
  for now in lag..touches.size {
    entering = now - lag
    leaving = entering - lag
    if touches[entering]?.key is some(key) { window[key] += weights[entering] }
    if leaving >= 0 and touches[leaving]?.key is some(key) { window[key] -= weights[leaving] }
    if touches[now]?.key is some(key) { matches += weights[now] * window[key] }
  }

  matches / F64(lag)
}
