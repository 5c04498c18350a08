// Estimates how long a trace's hot keys stay hot.
//
// Two accesses match if they name the same key. With steady popularity, matches are equally common
// at every lag. With drift, they get rarer as the lag grows. If the hot keys are all replaced once
// a period, matches have halved at half a period.
import ./touch { Touch }

// Each band of lags is compared with the one that's this many doublings shorter.
const baseline_doublings = 3

// Returns none if the trace shows no drift.
pub fn period(touches: [Touch?], keys: Size) -> Size? {
  length = 2.0 * (try half_life(touches, keys))

  // The trace's ends cut off matches just as moves do, so a steady trace looks like one period.
  if length > 0.75 * F64(touches.size) { return none }
  Size(length.to_int() else panic("it's shorter than the trace"))
}

fn half_life(touches: [Touch?], keys: Size) -> F64? {
  // Band b has the lags from 2^b up to twice that.
  var rates = List<F64>()
  for band in 0..u64(touches.size).bit_width() {
    rates.push(matches_per_lag(touches, keys, 1 << band))
    if band <= baseline_doublings { continue }

    ratio = rates[band] / rates[band - baseline_doublings]
    earlier_ratio = rates[band - 1] / rates[band - 1 - baseline_doublings]
    if ratio < 0.5 <= earlier_ratio and exceeds_repeats(touches, rates) {
      earlier_lag = 0.75 * F64(1 << band)  // The middle of the band before.
      return earlier_lag * ((earlier_ratio - 0.5) / (earlier_ratio - ratio)).exp2()
    }
  }

  none
}

// The mean number of matches at each lag from `lag` up to twice that.
fn matches_per_lag(touches: [Touch?], keys: Size, lag: Size) -> F64 {
  var window = List.filled(keys, 0), matches = 0.0
  for now in lag..touches.size {
    if accessed_key(touches, now - lag) is some(entering) { window[entering] += 1 }
    if accessed_key(touches, now - 2 * lag) is some(leaving) { window[leaving] -= 1 }
    if accessed_key(touches, now) is some(key) { matches += F64(window[key]) }
  }

  matches / F64(lag)
}

fn accessed_key(touches: [Touch?], at: Int) -> Size? {
  touch = try try touches.get(at)
  if touch.is_access { touch.key } else { none }
}

// Repeats make matches commoner at short lags too. But if a share p of accesses are repeats, they
// give each access only p / (1 - p) extra matches, where a key that's hot for a while gives far
// more.
fn exceeds_repeats(touches: [Touch?], rates: [F64]) -> Bool {
  last_band = rates.size - 1
  var extra_matches = 0.0
  for band, rate in rates { extra_matches += (rate - rates[last_band]) * F64(1 << band) }

  accesses = F64(touches.count(entry => entry?.is_access == true))
  share = F64(touch.repeats_within(touches, 2 << last_band)) / accesses
  extra_matches / accesses > 1.0 + 2.0 * share / (1.0 - share)  // The rest is a margin for noise.
}
