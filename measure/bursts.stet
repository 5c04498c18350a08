// Finds a trace's bursts, such as a client's retries of one key.
//
// Drift and skew are both measured by pairs of accesses that name the same key. A burst's pairs
// grow with the square of its length, so a short one can outweigh all the rest of the trace. An
// estimate leaves bursts out by giving their operations a weight of 0.
import ./touch { Touch }

const stretch_accesses = 1000

// A burst's peak is over this many times the usual one, plus a few accesses that could be chance.
const least_excess = 2
const noise_accesses = 15

// The operations from start up to end. The peak is the most accesses that any one key has there.
type Stretch { start: Size, end: Size, peak: Size }

// The stretches of a trace that hold a burst.
pub type Bursts { pub readonly operations: Size, stretches: List<Stretch> }
  claim every stretch in @stretches { stretch.end <= @operations }

pub fn Bursts.new(touches: [Touch?]) -> Bursts {
  claim never panics
  claim result.operations == touches.size

  stretches = cut_into_stretches(touches)

  // What a quarter of the stretches reach is part of the workload.
  peaks = stretches.map(stretch => stretch.peak).sorted()
  usual_peak = peaks.get(3 * peaks.size / 4) else 0

  Bursts {
    operations: touches.size,
    stretches: stretches.filter(
      stretch => stretch.peak > least_excess * usual_peak + noise_accesses
    ),
  }
}

// Takes a weight for each of the trace's operations, and sets those in bursts to 0.
pub fn Bursts.leave_out(self, take weights: List<F64>) -> List<F64> {
  proved require weights.size == @operations
  claim never panics
  claim result.size == @operations

  for Stretch { start, end, .. } in @stretches {
    for at in start..end { weights[at] = 0.0 }
  }

  weights
}

fn cut_into_stretches(touches: [Touch?]) -> List<Stretch> {
  claim never panics
  claim every stretch in result { stretch.end <= touches.size }

  var stretches = List<Stretch>(), keys = List<Size>(), start = 0
  for at, entry in touches {
    if touch.access_in(entry) is some(access) { keys.push(access.key) }
    if keys.size == stretch_accesses or at == touches.size - 1 {
      stretches.push(Stretch { start, end: at + 1, peak: most_of_one_key(keys) })
      keys.clear()
      start = at + 1
    }
  }

  stretches
}

fn most_of_one_key(keys: [Size]) -> Size {
  var counts = Map<Size, Int>()
  for key in keys { counts.increment(key) }
  counts.values().max() else 0
}
