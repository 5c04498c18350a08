// Puts the estimates of a trace's settings together into a plan.
import ../mix { Mix }
import ../plan { Drift, Phase, Plan }
import ./bursts { Bursts }
import ./dating { Standing }
import ./draws
import ./drift
import ./initial_keys { estimate_initial_keys }
import ./newest
import ./popularity
import ./recording { Recording }
import ./repeats

// Trace.suggest has the claims about this. The initial keys are estimated unless they're given.
pub fn plan_for(recording: Recording, given_keys: Size?) -> Plan {
  // Only insertions say anything of age.
  if recording.counts.inserts == 0 { return ring_plan(recording, given_keys) }

  standings = dating.standings(recording.touches, recording.keys.size)
  var found =
    newest_first_plan(recording, given_keys, standings) else ring_plan(recording, given_keys)
  found.phases[0].victims = dating.victims(recording.touches, standings)
  found
}

// Returns none unless the trace clearly favors its latest insertions.
fn newest_first_plan(recording: Recording, given_keys: Size?, standings: [Standing]) -> Plan? {
  proved require recording.counts.inserts > 0
  proved require standings.size == recording.touches.size and dating.are_possible(standings)

  Recording { counts, touches, keys } = recording
  shares = draws.shares_under_newest_first(touches, standings)
  initial_keys = given_keys else estimate_initial_keys(recording, shares)
  key_draws = popularity.draws_by_key(touches, shares, keys.size)
  phase = Phase {
    operations: touches.size,
    mix: counts,
    skew: try newest.clear_skew(standings, shares, key_draws, keys_midway(initial_keys, counts)),
    repeat: repeats.suggest(touches, shares, Bursts(touches)),
    ranking: :newest_first,
  }

  Plan { initial_keys, phases: [phase] }
}

fn ring_plan(recording: Recording, given_keys: Size?) -> Plan {
  Recording { counts, touches, keys } = recording

  // Drift, repeats and skew all make keys come back sooner, so each is measured with the earlier
  // ones taken out.
  var steady_stretch = max(touches.size, 1)
  var shares = draws.shares_on_ring(touches, steady_stretch)
  bursts = Bursts(touches)
  period = drift.period(touches, shares, bursts, keys.size)
  if period is some(length) {
    steady_stretch = length / 4  // Most such stretches fall between two moves.
    shares = draws.shares_on_ring(touches, steady_stretch)
  }

  initial_keys = given_keys else estimate_initial_keys(recording, shares)
  live_keys = keys_midway(initial_keys, counts)
  collision = popularity.typical_collision_chance(touches, bursts.leave_out(shares), steady_stretch)
  phase = Phase {
    operations: touches.size,
    mix: counts,
    skew: if collision is some(chance) { popularity.skew_for(chance, live_keys) } else { 0.0 },
    repeat: repeats.suggest(touches, shares, bursts),
    drift: if period is some(length) { drift_for(length, live_keys, counts) } else { none },
  }

  Plan { initial_keys, phases: [phase] }
}

fn keys_midway(initial_keys: Size, counts: Mix) -> Int {
  max(initial_keys + (counts.inserts - counts.deletes) / 2, 1)
}

// Hot keys also change because they're deleted. The mix does that already, so it takes a faster
// change than that to suggest drift.
fn drift_for(period: Size, live_keys: Int, counts: Mix) -> Drift? {
  proved require live_keys >= 1

  turnovers = F64(counts.deletes) / F64(live_keys)
  if not drift.is_clearly_shorter(period, F64(counts.total()) / (1.0 + turnovers)) { return none }

  // This step replaces the hot keys, and leaves many moves before they come around again.
  Drift { period, step: live_keys.isqrt() }
}
