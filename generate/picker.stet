// Makes a workload's random choices.
import random { Rng }
import ../mix { Kind, Mix }
import ../plan { Drift, Phase, Victims }
import ./history { History }
import ./population { Population }
import ./zipf { Zipf }

// Searching every distance would cost each operation a pass over the history when few keys fit.
const repeat_attempts = 32

// Whether an operation's key was chosen as a repeat. With not_found, a repeat was wanted but no
// live key was found at its distances, so the key was drawn by popularity.
pub type Repeated = no | at_distance(Size) | not_found

pub type Picker {
  rng: Rng,
  zipf: Zipf,
  pub readonly history: History,

  // Ranks count up from this slot, and wrap around after the last one.
  pub readonly hottest_slot: Size = 0,
}

pub fn Picker.new(phases: [Phase], seed: Int) -> Picker {
  claim result.history.size() == 0 and result.hottest_slot == 0
  claim every phase in phases { (phase.repeat?.farthest else 0) <= result.history.span }

  farthest = phases.filter_map(phase => phase.repeat?.farthest).max() else 0
  Picker { rng: random.new(seed), zipf: Zipf(0.0), history: History(farthest) }
}

pub fn Picker.kind(edit self, mix: Mix) -> Kind {
  require mix.total() > 0
  claim mix.get(result) > 0

  mix.kind_of_ticket(@rng.below(mix.total()))
}

pub fn Picker.key(edit self, kind: Kind, phase: Phase, population: Population) -> (Int, Repeated) {
  require population.size > 0 or not kind.needs_live_key

  claim population.has(result.0) == kind.needs_live_key
  claim if kind is :insert { result.0 == population.next_key }
  claim if kind.is_miss { 0 <= result.0 < max(2 * population.next_key, 1) }

  // Reads and updates are repeats with the phase's chance, and nothing else ever is.
  claim if kind is :read | :update and phase.repeat is some(repeat) {
    any Rng.chance(_, chance) returned is_wanted {
      identical(chance, repeat.chance) and is_wanted == (result.1 is not :no)
    }
  } else {
    result.1 is :no
  }

  claim if result.1 is :at_distance(distance) { @history.was_last_touched(result.0, distance) }

  // The rest are drawn by popularity, with the phase's ranking and skew.
  claim if follows_popularity(kind, phase.victims, result.1) {
    any Picker.popular_key(_, settings, _) returned key {
      identical(settings, phase) and key == result.0
    }
  }

  // An oldest-first deletion never leaves an older key live.
  claim if kind is :delete and phase.victims is :oldest_key {
    every key: Int {
      if population.has(key) { result.0 <= key }
    }
  }

  claim Rng.chance.calls.size <= 1 and Picker.popular_key.calls.size <= 1

  match kind {
    :read | :update => @repeated_or_popular_key(phase, population)
    :insert => (population.next_key, :no)
    :delete => (@victim(phase, population), :no)
    :read_miss | :delete_miss => (@missing_key(population), :no)
  }
}

// Call this after each operation. A miss takes up a step of distance, but touches no key.
pub fn Picker.remember(edit self, kind: Kind, key: Int) {
  @history.record(if kind.is_miss { none } else { key })
}

// Call this after each operation. `emitted` counts the phase's operations, including that one.
pub fn Picker.move_hot_spots(edit self, drift: Drift?, emitted: Int, live_keys: Size) {
  // Deletions have removed the hottest slot, and the next one around the ring is the first.
  if @hottest_slot >= live_keys { @hottest_slot = 0 }

  Drift { period, step } = drift else return
  if emitted % period == 0 and live_keys > 0 { @hottest_slot = (@hottest_slot + step) % live_keys }
}

fn Picker.repeated_or_popular_key(
  edit self,
  phase: Phase,
  population: Population,
) -> (Int, Repeated) {
  require population.size > 0

  claim population.has(result.0)

  if phase.repeat is some(repeat) and @rng.chance(repeat.chance) {
    farthest = min(repeat.farthest, @history.size())
    if repeat.nearest <= farthest {
      for _ in 0..repeat_attempts {
        distance = @rng.between(repeat.nearest, farthest)
        key = @history.key_at_distance(distance) else continue
        if population.has(key) { return (key, :at_distance(distance)) }
      }
    }

    return (@popular_key(phase, population), :not_found)
  }

  (@popular_key(phase, population), :no)
}

fn Picker.victim(edit self, phase: Phase, population: Population) -> Int {
  require population.size > 0

  match phase.victims {
    :any_key => population.key_at(@rng.below(population.size))
    :popular_keys => @popular_key(phase, population)
    :oldest_key => population.oldest()
  }
}

fn Picker.popular_key(edit self, phase: Phase, population: Population) -> Int {
  require population.size > 0
  claim population.has(result)

  // Every live key has a rank, and the sampler is never left over from another skew.
  claim any Zipf.draw(zipf, _, ranks) returned rank {
    (zipf.skew == phase.skew or phase.skew.is_nan())
      and ranks == population.size
      and match phase.ranking {
        :ring => result == population.key_at((@hottest_slot + rank - 1) % ranks)
        :newest_first => result == population.nth_newest(rank)
      }
  }

  if phase.skew != @zipf.skew { @zipf = Zipf(phase.skew) }
  rank = @zipf.draw(edit @rng, population.size)
  match phase.ranking {
    :ring => population.key_at((@hottest_slot + rank - 1) % population.size)
    :newest_first => population.nth_newest(rank)
  }
}

// Stores often treat a deleted key differently from one that they've never seen, so this returns
// both: deleted keys in proportion to their share of all the keys so far.
fn Picker.missing_key(edit self, population: Population) -> Int {
  claim not population.has(result)

  key = @rng.between(0, population.next_key)
  if population.has(key) { key + population.next_key } else { key }
}

spec fn follows_popularity(kind: Kind, victims: Victims, repeated: Repeated) -> Bool {
  match kind {
    :read | :update => repeated is not :at_distance(_)
    :delete => victims is :popular_keys
    :insert | :read_miss | :delete_miss => false
  }
}
