// Makes a workload's random choices.
import random { Rng }
import ../mix { Kind, Mix }
import ../plan { Drift, Phase }
import ./population { Population }
import ./zipf { Zipf }

pub type Picker {
  rng: Rng,
  zipf: Zipf,

  // Ranks count up from this slot, and wrap around after the last one.
  hottest_slot: Size = 0,
}

pub fn Picker.new(seed: Int) -> Picker { Picker { rng: random.new(seed), zipf: Zipf(0.0) } }

pub fn Picker.kind(edit self, mix: Mix) -> Kind {
  require mix.total() > 0
  claim mix.get(result) > 0

  mix.kind_of_ticket(@rng.below(mix.total()))
}

pub fn Picker.key(edit self, kind: Kind, phase: Phase, population: Population) -> Int {
  require population.size > 0 or not kind.needs_live_key
  claim population.has(result) == kind.needs_live_key
  claim if kind is :insert { result == population.next_key }

  match kind {
    :read | :update => @popular_key(phase.skew, population)
    :insert => population.next_key
    :delete => match phase.victims {
      :any_key => population.key_at(@rng.below(population.size))
      :popular_keys => @popular_key(phase.skew, population)
    }
    :read_miss | :delete_miss => @missing_key(population)
  }
}

// Call this after each operation. `emitted` counts the phase's operations, including that one.
pub fn Picker.move_hot_spots(edit self, drift: Drift?, emitted: Int, live_keys: Size) {
  // Deletions have removed the hottest slot, and the next one around the ring is the first.
  if @hottest_slot >= live_keys { @hottest_slot = 0 }

  Drift { period, step } = drift else return
  if emitted % period == 0 and live_keys > 0 { @hottest_slot = (@hottest_slot + step) % live_keys }
}

fn Picker.popular_key(edit self, skew: F64, population: Population) -> Int {
  require population.size > 0
  claim population.has(result)

  if skew != @zipf.skew { @zipf = Zipf(skew) }
  rank = @zipf.draw(edit @rng, population.size)
  population.key_at((@hottest_slot + rank - 1) % population.size)
}

// Stores often treat a deleted key differently from one that they've never seen, so this returns
// both: deleted keys in proportion to their share of all the keys so far.
fn Picker.missing_key(edit self, population: Population) -> Int {
  claim not population.has(result)

  key = @rng.between(0, population.next_key)
  if population.has(key) { key + population.next_key } else { key }
}
