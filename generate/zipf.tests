import random

test "each rank is drawn as often as Zipf's law says" {
  skew = each(0.0, 1e-300, 0.5, 0.99, 1.0 - 1e-15, 1.0, 1.0 + 1e-15, 2.5)
  ranks = each(1, 2, 12)
  draws = 40_000
  var zipf = Zipf(skew), rng = random.new(1), counts = List.filled(ranks, 0)
  _ = zipf.draw(edit rng, 1000)  // An earlier number of ranks must leave no mark.
  for _ in 0..draws { counts[zipf.draw(edit rng, ranks) - 1] += 1 }

  weights = List.filled_by(ranks, i => 1.0 / F64(i + 1).pow(skew))
  for i, count in counts {
    expected = F64(draws) * weights[i] / weights.sum()
    expect F64(count).is_near(expected, 4.0 * expected.sqrt())
  }
}

// The shares come from the sums' closed forms: 2 sqrt(n) for a skew of 1/2, and ln(n) + 0.5772
// for 1.
test "the hottest hundredth of a trillion ranks gets its share" {
  (skew, share) = each((0.0, 0.01), (0.5, 0.1), (1.0, 0.8367))
  var zipf = Zipf(skew), rng = random.new(2), hot = 0
  for _ in 0..40_000 {
    hot += Int(zipf.draw(edit rng, 1_000_000_000_000) <= 10_000_000_000)
  }

  expect (F64(hot) / 40_000.0).is_near(share, 0.006)
}

// The sum of rank^-skew for 50 ranks or more, by the trapezoid rule after the first 50.
fn summed_weights(ranks: Int, skew: F64) -> F64 {
  last = F64(ranks)
  power = 1.0 - skew
  curve = if skew == 1.0 { (last / 50.0).ln() } else { (last.pow(power) - 50.0.pow(power)) / power }
  first = List.filled_by(50, i => F64(i + 1).pow(-skew)).sum()
  first + curve + (last.pow(-skew) - 50.0.pow(-skew)) / 2.0
}

test "the hotter ranks get their share, at any skew and every size that a plan allows" (
  fraction: u8,
  seed: Int,
) {
  skew = F64(fraction) / 128.0
  draws = 10_000
  var zipf = Zipf(skew), rng = random.new(seed)
  for bits in [12, 24, 36, 44, 48, 51, 52, 53] {
    ranks = rng.between(1 << (bits - 1), 1 << bits)
    drawn = List.filled_by(draws, _ => zipf.draw(edit rng, ranks))
    for hotter in [ranks / 2, ranks / 16] {
      share = F64(drawn.count(rank => rank <= hotter)) / F64(draws)
      expected = summed_weights(hotter, skew) / summed_weights(ranks, skew)
      expect share.is_near(expected, 0.03)  // Six standard deviations, at the least.
    }
  }
}

test "an enormous skew always draws the first rank" {
  var zipf = Zipf(each(60.0, 1e6, F64.max_value())), rng = random.new(3)
  ranks = each(1, 2, 1 << 53)
  for _ in 0..1000 { expect zipf.draw(edit rng, ranks) == 1 }
}

test "a draw doesn't depend on the numbers of ranks before it" (sizes: List<u8>, seed: Int) {
  skew = each(0.5, 1.0, 2.0)
  var used = Zipf(skew), rng = random.new(seed), same_rng = random.new(seed)
  for size in sizes {
    var fresh = Zipf(skew)
    expect used.draw(edit rng, 1 + Int(size)) == fresh.draw(edit same_rng, 1 + Int(size))
  }
}

// That the loop ends isn't proved, so this looks for settings at which it would hardly ever accept.
test "draws seldom have to retry, at any skew and number of ranks" (fraction: u8, seed: Int) {
  scale = each(5e-324, 1e-16, 0.01, 1.0, 8.0, 60.0, 2000.0, 1e300)
  skew = each(scale * (0.5 + F64(fraction) / 256.0), 1.0 + scale, (1.0 - scale).abs())
  ranks = each(1, 2, 3, 1000, 1 << 32, (1 << 53) - 1, 1 << 53)
  var zipf = Zipf(skew), rng = random.new(seed), counter = random.new(seed)
  for _ in 0..50 { _ = zipf.draw(edit rng, ranks) }

  // Each try uses one random number.
  following = rng.next()
  expect List.filled_by(100, _ => counter.next()).has(following)
}
