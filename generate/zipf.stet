// Draws ranks whose popularity follows Zipf's law, in constant memory and constant expected time.
//
// The method is rejection-inversion (Hörmann and Derflinger, 1996). Rank k has the weight k^-skew,
// and the area under the curve x^-skew from k - 1/2 to k + 1/2 is slightly more than that. So we
// pick a point in the whole area, and draw again if it falls in a rank's surplus.
import random { Rng }

// Above this rank, a surplus is far smaller than the area's rounding error, so a test for it could
// only throw away good draws. A lower limit would change the streams of smaller stores.
const last_tested_rank = 1 << 44

pub type Zipf {
  pub readonly skew: F64,

  // A point that's no further than this below its rank can't be in the surplus.
  safe_margin: F64,

  // The area is kept between draws, since the number of ranks often stays the same.
  ranks: Int = 0,
  area: F64 = 0.0,
  first_rank_end: F64,
}
  claim identical(@first_rank_end, area_to(1.5, @skew))
  claim @ranks == 0 or identical(@area, whole_area(@ranks, @skew, @first_rank_end))

pub fn Zipf.new(skew: F64) -> Zipf {
  Zipf {
    skew,
    safe_margin: 2.0 - point_with_area(area_to(2.5, skew) - weight(2, skew), skew),
    first_rank_end: area_to(1.5, skew),
  }
}

// Rank 1 is the most popular.
pub fn Zipf.draw(edit self, edit rng: Rng, ranks: Int) -> Int {
  require ranks >= 1
  claim 1 <= result <= ranks

  // The area is never left over from another number of ranks, which would keep a growing store from
  // drawing its new keys.
  claim identical(@skew, old @skew)
  claim @skew == 0.0 or identical(@area, whole_area(ranks, @skew, @first_rank_end))

  if @skew == 0.0 { return 1 + rng.below(ranks) }
  if ranks != @ranks {
    @ranks = ranks
    @area = whole_area(ranks, @skew, @first_rank_end)
  }

  loop {
    // Rank 1 is given exactly its weight, because a steep curve would make its surplus huge.
    past_first_rank = rng.float() * @area - 1.0
    if past_first_rank < 0.0 { return 1 }

    area = @first_rank_end + past_first_rank
    point = point_with_area(area, @skew)
    rank = point.round().to_int(1, ranks) else continue  // Rounding can overshoot the last rank.
    if rank > last_tested_rank or F64(rank) - point <= @safe_margin { return rank }
    if area >= area_to(F64(rank) + 0.5, @skew) - weight(rank, @skew) { return rank }
  }
}

pub fn weight(rank: Int, skew: F64) -> F64 { F64(rank).pow(-skew) }

// The area under the curve from 1 to a point. expm1 keeps it accurate when the skew is near 1.
pub fn area_to(point: F64, skew: F64) -> F64 {
  power = 1.0 - skew
  if power == 0.0 { point.ln() } else { (power * point.ln()).expm1() / power }
}

// The area that a point is picked from: the first rank's weight, and the curve over the other
// ranks.
fn whole_area(ranks: Int, skew: F64, first_rank_end: F64) -> F64 {
  1.0 + (area_to(F64(ranks) + 0.5, skew) - first_rank_end)
}

// The inverse of area_to.
fn point_with_area(area: F64, skew: F64) -> F64 {
  power = 1.0 - skew
  if power == 0.0 { area.exp() } else { ((power * area).log1p() / power).exp() }
}
