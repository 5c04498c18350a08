// Groups whole numbers from 1 up into bands whose numbers are all about as large, so that an
// estimate needs only a few cases for a wide range of distances, ranks or counts of keys.

// Each doubling has four bands, which start at 1 and at these multiples of its first number.
const starts = [0.25, 0.5, 0.75].map(power => power.exp2())
pub const count = 4 * 64

pub type Band = Int where 0 <= it < count

pub fn band_of(number: Size) -> Band {
  require number >= 1

  doublings = u64(number).bit_width() - 1
  multiple = F64(number) / F64(u64(1) << doublings)
  4 * doublings + starts.count(start => start <= multiple)
}

// Given how many runs go from 1 up to each length, counts their steps in each band.
pub fn steps_by_band(by_length: [Int]) -> List<F64> {
  claim never panics
  claim result.size == count

  var steps = List.filled(count, 0.0), at_least_as_long = 0.0
  for length in reverse 1..by_length.size {
    at_least_as_long += F64(by_length[length])
    steps[band_of(length)] += at_least_as_long
  }

  steps
}
