// Turns a key's number into the key that a store sees, and back.

// The key of number n is (n * stride) mod range. Both are from 1 to 2^53.
pub data Scatter { stride: Int, range: Int }

// How many numbers get keys of their own, before the same keys come around again.
internal fn Scatter.distinct_keys(self) -> Int {
  require @stride >= 1 and @range >= 1

  @range / @stride.gcd(@range)
}

// A scatter, along with what it takes to undo it.
internal type Numbering {
  pub readonly scatter: Scatter,
  spacing: Int,  // Every key is a multiple of this.
  inverse: Int,  // A number whose key is `spacing`, modulo the range.
}

internal fn Numbering.new(scatter: Scatter) -> Numbering {
  require scatter.stride >= 1 and scatter.range >= 1

  // This is Euclid's algorithm, which keeps a number whose key is each remainder.
  var remainder = scatter.range, number = 0
  var next_remainder = scatter.stride, next_number = 1
  while next_remainder > 0 {
    quotient = remainder / next_remainder
    following = Int((number - i128(quotient) * next_number).floor_mod(scatter.range))
    (remainder, next_remainder) = (next_remainder, remainder % next_remainder)
    (number, next_number) = (next_number, following)
  }

  Numbering { scatter, spacing: remainder, inverse: number }
}

internal fn Numbering.key_of(self, number: Int) -> Int {
  product_mod(number, @scatter.stride, @scatter.range)
}

// The first number that has this key, or none if no number does.
internal fn Numbering.number_of(self, key: Int) -> Int? {
  number = product_mod(key / @spacing, @inverse, @scatter.range / @spacing)
  if @key_of(number) == key { number } else { none }
}

fn product_mod(a: Int, b: Int, modulus: Int) -> Int {
  require modulus >= 1

  Int((i128(a) * b).floor_mod(modulus))
}
