// Turns a key's number into the key that a store sees, and back.
part proofs/scatter

// The key of number n is (n * stride) mod range. Both are from 1 to 2^53.
pub data Scatter { stride: Int, range: Int }

// A claim's arithmetic is exact, however large the product.
internal spec fn Scatter.key_of(self, number: Int) -> Int {
  opaque

  claim if @range >= 1 { 0 <= result < @range }

  if @range >= 1 { (number * @stride).floor_mod(@range) } else { 0 }
}

// How many numbers get keys of their own, before the same keys come around again.
internal fn Scatter.distinct_keys(self) -> Int {
  require @stride >= 1 and @range >= 1

  @range / @stride.gcd(@range)
}

// A scatter, along with what it takes to undo it.
internal type Numbering {
  pub readonly scatter: Scatter,
  spacing: Int,  // Every key is a multiple of this.
  inverse: Int,  // A number whose key is `spacing`, modulo the range.
}
  claim @scatter.stride >= 1 and @scatter.range >= 1
  claim @spacing == @scatter.stride.gcd(@scatter.range)
  claim @scatter.leads_to(@inverse, @spacing)

internal fn Numbering.new(scatter: Scatter) -> Numbering {
  require 1 <= scatter.stride <= 1 << 53 and 1 <= scatter.range <= 1 << 53
  claim never panics
  claim terminates
  claim result.scatter == scatter

  // This is Euclid's algorithm, which keeps a number whose key is each remainder.
  var remainder = scatter.range, number = 0
  var next_remainder = scatter.stride, next_number = 1
  proof gcd_is_symmetric(scatter.stride, scatter.range)
  while next_remainder > 0 {
    invariant 1 <= remainder <= 1 << 53 and 0 <= next_remainder <= 1 << 53
    invariant remainder.gcd(next_remainder) == scatter.stride.gcd(scatter.range)
    invariant scatter.leads_to(number, remainder) and scatter.leads_to(next_number, next_remainder)
    decreases next_remainder

    proof remainder_keeps_gcd(remainder, next_remainder)
    quotient = remainder / next_remainder
    following = Int((number - i128(quotient) * next_number).floor_mod(scatter.range))
    proof scatter.leads_to_difference(number, remainder, next_number, next_remainder, quotient)
    (remainder, next_remainder) = (next_remainder, remainder % next_remainder)
    (number, next_number) = (next_number, following)
  }

  Numbering { scatter, spacing: remainder, inverse: number }
}

internal fn Numbering.key_of(self, number: Int) -> Int {
  claim never panics
  claim result == @scatter.key_of(number)

  product_mod(number, @scatter.stride, @scatter.range)
}

// The first number that has this key, or none if no number does.
internal fn Numbering.number_of(self, key: Int) -> Int? {
  claim never panics
  claim every number: Int {
    (result == number)
      == (0 <= number < @scatter.distinct_keys() and @scatter.key_of(number) == key)
  } by {
    @inverse_undoes_stride(number)
  }

  candidate = product_mod(key / @spacing, @inverse, @scatter.range / @spacing)
  if @key_of(candidate) == key { candidate } else { none }
}

fn product_mod(a: Int, b: Int, modulus: Int) -> Int {
  require modulus >= 1

  Int((i128(a) * b).floor_mod(modulus))
}
