// Why Euclid's algorithm finds a scatter's inverse, and why that undoes it.
part of scatter

// Whether this number's key is this one, modulo the range.
spec fn Scatter.leads_to(self, number: Int, key: Int) -> Bool {
  opaque

  @range >= 1 and (number * @stride - key) % @range == 0
}

proof fn Scatter.leads_to_difference(self, a: Int, a_key: Int, b: Int, b_key: Int, times: Int) {
  require @range >= 1 and @leads_to(a, a_key) and @leads_to(b, b_key)
  claim @leads_to((a - times * b).floor_mod(@range), a_key - times * b_key)
}

proof fn Numbering.inverse_undoes_stride(self, number: Int) {
  claim if 0 <= number < @scatter.range / @spacing {
    (@scatter.key_of(number) / @spacing * @inverse).floor_mod(@scatter.range / @spacing) == number
  }

  Scatter { stride, range } = @scatter
  keys = range / @spacing
  step = stride / @spacing
  if 0 <= number < keys {
    laps = (number * stride).floor_div(range)
    place = number * step - laps * keys
    prove @scatter.key_of(number) == place * @spacing
    division_is_unique(place, @spacing, 0)

    inverse_laps = (@inverse * stride - @spacing) / range
    prove @inverse * step == 1 + inverse_laps * keys

    // So the inverse takes a key's place back to its number, give or take whole laps.
    prove place * @inverse == (number * inverse_laps - laps * @inverse) * keys + number
  }
}

proof fn division_is_unique(quotient: Int, divisor: Int, rest: Int) {
  require 0 <= rest < divisor
  claim (quotient * divisor + rest).floor_mod(divisor) == rest
  claim quotient * divisor / divisor == quotient and quotient * divisor % divisor == 0
}

proof fn gcd_is_symmetric(a: Size, b: Size) {
  require a >= 1 and b >= 1
  claim a.gcd(b) == b.gcd(a)
}

proof fn remainder_keeps_gcd(a: Size, b: Size) {
  require b >= 1
  claim a.gcd(b) == b.gcd(a % b)
}
