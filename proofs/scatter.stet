// Why Euclid's algorithm finds a scatter's inverse, and why that undoes it.
part of scatter

// Whether this number's key is this one, modulo the range.
spec fn Scatter.leads_to(self, number: Int, key: Int) -> Bool {
  opaque

  @range >= 1 and (number * @stride - key) % @range == 0
}

proof fn Scatter.leads_to_difference(self, a: Int, a_key: Int, b: Int, b_key: Int, times: Int) {
  require @range >= 1 and @leads_to(a, a_key) and @leads_to(b, b_key)
  claim @leads_to((a - times * b).floor_mod(@range), a_key - times * b_key)

  a_laps = (a * @stride - a_key) / @range
  b_laps = (b * @stride - b_key) / @range
  dropped = (a - times * b).floor_div(@range)
  number = (a - times * b).floor_mod(@range)
  prove a * @stride - a_key == a_laps * @range
  prove b * @stride - b_key == b_laps * @range
  prove number == a - times * b - dropped * @range
  laps = a_laps - times * b_laps - dropped * @stride
  prove number * @stride - (a_key - times * b_key) == laps * @range
  division_is_unique(laps, @range, 0)
}

proof fn Numbering.inverse_undoes_stride(self, number: Int) {
  claim if 0 <= number < @scatter.range / @spacing {
    (@scatter.key_of(number) / @spacing * @inverse).floor_mod(@scatter.range / @spacing) == number
  }

  Scatter { stride, range } = @scatter
  keys = range / @spacing
  step = stride / @spacing
  prove range == keys * @spacing and stride == step * @spacing
  if 0 <= number < keys {
    laps = (number * stride).floor_div(range)
    place = number * step - laps * keys
    prove @scatter.key_of(number) == place * @spacing
    division_is_unique(place, @spacing, 0)

    inverse_laps = (@inverse * stride - @spacing) / range
    prove @inverse * stride - @spacing == inverse_laps * range
    prove (@inverse * step - 1 - inverse_laps * keys) * @spacing == 0
    prove @inverse * step == 1 + inverse_laps * keys
    prove place * @inverse == (number * inverse_laps - laps * @inverse) * keys + number
    division_is_unique(number * inverse_laps - laps * @inverse, keys, number)
  }
}

proof fn division_is_unique(quotient: Int, divisor: Int, rest: Int) {
  require 0 <= rest < divisor
  claim (quotient * divisor + rest).floor_mod(divisor) == rest
  claim quotient * divisor / divisor == quotient and quotient * divisor % divisor == 0
}

proof fn gcd_is_symmetric(a: Size, b: Size) {
  require a >= 1 and b >= 1
  claim a.gcd(b) == b.gcd(a)

  prove a.gcd(b) % b.gcd(a) == 0 and b.gcd(a) % a.gcd(b) == 0
}

proof fn remainder_keeps_gcd(a: Size, b: Size) {
  require b >= 1
  claim a.gcd(b) == b.gcd(a % b)

  before = a.gcd(b)
  after = b.gcd(a % b)
  divides_sum(before, a, b, -(a / b))
  divides_sum(after, a % b, b, a / b)
  prove a % b % before == 0 and a % after == 0
  prove before % after == 0 and after % before == 0
}

proof fn divides_sum(divisor: Int, a: Int, b: Int, times: Int) {
  require divisor >= 1 and a % divisor == 0 and b % divisor == 0
  claim (a + times * b) % divisor == 0

  quotient = a / divisor + times * (b / divisor)
  prove a + times * b == quotient * divisor
  division_is_unique(quotient, divisor, 0)
}
