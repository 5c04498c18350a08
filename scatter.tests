test "every small scatter agrees with a walk around its range" {
  for range in 1..=24 {
    for stride in 1..=50 {
      var keys = List<Int>(), next = 0
      while not keys.has(next) {
        keys.push(next)
        next = (next + stride) % range
      }

      scatter = Scatter { stride, range }
      numbering = Numbering(scatter)
      expect scatter.distinct_keys() == keys.size
      expect List.filled_by(keys.size, number => numbering.key_of(number)) == keys
      for key in -range..=2 * range { expect numbering.number_of(key) == keys.find(key) }
    }
  }
}

type Setting = Int where 1 <= it <= 1 << 53

test "a key leads back to its number, at any size" (stride: Setting, range: Setting, pick: Size) {
  scatter = Scatter { stride, range }
  numbering = Numbering(scatter)
  for number in [pick % scatter.distinct_keys(), scatter.distinct_keys() - 1] {
    expect numbering.number_of(numbering.key_of(number)) == number
  }

  for key in [Int.min_value(), -1, range, Int.max_value()] {
    expect numbering.number_of(key) is none
  }
}
