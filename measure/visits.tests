test "a visit spans at most a tenth of the accesses" {
  (places, visits) = each(([40, 45, 50], 1), ([40, 45, 51], 2), ([0, 11, 21], 2), ([0, 11, 22], 3))
  accessed = List<Size>.filled_by(100, at => if places.has(at) { 1 } else { 0 })
  expect count_by_key(accessed, 2)[1] == visits
}

expect count_by_key([], 1) == [0]
