// Ten stretches, in each of which the busiest key has this many accesses.
fn touches_with(peaks: [Int; 10]) -> List<Touch?> {
  var touches = List<Touch?>()
  for peak in peaks {
    for step in 0..1000 {
      touches.push(Touch { key: if step < peak { 0 } else { step }, distance: none, kind: :read })
    }
  }

  touches
}

test "a burst has over twice the usual peak and 15 more, in under a quarter of the stretches" {
  (peaks, in_bursts) = each(
    ([20, 20, 20, 55, 20, 20, 20, 20, 20, 20], 0),
    ([20, 20, 20, 56, 20, 20, 20, 20, 20, 20], 1000),
    ([900, 20, 20, 20, 20, 20, 20, 20, 20, 900], 2000),
    ([900, 20, 20, 900, 20, 20, 20, 20, 20, 900], 0),
  )

  expect find(touches_with(peaks)).count(in_burst => in_burst) == in_bursts
}

test "a long load of keys doesn't make the reads after it a burst" {
  load = List<Touch?>.filled_by(50_000, key => Touch { key, distance: none, kind: :insert })
  expect not find(load + touches_with([500; 10])).has(true)
}

expect find([]).is_empty()
