// Ten stretches, in each of which the busiest key has this many accesses.
fn touches_with(peaks: [Int; 10]) -> List<Touch?> {
  var touches = List<Touch?>()
  for peak in peaks {
    for step in 0..1000 {
      touches.push(Touch { key: if step < peak { 0 } else { step }, distance: none, kind: :read })
    }
  }

  touches
}

fn operations_left_out(touches: [Touch?]) -> Int {
  Bursts(touches).leave_out(List.filled(touches.size, 1.0)).count(weight => weight == 0.0)
}

test "a burst has over twice the usual peak and 15 more, in under a quarter of the stretches" {
  (peaks, in_bursts) = each(
    ([20, 20, 20, 55, 20, 20, 20, 20, 20, 20], 0),
    ([20, 20, 20, 56, 20, 20, 20, 20, 20, 20], 1000),
    ([900, 20, 20, 20, 20, 20, 20, 20, 20, 900], 2000),
    ([900, 20, 20, 900, 20, 20, 20, 20, 20, 900], 0),
  )

  expect operations_left_out(touches_with(peaks)) == in_bursts
}

test "a long load of keys doesn't make the reads after it a burst" {
  load = List<Touch?>.filled_by(50_000, key => Touch { key, distance: none, kind: :insert })
  expect operations_left_out(load + touches_with([500; 10])) == 0
}

expect Bursts([]).leave_out([]).is_empty()
