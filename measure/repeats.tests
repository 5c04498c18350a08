// The proofs don't follow these floats, and a NaN among them would only show as "no repeats".
test "every share of a trace of loops is a probability" (loops: [(u8, u8); 6], stretch: u8) {
  var touches = List<Touch?>(), last_touched = Map<Int, Int>()
  for (first_key, length) in loops {
    for step in 0..Int(length) {
      key = Int(first_key) + step % (1 + Int(first_key) % 5)
      distance = last_touched.get(key).map(then => Size(touches.size - then))
      last_touched[key] = touches.size
      touches.push(Touch { key, distance, kind: if step % 11 != 10 { :read } else { :insert } })
    }
  }

  expect draw_shares(touches, 1 + Int(stretch)).all(share => 0.0 <= share <= 1.0)
}

test "a range is at most 7 times as wide as the nearer half of the repeats" {
  (far, far_repeats, farthest) = each((30, 90.0, 30), (31, 90.0, 12), (999, 110.0, 999))
  var by_distance = List.filled(1000, 0.0)
  by_distance[10] = 50.0
  by_distance[12] = 50.0
  by_distance[far] = far_repeats
  expect range_for(by_distance) == (10, farthest)
}
