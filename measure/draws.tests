// The proofs don't follow these floats, and a NaN among them would only show as "no repeats".
test "every share of a trace of loops is a probability" (loops: [(u8, u8); 6], stretch: u8) {
  var touches = List<Touch?>(), last_touched = Map<Int, Int>()
  for (first_key, length) in loops {
    for step in 0..Int(length) {
      key = Int(first_key) + step % (1 + Int(first_key) % 5)
      distance = last_touched.get(key).map(then => Size(touches.size - then))
      last_touched[key] = touches.size
      touches.push(Touch { key, distance, kind: if step % 11 != 10 { :read } else { :insert } })
    }
  }

  expect shares_on_ring(touches, 1 + Int(stretch)).all(share => 0.0 <= share <= 1.0)
}
