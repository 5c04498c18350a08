type Few = Int where 0 <= it <= 5

test "it agrees with a search of every operation" (span: Few, touches: List<Few?>) {
  var history = History(span)
  for now, touched in touches {
    history.record(touched)
    expect history.keys.size <= span and history.last_touched.size <= span
    for distance in 1..=6 {
      then = now + 1 - distance
      is_latest =
        distance <= span and then >= 0 and not touches[then + 1..now + 1].has(touches[then])
      expect history.key_at_distance(distance) == if is_latest { touches[then] } else { none }
    }
  }
}
