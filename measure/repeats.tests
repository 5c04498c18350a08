test "a range is at most 7 times as wide as the nearer half of the repeats" {
  (far, far_repeats, farthest) = each((30, 90.0, 30), (31, 90.0, 12), (999, 110.0, 999))
  var by_distance = List.filled(1000, 0.0)
  by_distance[10] = 50.0
  by_distance[12] = 50.0
  by_distance[far] = far_repeats
  expect range_for(by_distance) == (10, farthest)
}
