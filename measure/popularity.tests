test "the skew is found from its exact collision chance" {
  skew = each(0.0, 0.3, 0.5, 1.0, 1.7, 4.0)
  weights = List.filled_by(each(2, 100, 5000), i => 1.0 / F64(i + 1).pow(skew))
  total = weights.sum()
  expect skew_for(weights.sum(weight => (weight / total).powi(2)), weights.size) == skew
}

expect undrawn_keys([], []) == 0.0
expect undrawn_keys([5.0, 3.0, 9.0], List.filled_by(17, at => at is 0 | 5 | 8)) == 0.0
expect undrawn_keys([1.0, 1.0, 1.0, 1.0, 2.0], [true, false, true, true, true, true]) == 3.0

// Four keys that are each repeated at once, and then four that are repeated in a loop.
expect undrawn_keys([1.0; 4], List.filled_by(8, at => at % 2 == 0)) == 6.0
expect undrawn_keys([1.0; 4], List.filled_by(8, at => at < 4)) == 0.0
