test "the skew is found from its exact collision chance" {
  skew = each(0.0, 0.3, 0.5, 1.0, 1.7, 4.0)
  weights = List.filled_by(each(2, 100, 5000), i => 1.0 / F64(i + 1).pow(skew))
  total = weights.sum()
  expect skew_for(weights.sum(weight => (weight / total).powi(2)), weights.size) == skew
}

expect undrawn_keys([], 0, []) == 0.0
expect undrawn_keys([5.0, 3.0, 9.0], 0, List.filled_by(17, at => at is 0 | 5 | 8)) == 0.0
expect undrawn_keys([1.0, 1.0, 1.0, 1.0, 2.0], 0, [true, false, true, true, true, true]) == 3.0

// Four keys that are each repeated at once, and then four that are repeated in a loop.
expect undrawn_keys([1.0; 4], 0, List.filled_by(8, at => at % 2 == 0)) == 6.0
expect undrawn_keys([1.0; 4], 0, List.filled_by(8, at => at < 4)) == 0.0

test "strays need a tenth of the draws at most, and a tenth of the other keys drawn just twice" {
  (once, twice, all_draws, strays) = each(
    (50, 0, 500.0, 50),
    (50, 0, 499.0, 0),
    (50, 10, 500.0, 40),
    (50, 11, 500.0, 0),
    (5, 10, 500.0, 0),
  )

  draws = List.filled(once, 1.0) + List.filled(twice, 2.0) + List.filled(100 - twice, 4.0)
  expect surplus_keys(draws, [], all_draws) == strays
}

test "regulars count toward neither tenth" {
  (all_draws, surplus) = each((1000.0, 350), (999.0, 0))
  regular_draws = List.filled(300, 1.0) + List.filled(100, 2.0)
  draws = regular_draws + List.filled(50, 1.0) + List.filled(100, 4.0)
  expect surplus_keys(draws, regular_draws, all_draws) == surplus
}

test is_regular {
  1.4, 1  => false
  1.4, 2  => true
  1.6, 4  => false
  1.6, 5  => true
  2.6, 10 => false
}

// A lull counts only if it and the discovery before it fill a tenth of the accesses.
expect discoveries_at_final_pace(List.filled_by(100, at => at <= 90)) == 10.0
expect discoveries_at_final_pace(List.filled_by(100, at => at <= 91)) == 20.0
