expect undrawn_keys(0, 0, []) == 0.0
expect undrawn_keys(0, 0, List.filled_by(17, at => at is 0 | 5 | 8)) == 0.0
expect undrawn_keys(4, 1, [true, false, true, true, true, true]) == 3.0

// Four keys that are each repeated at once, and then four that are repeated in a loop.
expect undrawn_keys(4, 0, List.filled_by(8, at => at % 2 == 0)) == 6.0
expect undrawn_keys(4, 0, List.filled_by(8, at => at < 4)) == 0.0

// Each group says how many keys it has, and each one's draws and visits.
fn census_of(groups: [(Int, F64, Int)]) -> Census {
  var census = Census {}
  for (keys, draws, visits) in groups {
    for _ in 0..keys { census.add(draws, visits, is_deleted: false) }
  }

  census
}

test "a census counts the keys that are drawn once and twice, and no others as either" {
  census = census_of([(4, 1.0, 1), (1, 2.0, 1), (1, 5.0, 1), (1, 3.0, 1), (1, 9.0, 1), (2, 0.0, 0)])
  expect census.named == 10 and census.drawn == 8 and census.drawn_again == 4
  expect census.once == 4 and census.twice == 1
}

test "strays need a tenth of the draws at most, and a tenth of the other keys drawn just twice" {
  (once, twice, all_draws, strays) = each(
    (50, 0, 500.0, 50),
    (50, 0, 499.0, 0),
    (50, 10, 500.0, 40),
    (50, 11, 500.0, 0),
    (5, 10, 500.0, 0),
  )

  census = census_of([(once, 1.0, 1), (twice, 2.0, 2), (100 - twice, 4.0, 4)])
  expect census.strays(all_draws) == strays and census.once_by_chance(all_draws) == once - strays
}

test "polled keys count toward neither tenth, and are never strays" {
  (all_draws, strays, by_chance) = each((1000.0, 50, 0), (999.0, 0, 350))
  census = census_of([(300, 1.0, 5), (100, 2.0, 5), (50, 1.0, 1), (100, 4.0, 4)])
  expect census.strays(all_draws) == strays and census.once_by_chance(all_draws) == by_chance
}

test is_polled {
  1.4, 1  => false
  1.4, 2  => true
  1.6, 4  => false
  1.6, 5  => true
  2.6, 10 => false
}

// A lull counts only if it and the discovery before it fill a tenth of the accesses.
expect discoveries_at_final_pace(List.filled_by(100, at => at <= 90)) == 10.0
expect discoveries_at_final_pace(List.filled_by(100, at => at <= 91)) == 20.0
