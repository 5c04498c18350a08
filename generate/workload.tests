import ../plan { Ranking, Victims }

test "deletions are indexed only if some phase picks keys by age" {
  (ranking, victims, is_indexed) = each(
    (Ranking.ring, Victims.any_key, false),
    (Ranking.ring, Victims.popular_keys, false),
    (Ranking.ring, Victims.oldest_key, true),
    (Ranking.newest_first, Victims.any_key, true),
    (Ranking.newest_first, Victims.popular_keys, true),
    (Ranking.newest_first, Victims.oldest_key, true),
  )

  plain = Phase { operations: 10, mix: Mix { reads: 1, deletes: 1 }, skew: 1.0 }
  var phases: List<Phase> = [plain, plain]
  phases[each(0, 1)] = Phase { ..plain, ranking, victims }
  workload = Workload(Plan { initial_keys: 100, phases })
  expect workload.population.indexes_ages() == is_indexed
}
