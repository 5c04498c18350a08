// Checks what's suggested for traces whose keys are picked by age.
import workloads { Kind, Trace, Victims }

// The names sort in no relation to their numbers.
fn name_of(key: Int) -> Text { "post/{key *% 0x5851_f42d_4c95_7f2d}" }

fn record_all(edit log: Trace<Text>, kind: Kind, keys: [Text]) {
  for key in keys { log.record(kind, key) }
}

fn names(first: Int, end: Int) -> List<Text> {
  List.filled_by(end - first, offset => name_of(first + offset))
}

test "deletions are oldest first if there are 100, and 95% take the oldest key" {
  (keys, newest_deleted_first, victims) = each(
    (100, 0, Victims.oldest_key),
    (99, 0, Victims.any_key),
    (100, 100, Victims.any_key),
    (100, 5, Victims.oldest_key),
    (100, 6, Victims.any_key),
  )

  var log = Trace<Text>()
  record_all(edit log, :insert, names(0, keys))
  record_all(edit log, :delete, names(keys - newest_deleted_first, keys).reversed())
  record_all(edit log, :delete, names(0, keys - newest_deleted_first))
  expect log.suggest().phases[0].victims == victims
}

test "deletions of keys whose age is unknown count neither for oldest first nor against it" {
  (keys, victims) = each((100, Victims.oldest_key), (99, Victims.any_key))
  var log = Trace<Text>()
  record_all(edit log, :insert, names(0, keys))
  record_all(edit log, :delete, names(500, 600))
  record_all(edit log, :delete_miss, names(0, keys).reversed())
  record_all(edit log, :delete, names(0, keys) + names(0, keys))
  expect log.suggest().phases[0].victims == victims
}

test "only an insertion renews a key" {
  kind = each(Kind.insert, :update, :read)
  var log = Trace<Text>()
  record_all(edit log, :insert, names(0, 100))
  record_all(edit log, kind, names(0, 50))
  record_all(edit log, :delete, names(50, 100) + names(0, 50))
  expect (log.suggest().phases[0].victims is :oldest_key) == (kind is :insert)
}
