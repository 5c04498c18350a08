import workloads { Mix, Trace }

test "a trace counts its operations, keys and repeats" {
  var log = Trace<Text>()
  log.record(:read, "ann")
  log.record(:insert, "bob")
  log.record(:read_miss, "cat")
  log.record(:update, "ann")  // Distance 3.
  log.record(:read, "ann")    // Distance 1.
  log.record(:delete, "bob")
  log.record(:read, "bob")  // The log must have dropped an insertion, so this is a new bob.

  expect log.counts == Mix { reads: 3, updates: 1, inserts: 1, deletes: 1, read_misses: 1 }
  expect log.distinct_keys() == 2
  expect [0, 1, 2, 3, 9].map(distance => log.repeats_within(distance)) == [0, 1, 1, 2, 2]
}
