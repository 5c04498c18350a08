test "each kind holds as many tickets as it was counted" (kinds: List<Kind>) {
  var mix = Mix {}
  for kind in kinds { mix.increment(kind) }
  drawn = List.filled_by(mix.total(), ticket => mix.kind_of_ticket(ticket))
  expect drawn == kinds.sorted_by(kind => Int(kind))
}
