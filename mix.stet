// The kinds of operation, and how many there are of each.

pub table Kind | needs_live_key: Bool | is_miss: Bool {
  read         | true                 | false
  update       | true                 | false
  insert       | false                | false
  delete       | true                 | false
  read_miss    | false                | true
  delete_miss  | false                | true
}

// A number for each kind of operation. A phase uses them as weights, which needn't add up to
// anything in particular, and a tally uses them as counts.
pub data Mix {
  reads: Size = 0,
  updates: Size = 0,
  inserts: Size = 0,
  deletes: Size = 0,
  read_misses: Size = 0,
  delete_misses: Size = 0,
}

pub fn Mix.get(self, kind: Kind) -> Size {
  match kind {
    :read => @reads
    :update => @updates
    :insert => @inserts
    :delete => @deletes
    :read_miss => @read_misses
    :delete_miss => @delete_misses
  }
}

pub fn Mix.total(self) -> Int {
  @reads + @updates + @inserts + @deletes + @read_misses + @delete_misses
}

internal fn Mix.increment(edit self, kind: Kind) {
  require @get(kind) < 1 << 56
  claim every other: Kind { @get(other) == (old self).get(other) + Int(other == kind) }
  claim @total() == (old self).total() + 1

  match kind {
    :read => @reads += 1
    :update => @updates += 1
    :insert => @inserts += 1
    :delete => @deletes += 1
    :read_miss => @read_misses += 1
    :delete_miss => @delete_misses += 1
  }
}

// Each kind holds as many tickets as its weight, so a uniform ticket gives a weighted kind.
internal fn Mix.kind_of_ticket(self, ticket: Int) -> Kind {
  require 0 <= ticket < @total()
  claim @get(result) > 0

  var tickets = 0
  for kind in Kind.all {
    tickets += @get(kind)
    if ticket < tickets { return kind }
  }

  panic("the weights add up to the total")
}
