// Works out how new each operation's key was, and whether deletions take the oldest.
//
// A trace only shows the age of a key that it has inserted, and not since deleted. Those keys are
// *dated*, and any others count as older.
import ../generate/age_index { AgeIndex }
import ../plan { Victims }
import ./touch { Touch }

const least_deletions = 100
const least_oldest_percent = 95

pub type Rank = Size where it >= 1

// How things stood just before an operation.
pub data Standing {
  dated_keys: Size,
  rank: Rank?,  // 1 if the operation's key is the newest of those, or none if it isn't among them.
}

// Returns one for each operation.
pub fn standings(touches: [Touch?], keys: Size) -> List<Standing> {
  proved require touch.has_keys_below(touches, keys)
  claim never panics
  claim terminates
  claim result.size == touches.size and are_possible(result)

  // A dated key is known to `index` by the position of its latest insertion among all insertions.
  var index = AgeIndex(touches.size), dates = List<Size?>.filled(keys, none)
  var insertions = 0, dated_keys = 0, found = List<Standing>()
  for at, entry in touches {
    invariant found.size == at and are_possible(found)
    invariant 0 <= insertions <= at and index.limit == touches.size and dates.size == keys
    invariant dated_keys == index.count_older(insertions)
    invariant every date: Int {
      if date >= insertions { index.has(date) }
    }

    invariant every key, dated in dates {
      if dated is some(date) {
        date < insertions and index.has(date) and every other in 0..key { dates[other] != date }
      }
    }

    proof index.counts_rise()
    Touch { key, kind, .. } = entry else {
      found.push(Standing { dated_keys, rank: none })
      continue
    }

    rank = dates[key].map(date => Rank(dated_keys - index.position_of(date)))
    found.push(Standing { dated_keys, rank })
    if kind is :insert | :delete and dates[key].take() is some(date) {
      index.delete(date)
      dated_keys -= 1
    }

    if kind is :insert {
      dates[key] = insertions
      insertions += 1
      dated_keys += 1
    }
  }

  found
}

pub fn victims(touches: [Touch?], standings: [Standing]) -> Victims {
  proved require standings.size == touches.size
  claim never panics

  var deletions = 0, of_oldest = 0
  for at, Standing { dated_keys, rank } in standings {
    if touches[at]?.kind != :delete or rank is none { continue }
    deletions += 1
    if rank == dated_keys { of_oldest += 1 }
  }

  if deletions >= least_deletions and 100 * of_oldest >= least_oldest_percent * deletions {
    :oldest_key
  } else {
    :any_key
  }
}

// Whether there are never more dated keys than earlier operations.
pub spec fn are_possible(standings: [Standing]) -> Bool {
  every at, standing in standings { standing.dated_keys <= at }
}
