// Counts how often a trace comes back to each key, whether by draws or by repeats.
import ./touch

// Takes the key of each access. A visit starts with an access to a key, and takes in any others to
// that key within the next tenth of all the accesses.
pub fn count_by_key(accessed: [Size], keys: Size) -> List<Int> {
  proved require every key in accessed { key < keys }
  claim never panics
  claim result.size == keys
  claim every key in 0..keys {
    if touch.comes_back_to(accessed, key) { result[key] >= 2 }
  }

  longest = accessed.size / 10
  var visits = List.filled(keys, 0), starts = List.filled(keys, 0)
  for at, key in accessed {
    invariant every start in starts { 0 <= start <= at }
    invariant every earlier, named in accessed[..at] {
      visits[named] >= 2 or (visits[named] == 1 and 0 <= earlier - starts[named] <= longest)
    }

    if visits[key] > 0 and at - starts[key] <= longest { continue }
    visits[key] += 1
    starts[key] = at
  }

  visits
}
