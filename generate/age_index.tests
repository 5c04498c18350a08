import random

test "it behaves like a sorted list of the survivors" (limit: u8, longest: u8, seed: Int) {
  var model = List.filled_by(Int(limit) % 60, key => key), rng = random.new(seed)
  var ages = AgeIndex(model.size, longest_list: Int(longest) % 6)
  while not model.is_empty() {
    for position, key in model {
      expect ages.key_at(position) == key and ages.position_of(key) == position
    }

    ages.delete(model.remove(rng.below(model.size)))
  }

  expect ages.nodes.is_empty()
}

test "runs of deletions at both ends of 2^53 keys leave only short lists" {
  limit = 1 << 53
  var ages = AgeIndex(limit)
  for step in 0..1000 {
    ages.delete(step)
    ages.delete(limit - 1 - step)
    expect ages.key_at(0) == step + 1 and ages.key_at(ages.survivors - 1) == limit - 2 - step
    expect not ages.nodes.any((_, node) => node is :listed(deleted) and deleted.size > 256)
  }
}

test "a steady turnover of keys needs no more memory, even if the oldest stay" {
  (first, last) = each((0, 0), (0, 9), (3, 9), (9, 9))
  var ages = AgeIndex(1 << 14, longest_list: 4), rng = random.new(1)
  for _ in 0..10_000 {
    ages.delete(ages.key_at(rng.between(first, last)))
    expect ages.nodes.size < 60
  }
}
