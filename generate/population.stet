// Tracks which keys are live, and keeps them in slots 0 to size - 1 so that a rank can pick one.
//
// A Layout works out the slot that each key starts in, and only keys that have moved are stored. So
// memory grows with the changes, and never beyond the number of live keys.
import ./age_index { AgeIndex }
import ./layout { Layout }

pub type Population {
  pub readonly size: Size,
  pub readonly next_key: Size,  // No key from here up has ever been live.
  pub readonly limit: Size,     // No key from here up will ever be live.
  layout: Layout,
  moved_keys: Map<Int, Int>,   // By slot.
  moved_slots: Map<Int, Int>,  // By key.
  ages: AgeIndex?,
}
  claim @size <= @next_key <= @limit and @layout.size() <= @next_key
  claim every slot, key in @moved_keys { 0 <= slot < @size and @moved_slots.get(key) == slot }
  claim every key, slot in @moved_slots { 0 <= key < @next_key and @moved_keys.get(slot) == key }

  // A key that has moved isn't also in the slot where it started.
  claim every key, _ in @moved_slots {
    @layout.slot_of(key) >= @size or @moved_keys.has(@layout.slot_of(key))
  }

  // The survivors are the live keys, followed by the keys that are yet to be inserted.
  claim if @ages is some(ages) {
    ages.limit == @limit
      and ages.count_older(@next_key) == @size
      and every key: Size { ages.has(key) == (@has(key) or key >= @next_key) }
  }

// Only a population that indexes ages can find keys by age, and the index slows its deletions.
pub fn Population.new(
  size: Size,
  limit: Size,
  hot_spots: Size = 1,
  indexes_ages: Bool = false,
) -> Population {
  require hot_spots >= 1 and size <= limit
  claim never allocates
  claim result.size == size and result.next_key == size and result.limit == limit
  claim result.indexes_ages() == indexes_ages
  claim every key: Int { result.has(key) == (0 <= key < size) }

  layout = Layout(size, hot_spots)
  ages = if indexes_ages { AgeIndex(limit) } else { none }
  Population { size, next_key: size, limit, layout, moved_keys: Map(), moved_slots: Map(), ages }
}

pub fn Population.indexes_ages(self) -> Bool { @ages is not none }

pub fn Population.has(self, key: Int) -> Bool {
  claim if result { 0 <= key < @next_key and @size > 0 }

  slot = @layout.slot_of(key)
  (0 <= slot < @size and not @moved_keys.has(slot)) or @moved_slots.has(key)
}

pub fn Population.key_at(self, slot: Int) -> Int {
  require 0 <= slot < @size
  claim @has(result) and 0 <= result < @next_key

  @moved_keys.get(slot) else @layout.key_in(slot)
}

// The live key that has rank - 1 newer ones.
pub fn Population.nth_newest(self, rank: Int) -> Int {
  require 1 <= rank <= @size
  claim @has(result) and 0 <= result < @next_key
  claim @count_from(result + 1) == rank - 1

  ages = @ages else panic("ages are kept for any plan that uses them")
  ages.key_at(@size - rank)
}

pub fn Population.oldest(self) -> Int {
  require @size > 0
  claim @has(result) and every key: Int {
    if @has(key) { result <= key }
  }

  @nth_newest(@size)
}

// Makes next_key live, in a new last slot.
pub fn Population.insert(edit self) {
  require @next_key < @limit
  claim @size == old @size + 1 and @next_key == old @next_key + 1
  claim every key: Int { @has(key) == (key == old @next_key or (old self).has(key)) }

  if @next_key != @size {
    @moved_keys[@size] = @next_key
    @moved_slots[@next_key] = @size
  }

  @size += 1
  @next_key += 1
}

// The key in the last slot fills the gap, so every other key keeps its slot and its popularity.
pub fn Population.delete(edit self, deleted: Int) {
  require @has(deleted)
  claim @size == old @size - 1 and @next_key == old @next_key
  claim every key: Int { @has(key) == (key != deleted and (old self).has(key)) }

  if edit @ages is some(ages) { ages.delete(deleted) }

  proof @layout.is_one_to_one()
  gap = @moved_slots.swap_remove(deleted) else @layout.slot_of(deleted)
  @size -= 1
  last_key = @moved_keys.swap_remove(@size) else @layout.key_in(@size)
  if gap != @size {
    @moved_keys[gap] = last_key
    @moved_slots[last_key] = gap
  }
}

// The number of live keys from this one up.
spec fn Population.count_from(self, key: Size) -> Int {
  decreases @next_key - key

  if key >= @next_key { 0 } else { Int(@has(key)) + @count_from(key + 1) }
}
