type Step = insert | delete(u8)

test "it behaves like a list of every key" (initial: u8, spots: u8, steps: List<Step>) {
  size = Int(initial) % 8
  var population = Population(size, limit: size + steps.size, hot_spots: 1 + Int(spots) % 3)
  var next_key = size
  var model = List.filled_by(size, slot => population.key_at(slot))
  expect model.sorted() == List.filled_by(size, key => key)
  for step in steps {
    match step {
      :insert => {
        population.insert()
        model.push(next_key)
        next_key += 1
      }
      :delete(pick) => if not model.is_empty() {
        population.delete(model.swap_remove(Int(pick) % model.size))
      }
    }

    expect List.filled_by(population.size, slot => population.key_at(slot)) == model
    for key in -1..=next_key { expect population.has(key) == model.has(key) }
  }
}

test "only changes take memory" {
  var population = Population(1_000_000_000_000, limit: 1 << 53)
  population.insert()
  expect population.moved_keys.is_empty()
  population.delete(7)
  expect population.key_at(7) == 1_000_000_000_000
  expect population.moved_keys.size == 1 and population.moved_slots.size == 1
}

test "a steady turnover of keys needs no more memory" {
  var population = Population(10, limit: 1010)
  for step in 0..1000 {
    population.delete(population.key_at(step % 10))
    population.insert()
  }

  expect population.moved_keys.size == 10 and population.moved_slots.size == 10
}
