// Remembers which keys the latest operations named, so that one of them can be repeated.

pub type History {
  span: Size,                            // How many operations to remember.
  keys: List<Int?> = [],                 // A ring, with none for a miss.
  next: Size = 0,                        // Where in the ring the next operation goes.
  last_touched: Map<Int, Size> = Map(),  // Where in the ring each key's latest touch is.
}
  claim @next <= @keys.size <= @span and (@next < @span or @span == 0)

pub fn History.new(span: Size) -> History { History { span } }

// The number of operations that are remembered.
pub fn History.size(self) -> Size { @keys.size }

pub fn History.record(edit self, touched: Int?) {
  if @span == 0 { return }

  if @next == @keys.size {
    @keys.push(touched)
  } else {
    if @key_at_distance(@span) is some(oldest) { @last_touched.swap_remove(oldest) }
    @keys[@next] = touched
  }

  if touched is some(key) { @last_touched[key] = @next }
  @next = (@next + 1) % @span
}

// The key that was touched this many operations ago, unless it has been touched since. Repeating it
// then would give a shorter distance than was asked for.
pub fn History.key_at_distance(self, distance: Size) -> Int? {
  if not (1 <= distance <= @keys.size) { return none }

  at = (@next - distance).floor_mod(@keys.size)
  key = try @keys[at]
  if @last_touched.get(key) == at { key } else { none }
}
