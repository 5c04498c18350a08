// Remembers which keys the latest operations named, so that one of them can be repeated.

pub type History {
  span: Size,                            // How many operations to remember.
  now: Size = 0,                         // How many have been recorded.
  keys: Deque<Int?> = Deque(),           // Oldest first, with none for a miss.
  last_touched: Map<Int, Size> = Map(),  // By key, for the keys that are remembered.
}

pub fn History.new(span: Size) -> History { History { span } }

// The number of operations that are remembered.
pub fn History.size(self) -> Size { @keys.size }

pub fn History.record(edit self, touched: Int?) {
  if @span == 0 { return }

  if @keys.size == @span {
    if @key_at_distance(@span) is some(oldest) { @last_touched.swap_remove(oldest) }
    @keys.pop_front()
  }

  @keys.push_back(touched)
  if touched is some(key) { @last_touched[key] = @now }
  @now += 1
}

// The key that was touched this many operations ago, unless it has been touched since. Repeating it
// then would give a shorter distance than was asked for.
pub fn History.key_at_distance(self, distance: Size) -> Int? {
  key = try try @keys.get(@keys.size - distance)
  if @last_touched.get(key) == @now - distance { key } else { none }
}
