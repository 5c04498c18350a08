// Remembers which keys the latest operations named, so that one of them can be repeated.

pub type History {
  pub readonly span: Size,               // How many operations to remember.
  keys: List<Int?> = [],                 // A ring, with none for a miss.
  next: Size = 0,                        // Where in the ring the next operation goes.
  last_touched: Map<Int, Size> = Map(),  // Where in the ring each key's latest touch is.
}
  claim @next <= @keys.size <= @span and (@next < @span or @span == 0)
  claim @keys.size == @span or @next == @keys.size
  claim every key, at in @last_touched { at < @keys.size and @keys[at] == key }
  claim every at, touched in @keys {
    if touched is some(key) {
      @last_touched.get(key) is some(latest) and @distance_to(latest) <= @distance_to(at)
    }
  }

pub fn History.new(span: Size) -> History {
  claim never allocates
  claim result.size() == 0

  History { span }
}

// The number of operations that are remembered.
pub fn History.size(self) -> Size { @keys.size }

pub fn History.record(edit self, touched: Int?) {
  claim @has_added(touched, old self)

  if @span == 0 { return }

  if @next == @keys.size {
    @keys.push(touched)
  } else {
    if @key_at_distance(@span) is some(oldest) { @last_touched.swap_remove(oldest) }
    @keys[@next] = touched
  }

  if touched is some(key) { @last_touched[key] = @next }
  @next = (@next + 1) % @span
}

// The key that was touched this many operations ago, unless it has been touched since. Repeating it
// then would give a shorter distance than was asked for.
pub fn History.key_at_distance(self, distance: Size) -> Int? {
  claim every key: Int { (result == key) == @was_last_touched(key, distance) }

  if not (1 <= distance <= @keys.size) { return none }

  at = (@next - distance).floor_mod(@keys.size)
  key = try @keys[at]

  // If the key has a later touch, that one is at a nearer distance.
  prove @last_touched.get(key) is some(latest) and @touched_at(@distance_to(latest)) == key
  if @last_touched.get(key) == at { key } else { none }
}

// The claims above are written in terms of these definitions.

// The key that was touched this many operations ago, or none for a miss or a forgotten operation.
pub spec fn History.touched_at(self, distance: Int) -> Int? {
  if not (1 <= distance <= @keys.size) { return none }
  @keys[if distance <= @next { @next - distance } else { @next - distance + @keys.size }]
}

pub spec fn History.was_last_touched(self, key: Int, distance: Int) -> Bool {
  @touched_at(distance) == key and every nearer in 1..distance { @touched_at(nearer) != key }
}

// Whether this is the earlier history, with one more operation.
pub spec fn History.has_added(self, touched: Int?, before: History) -> Bool {
  @span == before.span
    and @size() == min(before.size() + 1, @span)
    and every distance in 1..=@size() {
      @touched_at(distance) == if distance == 1 { touched } else { before.touched_at(distance - 1) }
    }
}

spec fn History.distance_to(self, at: Int) -> Int {
  if at < @next { @next - at } else { @next - at + @keys.size }
}
