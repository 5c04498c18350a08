// Says which slot each key starts in.
//
// The initial keys are cut into one equal stretch for each hot spot, and the stretches take turns
// to fill the slots. With 9 keys and 3 hot spots, the order is 0 3 6 1 4 7 2 5 8. So one run of
// popular slots is several runs of neighboring keys. Any key that's left over starts in the slot
// with its own number.

pub type Layout { hot_spots: Size, stretch: Size } where hot_spots * stretch <= 1 << 56

pub fn Layout.new(keys: Size, hot_spots: Size) -> Layout {
  require hot_spots >= 1
  claim result.size() <= keys

  Layout { hot_spots, stretch: keys / hot_spots }
}

// The number of keys that aren't left over.
pub spec fn Layout.size(self) -> Int { @hot_spots * @stretch }

pub fn Layout.key_in(self, slot: Int) -> Int {
  claim if 0 <= slot < @size() { 0 <= result < @size() } else { result == slot }

  transpose(slot, @stretch, @hot_spots)
}

pub fn Layout.slot_of(self, key: Int) -> Int {
  claim if 0 <= key < @size() { 0 <= result < @size() } else { result == key }

  transpose(key, @hot_spots, @stretch)
}

pub proof fn Layout.is_one_to_one(self) {
  claim every slot: Int { @slot_of(@key_in(slot)) == slot }
  claim every key: Int { @key_in(@slot_of(key)) == key }
}

// Turns a cell's position in a grid that's read by rows into its position when read by columns.
fn transpose(position: Int, rows: Size, columns: Size) -> Int {
  if not (0 <= position < rows * columns) { return position }
  position % columns * rows + position / columns
}
