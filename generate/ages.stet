// Finds keys by their order of age, however many have been deleted.
//
// Keys are numbered as they're inserted, so only deletions need recording. A *survivor* is a number
// that hasn't been deleted, even if it's yet to be inserted.
//
// A span of numbers lists its deleted keys until it has too many, and is then cut in half. That
// makes a tree with at most one level for each bit of a key. A span is forgotten along with its
// last survivor, so deleted keys only take memory while there are survivors near them.
//
// The tree is kept in a Map so that loops can edit it. A recursion can't be proved never to panic.

pub type Ages {
  pub readonly limit: Size,  // Every key is below this.
  survivors: Size,
  longest_list: Size,

  // A span that isn't here has lost either none of its keys, or all of them.
  nodes: Map<Span, Node> = Map(),
}

type Span { first: Size, end: Size }

// A span's deleted keys in order, or else the number of survivors in its older half.
type Node = listed(List<Int>) | halved(Size)

pub fn Ages.new(limit: Size, longest_list: Size = 128) -> Ages {
  Ages { limit, survivors: limit, longest_list }
}

// The survivor that has this many older ones.
pub fn Ages.key_at(self, position: Size) -> Int {
  var span = @whole(), skipped = 0
  loop {
    match @nodes.get(span) {
      none => return span.first + position - skipped
      some(:listed(deleted)) => return step_over(deleted, span.first + position - skipped)
      some(:halved(older)) => if position < skipped + older {
        span = span.older_half()
      } else {
        span = span.newer_half()
        skipped += older
      }
    }
  }
}

// The number of survivors that are older than this one.
pub fn Ages.position_of(self, key: Int) -> Int {
  var span = @whole(), skipped = 0
  loop {
    match @nodes.get(span) {
      none => return skipped + key - span.first
      some(:listed(deleted)) => return skipped + key - span.first - count_below(deleted, key)
      some(:halved(older)) => {
        if key >= span.middle() { skipped += older }
        span = span.half_with(key)
      }
    }
  }
}

pub fn Ages.delete(edit self, key: Int) {
  var span = @whole(), survivors = @survivors
  @survivors -= 1
  while survivors > 1 {
    match edit @nodes.get_or_insert(span, :listed([])) {
      :halved(older) => {
        if key < span.middle() {
          survivors = older
          older -= 1
        } else {
          survivors -= older
        }

        span = span.half_with(key)
      }
      :listed(deleted) => {
        deleted.insert(count_below(deleted, key), key)

        // A half that started with no survivors would never be forgotten.
        if @longest_list < deleted.size < span.older_half().size() { halve(edit @nodes, span) }
        return
      }
    }
  }

  while @nodes.swap_remove(span) is some(:halved(_)) { span = span.half_with(key) }
}

// If all the deleted keys are in one half, its own next deletion halves it again.
fn halve(edit nodes: Map<Span, Node>, span: Span) {
  some(:listed(deleted)) = nodes.swap_remove(span) else panic("only a list is halved")
  cut = count_below(deleted, span.middle())
  nodes[span.older_half()] = :listed(deleted[..cut])
  nodes[span.newer_half()] = :listed(deleted[cut..])
  nodes[span] = :halved(span.older_half().size() - cut)
}

// Moves a key up by one for each deleted key that it meets or passes.
fn step_over(deleted: [Int], start: Int) -> Int {
  var key = start
  for gap in deleted {
    if gap > key { break }
    key += 1
  }

  key
}

fn count_below(sorted: [Int], key: Int) -> Int { sorted.partition_point(other => other < key) }

fn Ages.whole(self) -> Span { Span { first: 0, end: @limit } }

fn Span.size(self) -> Int { @end - @first }
fn Span.middle(self) -> Size { (@first + @end) / 2 }
fn Span.older_half(self) -> Span { Span { first: @first, end: @middle() } }
fn Span.newer_half(self) -> Span { Span { first: @middle(), end: @end } }

fn Span.half_with(self, key: Int) -> Span {
  if key < @middle() { @older_half() } else { @newer_half() }
}
