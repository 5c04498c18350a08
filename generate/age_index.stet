// Finds keys by their order of age, however many have been deleted.
//
// Keys are numbered as they're inserted, so only deletions need recording. A *survivor* is a number
// that hasn't been deleted, even if it's yet to be inserted.
//
// A span of numbers lists its deleted keys until it has too many, and is then cut in half. That
// makes a tree with at most one level for each bit of a key. A span is forgotten along with its
// last survivor, so deleted keys only take memory while there are survivors near them.
//
// The tree is kept in a Map so that loops can edit it. A recursion can't be proved never to panic.
part proofs/age_index

pub type AgeIndex {
  pub readonly limit: Size,  // Every key is below this.
  survivors: Size,
  longest_list: Size,

  // A span that isn't here has lost either none of its keys, or all of them.
  nodes: Map<Span, Node> = Map(),
  gone: ProofOnly<List<Int>> = proof_only([]),  // Every key that has been deleted.
}
  claim @survivors == survivors_below(@gone, @limit)
  claim is_right(@nodes, @gone, Span { first: 0, end: @limit })

type Span { first: Size, end: Size } where first <= end

// A span's deleted keys in order, or else the number of survivors in its older half.
type Node = listed(List<Int>) | halved(Size)

pub fn AgeIndex.new(limit: Size, longest_list: Size = 128) -> AgeIndex {
  claim result.limit == limit
  claim every key: Int { result.has(key) and result.count_older(key) == max(key, 0) }

  AgeIndex { limit, survivors: limit, longest_list }
}

// The survivor that has this many older ones.
pub fn AgeIndex.key_at(self, position: Size) -> Int {
  proved require position < @count_older(@limit)
  claim never panics
  claim 0 <= result < @limit and @has(result) and @count_older(result) == position

  var span = @whole(), skipped = 0
  loop {
    invariant is_right(@nodes, @gone, span) and span.end <= @limit
    invariant skipped == @count_older(span.first) and skipped <= position < @count_older(span.end)

    proof list_counts_survivors(@gone, span, list_in(@nodes, span))
    match @nodes.get(span) {
      none => return span.first + position - skipped
      some(:listed(deleted)) => return step_over(deleted, span.first + position - skipped)
      some(:halved(older)) => if position < skipped + older {
        span = span.older_half()
      } else {
        span = span.newer_half()
        skipped += older
      }
    }
  }
}

// The number of survivors that are older than this one.
pub fn AgeIndex.position_of(self, key: Int) -> Int {
  proved require 0 <= key < @limit and @has(key)
  claim never panics
  claim terminates
  claim result == @count_older(key)

  var span = @whole(), skipped = 0
  loop {
    invariant is_right(@nodes, @gone, span) and span.first <= key < span.end
    invariant skipped == @count_older(span.first)
    decreases span.size()

    proof survivors_rise(@gone)
    proof list_counts_survivors(@gone, span, list_in(@nodes, span))
    match @nodes.get(span) {
      none => return skipped + key - span.first
      some(:listed(deleted)) => return skipped + key - span.first - count_below(deleted, key)
      some(:halved(older)) => {
        if key >= span.middle() { skipped += older }
        span = span.half_with(key)
      }
    }
  }
}

pub fn AgeIndex.delete(edit self, key: Int) {
  proved require 0 <= key < @limit and @has(key)
  claim never panics
  claim terminates
  claim @limit == old @limit
  claim every other: Int { @has(other) == (other != key and (old self).has(other)) }
  claim every other: Int {
    @count_older(other) == (old self).count_older(other) - Int(key < other)
  }

  spec before = @gone
  spec whole = @whole()
  proof deletion_lowers_counts(before, key)
  proof nothing_is_around_whole(@nodes, before + [key], whole)

  var span = @whole(), survivors = @survivors
  @gone = proof_only(before + [key])
  @survivors -= 1
  while survivors > 1 {
    invariant span.first <= key < span.end and survivors == survivors_in(before, span)
    invariant is_right(@nodes, before, span)
    invariant is_right_around(@nodes, @gone, whole, span)
    decreases span.size()

    spec nodes_before = @nodes
    match edit @nodes.get_or_insert(span, :listed([])) {
      :halved(older) => {
        if key < span.middle() {
          survivors = older
          older -= 1
        } else {
          survivors -= older
        }

        proof deletion_moves_down(nodes_before, @nodes, before, key, whole, span)
        span = span.half_with(key)
      }
      :listed(deleted) => {
        at = count_below(deleted, key)
        deleted.insert(at, key)
        length = deleted.size
        proof deletion_is_listed(
          before,
          key,
          span,
          list_in(nodes_before, span),
          list_in(@nodes, span),
          at,
        )

        // A half that started with no survivors would never be forgotten.
        if @longest_list < length < span.older_half().size() { halve(edit @nodes, span, @gone) }
        proof edit_is_finished(nodes_before, @nodes, @gone, whole, span)
        return
      }
    }
  }

  spec nodes_before = @nodes
  forget(edit @nodes, span, key)
  proof survivors_rise(before)
  proof edit_is_finished(nodes_before, @nodes, @gone, whole, span)
}

// Removes a span that has lost its last survivor, and the spans inside it that held that key.
fn forget(edit nodes: Map<Span, Node>, span: Span, key: Int) {
  claim terminates
  claim not nodes.has(span) and agree_outside(old nodes, nodes, span)

  var inner = span
  loop {
    invariant is_inside(inner, span) and agree_outside(old nodes, nodes, span)
    decreases nodes.size

    some(:halved(_)) = nodes.swap_remove(inner) else return
    inner = inner.half_with(key)
  }
}

// If all the deleted keys are in one half, its own next deletion halves it again.
fn halve(edit nodes: Map<Span, Node>, span: Span, gone: ProofOnly<List<Int>>) {
  proved require span.size() >= 2
  proved require nodes.get(span) is some(:listed(keys)) and lists(gone, span, keys)
  claim never panics
  claim is_right(nodes, gone, span) and agree_outside(old nodes, nodes, span)

  some(:listed(deleted)) = nodes.swap_remove(span) else panic("only a list is halved")
  cut = count_below(deleted, span.middle())
  proof list_splits(gone, span, deleted, cut)
  nodes[span.older_half()] = :listed(deleted[..cut])
  nodes[span.newer_half()] = :listed(deleted[cut..])
  nodes[span] = :halved(span.older_half().size() - cut)
}

// Moves a key up by one for each deleted key that it meets or passes.
fn step_over(deleted: [Int], start: Size) -> Int {
  proved require is_rising(deleted)
  claim never panics
  claim is_cut(deleted, result - start, result) and is_cut(deleted, result - start, result + 1)

  var key: Int = start
  for gap in deleted {
    if gap > key { break }
    key += 1
  }

  key
}

fn count_below(sorted: [Int], key: Int) -> Int {
  proved require is_rising(sorted)
  claim is_cut(sorted, result, key)

  sorted.partition_point(other => other < key)
}

fn AgeIndex.whole(self) -> Span { Span { first: 0, end: @limit } }

fn Span.size(self) -> Int { @end - @first }
fn Span.middle(self) -> Size { (@first + @end) / 2 }
fn Span.older_half(self) -> Span { Span { first: @first, end: @middle() } }
fn Span.newer_half(self) -> Span { Span { first: @middle(), end: @end } }

fn Span.half_with(self, key: Int) -> Span {
  if key < @middle() { @older_half() } else { @newer_half() }
}

// The claims above are written in terms of these definitions.

pub spec fn AgeIndex.has(self, key: Int) -> Bool { not @gone.has(key) }

pub spec fn AgeIndex.count_older(self, key: Int) -> Int { survivors_below(@gone, key) }

pub proof fn AgeIndex.counts_rise(self) {
  claim every low: Int, high: Int {
    if 0 <= low < high { @count_older(low) + Int(@has(low)) <= @count_older(high) }
  }
}

spec fn survivors_below(gone: [Int], key: Int) -> Int {
  claim 0 <= result <= max(key, 0)
  claim if gone.is_empty() { result == max(key, 0) }

  if key <= 0 { 0 } else { survivors_below(gone, key - 1) + Int(not gone.has(key - 1)) }
}
