// What makes the tree right, and why each edit keeps it so.
part of age_index

// Whether the tree from this span down describes the keys that are gone.
spec fn is_right(nodes: Map<Span, Node>, gone: [Int], span: Span) -> Bool {
  decreases span.size()

  match nodes.get(span) {
    none => survivors_in(gone, span) == 0 or lists(gone, span, [])
    some(:listed(keys)) => lists(gone, span, keys)
    some(:halved(older)) => span.size() >= 2
      and older == survivors_in(gone, span.older_half())
      and is_right(nodes, gone, span.older_half())
      and is_right(nodes, gone, span.newer_half())
  }
}

// Whether the whole tree will be right once this span is, so long as nothing outside it changes.
spec fn is_right_around(nodes: Map<Span, Node>, gone: [Int], whole: Span, span: Span) -> Bool {
  opaque

  every edited: Map<Span, Node> {
    if agree_outside(nodes, edited, span) and is_right(edited, gone, span) {
      is_right(edited, gone, whole)
    }
  }
}

spec fn lists(gone: [Int], span: Span, keys: [Int]) -> Bool {
  is_rising(keys)
    and (every key in keys { span.first <= key < span.end and gone.has(key) })
    and every key in span.first..span.end {
      if gone.has(key) { keys.has(key) }
    }
}

spec fn list_in(nodes: Map<Span, Node>, span: Span) -> [Int] {
  if nodes.get(span) is some(:listed(keys)) { keys } else { [] }
}

spec fn survivors_in(gone: [Int], span: Span) -> Int {
  survivors_below(gone, span.end) - survivors_below(gone, span.first)
}

spec fn is_rising(keys: [Int]) -> Bool {
  every later in 0..keys.size {
    every earlier in 0..later { keys[earlier] < keys[later] }
  }
}

// Whether exactly the first `cut` keys are below the bound.
spec fn is_cut(keys: [Int], cut: Int, bound: Int) -> Bool {
  0 <= cut <= keys.size and every at, key in keys { (key < bound) == (at < cut) }
}

spec fn is_inside(inner: Span, outer: Span) -> Bool {
  outer.first <= inner.first and inner.end <= outer.end
}

spec fn agree_outside(nodes: Map<Span, Node>, edited: Map<Span, Node>, span: Span) -> Bool {
  every other: Span {
    is_inside(other, span) or identical(edited.get(other), nodes.get(other))
  }
}

proof fn survivors_rise(gone: [Int]) {
  claim every low: Int, high: Int {
    if 0 <= low < high {
      survivors_below(gone, low) + Int(not gone.has(low)) <= survivors_below(gone, high)
    }
  }
}

proof fn deletion_lowers_counts(gone: [Int], key: Int) {
  require key >= 0 and not gone.has(key)
  claim every other: Int {
    survivors_below(gone + [key], other) == survivors_below(gone, other) - Int(key < other)
  }
}

proof fn cut_counts_survivors(gone: [Int], span: Span, keys: [Int], cut: Int, bound: Int) {
  require lists(gone, span, keys) and span.first <= bound <= span.end and is_cut(keys, cut, bound)
  claim survivors_below(gone, bound) == survivors_below(gone, span.first) + bound - span.first - cut
  decreases bound

  if bound > span.first {
    cut_counts_survivors(gone, span, keys, cut - Int(gone.has(bound - 1)), bound - 1)
  }
}

proof fn list_counts_survivors(gone: [Int], span: Span, keys: [Int]) {
  claim if lists(gone, span, keys) { survivors_in(gone, span) == span.size() - keys.size } by {
    cut_counts_survivors(gone, span, keys, keys.size, span.end)
  }

  claim every cut: Int, bound: Int {
    if lists(gone, span, keys) and span.first <= bound <= span.end and is_cut(keys, cut, bound) {
      survivors_below(gone, bound) == survivors_below(gone, span.first) + bound - span.first - cut
    }
  }
}

proof fn list_splits(gone: [Int], span: Span, keys: [Int], cut: Int) {
  require lists(gone, span, keys) and is_cut(keys, cut, span.middle())
  claim lists(gone, span.older_half(), keys[..cut]) and lists(gone, span.newer_half(), keys[cut..])
  claim 0 <= survivors_in(gone, span.older_half())
  claim survivors_in(gone, span.older_half()) == span.older_half().size() - cut

  cut_counts_survivors(gone, span, keys, cut, span.middle())
}

proof fn deletion_is_listed(
  gone: [Int],
  key: Int,
  span: Span,
  keys: [Int],
  longer: [Int],
  at: Int,
) {
  require lists(gone, span, keys) and is_cut(keys, at, key)
  require span.first <= key < span.end and not gone.has(key)
  require longer == keys[..at] + [key] + keys[at..]
  claim lists(gone + [key], span, longer)
}

proof fn other_nodes_are_ignored(
  nodes: Map<Span, Node>,
  edited: Map<Span, Node>,
  gone: [Int],
  span: Span,
) {
  require is_right(nodes, gone, span) and span.size() > 0
  require every other: Span {
    if is_inside(other, span) and other.size() > 0 {
      identical(edited.get(other), nodes.get(other))
    }
  }

  claim is_right(edited, gone, span)
  decreases span.size()

  if nodes.get(span) is some(:halved(_)) {
    other_nodes_are_ignored(nodes, edited, gone, span.older_half())
    other_nodes_are_ignored(nodes, edited, gone, span.newer_half())
  }
}

proof fn other_keys_are_ignored(nodes: Map<Span, Node>, gone: [Int], key: Int, span: Span) {
  require is_right(nodes, gone, span)
  require key >= 0 and not gone.has(key) and not (span.first <= key < span.end)
  claim is_right(nodes, gone + [key], span)
  decreases span.size()

  deletion_lowers_counts(gone, key)
  if nodes.get(span) is some(:halved(_)) {
    other_keys_are_ignored(nodes, gone, key, span.older_half())
    other_keys_are_ignored(nodes, gone, key, span.newer_half())
  }
}

proof fn nothing_is_around_whole(nodes: Map<Span, Node>, gone: [Int], whole: Span) {
  claim is_right_around(nodes, gone, whole, whole)
}

// Once a halved span has counted a deletion, only the half with the key is left to edit.
proof fn deletion_moves_down(
  nodes: Map<Span, Node>,
  edited: Map<Span, Node>,
  gone: [Int],
  key: Size,
  whole: Span,
  span: Span,
) {
  require span.first <= key < span.end and not gone.has(key)
  require is_right(nodes, gone, span) and is_right_around(nodes, gone + [key], whole, span)
  require every other: Span {
    other == span or identical(edited.get(other), nodes.get(other))
  }

  require nodes.get(span) is some(:halved(older))
    and edited.get(span) is some(:halved(left))
    and left == older - Int(key < span.middle())

  claim is_right(edited, gone, span.half_with(key))
  claim is_right_around(edited, gone + [key], whole, span.half_with(key))

  half = span.half_with(key)
  rest = if key < span.middle() { span.newer_half() } else { span.older_half() }
  deletion_lowers_counts(gone, key)
  other_nodes_are_ignored(nodes, edited, gone, half)
  other_keys_are_ignored(nodes, gone, key, rest)
  prove every last: Map<Span, Node> {
    if agree_outside(edited, last, half) and is_right(last, gone + [key], half) {
      is_right(last, gone + [key], whole)
    }
  } by {
    other_nodes_are_ignored(nodes, last, gone + [key], rest)
    edit_is_finished(nodes, last, gone + [key], whole, span)
  }
}

proof fn edit_is_finished(
  nodes: Map<Span, Node>,
  edited: Map<Span, Node>,
  gone: [Int],
  whole: Span,
  span: Span,
) {
  require is_right_around(nodes, gone, whole, span)
  require agree_outside(nodes, edited, span) and is_right(edited, gone, span)
  claim is_right(edited, gone, whole)
}
