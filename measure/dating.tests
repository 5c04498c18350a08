import ../mix { Kind }

test "standings agree with a list of the inserted keys, newest first" (events: List<(Kind, u8)>) {
  var touches = List<Touch?>(), dated = List<Int>(), expected = List<Standing>()
  for (kind, number) in events {
    key = Int(number) % 5
    touches.push(if kind.is_miss { none } else { Touch { key, distance: none, kind } })
    rank = if kind.is_miss { none } else { dated.find(key).map(newer => Rank(newer + 1)) }
    expected.push(Standing { dated_keys: dated.size, rank })
    if kind is :insert | :delete { dated.retain(other => other != key) }
    if kind is :insert { dated.insert(0, key) }
  }

  expect standings(touches, 5) == expected
}
