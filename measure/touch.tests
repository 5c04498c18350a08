// Other operations make a trace longer, but mustn't make a visit seem any briefer.
test "only reads and updates are accesses" {
  kinds = [Kind.insert, :read, :delete, :update]
  touches = List<Touch?>.filled_by(4, key => Touch { key, distance: none, kind: kinds[key] })
  expect accessed_keys(touches + [none]) == [1, 3]
}
