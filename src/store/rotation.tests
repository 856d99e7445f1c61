fn sample() -> Rotation {
  var rotation = Rotation.new()
  for song in ["a", "b", "c"] { rotation.add(song, "hits") }
  for song in ["x", "y"] { rotation.add(song, "gold") }
  rotation
}

test "a song is in one category at a time" {
  var rotation = sample()
  expect rotation.add("a", each("hits", "gold")) fails :already_active("a", "hits")

  rotation.retire("a")
  rotation.add("a", "gold")
  expect rotation.songs("hits") == ["b", "c"]
  expect rotation.songs("gold") == ["x", "y", "a"]
}

test "retiring a song leaves the rest in order" {
  var rotation = sample()
  rotation.retire("b")
  expect rotation.songs("hits") == ["a", "c"]
  expect rotation.retire("b") fails :not_active("b")
}

test "a category goes with its last song" {
  var rotation = sample()
  rotation.retire("x")
  rotation.retire("y")
  expect rotation.orders.keys() == ["hits"]
}

test "a song can be moved to any position in its category" {
  var rotation = sample()
  rotation.move_to("c", 1)
  expect rotation.songs("hits") == ["c", "a", "b"]
  rotation.move_to("a", 3)
  expect rotation.songs("hits") == ["c", "b", "a"]
  expect rotation.move_to("a", each(Int.min_value(), 0, 4)) fails :no_such_position("hits", 3)
  expect rotation.move_to("z", 1) fails :not_active("z")
}
