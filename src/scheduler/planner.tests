fn sample() -> Rotation {
  var rotation = Rotation.new()
  for song in ["a", "b", "c"] { rotation.add(song, "hits") }
  rotation.add("x", "gold")
  rotation
}

test "slots take songs from the front of their categories" {
  expect plan(sample(), ["hits", "gold", "hits"]) == ["a", "x", "b"]
}

test "unaired songs are picked first" {
  var rotation = sample()
  rotation.schedule(["a", "b"], 1)
  rotation.confirm("a")
  expect plan(rotation, ["hits", "hits", "hits"]) == ["b", "c", "a"]
}

test "an hour that would repeat a song, or has a mistyped category, is refused" {
  expect plan(sample(), ["gold", "hits", "gold"]) fails :too_few_songs("gold", 1)
  expect plan(sample(), ["hits", "glod"]) fails :no_such_category("glod")
}
