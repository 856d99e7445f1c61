fn sample() -> Rotation {
  var rotation = Rotation.new()
  for song in ["a", "b", "c"] { rotation.add(song, "hits") }
  rotation.add("x", "gold")
  rotation
}

test "slots take songs from the front of their categories" {
  expect plan(sample(), ["hits", "gold", "hits"], Map()) == ["a", "x", "b"]
}

test "unaired songs are picked first" {
  var rotation = sample()
  rotation.begin_hour(["a", "b"], 1, :end)
  rotation.confirm("a")
  expect plan(rotation, ["hits", "hits", "hits"], Map()) == ["b", "c", "a"]
}

test "an hour that would repeat a song, or has a mistyped category, is refused" {
  expect plan(sample(), ["gold", "hits", "gold"], Map()) fails :too_few_songs("gold", 1)
  expect plan(sample(), ["hits", "glod"], Map()) fails :no_such_category("glod")
}

test "a queued hour passes over waiting songs, and takes returned ones first" {
  var rotation = sample()
  rotation.begin_hour(["a"], 1, :pass_over)
  rotation.begin_hour(["b", "x"], 2, :pass_over)
  rotation.end_given_hour(1)
  expect plan(rotation, ["hits", "hits"], rotation.waiting) == ["a", "c"]
  expect plan(rotation, ["hits", "gold"], rotation.waiting) fails :too_few_to_queue("gold", 0)
}
