fn sample() -> Rotation {
  var rotation = Rotation.new()
  for song in ["a", "b", "c"] { rotation.add(song, "hits") }
  for song in ["x", "y"] { rotation.add(song, "gold") }
  rotation
}

test "a song is in one category at a time" {
  var rotation = sample()
  expect rotation.add("a", each("hits", "gold")) fails :already_active("a", "hits")

  rotation.retire("a")
  rotation.add("a", "gold")
  expect rotation.songs("hits") == ["b", "c"]
  expect rotation.songs("gold") == ["x", "y", "a"]
}

test "retiring a song leaves the rest in order" {
  var rotation = sample()
  rotation.retire("b")
  expect rotation.songs("hits") == ["a", "c"]
  expect rotation.retire("b") fails :not_active("b")
}

test "a category goes with its last song" {
  var rotation = sample()
  rotation.retire("x")
  rotation.retire("y")
  expect rotation.orders.keys() == ["hits"]
}

test "a song can be moved to any position in its category" {
  var rotation = sample()
  rotation.move_to("c", 1)
  expect rotation.songs("hits") == ["c", "a", "b"]
  rotation.move_to("a", 3)
  expect rotation.songs("hits") == ["c", "b", "a"]
  expect rotation.move_to("a", each(Int.min_value(), 0, 4)) fails :no_such_position("hits", 3)
  expect rotation.move_to("z", 1) fails :not_active("z")
}

test "an hour can only take songs from the front, in order" {
  var rotation = sample()
  picks: List<Song> = each(["b"], ["b", "a"], ["a", "a"], ["a", "c"], ["a", "y"], ["a", "z"])
  expect rotation.begin_hour(picks, 1, :end) fails :not_from_the_front
  expect rotation.waiting.is_empty()
}

test "scheduling leaves the order as it was" {
  var rotation = sample()
  rotation.begin_hour(["a", "b"], 1, :end)
  expect rotation.waiting.keys() == ["a", "b"]
  expect rotation.songs("hits") == ["a", "b", "c"]
}

test "only confirmed songs move to the back" {
  var rotation = sample()
  rotation.begin_hour(["a", "x", "b"], 1, :end)
  rotation.confirm("b")
  expect rotation.confirm(each("b", "c", "y", "z")) fails :not_scheduled(_)

  rotation.end_given_hour(1)
  expect rotation.confirm("a") fails :not_scheduled("a")
  expect rotation.songs("hits") == ["a", "c", "b"]
  expect rotation.songs("gold") == ["x", "y"]
}

test "a new hour takes the place of the last" {
  var rotation = sample()
  rotation.begin_hour(["a", "x", "b"], 1, :end)
  rotation.begin_hour(["a"], 2, :end)
  expect rotation.homes.keys().filter(song => rotation.is_waiting(song)) == ["a"]
}

test "a song can't be moved while it's waiting, or ahead of one that is" {
  var rotation = sample()
  rotation.begin_hour(["a", "x", "b"], 1, :end)
  rotation.add("d", "hits")
  expect rotation.move_to("b", each(1..=4)) fails :still_to_air("b", 1)
  expect rotation.move_to("d", 1) fails :ahead_of("a", 1)
  expect rotation.move_to("d", 2) fails :ahead_of("b", 1)

  rotation.move_to("d", 3)
  expect rotation.songs("hits") == ["a", "b", "d", "c"]
}

test "retiring a waiting song takes it out of its hour" {
  var rotation = sample()
  rotation.begin_hour(["a", "b"], 1, :end)
  rotation.retire("a")
  expect rotation.waiting.keys() == ["b"]
}

test "a queued hour can only take the first songs that aren't waiting" {
  var rotation = sample()
  rotation.begin_hour(["a"], 1, :pass_over)
  rotation.begin_hour(["b"], 2, :pass_over)
  rotation.end_given_hour(1)
  picks: List<Song> = each(["b"], ["c"], ["a", "b"], ["c", "a"], ["a", "a"], ["a", "z"])
  expect rotation.begin_hour(picks, 3, :pass_over) fails :not_from_the_front

  rotation.begin_hour(["a", "c"], 3, :pass_over)
  expect rotation.waiting == Map.of_pairs([("a", 3), ("b", 2), ("c", 3)])
  expect rotation.songs("hits") == ["a", "b", "c"]
}

test "a song keeps its priority when its hour ends, until it airs or is retired" {
  var rotation = sample()
  expect rotation.priority_count(each("hits", "jazz")) == 0
  rotation.begin_hour(["a", "b", "x"], 1, :end)
  match each(1..=3) {
    1 => rotation.end_given_hour(1)
    2 => rotation.begin_hour(["x"], 2, :end)
    else => {
      rotation.begin_hour(["y"], 2, :pass_over)
      rotation.confirm("y")
    }
  }

  expect rotation.priority == Set.of(["a", "b", "x"]) and rotation.priority_count("hits") == 2
  rotation.begin_hour(["a"], 3, :pass_over)
  rotation.confirm("a")
  rotation.retire("x")
  rotation.add("x", "gold")
  expect rotation.priority == Set.of(["b"]) and rotation.priority_count("hits") == 1
}

test "a returned song loses its priority only if a move leaves it behind a song that has none" {
  var rotation = sample()
  rotation.begin_hour(["a", "b"], 1, :end)
  rotation.end_given_hour(1)
  (song, position, priority_count): (Song, Int, Int) = each(
    ("a", 2, 2),
    ("b", 1, 2),
    ("b", 2, 2),
    ("c", 1, 0),
    ("c", 2, 1),
    ("c", 3, 2),
    ("a", 3, 1),
    ("b", 3, 1),
  )
  rotation.move_to(song, position)
  expect rotation.priority_count("hits") == priority_count
}

test "a song gets its priority back by being scheduled, and not by being moved to the front" {
  var rotation = sample()
  rotation.begin_hour(["a", "b"], 1, :end)
  rotation.end_given_hour(1)
  rotation.move_to("a", 3)
  rotation.move_to("a", 1)
  expect rotation.songs("hits") == ["a", "b", "c"] and rotation.priority.is_empty()

  rotation.begin_hour(["a"], 2, :pass_over)
  rotation.end_given_hour(2)
  expect rotation.priority_count("hits") == 1
}

test "songs that are refused, or no songs at all, make no category" {
  var rotation = sample()
  expect rotation.add_soon(["n", "a", "n"], "jazz") fails :already_active("a", "hits")
  expect rotation.add_soon(["n", "n", "a"], "jazz") fails :already_active("n", "jazz")
  rotation.add_soon([], "jazz")
  expect rotation == sample()
}
