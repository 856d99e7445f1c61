// In hour 1, "a" has aired and "b" hasn't.
fn mid_hour() -> Station {
  var station = Station.new()
  for song in ["a", "b", "c"] { station.apply(:add(song, "hits")) }
  station.apply(:schedule(["a", "b"]))
  station.apply(:confirm(1, "a"))
  station
}

test "an hour remembers the orders that it was picked from" {
  station = mid_hour()
  expect station.rotation.songs("hits") == ["b", "c", "a"]
  expect station.hour.orders["hits"] == ["a", "b", "c"]
}

test "a refused confirmation says why" {
  var station = mid_hour()
  expect station.apply(:confirm(1, "a")) fails :already_confirmed(1, "a")
  expect station.apply(:confirm(1, each("c", "z"))) fails :not_scheduled(_)
  expect station.apply(:confirm(each(-1, 0, 2), "b")) fails :no_such_hour(_)

  for change in [Change.end_oldest_hour, :retire("b"), :add("b", "hits")] { station.apply(change) }
  expect station.apply(:confirm(1, "b")) fails :hour_is_over(1, "b")
}

test "an old confirmation doesn't count for a song that's scheduled again" {
  var station = mid_hour()
  station.apply(:schedule(["b", "c", "a"]))
  expect station.apply(:confirm(1, "a")) fails :already_confirmed(1, "a")
  expect station.apply(:confirm(1, "b")) fails :hour_is_over(1, "b")
  expect station.rotation.songs("hits") == ["b", "c", "a"]
}

test "a song keeps its plays when it's retired and added again" {
  var station = mid_hour()
  station.apply(:end_oldest_hour)
  station.apply(:retire("a"))
  station.apply(:add("a", "gold"))
  expect station.plays["a"] == [1]
}

test "a pulled song's play is refused, even once it's added again" {
  var station = mid_hour()
  station.apply(:retire("b"))
  station.apply(:add("b", "hits"))
  expect station.outcome("b", 1) == :pulled
  expect station.apply(:confirm(1, "b")) fails :pulled(1, "b")
  expect Station.restore(station.snapshot()) == station
}

// Hour 1 waits for "b", hour 2 for "c" and hour 3 for "a", which aired in hour 1.
fn three_open() -> Station {
  var station = mid_hour()
  for song in ["c", "a"] { station.apply(:queue([song])) }
  station
}

test "a play only counts under its own hour, and only a new one ends earlier hours" {
  var station = three_open()
  expect station.apply(:confirm(each(1, 3), "c")) fails :not_scheduled("c")
  expect station.apply(:confirm(1, "a")) fails :already_confirmed(1, "a")
  expect station.rotation.open_hours() == [1, 2, 3]

  station.apply(:confirm(2, "c"))
  expect station.rotation.open_hours() == [3]
  expect station.outcome("b", 1) == :returned
}

test "the oldest open hour ends first, and an ended hour's picks aren't kept" {
  var station = three_open()
  station.apply(:end_oldest_hour)
  expect station.rotation.open_hours() == [2, 3]
  station.apply(:queue(["b"]))
  expect station.earlier.keys() == [2, 3]

  station.apply(:schedule(["b"]))
  expect station.rotation.open_hours() == [5] and station.earlier.is_empty()
}
