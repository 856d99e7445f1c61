// In hour 1, "a" has aired and "b" hasn't.
fn mid_hour() -> Station {
  var station = Station.new()
  for song in ["a", "b", "c"] { station.apply(:add(song, "hits")) }
  station.apply(:schedule(["a", "b"]))
  station.apply(:confirm(1, "a"))
  station
}

test "an hour remembers the orders that it was picked from" {
  station = mid_hour()
  expect station.rotation.songs("hits") == ["b", "c", "a"]
  expect station.hour.orders["hits"] == ["a", "b", "c"]
}

test "a refused confirmation says why" {
  var station = mid_hour()
  expect station.apply(:confirm(1, "a")) fails :already_confirmed(1, "a")
  expect station.apply(:confirm(1, each("c", "z"))) fails :not_scheduled(_)
  expect station.apply(:confirm(each(-1, 0, 2), "b")) fails :no_such_hour(_)

  for change in [Change.end_hour, :retire("b"), :add("b", "hits")] { station.apply(change) }
  expect station.apply(:confirm(1, "b")) fails :hour_is_over(1, "b")
}

test "an old confirmation doesn't count for a song that's scheduled again" {
  var station = mid_hour()
  station.apply(:schedule(["b", "c", "a"]))
  expect station.apply(:confirm(1, "a")) fails :already_confirmed(1, "a")
  expect station.apply(:confirm(1, "b")) fails :hour_is_over(1, "b")
  expect station.rotation.songs("hits") == ["b", "c", "a"]
}

test "a song keeps its plays when it's retired and added again" {
  var station = mid_hour()
  station.apply(:end_hour)
  station.apply(:retire("a"))
  station.apply(:add("a", "gold"))
  expect station.plays["a"] == [1]
}

test "a pulled song's play is refused, even once it's added again" {
  var station = mid_hour()
  station.apply(:retire("b"))
  station.apply(:add("b", "hits"))
  expect station.outcome("b", 1) == :pulled
  expect station.apply(:confirm(1, "b")) fails :pulled(1, "b")
  expect Station.restore(station.snapshot()) == station
}

test "a snapshot from the middle of an hour restores all of it" {
  station = mid_hour()
  expect Station.restore(station.snapshot()) == station
}

fn in_hour_1(songs: [Song]) -> Map<Song, Int> { Map.of(songs, song => (song, 1)) }

test "a snapshot that breaks a rule isn't restored" {
  snapshot = mid_hour().snapshot()
  waiting = in_hour_1(["a"])
  aired = Snapshot { ..snapshot, waiting, unconfirmed: waiting, unaired: Set.of(["a", "b", "c"]) }
  expect Station.restore(aired) fails BadSnapshot {}
  passed = Snapshot { ..snapshot, unaired: Set.of(["b", "a"]) }
  expect Station.restore(passed) fails :not_from_the_front
  expect Station.restore(Snapshot { ..snapshot, unaired: Set() }) fails :not_scheduled("b")
  expect Station.restore(Snapshot { ..snapshot, unaired: Set.of(["b", "z"]) }) fails :not_active(
    "z"
  )
  expect Station.restore(Snapshot { ..snapshot, waiting: in_hour_1(["z"]) }) fails :not_active("z")
  twice = Snapshot { ..snapshot, orders: Map.of_pairs([("hits", ["b", "a", "b"])]) }
  expect Station.restore(twice) fails :already_active("b", "hits")
}

test "a snapshot whose unaired songs aren't its hour's picks, in order, isn't restored" {
  snapshot = mid_hour().snapshot()
  hour = Hour { ..snapshot.hour, picks: each(["a", "b"], ["a", "c", "b"], ["b", "c", "b"]) }
  waiting = in_hour_1(["b", "c"])
  unaired = Set.of(waiting.keys())
  wrong = Snapshot { ..snapshot, hour, waiting, unconfirmed: waiting, unaired }
  expect Station.restore(wrong) fails BadSnapshot {}
}

test "a snapshot whose plays contradict its hour isn't restored" {
  var snapshot = mid_hour().snapshot()

  // A play counts twice, is in a later hour, is missing, or is of a song that's still to air.
  (song, hours): (Song, List<Int>) = each(("a", [1, 1]), ("c", [2]), ("a", []), ("b", [1]))
  snapshot.plays[song] = hours
  expect Station.restore(snapshot) fails BadSnapshot {}
}

test "a snapshot whose pulled songs contradict its hour isn't restored" {
  var snapshot = mid_hour().snapshot()

  // The song has aired, is still to air, or is pulled from a later hour.
  (song, hour): (Song, Int) = each(("a", 1), ("b", 1), ("c", 2))
  snapshot.pulls[song] = [hour]
  expect Station.restore(snapshot) fails BadSnapshot {}
}

test "a snapshot that would let a wrong play count isn't restored" {
  var snapshot = mid_hour().snapshot()
  snapshot.pulls["c"] = [1]
  _ = Station.restore(snapshot)

  // The song has aired, waits for another hour, was pulled or isn't active, or the hour is to come.
  (song, hour): (Song, Int) = each(("a", 1), ("b", 0), ("c", 1), ("z", 1), ("c", 2))
  snapshot.unconfirmed[song] = hour
  expect Station.restore(snapshot) fails BadSnapshot {}
}

// Hour 1 waits for "b", hour 2 for "c" and hour 3 for "a", which aired in hour 1.
fn three_open() -> Station {
  var station = mid_hour()
  for song in ["c", "a"] { station.apply(:queue([song])) }
  station
}

test "a play only counts under its own hour, and only a new one ends earlier hours" {
  var station = three_open()
  expect station.apply(:confirm(each(1, 3), "c")) fails :not_scheduled("c")
  expect station.apply(:confirm(1, "a")) fails :already_confirmed(1, "a")
  expect station.rotation.open_hours() == [1, 2, 3]

  station.apply(:confirm(2, "c"))
  expect station.rotation.open_hours() == [3]
  expect station.outcome("b", 1) == :returned
}

test "the oldest open hour ends first, and an ended hour's picks aren't kept" {
  var station = three_open()
  station.apply(:end_hour)
  expect station.rotation.open_hours() == [2, 3]
  station.apply(:queue(["b"]))
  expect station.earlier.keys() == [2, 3]

  station.apply(:schedule(["b"]))
  expect station.rotation.open_hours() == [5] and station.earlier.is_empty()
}

test "a snapshot restores every open hour" {
  station = three_open()
  expect Station.restore(station.snapshot()) == station
}

test "a snapshot whose open hours contradict each other isn't restored" {
  var snapshot = three_open().snapshot()
  match each(1..=5) {
    1 => snapshot.earlier[1].push("c")  // It's in two hours.
    2 => snapshot.earlier[2].push("c")  // It's twice in one.
    3 => snapshot.earlier.clear()
    4 => snapshot.plays["b"] = [2]  // That play would have ended its hour.
    else => {
      snapshot.waiting["c"] = 4  // That hour hasn't begun.
      snapshot.unconfirmed["c"] = 4
      snapshot.earlier[4] = ["c"]
    }
  }

  expect Station.restore(snapshot) fails BadSnapshot {}
}

// Returns the unaired songs that a checkpoint from before they were kept track of would show.
fn known_after(changes: [Change]) -> List<Song> {
  var station = Station.new()
  for song in ["a", "b", "c"] { station.apply(:add(song, "hits")) }
  for change in changes { station.apply(change) }
  Snapshot { orders, waiting, hour, earlier, plays, pulls, .. } = station.snapshot()
  SnapshotV2 { orders, waiting, hour, earlier, plays, pulls }.known_unaired().keys().sorted()
}

test "an old snapshot shows the returned songs that its latest hour knew of" {
  all = Change.schedule(["a", "b", "c"])
  expect known_after([]).is_empty()
  expect known_after([all, :confirm(1, "a"), :end_hour]) == ["b", "c"]
  expect known_after([all, :end_hour, :move_to("a", 2)]) == ["a", "b", "c"]
  expect known_after([all, :retire("a"), :add("a", "hits"), :end_hour]) == ["b", "c"]

  two = Change.schedule(["a", "b"])
  expect known_after([two, :queue(["c"]), :end_hour, :end_hour]) == ["a", "b", "c"]
  expect known_after([two, :end_hour, :move_to("a", 3)]) == ["b"]
  expect known_after([two, :end_hour, :retire("a"), :add("a", "hits")]) == ["b"]

  // Nothing is left to tell that "c" was scheduled (see NOTES.md).
  expect known_after([all, two]) == ["a", "b"]
}
