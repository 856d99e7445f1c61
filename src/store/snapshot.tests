test "a snapshot from the middle of an hour restores all of it" {
  station = mid_hour()
  expect Station.restore(station.snapshot()) == station
}

test "a snapshot restores every open hour" {
  station = three_open()
  expect Station.restore(station.snapshot()) == station
}

fn in_hour_1(songs: [Song]) -> Map<Song, Int> { Map.of(songs, song => (song, 1)) }

test "a snapshot that breaks a rule isn't restored" {
  snapshot = mid_hour().snapshot()
  waiting = in_hour_1(["a"])
  aired = Snapshot { ..snapshot, waiting, unconfirmed: waiting, priority: Set.of(["a", "b", "c"]) }
  expect Station.restore(aired) fails BadSnapshot {}
  passed = Snapshot { ..snapshot, priority: Set.of(["b", "a"]) }
  expect Station.restore(passed) fails :not_from_the_front
  expect Station.restore(Snapshot { ..snapshot, priority: Set() }) fails :not_scheduled("b")
  expect Station.restore(Snapshot { ..snapshot, priority: Set.of(["b", "z"]) }) fails :not_active(
    "z"
  )
  expect Station.restore(Snapshot { ..snapshot, waiting: in_hour_1(["z"]) }) fails :not_active("z")
  twice = Snapshot { ..snapshot, orders: Map.of_pairs([("hits", ["b", "a", "b"])]) }
  expect Station.restore(twice) fails :already_active("b", "hits")
}

test "a snapshot whose waiting songs aren't its hour's picks, in order, isn't restored" {
  snapshot = mid_hour().snapshot()
  hour = Hour { ..snapshot.hour, picks: each(["a", "b"], ["a", "c", "b"], ["b", "c", "b"]) }
  waiting = in_hour_1(["b", "c"])
  priority = Set.of(waiting.keys())
  wrong = Snapshot { ..snapshot, hour, waiting, unconfirmed: waiting, priority }
  expect Station.restore(wrong) fails BadSnapshot {}
}

test "a snapshot whose plays contradict its hour isn't restored" {
  var snapshot = mid_hour().snapshot()

  // A play counts twice, is in a later hour, is missing, or is of a song that's still to air.
  (song, hours): (Song, List<Int>) = each(("a", [1, 1]), ("c", [2]), ("a", []), ("b", [1]))
  snapshot.plays[song] = hours
  expect Station.restore(snapshot) fails BadSnapshot {}
}

test "a snapshot whose pulled songs contradict its hour isn't restored" {
  var snapshot = mid_hour().snapshot()

  // The song has aired, is still to air, or is pulled from a later hour.
  (song, hour): (Song, Int) = each(("a", 1), ("b", 1), ("c", 2))
  snapshot.pulls[song] = [hour]
  expect Station.restore(snapshot) fails BadSnapshot {}
}

test "a snapshot that would let a wrong play count isn't restored" {
  var snapshot = mid_hour().snapshot()
  snapshot.pulls["c"] = [1]
  _ = Station.restore(snapshot)

  // The song has aired, waits for another hour, was pulled or isn't active, or the hour is to come.
  (song, hour): (Song, Int) = each(("a", 1), ("b", 0), ("c", 1), ("z", 1), ("c", 2))
  snapshot.unconfirmed[song] = hour
  expect Station.restore(snapshot) fails BadSnapshot {}
}

test "a snapshot whose open hours contradict each other isn't restored" {
  var snapshot = three_open().snapshot()
  match each(1..=5) {
    1 => snapshot.earlier[1].push("c")  // It's in two hours.
    2 => snapshot.earlier[2].push("c")  // It's twice in one.
    3 => snapshot.earlier.clear()
    4 => snapshot.plays["b"] = [2]  // That play would have ended its hour.
    else => {
      snapshot.waiting["c"] = 4  // That hour hasn't begun.
      snapshot.unconfirmed["c"] = 4
      snapshot.earlier[4] = ["c"]
    }
  }

  expect Station.restore(snapshot) fails BadSnapshot {}
}
