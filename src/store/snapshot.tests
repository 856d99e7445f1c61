test "a snapshot from the middle of an hour restores all of it" {
  station = mid_hour()
  expect Station.restore(station.snapshot()) == station
}

test "a snapshot restores every open hour" {
  station = three_open()
  expect Station.restore(station.snapshot()) == station
}

fn broken_rule(snapshot: Snapshot) -> BadSnapshot? {
  _ = Station.restore(snapshot) catch broken { return broken }
  none
}

fn in_hour_1(songs: [Song]) -> Map<Song, Int> { Map.of(songs, song => (song, 1)) }

test "a snapshot that breaks a rule isn't restored" {
  snapshot = mid_hour().snapshot()
  waiting = in_hour_1(["a"])
  aired = Snapshot { ..snapshot, waiting, unconfirmed: waiting, priority: Set.of(["a", "b", "c"]) }
  expect Station.restore(aired) fails :wrong_play_would_count
  passed = Snapshot { ..snapshot, priority: Set.of(["b", "a"]) }
  expect Station.restore(passed) fails :priority_not_first("hits")
  no_priority = Snapshot { ..snapshot, priority: Set() }
  expect Station.restore(no_priority) fails :waiting_without_priority("b")
  stray = Snapshot { ..snapshot, priority: Set.of(["b", "z"]) }
  expect Station.restore(stray) fails :in_no_order("z")
  expect Station.restore(Snapshot { ..snapshot, waiting: in_hour_1(["z"]) }) fails :in_no_order("z")
  twice = Snapshot { ..snapshot, orders: Map.of_pairs([("hits", ["b", "a", "b"])]) }
  expect Station.restore(twice) fails :listed_twice("b")
}

test "a snapshot whose waiting songs aren't its hour's picks, in order, isn't restored" {
  snapshot = mid_hour().snapshot()
  hour = Hour { ..snapshot.hour, picks: each(["a", "b"], ["a", "c", "b"], ["b", "c", "b"]) }
  waiting = in_hour_1(["b", "c"])
  priority = Set.of(waiting.keys())
  wrong = Snapshot { ..snapshot, hour, waiting, unconfirmed: waiting, priority }
  expect Station.restore(wrong) fails :out_of_picked_order
}

test "a snapshot whose plays contradict its hour isn't restored" {
  var snapshot = mid_hour().snapshot()

  // A play counts twice, is in a later hour, is missing, or is of a song that's still to air.
  (song, hours, broken): (Song, List<Int>, BadSnapshot) = each(
    ("a", [1, 1], :impossible_play),
    ("c", [2], :impossible_play),
    ("a", [], :pick_unaccounted_for),
    ("b", [1], :wrong_play_would_count),
  )
  snapshot.plays[song] = hours
  expect broken_rule(snapshot) == broken
}

test "a snapshot whose pulled songs contradict its hour isn't restored" {
  var snapshot = mid_hour().snapshot()

  // The song has aired, is still to air, or is pulled from a later hour.
  (song, hour, broken): (Song, Int, BadSnapshot) =
    each(("a", 1, :impossible_pull), ("b", 1, :wrong_play_would_count), ("c", 2, :impossible_pull))
  snapshot.pulls[song] = [hour]
  expect broken_rule(snapshot) == broken
}

test "a snapshot that would let a wrong play count isn't restored" {
  var snapshot = mid_hour().snapshot()
  snapshot.pulls["c"] = [1]
  _ = Station.restore(snapshot)

  // The song has aired, waits for another hour, was pulled or isn't active, or the hour is to come.
  (song, hour, broken): (Song, Int, BadSnapshot) = each(
    ("a", 1, :wrong_play_would_count),
    ("b", 0, :waiting_for_wrong_hour),
    ("c", 1, :wrong_play_would_count),
    ("z", 1, :wrong_play_would_count),
    ("c", 2, :wrong_play_would_count),
  )
  snapshot.unconfirmed[song] = hour
  expect broken_rule(snapshot) == broken
}

test "a snapshot whose open hours contradict each other isn't restored" {
  var snapshot = three_open().snapshot()
  fault = each(1..=5)
  match fault {
    1 => snapshot.earlier[1].push("c")  // It's in two hours.
    2 => snapshot.earlier[2].push("c")  // It's twice in one.
    3 => snapshot.earlier.clear()
    4 => snapshot.plays["b"] = [2]  // That play would have ended its hour.
    else => {
      snapshot.waiting["c"] = 4  // That hour hasn't begun.
      snapshot.unconfirmed["c"] = 4
      snapshot.earlier[4] = ["c"]
    }
  }

  broken: BadSnapshot = match fault {
    1 => :pick_unaccounted_for
    2 | 3 => :out_of_picked_order
    else => :wrong_play_would_count
  }

  expect broken_rule(snapshot) == broken
}
