import ./journal { command_in_hex, old_command_in_hex, replayed_from }

// These two records were written by the last build that had one hour open at a time. In the
// checkpoint, hour 1 has picked a, b and c from a, b, c and d, and a has aired.
const old_checkpoint =
  "c19b5284db79d5970c9ab2a46241624163684161410141624041634041644083766b1971b2a4"
    + "0163416141624163624468697473644161416241634164624468697473644162416341644161"

// Confirms c, ends the hour, moves d to 1, retires a, adds e, and schedules d and b, and then d.
const old_record = "c22a220467c2959e014163c02571c2ef04416401c11f1c4161c24d2941654468697473c1ea"
  + "656241644162c1ea65614164"

test "a log from before hours could be queued is read, even mid-hour" {
  var expected = Station.new()
  for song in ["a", "b", "c", "d"] { expected.apply(:add(song, "hits")) }
  expected.apply(:schedule(["a", "b", "c"]))
  expected.apply(:confirm(1, "a"))
  expect replayed_from([old_checkpoint]) == expected

  var station = replayed_from([old_checkpoint, old_record])
  expect station.rotation.songs("hits") == ["d", "b", "c", "e"]
  expect station.rotation.open_hours() == [3] and station.is_late("b", 2)
  station.apply(:confirm(3, "d"))
}

// This was written by the last build that didn't keep track of returned songs.
const checkpoint_without_returned =
  "c19b528700008722d5970c9aeaa0b2a472e802606c4161404162404163404164410241654041664084766b1971b2a4"
    + "99cb036141616244686974736641614162416341644165416664416302416402620262416341646244686974736641"
    + "614162416341654166416462416103"

test "a checkpoint from before returned songs were kept track of is read, and they're found" {
  var expected = Station.new()
  for song in ["a", "b", "c", "d", "e", "f"] { expected.apply(:add(song, "hits")) }
  changes: List<Change> = [
    :queue(["a", "b"]),
    :queue(["c", "d"]),
    :end_given_hour(1),
    :queue(["a"]),
    :confirm(2, "d"),
    :end_given_hour(2),
  ]
  for change in changes { expected.apply(change) }

  station = replayed_from([checkpoint_without_returned])
  expect station.rotation == expected.rotation and station.hour == expected.hour
  expect station.earlier == expected.earlier
  expect station.plays == expected.plays and station.pulls == expected.pulls
  expect station.rotation.priority == Set.of(["a", "b", "c"])

  // It doesn't say which hours "b" and "c" were returned from.
  expect station.unconfirmed == Map.of_pairs([("a", 3)])
}

// Returns the songs that a checkpoint from before `--soon` would show to have priority.
fn guess_after(changes: [Change]) -> List<Song> {
  var station = Station.new()
  for song in ["a", "b", "c"] { station.apply(:add(song, "hits")) }
  for change in changes { station.apply(change) }
  Snapshot { orders, waiting, hour, earlier, plays, pulls, .. } = station.snapshot()
  SnapshotV2 { orders, waiting, hour, earlier, plays, pulls }.guess_priority().keys().sorted()
}

test "an old snapshot shows the returned songs that its latest hour knew of" {
  all = Change.schedule(["a", "b", "c"])
  expect guess_after([]).is_empty()
  expect guess_after([all, :confirm(1, "a"), :end_oldest_hour]) == ["b", "c"]
  expect guess_after([all, :end_oldest_hour, :move_to("a", 2)]) == ["a", "b", "c"]
  expect guess_after([all, :retire("a"), :add("a", "hits"), :end_oldest_hour]) == ["b", "c"]

  two = Change.schedule(["a", "b"])
  expect guess_after([two, :queue(["c"]), :end_oldest_hour, :end_oldest_hour]) == ["a", "b", "c"]
  expect guess_after([two, :end_oldest_hour, :move_to("a", 3)]) == ["b"]
  expect guess_after([two, :end_oldest_hour, :retire("a"), :add("a", "hits")]) == ["b"]

  // Nothing is left to tell that "c" was scheduled, which README.md gives as a limit.
  expect guess_after([all, two]) == ["a", "b"]
}

// These two were written by the last build in which a returned song kept its priority when it was
// passed. In the checkpoint, hits is a, e, b, c and d. Hour 1 returned a, b and c, and then e was
// moved. Hour 2 waits for x.
const checkpoint_with_passed_songs =
  "c19b528800008722db79d5970c9aeaa0b2a472e803606441614162416341786e41614041624041634041644041654041"
    + "784041794084766b1971b2a499cb02614178644468697473654161416241634164416544676f6c64624178417966"
    + "416101416201416301620163416141624163644468697473654161416541624163416444676f6c64624178417962"
    + "417802"

// Adds n and m soon, moves c to 7, and adds p soon.
const soon_behind_passed_songs =
  "c22a220963c2a95c62416e416d4468697473c2ef04416307c2a95c6141704468697473"

test "songs that an earlier build added soon stay where it put them" {
  station = replayed_from([checkpoint_with_passed_songs, soon_behind_passed_songs])
  expect station.rotation.songs("hits") == ["a", "e", "b", "p", "n", "m", "d", "c"]
}

test "an old checkpoint's passed songs have no priority, and its open hours take late plays" {
  var station = replayed_from([checkpoint_with_passed_songs])
  station.apply(:add_soon(["n"], "hits"))
  expect station.rotation.songs("hits") == ["a", "n", "e", "b", "c", "d"]

  station.apply(:end_oldest_hour)
  station.apply(:confirm(2, "x"))
  expect station.apply(:confirm(1, "b")) fails :hour_is_over(1, "b")
}

test "a song that was passed in an old record has no priority, though old records follow it" {
  (last_old, order): (Change, List<Song>) = each(
    (Change.move_to("c", 3), ["a", "n", "b", "c"]),
    (Change.add_soon(["m"], "hits"), ["a", "n", "c", "b", "m"]),
  )

  added = ["a", "b", "c"].map(song => Change.add(song, "hits"))
  changes = added + [:queue(["a", "b"]), :end_oldest_hour, :move_to("c", 2), last_old]
  records = [old_command_in_hex(1, changes), command_in_hex(2, [:add_soon(["n"], "hits")])]
  expect replayed_from(records).rotation.songs("hits") == order
}

test "an earlier build's --soon didn't follow a song that had aired, or was retired or moved back" {
  added = ["a", "b", "c"].map(song => Change.add(song, "hits"))
  gone: List<Change> = each(
    [:confirm(1, "a")],
    [:retire("a"), :add("a", "hits")],
    [:end_oldest_hour, :move_to("a", 3)],
  )
  changes = added + [:schedule(["a"])] + gone + [:add_soon(["n"], "hits")]
  expect replayed_from([old_command_in_hex(1, changes)]).rotation.songs("hits")
    == ["n", "b", "c", "a"]
}
