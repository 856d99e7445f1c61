import codec
import system { FakeDisk }
import ./names { Song }

with Fs, Disk, FileInfo, FileControl = FakeDisk.new()

fn journal() -> Journal { Journal { folder: "data" } }

fn save(changes: [Change]) {
  journal().update((edit transaction) => {
    for change in changes { transaction.apply(change) }
  })
}

// Replays records that are given in hex.
fn replayed_from(records: [Str]) -> Station {
  var replayed = Replayed.new()
  for record in records {
    expect replayed.add(codec.from_hex(record) else panic("it's hex"))
  }

  replayed.station
}

test "saved changes survive a power cut" {
  journal().create()
  save([:add("a", "hits"), :add("b", "hits"), :add("c", "hits")])
  save([:schedule(["a", "b"])])
  save([:confirm(1, "b")])
  Disk.restart(each(0..9))

  station = journal().read()
  expect station.rotation.songs("hits") == ["a", "c", "b"]
  expect station.rotation.is_scheduled("a")
}

test "a transaction that fails saves nothing" {
  journal().create()
  expect save([:add("a", "hits"), :retire("b")]) fails :not_active("b")
  expect journal().read().plays.is_empty()
}

test "creating a station again keeps it" {
  journal().create()
  save([:add("a", "hits")])
  journal().create()
  expect journal().read().rotation.songs("hits") == ["a"]
}

test "a folder with no station isn't given one" {
  expect save([:add("a", "hits")]) fails error.Error { .. }
  expect journal().read() fails error.Error { .. }
  expect Fs.files.is_empty()
}

test "a record that can't be read, or breaks a rule, isn't replayed" {
  var replayed = Replayed.new()
  expect not replayed.add("junk")
  expect not replayed.add(bytes.encode(Record.old_unnumbered([:confirm(1, "a")])))
  expect not replayed.add(bytes.encode(Record.old_command(1, [:confirm(1, "a")])))
  expect not replayed.add(bytes.encode(Record.command(1, [:confirm(1, "a")])))
}

test "a checkpoint that breaks a rule isn't replayed" {
  var station = Station.new(), replayed = Replayed.new()
  for song in ["first", "other"] { station.apply(:add(song, "hits")) }
  saved = bytes.encode(Record.checkpoint(station.snapshot()))
  expect replayed.add(saved)

  // This lists a song twice in its order, and leaves the record readable.
  category = saved.find_bytes("hits") else panic("the category is in the checkpoint")
  at = category + (saved[category..].find_bytes("other") else panic("its songs follow it"))
  twice = concat([saved[..at], "first", saved[at + 5..]])
  expect bytes.try_decode<Record>(twice) is not none
  expect not replayed.add(twice)
}

test "checkpoints keep the log short, and lose nothing" {
  // With such long names, a checkpoint is due every few changes, and so in the middle of hours.
  songs: List<Song> = ["a", "b", "c"].map(letter => letter.repeat(usual_checkpoint_bytes / 8))
  var expected = Station.new()
  journal().create()
  var changes = songs.map(song => Change.add(song, "hits"))
  for hour in 1..=30 {
    (first, second) = (songs[(hour - 1) % 3], songs[hour % 3])
    changes.extend([:schedule([first, second]), :confirm(hour, first)])
  }

  for change in changes {
    save([change])
    expected.apply(change)
    expect journal().read() == expected
  }

  var records = 0
  wal.read("data", log_name, _ => {
    records += 1
    true
  })

  expect records < 12
}

// A field or a case is saved under its name, so these would notice one that was renamed.
const saved_command =
  "c2ebd9016ac24d2941614468697473c2a95c6441624163416441654468697473c2ef04416104c1ea65614162c1"
    + "674c63416341644161c1674c614165c1759a03c02571c11f1c4163c2959e024164"

const saved_checkpoint =
  "c19b528a00008722db79648cd5970c9aeaa0b2a472e811fb04624163410263416241654161606a416140416240"
    + "4163404164410241654084766b1971b2a499cb0361416562446869747365416241634164416141656841620141"
    + "630241640241610264016141620263416341644161624468697473644162416141654164624161026641620141"
    + "6503416102"

test "every kind of change, and every part of a checkpoint, keeps its saved form" {
  changes: List<Change> = [
    :add("a", "hits"),
    :add_soon(["b", "c", "d", "e"], "hits"),
    :move_to("a", 4),
    :schedule(["b"]),
    :queue(["c", "d", "a"]),
    :queue(["e"]),
    :cancel(3),
    :end_hour,
    :retire("c"),
    :confirm(2, "d"),
  ]
  var station = Station.new()
  for change in changes { station.apply(change) }

  expect codec.hex(bytes.encode(Record.command(1, changes))) == saved_command
  expect codec.hex(bytes.encode(Record.checkpoint(station.snapshot()))) == saved_checkpoint
  expect replayed_from([each(saved_command, saved_checkpoint)]) == station
}

test "a log from before transactions were numbered is read, and counted from then on" {
  io.make_folders("data")
  var log = wal.open_blocking("data", log_name, _ => true)
  log.append(bytes.encode(Record.old_unnumbered([:add("a", "hits")])))
  wal.ended(log)
  expect journal().read().rotation.songs("hits") == ["a"]

  save([:add("b", "hits")])
  expect journal().read().rotation.songs("hits") == ["a", "b"]
  expect decode_count(io.read("data/{count_name}")) == 1
}

// These two records were written by the last build that had one hour open at a time. In the
// checkpoint, hour 1 has picked a, b and c from a, b, c and d, and a has aired.
const old_checkpoint =
  "c19b5284db79d5970c9ab2a46241624163684161410141624041634041644083766b1971b2a4"
    + "0163416141624163624468697473644161416241634164624468697473644162416341644161"

// Confirms c, ends the hour, moves d to 1, retires a, adds e, and schedules d and b, and then d.
const old_transaction = "c22a220467c2959e014163c02571c2ef04416401c11f1c4161c24d2941654468697473c1ea"
  + "656241644162c1ea65614164"

test "a log from before hours could be queued is read, even mid-hour" {
  var expected = Station.new()
  for song in ["a", "b", "c", "d"] { expected.apply(:add(song, "hits")) }
  expected.apply(:schedule(["a", "b", "c"]))
  expected.apply(:confirm(1, "a"))
  expect replayed_from([old_checkpoint]) == expected

  var station = replayed_from([old_checkpoint, old_transaction])
  expect station.rotation.songs("hits") == ["d", "b", "c", "e"]
  expect station.rotation.open_hours() == [3] and station.is_late("b", 2)
  station.apply(:confirm(3, "d"))
}

// This was written by the last build that didn't keep track of returned songs.
const checkpoint_without_returned =
  "c19b528700008722d5970c9aeaa0b2a472e802606c4161404162404163404164410241654041664084766b1971b2a4"
    + "99cb036141616244686974736641614162416341644165416664416302416402620262416341646244686974736641"
    + "614162416341654166416462416103"

test "a checkpoint from before returned songs were kept track of is read, and they're found" {
  var expected = Station.new()
  for song in ["a", "b", "c", "d", "e", "f"] { expected.apply(:add(song, "hits")) }
  changes: List<Change> = [
    :queue(["a", "b"]),
    :queue(["c", "d"]),
    :cancel(1),
    :queue(["a"]),
    :confirm(2, "d"),
    :cancel(2),
  ]
  for change in changes { expected.apply(change) }

  station = replayed_from([checkpoint_without_returned])
  expect station.rotation == expected.rotation and station.hour == expected.hour
  expect station.earlier == expected.earlier
  expect station.plays == expected.plays and station.pulls == expected.pulls
  expect station.rotation.unaired == Set.of(["a", "b", "c"])

  // It doesn't say which hours "b" and "c" were returned from.
  expect station.unconfirmed == Map.of_pairs([("a", 3)])
}

// These two were written by the last build in which a returned song kept its claim when it was
// passed. In the checkpoint, hits is a, e, b, c and d. Hour 1 returned a, b and c, and then e was
// moved. Hour 2 waits for x.
const checkpoint_with_passed_songs =
  "c19b528800008722db79d5970c9aeaa0b2a472e803606441614162416341786e41614041624041634041644041654041"
    + "784041794084766b1971b2a499cb02614178644468697473654161416241634164416544676f6c64624178417966"
    + "416101416201416301620163416141624163644468697473654161416541624163416444676f6c64624178417962"
    + "417802"

// Adds n and m soon, moves c to 7, and adds p soon.
const soon_behind_passed_songs =
  "c22a220963c2a95c62416e416d4468697473c2ef04416307c2a95c6141704468697473"

test "songs that an earlier build added soon stay where it put them" {
  station = replayed_from([checkpoint_with_passed_songs, soon_behind_passed_songs])
  expect station.rotation.songs("hits") == ["a", "e", "b", "p", "n", "m", "d", "c"]
}

test "an old checkpoint's passed songs have no claim, and its open hours take late plays" {
  var station = replayed_from([checkpoint_with_passed_songs])
  station.apply(:add_soon(["n"], "hits"))
  expect station.rotation.songs("hits") == ["a", "n", "e", "b", "c", "d"]

  station.apply(:end_hour)
  station.apply(:confirm(2, "x"))
  expect station.apply(:confirm(1, "b")) fails :hour_is_over(1, "b")
}

test "a song that was passed in an old record has no claim, though old records follow it" {
  (last_old, order): (Change, List<Song>) = each(
    (Change.move_to("c", 3), ["a", "n", "b", "c"]),
    (Change.add_soon(["m"], "hits"), ["a", "n", "c", "b", "m"]),
  )

  added = ["a", "b", "c"].map(song => Change.add(song, "hits"))
  changes = added + [:queue(["a", "b"]), :end_hour, :move_to("c", 2), last_old]
  var replayed = Replayed.new()
  expect replayed.add(bytes.encode(Record.old_command(1, changes)))
  expect replayed.add(bytes.encode(Record.command(2, [:add_soon(["n"], "hits")])))
  expect replayed.station.rotation.songs("hits") == order
}

test "an earlier build's --soon didn't follow a song that had aired, or was retired or moved back" {
  added = ["a", "b", "c"].map(song => Change.add(song, "hits"))
  gone: List<Change> =
    each([:confirm(1, "a")], [:retire("a"), :add("a", "hits")], [:end_hour, :move_to("a", 3)])
  changes = added + [:schedule(["a"])] + gone + [:add_soon(["n"], "hits")]
  var replayed = Replayed.new()
  expect replayed.add(bytes.encode(Record.old_command(1, changes)))
  expect replayed.station.rotation.songs("hits") == ["n", "b", "c", "a"]
}

test "a count reads back" (count: Size) { expect decode_count(encode_count(count)) == count }

test "a count that's torn as it's written never reads as a third number" {
  (before, after) = (encode_count(199), encode_count(200))
  at = each(0..=before.size)
  torn = each(after[..at] + before[at..], before[..at] + after[at..], copy after[..at])
  expect decode_count(torn) is none | some(199) | some(200)
}
