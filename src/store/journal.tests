import codec
import system { FakeDisk }
import ./names { Song }

with Fs, Disk, FileInfo, FileControl = FakeDisk.new()

fn journal() -> Journal { Journal { folder: "data" } }

fn save(changes: [Change]) {
  journal().update((edit transaction) => {
    for change in changes { transaction.apply(change) }
  })
}

// Replays records that are given in hex.
pub fn replayed_from(records: [Text]) -> Station {
  var replayed = Replayed.new()
  for record in records {
    expect replayed.add(codec.from_hex(record) else panic("it's hex"))
  }

  replayed.station
}

pub fn command_in_hex(number: Int, changes: [Change]) -> Text {
  codec.hex(bytes.encode(Record.command(number, changes)))
}

pub fn old_command_in_hex(number: Int, changes: [Change]) -> Text {
  codec.hex(bytes.encode(Record.old_command(number, changes)))
}

test "saved changes survive a power cut" {
  journal().create()
  save([:add("a", "hits"), :add("b", "hits"), :add("c", "hits")])
  save([:schedule(["a", "b"])])
  save([:confirm(1, "b")])
  Disk.restart(each(0..9))

  station = journal().read()
  expect station.rotation.songs("hits") == ["a", "c", "b"]
  expect station.rotation.is_waiting("a")
}

test "a transaction that fails saves nothing" {
  journal().create()
  expect save([:add("a", "hits"), :retire("b")]) fails :not_active("b")
  expect journal().read().plays.is_empty()
}

test "creating a station again keeps it" {
  journal().create()
  save([:add("a", "hits")])
  journal().create()
  expect journal().read().rotation.songs("hits") == ["a"]
}

test "a folder with no station isn't given one" {
  expect save([:add("a", "hits")]) fails error.Error { .. }
  expect journal().read() fails error.Error { .. }
  expect Fs.files.is_empty()
}

test "a record that can't be read, or breaks a rule, isn't replayed" {
  var replayed = Replayed.new()
  expect not replayed.add("junk")
  expect not replayed.add(bytes.encode(Record.old_unnumbered([:confirm(1, "a")])))
  expect not replayed.add(bytes.encode(Record.old_command(1, [:confirm(1, "a")])))
  expect not replayed.add(bytes.encode(Record.command(1, [:confirm(1, "a")])))
}

test "a checkpoint that breaks a rule isn't replayed" {
  var station = Station.new(), replayed = Replayed.new()
  for song in ["first", "other"] { station.apply(:add(song, "hits")) }
  saved = bytes.encode(Record.checkpoint(station.snapshot()))
  expect replayed.add(saved)

  // This lists a song twice in its order, and leaves the record readable.
  category = saved.find_bytes("hits") else panic("the category is in the checkpoint")
  at = category + (saved[category..].find_bytes("other") else panic("its songs follow it"))
  twice = concat([saved[..at], "first", saved[at + 5..]])
  expect bytes.try_decode<Record>(twice) is not none
  expect not replayed.add(twice)
}

test "checkpoints keep the log short, and lose nothing" {
  // With such long names, a checkpoint is due every few changes, and so in the middle of hours.
  songs: List<Song> = ["a", "b", "c"].map(letter => letter.repeat(usual_checkpoint_bytes / 8))
  var expected = Station.new()
  journal().create()
  var changes = songs.map(song => Change.add(song, "hits"))
  for hour in 1..=30 {
    (first, second) = (songs[(hour - 1) % 3], songs[hour % 3])
    changes.extend([:schedule([first, second]), :confirm(hour, first)])
  }

  for change in changes {
    save([change])
    expected.apply(change)
    expect journal().read() == expected
  }

  var records = 0
  wal.read("data", log_name, _ => {
    records += 1
    true
  })

  expect records < 12
}

// A field or a case is saved under its name, so these would notice one that was renamed.
const saved_command =
  "c2ebd9016ac24d2941614468697473c2a95c6441624163416441654468697473c2ef04416104c1ea65614162c1"
    + "674c63416341644161c1674c614165c1759a03c02571c11f1c4163c2959e024164"

const saved_checkpoint =
  "c19b528a00008722db79648cd5970c9aeaa0b2a472e811fb04624163410263416241654161606a416140416240"
    + "4163404164410241654084766b1971b2a499cb0361416562446869747365416241634164416141656841620141"
    + "630241640241610264016141620263416341644161624468697473644162416141654164624161026641620141"
    + "6503416102"

test "every kind of change, and every part of a checkpoint, keeps its saved form" {
  changes: List<Change> = [
    :add("a", "hits"),
    :add_soon(["b", "c", "d", "e"], "hits"),
    :move_to("a", 4),
    :schedule(["b"]),
    :queue(["c", "d", "a"]),
    :queue(["e"]),
    :end_given_hour(3),
    :end_oldest_hour,
    :retire("c"),
    :confirm(2, "d"),
  ]
  var station = Station.new()
  for change in changes { station.apply(change) }

  expect command_in_hex(1, changes) == saved_command
  expect codec.hex(bytes.encode(Record.checkpoint(station.snapshot()))) == saved_checkpoint
  expect replayed_from([each(saved_command, saved_checkpoint)]) == station
}

test "a log from before transactions were numbered is read, and counted from then on" {
  io.make_folders("data")
  var log = wal.open_blocking("data", log_name, _ => true)
  log.append(bytes.encode(Record.old_unnumbered([:add("a", "hits")])))
  wal.ended(log)
  expect journal().read().rotation.songs("hits") == ["a"]

  save([:add("b", "hits")])
  expect journal().read().rotation.songs("hits") == ["a", "b"]
  expect decode_count(io.read("data/{count_name}")) == 1
}

test "a count reads back" (count: Size) { expect decode_count(encode_count(count)) == count }

test "a count that's torn as it's written never reads as a third number" {
  (before, after) = (encode_count(199), encode_count(200))
  at = each(0..=before.size)
  torn = each(after[..at] + before[at..], before[..at] + after[at..], copy after[..at])
  expect decode_count(torn) is none | some(199) | some(200)
}
