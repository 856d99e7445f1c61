import system { FakeDisk }

with Fs, Disk, FileInfo, FileControl = FakeDisk.new()

fn save(changes: [Change]) {
  update("data", (edit transaction) => {
    for change in changes { transaction.apply(change) }
  })
}

test "saved changes survive a power cut" {
  create("data")
  save([:add("a", "hits"), :add("b", "hits"), :add("c", "hits")])
  save([:schedule(["a", "b"])])
  save([:confirm(1, "b")])
  Disk.restart(each(0..9))

  station = read("data")
  expect station.rotation.songs("hits") == ["a", "c", "b"]
  expect station.rotation.is_scheduled("a")
}

test "a transaction that fails saves nothing" {
  create("data")
  expect save([:add("a", "hits"), :retire("b")]) fails :not_active("b")
  expect read("data").plays.is_empty()
}

test "creating a station again keeps it" {
  create("data")
  save([:add("a", "hits")])
  create("data")
  expect read("data").rotation.songs("hits") == ["a"]
}

test "a folder with no station isn't given one" {
  expect save([:add("a", "hits")]) fails error.Error { .. }
  expect read("data") fails error.Error { .. }
  expect Fs.files.is_empty()
}

test "a record that can't be read, or breaks a rule, isn't replayed" {
  var station = Station.new()
  expect not replay(edit station, "junk")
  expect not replay(edit station, bytes.encode(Record.changes([:confirm(1, "a")])))
}
