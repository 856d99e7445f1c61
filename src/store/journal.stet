// Keeps a Station in a folder, as a write-ahead log of its changes.
pub module

part saved_count

import bytes { Bytes }
import error
import io
import server/wal
import ./names { Category, Song }
import ./station { Change, OldRules, Snapshot, Station }

const log_name = "rotation"

// Every command replays the log, so it's kept much shorter than a server's would be.
pub const usual_checkpoint_bytes = 64 * 1024

// `checkpoint_bytes` is the least that the log grows between checkpoints. Tests make it small.
pub data Journal { folder: Path, checkpoint_bytes: Int = usual_checkpoint_bytes }

// All of a command's changes go in one record, so a crash keeps all of them or none.
type Record =
  | command(number: Int, List<Change>)
  | checkpoint(Snapshot)
  // These two are only read, as earlier_builds.stet explains.
  | old_command(number: Int, List<Change>)
  | old_unnumbered(List<Change>)

// The names in quotes are in existing logs, so they have to stay.
Record is Bytes {
  is_saved = true
  old_command as "transaction"
  old_unnumbered as "changes"
}

pub proof fn records_read_back() {
  claim every record: Record { bytes.try_decode<Record>(bytes.encode(record)) == record }
}

// What a log's records add up to. `count` is the number of the last transaction, or 0.
type Replayed { station: Station, count: Int = 0, old_rules: OldRules }

fn Replayed.new() -> Replayed {
  Replayed { station: Station.new(), old_rules: OldRules.new() }
}

// The station as one command sees it, with the changes that it has made so far.
pub type Transaction { pub readonly station: Station, pub readonly changes: List<Change> = [] }

pub fn Transaction.apply(edit self, change: Change) {
  // The changes that will be saved are exactly those that the station accepted.
  claim succeeds == (old @station).allows(change)
  claim @changes == if succeeds { old @changes + [change] } else { old @changes }
  claim if fails { identical(@station, old @station) }

  @station.apply(change)
  @changes.push(change)
}

// Makes an empty station, and leaves one that's there already as it is.
pub fn Journal.create(self) {
  io.make_folders(@folder)
  _lock = io.lock("{@folder}/")
  var replayed = Replayed.new()
  _ = @open_log(edit replayed)
}

pub fn Journal.read(self) -> Station {
  // What's returned can't be taken back by a power cut: it's been counted, or has just been synced.
  claim if succeeds {
    Journal.check_count returned :counted or wal.BlockingLog.repair returned true
  }

  // If one of the log's files is missing, opening the log tells a `create` that was cut short,
  // which it finishes, from real damage, which it reports.
  station = @read_if_counted() catch error.Error { cause: :missing, .. } { none }
  station else @update((edit transaction) => transaction.station)
}

// Writes nothing. Returns none if the last transaction may not have reached the disk.
fn Journal.read_if_counted(self) -> Station? {
  claim if succeeds { Journal.check_count returned _ }

  _lock = @lock(shared: true)
  var replayed = Replayed.new()
  wal.read(@folder, log_name, record => replayed.add(record))
  if @check_count(replayed.count) is :counted { replayed.station } else { none }
}

// Runs `work`, and returns its result once its changes are on disk. If it fails, none are saved.
pub fn Journal.update<R, E>(self, work: fn(edit Transaction) -> R fails E) -> R {
  claim wal.BlockingLog.append.calls.size <= 1
  claim if succeeds { wal.BlockingLog.append never failed }
  claim if succeeds {
    Journal.save returned _ and wal.BlockingLog.repair returned true
  }

  // Nothing is added to a log that has lost its end, and the count is never ahead of the log.
  claim before wal.BlockingLog.append(_, _) { Journal.check_count returned _ }
  claim before write_count(_, count) {
    wal.BlockingLog.append returned _
      or (Journal.check_count(_, count) returned _ and wal.BlockingLog.repair returned true)
  }

  _lock = @lock(shared: false)
  var replayed = Replayed.new()
  var log = @open_log(edit replayed)
  Replayed { station, count, .. } = take replayed
  var transaction = Transaction { station }
  result = work(edit transaction)
  @save(edit log, count + 1, transaction)
  result
}

fn Journal.save(self, edit log: wal.BlockingLog, number: Int, transaction: Transaction) {
  claim if succeeds and not transaction.changes.is_empty() {
    any wal.BlockingLog.append(_, record) returned _ {
      record == bytes.encode(Record.command(number, transaction.changes))
    }
  }

  claim before write_count(_, count) { count == number and wal.BlockingLog.append returned _ }
  claim if succeeds and not transaction.changes.is_empty() { write_count called }

  if transaction.changes.is_empty() { return }

  count_file = @open_count(is_first: number == 1)
  log.append(bytes.encode(Record.command(number, transaction.changes)))
  write_count(count_file, number)
  checkpoint_if_due(edit log, transaction.station, number)
}

fn checkpoint_if_due(edit log: wal.BlockingLog, station: Station, number: Int) {
  log.checkpoint_if_due(put => {
    put(bytes.encode(Record.checkpoint(station.snapshot())))
    put(bytes.encode(Record.command(number, [])))  // This carries the count over.
  })
}

// The log's own lock turns a second command away. This one makes it wait, so that the deck's
// confirmation isn't lost because someone else was looking at the order.
fn Journal.lock(self, shared: Bool) -> io.Lock {
  // The count is made after the log, so looking for it first can't be fooled by a new station.
  has_count = io.exists("{@folder}/{count_name}")

  // Opening the log would create it, and a mistyped folder shouldn't become a new station.
  if not io.exists("{@folder}/{log_name}.0") and not io.exists("{@folder}/{log_name}.1") {
    if has_count { _ = @check_count(0) }
    fail error.other("there's no station in that folder, and init makes one")
  }

  io.lock("{@folder}/", shared: shared)
}

fn Journal.open_log(self, edit replayed: Replayed) -> wal.BlockingLog {
  var log = wal.open_blocking(@folder, log_name, record => replayed.add(record))
  end = @check_count(replayed.count)
  log.set_checkpoint_size(@checkpoint_bytes)

  // Otherwise "already confirmed" could rest on a record that the next power cut takes away.
  if not log.repair() {
    fail error.other("the log can't be made safe, so check the disk's space")
  }

  if end is :uncounted { write_count(@open_count(is_first: false), replayed.count) }

  // A checkpoint is due after a crash. If it isn't made now, the recovery copy is taken for it.
  checkpoint_if_due(edit log, replayed.station, replayed.count)
  log
}

// Returns false if the record can't be read or breaks a rule, which makes the log count as damaged.
fn Replayed.add(edit self, saved: [u8]) -> Bool {
  record = bytes.try_decode<Record>(saved) else return false
  @apply(record) catch _ { return false }
  true
}

fn Replayed.apply(edit self, take record: Record) {
  match take record {
    :command(number, changes) => {
      for change in changes { @station.apply(change) }
      @count = number
    }
    :checkpoint(snapshot) => {
      @old_rules = OldRules.after(snapshot)
      @station = Station.restore(snapshot)
    }
    :old_command(number, changes) => {
      @old_rules.replay(edit @station, changes)
      @count = number
    }
    :old_unnumbered(changes) => @old_rules.replay(edit @station, changes)
  }
}
