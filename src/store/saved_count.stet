// A log that has lost its end looks like one whose last write was torn by a power cut. To tell them
// apart, transactions are numbered, and a file beside the log has the number of the latest one that
// reached the disk. It's written only after that, so no crash can leave it ahead of the log.
part of journal

import crc

const count_name = "saved-count"

// Whether the count has reached the log's last transaction. If not, a command may have been killed
// before it synced that one.
type LogEnd = counted | uncounted

// Fails unless the log, which ends with transaction `count`, has all that was saved in it.
fn Journal.check_count(self, count: Int) -> LogEnd {
  contents = io.read("{@folder}/{count_name}") catch io.Error { reason: :missing, .. } {
    // The file is made before the first numbered transaction.
    if count == 0 { return :counted }
    fail damaged("{count_name} is missing", "make an empty {count_name}")
  }

  saved = decode_count(contents) else 0
  if saved > count {
    fail damaged(
      "its log has only {count} of the {saved} commands that were saved",
      "empty the file {count_name}",
    )
  }

  if saved == count { :counted } else { :uncounted }
}

fn damaged(problem: LogLine, way_on: LogLine) -> error.Error {
  advice: LogLine = "Restore a whole copy, or {way_on} to go on with the log as it is"
  error.other("the station is damaged: {problem}. {advice}")
}

fn Journal.open_count(self, is_first: Bool) -> io.File {
  io.open_to_write("{@folder}/{count_name}", durable: is_first)
}

// A failure doesn't fail the command, whose changes are safe by now. A count that's out of date or
// unreadable only weakens the check until the next one is written.
fn write_count(file: io.File, count: Int) {
  claim io.File.write_at failed _ or io.File.sync called

  {
    file.write_at(0, encode_count(count))
    file.sync()
  } catch e {
    Log.line("rotation: the count wasn't updated: {e}")
  }
}

// The checksum keeps a torn write from reading as a larger number.
fn encode_count(count: Int) -> Text {
  digits = count.zero_pad(19)
  "{digits} {crc.crc32(0, digits).hex(8)}\n"
}

fn decode_count(contents: [u8]) -> Int? {
  count = try contents.cut(' ').0.parse_digits(10)
  if contents.starts_with(encode_count(count)) { count } else { none }
}
