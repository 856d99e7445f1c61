// Takes in the playout deck's confirmations. Its file has a line `HOUR SONG` for each play.
import store/journal { Transaction }
import store/names { Song }
import store/refusal { Refusal }
import store/station { Station }

const byte_order_mark = "\u{feff}"

pub data Tally { confirmed: Int = 0, repeated: Int = 0, refusals: List<Text> = [] }

pub fn Tally.summary(self) -> Text {
  "{@confirmed} confirmed, {@repeated} already confirmed, {@refusals.size} refused\n"
}

// Returns false if the play was confirmed before. That's no mistake, since a deck that lost power
// can't know which of its reports got through.
pub fn confirm(edit transaction: Transaction, hour: Int, song: Song) -> Bool {
  // The deck is never told that a play is recorded when it isn't, and a repeat changes nothing.
  claim if succeeds { transaction.station.has_aired(song, hour) }
  claim if succeeds {
    result == not (old transaction.station).has_aired(song, hour)
  }

  claim if fails or not result { identical(transaction.station, old transaction.station) }
  claim if hour >= 1 and (old transaction.station).has_aired(song, hour) { succeeds }
  claim if (old transaction.station).allows(:confirm(hour, song)) { succeeds }

  transaction.apply(:confirm(hour, song)) catch :already_confirmed(_, _) { return false }
  true
}

// A bad line doesn't stop the rest, since those songs did air.
pub fn replay(edit transaction: Transaction, file: [u8]) -> Tally {
  var tally = Tally {}
  lines = (file.strip_prefix(byte_order_mark) else file).split('\n').list()
  for index, line in lines {
    if line.trim().is_empty() { continue }

    is_new = replay_line(edit transaction, line, is_whole: index < lines.size - 1) catch e {
      reason = match e {
        BadLine(problem) => "{problem.message}"
        Refusal(refusal) => refusal.message()
      }

      tally.refusals.push("line {index + 1}: {reason}")
      continue
    }

    if is_new { tally.confirmed += 1 } else { tally.repeated += 1 }
  }

  tally
}

table BadLine | message: Str {
  malformed   | "expected an hour's number, a space and a song"
  cut_short   | "it has no line ending, and may be the start of another song's name"
}

fn replay_line(edit transaction: Transaction, line: [u8], is_whole: Bool) -> Bool {
  (hour, song) = parse(line) else fail BadLine.malformed

  if not is_whole and may_be_torn(transaction.station, hour, song) { fail BadLine.cut_short }

  confirm(edit transaction, hour, song)
}

// A power cut can leave "Call" of "Call Me", which mustn't confirm a song that's called "Call".
fn may_be_torn(station: Station, hour: Int, song: Song) -> Bool {
  // An ended hour's picks aren't kept, so there are no names to compare with.
  if station.is_late(song, hour) { return true }

  hours = station.rotation.open_hours() + [station.hour.number]
  hours.any(number => station.picks_of(number).any(pick => pick != song and pick.starts_with(song)))
}

fn parse(line: [u8]) -> (Int, Song)? {
  text = try line.utf8()
  (digits, rest) = text.trim().cut(' ')
  (try digits.parse_digits(10), try Song.of((try rest).trim()))
}

expect parse(each("12 Call Me", " 12  Call Me \r")) == (12, "Call Me")
expect parse(each("12", "12 ", "Call Me", "-1 a", "99999999999999999999 a", "1 a\u{0}")) is none
expect parse(['1', ' ', 0xff]) is none
