// Words the answer to "why was this song picked, or not?"
import scheduler/reasons
import store/names { Song }
import store/refusal { Refusal }
import store/station { Outcome, Station }

pub fn explain(station: Station, song: Song) -> Text {
  plays = station.plays.get(song) else fail Refusal.unknown_song(song)
  "{choice(station, song)}\n{whereabouts(station, song)}\n{record_of(plays)}\n"
}

fn choice(station: Station, song: Song) -> Text {
  number = station.hour.number
  if number == 0 {
    return "\"{song}\" hasn't been picked: no hour has been scheduled."
  }

  not_picked = "\"{song}\" wasn't picked for hour {number}"
  match reasons.reason_for(song, station.hour) {
    :picked(slot, category, position) => {
      picked = "\"{song}\" was picked for slot {slot} of hour {number}"
      "{picked}: it was number {position} in {category}.\n{fate(station.outcome(song, number))}"
    }
    :was_waiting(hour) => "{not_picked}: it was already scheduled for hour {hour}."
    :too_far_back(category, position, taken, has_skipped) => {
      which = if has_skipped { " that weren't already scheduled" } else { "" }
      took = "the hour took the first {taken}{which}"
      "{not_picked}: it was number {position} in {category}, and {took}."
    }
    :category_unused(category) => "{not_picked}: the hour had no slot for {category}."
    :not_in_rotation => "{not_picked}: it wasn't in rotation when the hour was scheduled."
  }
}

table fate(outcome: Outcome) -> Str {
  :waiting  => "Its play hasn't been confirmed, so it keeps its place at the front."
  :aired    => "Its play was confirmed, which moved it to the back."
  :returned => "The hour ended before it aired, which returned it to the front."
  :pulled   => "It was retired before it aired, which pulled it from the hour."
}

fn whereabouts(station: Station, song: Song) -> Text {
  category = station.rotation.homes.get(song) else return "It's now retired."
  index = station.rotation.songs(category).find(song) else panic("an active song is in its order")
  "It's now number {index + 1} in {category}."
}

fn record_of(plays: [Int]) -> Text {
  last = plays.last() else return "It has never aired."
  "It has aired {plays.size.with_noun("time", "times")}, most recently in hour {last}."
}
