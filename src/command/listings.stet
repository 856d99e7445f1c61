// Lays out the station's state for people, and for the deck.
import store/names { Category }
import store/refusal { Refusal }
import store/station { Hour, Outcome, Station }

// Lists one category, or all of them by name.
pub fn orders(station: Station, only: Category?) -> Text {
  if only is some(category) { return order(station, category) }

  var text = ""
  for category in station.rotation.orders.keys().sorted() { text.add(order(station, category)) }
  text
}

fn order(station: Station, category: Category) -> Text {
  found = station.rotation.orders.get(category) else fail Refusal.no_such_category(category)
  var text = "{category}\n"
  for index, song in found.songs {
    mark = if station.rotation.is_waiting(song) { " (scheduled)" } else { "" }
    text.add("  {index + 1}. {song}{mark}\n")
  }

  text
}

// The deck confirms a song by repeating its line.
pub fn playlist(hour: Hour) -> Text { hour.picks.map(song => "{hour.number} {song}\n").join("") }

// Lists each open hour, or the latest if none is open.
pub fn hours(station: Station) -> Text {
  if station.hour.number == 0 { return "no hour has been scheduled\n" }

  open = station.rotation.open_hours()
  if open.is_empty() { return hour_slots(station, station.hour.number) }
  open.map(number => hour_slots(station, number)).join("")
}

fn hour_slots(station: Station, number: Int) -> Text {
  var text = "hour {number}\n"
  for index, song in station.picks_of(number) {
    text.add("  {index + 1}. {song} ({label(station.outcome(song, number))})\n")
  }

  text
}

table label(outcome: Outcome) -> Str {
  :waiting  => "scheduled"
  :aired    => "aired"
  :returned => "returned"
  :pulled   => "pulled"
}
