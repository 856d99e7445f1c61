// In earlier builds, a returned song only lost its claim to the front if it was itself moved back,
// so `add --soon` could go further back than it does now. Their records don't say where, and have
// to go on giving the same orders.
part of journal

// `unaired` has the songs that such a build counted as waiting or returned.
type OldRules { unaired: Set<Song> = Set() }

// Replays one of its changes as today's, so the station still keeps all of today's rules.
fn OldRules.apply(edit self, edit station: Station, change: Change) {
  match change {
    :add_soon(songs, category) => return @add_soon(edit station, songs, category)
    :schedule(picks) | :queue(picks) => @unaired.extend(picks)
    :confirm(_, song) | :retire(song) => _ = @unaired.swap_remove(song)
    :move_to(song, position) => if @unaired.has(song)
        and station.rotation.homes.get(song) is some(category)
        and position > @front_size(station, category) {
      _ = @unaired.swap_remove(song)
    }
    :add(_, _) | :end_hour | :cancel(_) => {}
  }

  station.apply(change)
}

fn OldRules.add_soon(self, edit station: Station, songs: [Song], category: Category) {
  front_size = @front_size(station, category)
  is_further_back = front_size > station.rotation.front_size(category)
  station.apply(:add_soon(songs, category))
  if is_further_back {
    for at, song in reverse songs { station.apply(:move_to(song, front_size + at + 1)) }
  }
}

// Counts a category's songs up to the last of those.
fn OldRules.front_size(self, station: Station, category: Category) -> Size {
  order = station.rotation.orders.get(category) else return 0
  last = order.songs.find_last_where(song => @unaired.has(song)) else return 0
  last + 1
}
