// What a station's users rely on, worded without regard to how each change works.
part of station

// No song is ever waiting in two slots at once, and each waiting song has a slot.
pub proof fn songs_wait_in_one_slot(station: Station, song: Song) {
  claim every hour: Int, other: Int {
    if station.outcome(song, hour) == :waiting and station.outcome(song, other) == :waiting {
      hour == other
    }
  }

  claim every hour: Int {
    if station.outcome(song, hour) == :waiting { station.picks_of(hour).count_of(song) == 1 }
  } by {
    waiting_songs_are_picks(station.rotation, hour, station.picks_of(hour))
  }

  claim if station.rotation.waiting.get(song) is some(hour) {
    station.outcome(song, hour) == :waiting
  }
}

// A pulled song's play is refused for that hour, whatever has happened since.
pub proof fn pulled_songs_stay_out(station: Station, song: Song, hour: Int) {
  require hours_of(song, station.pulls).has(hour)
  claim not station.allows(:confirm(hour, song)) and not station.has_aired(song, hour)
}

// Adding songs, in either way, never changes the relative order of those already there.
pub proof fn adding_keeps_order(
  before: Station,
  change: Change,
  after: Rotation,
  category: Category,
) {
  spec was = before.rotation.order_of(category)

  require change is :add(_, _) | :add_soon(_, _)
  require before.allows(change) and is_right_order(before.rotation, change, after, category)

  claim after.order_of(category).filter(song => was.has(song)) == was

  filter_all(was, song => was.has(song))
  if change is :add_soon(songs, _) {
    filter_inserted(was, songs, before.rotation.priority_count(category), song => was.has(song))
  }
}

// A song that's added soon follows only songs with priority, and passes none, nor any that waits.
pub proof fn soon_is_soon(before: Station, songs: List<Song>, after: Rotation, home: Category) {
  spec now = after.order_of(home)

  require before.allows(:add_soon(songs, home))
  require is_right_order(before.rotation, :add_soon(songs, home), after, home)

  claim every at in 0..now.size, later in at..now.size {
    if songs.has(now[later]) { songs.has(now[at]) or before.rotation.priority.has(now[at]) }
  }

  claim every at in 0..now.size, later in at..now.size {
    if songs.has(now[at]) {
      not before.rotation.waiting.has(now[later]) and not before.rotation.priority.has(now[later])
    }
  }
}

// Suppose that `unaired` lists a category's songs that were scheduled and haven't aired, in the
// order in which they were first scheduled. They're at the front, they have priority, and every
// waiting song is one.
pub spec fn are_first_in_line(unaired: [Song], rotation: Rotation, category: Category) -> Bool {
  begins_with(rotation.order_of(category), unaired) and every song in rotation.order_of(category) {
    (if rotation.waiting.has(song) { unaired.has(song) })
      and if unaired.has(song) { rotation.priority.has(song) }
  }
}

// Says what that list is after a change.
pub spec fn unaired_after(
  unaired: [Song],
  change: Change,
  before: Rotation,
  category: Category,
) -> [Song] {
  match change {
    :schedule(picks) | :queue(picks) =>
      unaired + picks_in(category, picks, before.homes).filter(song => not unaired.has(song))
    :confirm(_, gone) | :retire(gone) => unaired.filter(song => song != gone)
    :add(_, _) | :add_soon(_, _) | :move_to(_, _) | :end_oldest_hour | :end_given_hour(_) => unaired
  }
}

// A move of one of those songs, or to a place among them. It's refused unless the songs that it
// displaces are returned ones.
pub spec fn rearranges(
  change: Change,
  unaired: [Song],
  before: Rotation,
  category: Category,
) -> Bool {
  change is :move_to(song, position)
    and before.homes.get(song) == category
    and (unaired.has(song) or position <= unaired.size)
}

// Every other change keeps them first in line. The `require`s are what `Station.apply` claims.
pub proof fn unaired_stay_first(
  before: Station,
  change: Change,
  after: Rotation,
  category: Category,
  unaired: [Song],
) {
  require before.allows(change) and is_right_order(before.rotation, change, after, category)
  require every song: Song { is_right_wait(before, change, after, song) }
  require every song: Song { is_right_priority(before.rotation, change, after, song) }
  require are_first_in_line(unaired, before.rotation, category)
  require not rearranges(change, unaired, before.rotation, category)
  claim are_first_in_line(
    unaired_after(unaired, change, before.rotation, category),
    after,
    category,
  )

  spec was = before.rotation.order_of(category)
  spec now = after.order_of(category)
  match change {
    :schedule(picks) =>
      picks_extend_front(was, unaired, picks_in(category, picks, before.rotation.homes), Map())
    :queue(picks) => picks_extend_front(
      was,
      unaired,
      picks_in(category, picks, before.rotation.homes),
      before.rotation.waiting,
    )
    :confirm(_, gone) | :retire(gone) => front_without(was, unaired, gone)
    :move_to(song, position) => if before.rotation.homes.get(song) == category {
      move_keeps_front(was, now, unaired, song, position - 1)
    }
    :add_soon(_, _) => prove unaired.size <= before.rotation.priority_count(category)
    :add(_, _) | :end_oldest_hour | :end_given_hour(_) => {}
  }

  spec next = unaired_after(unaired, change, before.rotation, category)
  prove begins_with(now, next)
  if change is :move_to(_, _) { front_keeps_priority(now, unaired, before.rotation.priority) }
  prove every song in now {
    if after.waiting.has(song) { next.has(song) }
  } by {
    prove is_right_wait(before, change, after, song)
    if change is :schedule(picks) | :queue(picks) {
      prove if picks.has(song) { picks_in(category, picks, before.rotation.homes).has(song) }
    }
  }
}

// A checkpoint loses nothing, even in the middle of an hour, and is never refused.
pub proof fn snapshot_restores(station: Station) {
  claim Station.restore(station.snapshot()) == station
}
