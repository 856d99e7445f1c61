// The terms that Station's claims use: which changes are accepted, and just what each one does.
// None of this runs.
part of station

// Says exactly which changes are accepted.
pub spec fn Station.allows(self, change: Change) -> Bool {
  match change {
    :add(song, _) => not @rotation.homes.has(song)
    :add_soon(songs, _) => @rotation.can_add(songs)
    :retire(song) => @rotation.homes.has(song)
    :move_to(song, position) => @rotation.can_move(song, position)
    :schedule(picks) => @rotation.has_at_the_front(picks, Map())
    :queue(picks) => @rotation.has_at_the_front(picks, @rotation.waiting)
    :confirm(hour, song) => @unconfirmed.get(song) == hour
    :end_oldest_hour => true
    :end_given_hour(hour) => 1 <= hour <= @hour.number
  }
}

// Says all that an accepted change does.
pub spec fn is_right_step(before: Station, change: Change, after: Station) -> Bool {
  opaque
  (every category: Category {
    is_right_order(before.rotation, change, after.rotation, category)
  })
    and (every song: Song { is_right_wait(before, change, after.rotation, song) })
    and (every song: Song {
      is_right_priority(before.rotation, change, after.rotation, song)
    })
    and (every song: Song { is_right_unconfirmed(before, change, after, song) })
    and (every song: Song { are_right_plays(before, change, after, song) })
    and (every song: Song { are_right_pulls(before, change, after, song) })
    and is_right_hour(before.hour, change, after.hour)
}

// Says what a change does to one category's order.
pub spec fn is_right_order(
  before: Rotation,
  change: Change,
  after: Rotation,
  category: Category,
) -> Bool {
  was = before.order_of(category)
  now = after.order_of(category)
  match change {
    :add(song, home) => now == if home == category { was + [song] } else { was }
    :add_soon(songs, home) => now
      == if home == category { before.order_with_soon(songs, home) } else { was }
    :retire(song) => now == was.filter(other => other != song)
    :move_to(song, position) => if before.homes.get(song) == category {
      now.get(position - 1) == song
        and now.filter(other => other != song) == was.filter(other => other != song)
    } else {
      now == was
    }
    :confirm(_, song) => if before.homes.get(song) == category {
      now == was.filter(other => other != song) + [song]
    } else {
      now == was
    }
    :schedule(_) | :queue(_) | :end_oldest_hour | :end_given_hour(_) => now == was
  }
}

// Says which hour a song is waiting for after a change, if any.
pub spec fn is_right_wait(before: Station, change: Change, after: Rotation, song: Song) -> Bool {
  was = before.rotation.waiting.get(song)
  now = after.waiting.get(song)
  match change {
    :schedule(picks) | :queue(picks) if picks.has(song) =>
      now is some(hour) and hour == before.hour.number + 1
    :schedule(_) => now is none
    :confirm(hour, aired) if before.rotation.waiting.get(aired) != hour => now == was
    :confirm(hour, aired) => now
      == if song == aired or (was is some(its_hour) and its_hour < hour) { none } else { was }
    :retire(retired) => now == if song == retired { none } else { was }
    :end_oldest_hour => now
      == if was is some(hour) and is_oldest(hour, before.rotation) { none } else { was }
    :end_given_hour(hour) => now == if was == hour { none } else { was }
    :add(_, _) | :add_soon(_, _) | :move_to(_, _) | :queue(_) => now == was
  }
}

spec fn is_oldest(hour: Int, rotation: Rotation) -> Bool {
  every _, other in rotation.waiting { hour <= other }
}

// Says whether a song has priority after a change.
pub spec fn is_right_priority(
  before: Rotation,
  change: Change,
  after: Rotation,
  song: Song,
) -> Bool {
  was = before.priority.has(song)
  now = after.priority.has(song)
  match change {
    :schedule(picks) | :queue(picks) => now == (was or picks.has(song))
    :confirm(_, gone) | :retire(gone) => now == (was and song != gone)
    :move_to(_, _) => now == keeps_priority(song, before, after)
    :add(_, _) | :add_soon(_, _) | :end_oldest_hour | :end_given_hour(_) => now == was
  }
}

// Says which hour a song's play would count for after a change, if any. Neither a move nor the end
// of an hour makes a difference.
spec fn is_right_unconfirmed(before: Station, change: Change, after: Station, song: Song) -> Bool {
  was = before.unconfirmed.get(song)
  now = after.unconfirmed.get(song)
  match change {
    :schedule(picks) | :queue(picks) if picks.has(song) =>
      now is some(hour) and hour == before.hour.number + 1
    :confirm(_, gone) | :retire(gone) => now == if song == gone { none } else { was }
    :schedule(_) | :queue(_) | :end_oldest_hour | :end_given_hour(_) => now == was
    :add(_, _) | :add_soon(_, _) | :move_to(_, _) => now == was
  }
}

// Only a confirmation records a play, and no play is ever forgotten.
spec fn are_right_plays(before: Station, change: Change, after: Station, song: Song) -> Bool {
  hours_of(song, after.plays)
    == hours_of(song, before.plays)
      + if change is :confirm(hour, aired) and aired == song { [hour] } else { [] }
}

// Only retiring a waiting song pulls it, and that's never forgotten either.
spec fn are_right_pulls(before: Station, change: Change, after: Station, song: Song) -> Bool {
  hours_of(song, after.pulls)
    == hours_of(song, before.pulls)
      + if change is :retire(retired)
          and retired == song
          and before.rotation.waiting.get(song) is some(hour) {
            [hour]
          } else {
            []
          }
}

// Only scheduling or queueing begins an hour.
spec fn is_right_hour(before: Hour, change: Change, after: Hour) -> Bool {
  if change is :schedule(picks) | :queue(picks) {
    after.number == before.number + 1 and after.picks == picks
  } else {
    identical(after, before)
  }
}

// An hour's waiting songs are among its picks, and each category has them in the order in which
// they were picked.
pub spec fn follows_picks(rotation: Rotation, hour: Int, picks: [Song]) -> Bool {
  every category: Category { category_follows(category, rotation, hour, picks) }
}

pub spec fn category_follows(
  category: Category,
  rotation: Rotation,
  hour: Int,
  picks: [Song],
) -> Bool {
  rotation.order_of(category).filter(song => rotation.waiting.get(song) == hour) == picks.filter(
    song => rotation.waiting.get(song) == hour and rotation.homes.get(song) == category
  )
}

pub spec fn hours_of(song: Song, history: Map<Song, List<Int>>) -> [Int] {
  if history.get(song) is some(hours) { hours } else { [] }
}

pub spec fn Snapshot.is_of(self, station: Station) -> Bool {
  station.rotation.has_orders(@orders)
    and identical(@waiting, station.rotation.waiting)
    and identical(@priority, station.rotation.priority)
    and identical(@hour, station.hour)
    and identical(@earlier, station.earlier)
    and identical(@plays, station.plays)
    and identical(@pulls, station.pulls)
    and identical(@unconfirmed, station.unconfirmed)
}
