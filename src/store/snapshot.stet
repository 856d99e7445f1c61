// A Station as a checkpoint saves it, and the checks on one that's read back.
part of station

pub type Snapshot {
  orders: Map<Category, List<Song>>,
  waiting: Map<Song, Int>,
  priority: Set<Song>,
  hour: Hour,
  earlier: Map<Int, List<Song>>,
  plays: Map<Song, List<Int>>,
  pulls: Map<Song, List<Int>>,
  unconfirmed: Map<Song, Int>,
  old_priority: Set<Song> = Set(),  // is always saved empty, and only earlier_builds.stet uses it
}

// The names in quotes are in existing logs, so they have to stay.
pub Snapshot is Bytes {
  is_saved = true
  version = 4
  priority as "unaired"
  old_priority as "old_unaired"

  fn upgrade(take old: SnapshotV3) -> Snapshot { old.upgraded() }
}

pub fn Station.snapshot(self) -> Snapshot {
  claim result.is_of(self)

  Snapshot {
    orders: @rotation.songs_by_category(),
    waiting: @rotation.waiting,
    priority: @rotation.priority,
    hour: @hour,
    earlier: @earlier,
    plays: @plays,
    pulls: @pulls,
    unconfirmed: @unconfirmed,
  }
}

// Fails if the snapshot breaks a rule. Rotation checks its own, and then there's a check for each
// of Station's claims, in the order in which they're written.
pub fn Station.restore(take snapshot: Snapshot) -> Station {
  // A snapshot of any station is accepted, and gives that station.
  claim every original: Station {
    if (old snapshot).is_of(original) { succeeds and result == original }
  }

  Snapshot { orders, waiting, priority, hour, earlier, plays, pulls, unconfirmed, .. } =
    take snapshot
  rotation = Rotation.from_orders(orders, waiting, priority)
  proof rotation_is_restored(old snapshot, rotation)

  if not are_in_picked_order(rotation, hour, earlier) { fail BadSnapshot.out_of_picked_order }
  if not wait_for_last_hours(waiting, unconfirmed) { fail BadSnapshot.waiting_for_wrong_hour }
  if not could_be_confirmed(unconfirmed, rotation, hour.number, plays, pulls) {
    fail BadSnapshot.wrong_play_would_count
  }

  if not are_picks_accounted_for(rotation, hour, earlier, plays, pulls) {
    fail BadSnapshot.pick_unaccounted_for
  }

  if not are_possible_plays(plays, hour.number) { fail BadSnapshot.impossible_play }
  if not are_possible_pulls(pulls, hour.number, plays) { fail BadSnapshot.impossible_pull }

  Station { rotation, hour, earlier, plays, pulls, unconfirmed }
}

// Each hour's waiting songs are among its picks, and in the order in which they were picked.
fn are_in_picked_order(rotation: Rotation, latest: Hour, earlier: Map<Int, List<Song>>) -> Bool {
  claim result == every number: Int {
    follows_picks(rotation, number, picks_for(number, latest, earlier))
  }

  rotation.orders.keys().all(category => is_in_picked_order(category, rotation, latest, earlier))
}

fn is_in_picked_order(
  category: Category,
  rotation: Rotation,
  latest: Hour,
  earlier: Map<Int, List<Song>>,
) -> Bool {
  claim result == every number: Int {
    category_follows(category, rotation, number, picks_for(number, latest, earlier))
  }

  order = rotation.songs(category)
  by_hour = order.group_by(song => rotation.waiting.get(song))
  for waited_for, songs in by_hour {
    invariant every number: Int {
      if by_hour.has(number) and not _rest.has(number) {
        category_follows(category, rotation, number, picks_for(number, latest, earlier))
      }
    }

    hour = waited_for else continue
    picks = picks_for(hour, latest, earlier)
      .filter(song => rotation.waiting.get(song) == hour and rotation.homes.get(song) == category)
    prove songs == rotation.order_of(category).filter(song => rotation.waiting.get(song) == hour)
    if songs != picks { return false }
  }

  prove every number: Int {
    category_follows(category, rotation, number, picks_for(number, latest, earlier))
  } by {
    none_in_category(category, rotation, number, picks_for(number, latest, earlier))
  }

  true
}

// A song only waits for the last hour that it was scheduled for.
fn wait_for_last_hours(waiting: Map<Song, Int>, unconfirmed: Map<Song, Int>) -> Bool {
  waiting.all((song, number) => unconfirmed.get(song) == number)
}

// An unconfirmed song is active. Its hour has begun, is later than all of its plays, and isn't one
// that it was pulled from.
fn could_be_confirmed(
  unconfirmed: Map<Song, Int>,
  rotation: Rotation,
  latest: Int,
  plays: Map<Song, List<Int>>,
  pulls: Map<Song, List<Int>>,
) -> Bool {
  for song, number in unconfirmed {
    if not rotation.homes.has(song) { return false }
    if number > latest or has_hour(pulls, song, number) { return false }
    if plays.get(song) is some(hours) and hours.any(played => played >= number) { return false }
  }

  true
}

// Each pick of an open hour is either waiting for it, or has aired in it or been pulled from it.
fn are_picks_accounted_for(
  rotation: Rotation,
  latest: Hour,
  earlier: Map<Int, List<Song>>,
  plays: Map<Song, List<Int>>,
  pulls: Map<Song, List<Int>>,
) -> Bool {
  claim result == every _, number in rotation.waiting {
    every pick in picks_for(number, latest, earlier) {
      (rotation.waiting.get(pick) == number)
        != (hours_of(pick, plays).has(number) or hours_of(pick, pulls).has(number))
    }
  }

  rotation.open_hours().all(number => picks_for(number, latest, earlier).all(pick => {
    is_gone = has_hour(plays, pick, number) or has_hour(pulls, pick, number)
    (rotation.waiting.get(pick) == number) != is_gone
  }))
}

// No play counts twice, and none is in an hour that hasn't begun.
fn are_possible_plays(plays: Map<Song, List<Int>>, latest: Int) -> Bool {
  plays.all((_, hours) => is_history(hours, latest))
}

// Each hour has to be later than the one before it, and none after `latest`.
fn is_history(hours: [Int], latest: Int) -> Bool {
  for at, hour in hours {
    if hour > latest or (at > 0 and hour <= hours[at - 1]) { return false }
  }

  true
}

// A song is only pulled from an hour that has begun, and has no play in it.
fn are_possible_pulls(
  pulls: Map<Song, List<Int>>,
  latest: Int,
  plays: Map<Song, List<Int>>,
) -> Bool {
  for song, hours in pulls {
    if hours.any(number => number > latest or has_hour(plays, song, number)) { return false }
  }

  true
}
