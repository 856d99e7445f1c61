// Lemmas for the proofs in this module's other parts.
part of station

proof fn filter_twice(
  songs: [Song],
  first: fn(Song) -> Bool,
  second: fn(Song) -> Bool,
  both: fn(Song) -> Bool,
) {
  require every song in songs { both(song) == (first(song) and second(song)) }
  claim songs.filter(first).filter(second) == songs.filter(both)
}

// The orders differ only in one song, if any.
spec fn differ_only_in(moved: Song?, before: Rotation, after: Rotation) -> Bool {
  every category: Category {
    after.order_of(category).filter(song => song != moved)
      == before.order_of(category).filter(song => song != moved)
  }
}

proof fn only_aired_song_moved(before: Rotation, after: Rotation, aired: Song) {
  require every category: Category {
    after.order_of(category)
      == before.order_of(category).filter(song => song != aired)
        + if after.homes.get(aired) == category { [aired] } else { [] }
  }

  claim differ_only_in(aired, before, after)
}

// An hour gains no songs, and those that still wait for it haven't moved.
proof fn hour_follows_picks(
  before: Rotation,
  after: Rotation,
  moved: Song?,
  hour: Int,
  picks: [Song],
) {
  require follows_picks(before, hour, picks) and differ_only_in(moved, before, after)
  require every song: Song {
    if after.waiting.get(song) == hour {
      song != moved
        and before.waiting.get(song) == hour
        and after.homes.get(song) == before.homes.get(song)
    }
  }

  claim follows_picks(after, hour, picks)

  prove every category: Category {
    after.order_of(category).filter(song => after.waiting.get(song) == hour)
      == picks.filter(song => after.waiting.get(song) == hour and after.homes.get(song) == category)
  } by {
    filter_twice(
      after.order_of(category),
      song => song != moved,
      song => after.waiting.get(song) == hour,
      song => after.waiting.get(song) == hour,
    )
    filter_twice(
      before.order_of(category),
      song => song != moved,
      song => after.waiting.get(song) == hour,
      song => after.waiting.get(song) == hour,
    )
    filter_twice(
      before.order_of(category),
      song => before.waiting.get(song) == hour,
      song => after.waiting.get(song) == hour,
      song => after.waiting.get(song) == hour,
    )
    filter_twice(
      picks,
      song => before.waiting.get(song) == hour and before.homes.get(song) == category,
      song => after.waiting.get(song) == hour,
      song => after.waiting.get(song) == hour and after.homes.get(song) == category,
    )
  }
}

// The same, for every hour.
proof fn all_follow_picks(before: Station, after: Rotation, moved: Song?) {
  require differ_only_in(moved, before.rotation, after)
  require every song, hour in after.waiting {
    song != moved
      and before.rotation.waiting.get(song) == hour
      and after.homes.get(song) == before.rotation.homes.get(song)
  }

  claim every number: Int {
    follows_picks(after, number, picks_for(number, before.hour, before.earlier))
  } by {
    hour_follows_picks(
      before.rotation,
      after,
      moved,
      number,
      picks_for(number, before.hour, before.earlier),
    )
  }
}

proof fn filter_inserted(songs: [Song], added: [Song], at: Size, is_kept: fn(Song) -> Bool) {
  require at <= songs.size and every song in added { not is_kept(song) }
  claim (songs[..at] + added + songs[at..]).filter(is_kept) == songs.filter(is_kept)

  filter_join(songs[..at] + added, songs[at..], is_kept)
}

// Songs have just been added near the front, and none of them is waiting.
proof fn added_songs_keep_picks(before: Station, after: Rotation, songs: [Song], home: Category) {
  require before.rotation.can_add(songs) and identical(after.waiting, before.rotation.waiting)
  require every category: Category {
    is_right_order(before.rotation, :add_soon(songs, home), after, category)
  }

  require every song, _ in after.waiting {
    after.homes.get(song) == before.rotation.homes.get(song)
  }

  claim every number: Int {
    follows_picks(after, number, picks_for(number, before.hour, before.earlier))
  } by {
    filter_inserted(
      before.rotation.order_of(home),
      songs,
      before.rotation.priority_count(home),
      song => after.waiting.get(song) == number,
    )
    hour_keeps_picks(before.rotation, after, number, picks_for(number, before.hour, before.earlier))
  }
}

// An hour has the same waiting songs, in the same categories and order.
proof fn hour_keeps_picks(before: Rotation, after: Rotation, hour: Int, picks: [Song]) {
  require follows_picks(before, hour, picks) and identical(after.waiting, before.waiting)
  require every song, _ in after.waiting { after.homes.get(song) == before.homes.get(song) }
  require every category: Category {
    after.order_of(category).filter(song => after.waiting.get(song) == hour)
      == before.order_of(category).filter(song => after.waiting.get(song) == hour)
  }

  claim every category: Category { category_follows(category, after, hour, picks) } by {
    filter_same(
      picks,
      song => before.waiting.get(song) == hour and before.homes.get(song) == category,
      song => after.waiting.get(song) == hour and after.homes.get(song) == category,
    )
  }
}

proof fn none_waiting(rotation: Rotation, hour: Int, picks: [Song]) {
  require every _, number in rotation.waiting { number != hour }
  claim follows_picks(rotation, hour, picks)
}

proof fn none_in_category(category: Category, rotation: Rotation, hour: Int, picks: [Song]) {
  claim if every song in rotation.order_of(category) { rotation.waiting.get(song) != hour } {
    category_follows(category, rotation, hour, picks)
  }
}

// A list without repeats begins with `front`.
proof fn filter_front(songs: [Song], front: [Song], is_in_front: fn(Song) -> Bool) {
  require begins_with(songs, front)
  require every song in songs {
    songs.count_of(song) == 1 and is_in_front(song) == front.has(song)
  }

  claim songs.filter(is_in_front) == front

  prove every song in songs[front.size..] { not front.has(song) }
}

// `latest` has just begun, and `earlier` has the picks of the hours that are still open. So
// Station's claims about picks hold again, of the new hour and of the others.
proof fn hour_has_begun(
  before: Station,
  after: Rotation,
  latest: Hour,
  earlier: Map<Int, List<Song>>,
) {
  require latest.number == before.hour.number + 1
  require after.has_at_the_front(latest.picks, latest.skipped)
  require every category: Category {
    after.order_of(category) == before.rotation.order_of(category)
  }

  require latest.skipped.is_empty() or identical(latest.skipped, before.rotation.waiting)
  require every song in latest.picks { not latest.skipped.has(song) }

  require every song: Song {
    after.waiting.get(song)
      == if latest.picks.has(song) { some(latest.number) } else { latest.skipped.get(song) }
  }

  require every number: Int {
    number == latest.number
      or picks_for(number, latest, earlier) == picks_for(number, before.hour, before.earlier)
      or not is_open(after, number, picks_for(number, before.hour, before.earlier))
  }

  claim every number: Int {
    follows_picks(after, number, picks_for(number, latest, earlier))
  } by {
    if number == latest.number {
      new_hour_follows_picks(after, number, latest.picks, latest.skipped)
    } else {
      earlier_hour_follows_picks(before, after, number, picks_for(number, latest, earlier))
    }
  }

  claim every song, number in latest.skipped {
    picks_for(number, latest, earlier) == picks_for(number, before.hour, before.earlier)
  } by {
    spec picks = picks_for(number, before.hour, before.earlier)
    waiting_songs_are_picks(before.rotation, number, picks)

    // The waiting song is what keeps its hour in `earlier`.
    prove picks.has(song) and after.waiting.get(song) == number
    prove is_open(after, number, picks)
  }

  claim every _, number in after.waiting {
    every pick in picks_for(number, latest, earlier) {
      (after.waiting.get(pick) == number)
        != (hours_of(pick, before.plays).has(number) or hours_of(pick, before.pulls).has(number))
    }
  } by {
    if number == latest.number {
      prove not hours_of(pick, before.plays).has(number)
        and not hours_of(pick, before.pulls).has(number)
    } else {
      prove any song, its_hour in latest.skipped {
        its_hour == number and before.rotation.waiting.get(song) == number
      }

      prove picks_for(number, latest, earlier) == picks_for(number, before.hour, before.earlier)
      prove (after.waiting.get(pick) == number) == (before.rotation.waiting.get(pick) == number)
    }
  }
}

// An hour has just begun.
proof fn new_hour_follows_picks(
  rotation: Rotation,
  hour: Int,
  picks: [Song],
  skipped: Map<Song, Int>,
) {
  require rotation.has_at_the_front(picks, skipped)
  require every song: Song { (rotation.waiting.get(song) == hour) == picks.has(song) }
  claim follows_picks(rotation, hour, picks)

  prove every category: Category {
    rotation.order_of(category).filter(song => rotation.waiting.get(song) == hour) == picks.filter(
      song => rotation.waiting.get(song) == hour and rotation.homes.get(song) == category
    )
  } by {
    filter_same(
      picks,
      song => rotation.homes.get(song) == category,
      song => rotation.waiting.get(song) == hour and rotation.homes.get(song) == category,
    )
    filter_twice(
      rotation.order_of(category),
      song => not skipped.has(song),
      song => rotation.waiting.get(song) == hour,
      song => rotation.waiting.get(song) == hour,
    )
    filter_front(
      rotation.order_without(category, skipped),
      picks_in(category, picks, rotation.homes),
      song => rotation.waiting.get(song) == hour,
    )
  }
}

// Another hour has just begun. This one keeps its picks, unless it's over.
proof fn earlier_hour_follows_picks(before: Station, after: Rotation, hour: Int, kept: [Song]) {
  spec picks = picks_for(hour, before.hour, before.earlier)

  require every category: Category {
    after.order_of(category) == before.rotation.order_of(category)
  }

  require every song: Song {
    if after.waiting.get(song) == hour { before.rotation.waiting.get(song) == hour }
  }

  require kept == picks or not is_open(after, hour, picks)

  claim follows_picks(after, hour, kept)

  same_homes(before.rotation, after)
  hour_follows_picks(before.rotation, after, none, hour, picks)
  if kept != picks {
    waiting_songs_are_picks(after, hour, picks)
    none_waiting(after, hour, kept)
  }
}

proof fn waiting_songs_are_picks(rotation: Rotation, hour: Int, picks: [Song]) {
  require follows_picks(rotation, hour, picks)
  claim every song, number in rotation.waiting {
    if number == hour { picks.count_of(song) == 1 }
  }
}

proof fn same_homes(a: Rotation, b: Rotation) {
  require every category: Category { a.order_of(category) == b.order_of(category) }
  claim every song: Song { a.homes.get(song) == b.homes.get(song) }
}

// The rebuilt rotation is the one that the snapshot was taken of.
proof fn rotation_is_restored(snapshot: Snapshot, restored: Rotation) {
  require restored.has_orders(snapshot.orders) and identical(restored.waiting, snapshot.waiting)
  require identical(restored.priority, snapshot.priority)
  claim every original: Station {
    if snapshot.is_of(original) {
      restored == original.rotation and every number: Int {
        follows_picks(restored, number, picks_for(number, snapshot.hour, snapshot.earlier))
      }
    }
  } by {
    same_homes(restored, original.rotation)
    all_follow_picks(original, restored, none)
  }
}

proof fn front_without(songs: [Song], front: [Song], gone: Song) {
  require begins_with(songs, front)
  claim begins_with(songs.filter(song => song != gone), front.filter(song => song != gone))
}

proof fn move_keeps_front(was: [Song], now: [Song], front: [Song], moved: Song, index: Int) {
  require begins_with(was, front) and not front.has(moved) and index >= front.size
  require now.get(index) == moved and now.count_of(moved) == 1
  require now.filter(song => song != moved) == was.filter(song => song != moved)
  claim begins_with(now, front)

  front_without(was, front, moved)
  prove now == now[..index] + now[index..]
  prove not now[..index].has(moved)
}

proof fn front_keeps_priority(songs: [Song], front: [Song], priority: Set<Song>) {
  require begins_with(songs, front) and every song in front { priority.has(song) }
  claim every song in front { is_in_leading(song, priority, songs) }
}

// The picks that aren't in `front` come right after it.
proof fn picks_extend_front(songs: [Song], front: [Song], picks: [Song], skipped: Map<Song, Int>) {
  require begins_with(songs, front)
    and begins_with(songs.filter(song => not skipped.has(song)), picks)
  require every song in songs {
    songs.count_of(song) == 1 and if skipped.has(song) { front.has(song) }
  }

  claim begins_with(songs, front + picks.filter(song => not front.has(song)))

  spec rest = songs[front.size..]
  spec choices = songs.filter(song => not skipped.has(song))
  filter_twice(
    songs,
    song => not skipped.has(song),
    song => not front.has(song),
    song => not front.has(song),
  )
  filter_none(front, song => not front.has(song))
  filter_all(rest, song => not front.has(song))
  prove choices == picks + choices[picks.size..]
}
