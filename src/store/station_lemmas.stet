// Lemmas for the proofs in station.stet.
part of station

proof fn filter_twice(
  songs: [Song],
  first: fn(Song) -> Bool,
  second: fn(Song) -> Bool,
  both: fn(Song) -> Bool,
) {
  require every song in songs { both(song) == (first(song) and second(song)) }
  claim songs.filter(first).filter(second) == songs.filter(both)
}

// An hour has just been scheduled.
proof fn all_follow_picks(rotation: Rotation, picks: [Song]) {
  require every category: Category {
    rotation.scheduled_in(category) == picks_in(category, picks, rotation.homes)
  }

  claim every category: Category {
    rotation.scheduled_in(category)
      == picks.filter(song => rotation.scheduled_in(category).has(song))
  } by {
    filter_same(
      picks,
      song => rotation.homes.get(song) == category,
      song => rotation.scheduled_in(category).has(song),
    )
  }
}

// One song has just been confirmed.
proof fn rest_follow_picks(before: Rotation, after: Rotation, picks: [Song], aired: Song) {
  require follows_picks(before, picks)
  require every category: Category {
    after.scheduled_in(category) == before.scheduled_in(category).filter(song => song != aired)
  }

  claim every category: Category {
    after.scheduled_in(category) == picks.filter(song => after.scheduled_in(category).has(song))
  } by {
    filter_twice(
      picks,
      song => before.scheduled_in(category).has(song),
      song => song != aired,
      song => after.scheduled_in(category).has(song),
    )
  }
}

// An hour's unaired songs have just been restored.
proof fn unaired_follow_picks(rotation: Rotation, picks: [Song]) {
  require every category: Category {
    rotation.scheduled_in(category)
      == picks_in(category, picks.filter(song => rotation.is_scheduled(song)), rotation.homes)
  }

  claim every category: Category {
    rotation.scheduled_in(category)
      == picks.filter(song => rotation.scheduled_in(category).has(song))
  } by {
    filter_twice(
      picks,
      song => rotation.is_scheduled(song),
      song => rotation.homes.get(song) == category,
      song => rotation.scheduled_in(category).has(song),
    )
  }
}

proof fn same_homes(a: Rotation, b: Rotation) {
  require every category: Category { a.order_of(category) == b.order_of(category) }
  claim every song: Song { a.homes.get(song) == b.homes.get(song) }
}

// A rotation is no more than its orders and its scheduled songs.
proof fn same_rotations(a: Rotation, b: Rotation, picks: [Song]) {
  require every category: Category { a.order_of(category) == b.order_of(category) }
  require every category: Category { a.scheduled_in(category) == b.scheduled_in(category) }
  claim a == b
  claim a.is_mid_hour() == b.is_mid_hour()
  claim every song: Song { a.is_scheduled(song) == b.is_scheduled(song) }
  claim picks.filter(song => a.is_scheduled(song)) == picks.filter(song => b.is_scheduled(song))

  same_homes(a, b)
  prove every category: Category { a.orders.get(category) == b.orders.get(category) } by {
    prove a.order_of(category) == b.order_of(category)
    prove a.scheduled_in(category) == b.scheduled_in(category)
    if a.orders.get(category) is some(x) and b.orders.get(category) is some(y) {
      prove x.waiting == x.sequence()[x.scheduled.size..]
      prove y.waiting == y.sequence()[y.scheduled.size..]
    }
  }

  filter_same(picks, song => a.is_scheduled(song), song => b.is_scheduled(song))
}

// Each category gets the scheduled songs that it had when the snapshot was taken.
proof fn unaired_were_scheduled(snapshot: Snapshot, original: Station, rebuilt: Rotation) {
  require snapshot.is_of(original) and rebuilt.has_orders(snapshot.orders)
  claim every category: Category {
    picks_in(category, snapshot.unaired, rebuilt.homes) == original.rotation.scheduled_in(category)
  } by {
    same_homes(original.rotation, rebuilt)
    filter_twice(
      original.hour.picks,
      song => original.rotation.is_scheduled(song),
      song => rebuilt.homes.get(song) == category,
      song => original.rotation.scheduled_in(category).has(song),
    )
  }
}

// The rebuilt rotation accepts a true snapshot's unaired songs.
proof fn unaired_fit(snapshot: Snapshot, rebuilt: Rotation) {
  require rebuilt.has_orders(snapshot.orders)
  claim every original: Station {
    if snapshot.is_of(original) { rebuilt.has_at_the_front(snapshot.unaired) }
  } by {
    same_homes(original.rotation, rebuilt)
    unaired_were_scheduled(snapshot, original, rebuilt)
  }
}

// Once they're scheduled in it, it's the rotation that the snapshot was taken of.
proof fn rotation_is_restored(snapshot: Snapshot, rebuilt: Rotation, restored: Rotation) {
  require rebuilt.has_orders(snapshot.orders) and restored.has_orders(snapshot.orders)
  require every category: Category {
    restored.scheduled_in(category) == picks_in(category, snapshot.unaired, rebuilt.homes)
  }

  claim every original: Station {
    if snapshot.is_of(original) {
      restored == original.rotation
        and snapshot.hour.picks.filter(song => restored.is_scheduled(song)) == snapshot.unaired
        and restored.is_mid_hour() == original.rotation.is_mid_hour()
        and every song: Song {
          restored.is_scheduled(song) == original.rotation.is_scheduled(song)
        }
    }
  } by {
    unaired_were_scheduled(snapshot, original, rebuilt)
    same_rotations(restored, original.rotation, snapshot.hour.picks)
  }
}
