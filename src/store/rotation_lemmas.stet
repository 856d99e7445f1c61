// Lemmas for the proofs in this module's other parts, mostly that the songs with priority lead
// their category.
part of rotation

proof fn picks_are_not_skipped(rotation: Rotation, picks: [Song], skipped: Map<Song, Int>) {
  require rotation.has_at_the_front(picks, skipped)
  claim every song in picks { not skipped.has(song) } by {
    if rotation.homes.get(song) is some(category) {
      prove picks_in(category, picks, rotation.homes).has(song)
      prove rotation.order_without(category, skipped).has(song)
    }
  }
}

// Every song that's ahead of a pick was picked too, or skipped.
proof fn none_is_passed_over(songs: [Song], picks: [Song], skipped: Map<Song, Int>, at: Size) {
  require begins_with(songs.filter(song => not skipped.has(song)), picks)
  require at < songs.size and songs.count_of(songs[at]) == 1 and picks.has(songs[at])
  claim every ahead in 0..at { skipped.has(songs[ahead]) or picks.has(songs[ahead]) }

  spec first = songs[..at].filter(song => not skipped.has(song))
  prove not first.has(songs[at])
}

proof fn category_picks_come_first(
  songs: [Song],
  picks: [Song],
  skipped: Map<Song, Int>,
  before: Set<Song>,
  after: Set<Song>,
) {
  require come_first(before, songs)
  require begins_with(songs.filter(song => not skipped.has(song)), picks)
  require every song in songs {
    songs.count_of(song) == 1
      and after.has(song) == (before.has(song) or picks.has(song))
      and if skipped.has(song) { before.has(song) }
  }

  claim come_first(after, songs)

  prove every at in 0..songs.size {
    if after.has(songs[at]) {
      every ahead in 0..at { after.has(songs[ahead]) }
    }
  } by {
    if picks.has(songs[at]) { none_is_passed_over(songs, picks, skipped, at) }
  }
}

// An hour's picks have just gained priority.
proof fn picks_come_first(
  before: Rotation,
  picks: [Song],
  skipped: Map<Song, Int>,
  priority: Set<Song>,
) {
  require before.has_at_the_front(picks, skipped)
  require every song, _ in skipped { before.priority.has(song) }
  require every song: Song {
    priority.has(song) == (before.priority.has(song) or picks.has(song))
  }

  claim every category, order in before.orders { come_first(priority, order.songs) } by {
    category_picks_come_first(
      order.songs,
      picks_in(category, picks, before.homes),
      skipped,
      before.priority,
      priority,
    )
  }
}

// Says where the song at `at` was, before another was moved from `from` to `to`.
spec fn index_before(at: Int, from: Int, to: Int) -> Int {
  if at == to {
    from
  } else if from <= at < to {
    at + 1
  } else if to < at <= from {
    at - 1
  } else {
    at
  }
}

proof fn moved_by_index(was: [Song], now: [Song], from: Size, to: Size) {
  require from < was.size and was.count_of(was[from]) == 1
  require now.get(to) == was[from] and now.count_of(was[from]) == 1
  require now.filter(song => song != was[from]) == was.filter(song => song != was[from])
  claim now.size == was.size
    and every at in 0..now.size { now[at] == was[index_before(at, from, to)] }

  without_one(was, from, was[from])
  without_one(now, to, was[from])
}

// `after` has just the first `size` songs, and those are the ones of `before` that lead.
proof fn leading_songs(songs: [Song], size: Int, before: Set<Song>, after: Set<Song>) {
  require 0 <= size <= songs.size and (size == songs.size or not before.has(songs[size]))
  require every at in 0..songs.size {
    after.has(songs[at]) == (at < size) and (at >= size or before.has(songs[at]))
  }

  claim come_first(after, songs)
  claim every song in songs { after.has(song) == is_in_leading(song, before, songs) }
}

// `Rotation.move_to` ends the priority of just those songs that are left behind.
proof fn move_ends_priority(
  was: [Song],
  now: [Song],
  moved: Song,
  to: Size,
  priority_count: Size,
  before: Set<Song>,
  after: Set<Song>,
) {
  require was.has(moved) and every song in was { was.count_of(song) == 1 }
  require now.get(to) == moved and now.count_of(moved) == 1
  require now.filter(song => song != moved) == was.filter(song => song != moved)
  require priority_count <= was.size
    and every at in 0..was.size { before.has(was[at]) == (at < priority_count) }

  require every song in was {
    after.has(song)
      == (before.has(song)
        and if to >= priority_count {
          song != moved
        } else {
          before.has(moved) or not was[to..priority_count].has(song)
        })
  }

  claim come_first(after, now)
  claim every song in now { after.has(song) == is_in_leading(song, before, now) }

  if was.find(moved) is some(from) {
    moved_by_index(was, now, from, to)
    spec size = if from >= priority_count {
      min(to, priority_count)
    } else if to >= priority_count {
      priority_count - 1
    } else {
      priority_count
    }

    prove every at in 0..was.size {
      after.has(was[at])
        == (at < priority_count
          and if to >= priority_count { at != from } else { from < priority_count or at < to })
    }

    leading_songs(now, size, before, after)
  }
}

// The other categories keep their orders and their songs with priority, which still lead them.
proof fn only_one_category_changed(
  before: Rotation,
  orders: Map<Category, Order>,
  priority: Set<Song>,
  changed: Category,
) {
  require every category, order in orders {
    category == changed or order.songs == before.order_of(category)
  }

  require every song: Song {
    before.homes.get(song) == changed or priority.has(song) == before.priority.has(song)
  }

  claim every category, order in orders { category == changed or come_first(priority, order.songs) }
  claim every song, category in before.homes {
    category == changed
      or priority.has(song) == is_in_leading(song, before.priority, before.order_of(category))
  }
}
