// Every category's order, and the rules for changing them.
//
// The changes are in rotation_edits.stet and rotation_hours.stet. rotation_spec.stet has the terms
// that the claims use, and rotation_lemmas.stet says why they hold.
pub module

part rotation_edits, rotation_hours, rotation_spec, rotation_lemmas

import ./bad_snapshot { BadSnapshot }
import ./names { Category, Song }
import ./order { Order, without_one }
import ./refusal { Refusal }

// `homes` has the category of each active song. `waiting` has the songs that are still to air, each
// with the number of its hour. `priority` has the songs that new ones may not go ahead of. A song
// gains priority when it's scheduled, and keeps it if it's returned. It loses it when it airs or is
// retired, or a move leaves it behind a song that has none.
pub type Rotation {
  pub readonly orders: Map<Category, Order> = Map(),
  pub readonly homes: Map<Song, Category> = Map(),
  pub readonly waiting: Map<Song, Int> = Map(),
  pub readonly priority: Set<Song> = Set(),
}
  // Each category's order holds every one of its active songs exactly once, and no other song.
  claim every song, category in @homes {
    @orders.get(category) is some(order) and order.songs.count_of(song) == 1
  }
  claim every category, order in @orders {
    every song in order.songs { @homes.get(song) == category }
  }

  // A category goes with its last song.
  claim every _, order in @orders { order.songs.size > 0 }

  claim every song, _ in @waiting { @homes.has(song) and @priority.has(song) }
  claim every song in @priority { @homes.has(song) }

  // The songs with priority lead their category, so that a new song can go behind them without
  // following any other.
  claim every _, order in @orders { come_first(@priority, order.songs) }

pub fn Rotation.new() -> Rotation { Rotation {} }

// Returns a category's order, which is empty if there's no such category.
pub fn Rotation.songs(self, category: Category) -> List<Song> {
  claim result == @order_of(category)

  if @orders.get(category) is some(order) { order.songs } else { [] }
}

pub fn Rotation.songs_by_category(self) -> Map<Category, List<Song>> {
  claim @has_orders(result)

  var songs = Map<Category, List<Song>>()
  for category, order in @orders { songs[category] = order.songs }
  songs
}

pub fn Rotation.is_waiting(self, song: Song) -> Bool { @waiting.has(song) }

// Counts the songs ahead of the first that isn't in the set.
pub fn count_leading(set: Set<Song>, songs: [Song]) -> Size {
  claim result <= songs.size and every song in songs[..result] { set.has(song) }
  claim result == songs.size or not set.has(songs[result])

  songs.find_where(song => not set.has(song)) else songs.size
}

// Counts a category's songs that have priority, which lead it.
pub fn Rotation.priority_count(self, category: Category) -> Size {
  spec songs = @order_of(category)
  claim result <= songs.size and every song in songs[result..] { not @priority.has(song) }
  claim every song in songs[..result] { @priority.has(song) }

  order = @orders.get(category) else return 0
  count_leading(@priority, order.songs)
}

// An hour is open for as long as a song is waiting for it. The oldest comes first.
pub fn Rotation.open_hours(self) -> List<Int> {
  claim every _, hour in @waiting { result.has(hour) }
  claim every hour in result {
    any _, its_hour in @waiting { its_hour == hour }
  }

  claim result.is_sorted()

  Set.of(@waiting.values()).keys().sorted()
}

// Rebuilds a rotation by its own rules, and fails with the first that these parts break.
pub fn Rotation.from_orders(
  orders: Map<Category, List<Song>>,
  waiting: Map<Song, Int>,
  priority: Set<Song>,
) -> Rotation {
  claim if succeeds {
    result.has_orders(orders)
      and identical(result.waiting, waiting)
      and identical(result.priority, priority)
  }

  // Any rotation's orders are accepted.
  claim every original: Rotation {
    if original.has_orders(orders)
        and identical(original.waiting, waiting)
        and identical(original.priority, priority) {
      succeeds
    }
  }

  var rotation = Rotation.new()
  for category, songs in orders {
    invariant rotation.waiting.is_empty() and rotation.priority.is_empty()
    invariant every name: Category {
      rotation.order_of(name) == if _rest.has(name) { [] } else { songs_in(name, orders) }
    }

    rotation.add_all(songs, category)
  }

  // Which songs are active follows from the orders, so the next checks pass for any rotation's.
  prove every original: Rotation {
    if original.has_orders(orders) {
      every song, _ in original.homes { rotation.homes.has(song) }
    }
  }

  for song, _ in waiting {
    if not rotation.homes.has(song) { fail BadSnapshot.in_no_order(song) }
    if not priority.has(song) { fail BadSnapshot.waiting_without_priority(song) }
  }

  for song in priority {
    if not rotation.homes.has(song) { fail BadSnapshot.in_no_order(song) }
  }

  for category, order in rotation.orders {
    behind = order.songs[count_leading(priority, order.songs)..]
    if behind.any(song => priority.has(song)) { fail BadSnapshot.priority_not_first(category) }
  }

  rotation.waiting = waiting
  rotation.priority = priority
  rotation
}

fn Rotation.add_all(edit self, songs: [Song], category: Category) {
  claim identical(@waiting, old @waiting) and identical(@priority, old @priority)
  claim if succeeds { @order_of(category) == (old self).order_of(category) + songs }
  claim every other: Category {
    other == category or @order_of(other) == (old self).order_of(other)
  }

  claim if every song in songs { songs.count_of(song) == 1 and not (old @homes).has(song) } {
    succeeds
  }

  for at, song in songs {
    invariant every other: Song {
      @homes.has(other) == ((old @homes).has(other) or songs[..at].has(other))
    }

    @add(song, category) catch _ { fail BadSnapshot.listed_twice(song) }
  }
}
