// What programmers do to the orders: adding, retiring and moving songs.
part of rotation

pub fn Rotation.add(edit self, song: Song, category: Category) {
  claim fails == (old @homes).has(song)
  claim if fails { identical(self, old self) }
  claim if succeeds {
    @order_of(category) == (old self).order_of(category) + [song]
  }

  claim every other: Category {
    other == category or @order_of(other) == (old self).order_of(other)
  }

  claim identical(@waiting, old @waiting) and identical(@priority, old @priority)

  if @homes.get(song) is some(home) { fail Refusal.already_active(song, home) }

  @orders.get_or_insert(category, Order.new()).add(song)
  @homes[song] = category
}

// Adds songs as near the front as they can go, which is behind those with priority.
pub fn Rotation.add_soon(edit self, songs: [Song], category: Category) {
  claim succeeds == (old self).can_add(songs)
  claim if fails { identical(self, old self) }
  claim if succeeds {
    @order_of(category) == (old self).order_with_soon(songs, category)
  }

  claim every other: Category {
    other == category or @order_of(other) == (old self).order_of(other)
  }

  claim identical(@waiting, old @waiting) and identical(@priority, old @priority)

  var seen = Set<Song>()
  for at, song in songs {
    invariant every other: Song { seen.has(other) == songs[..at].has(other) }
    invariant @can_add(songs[..at])

    if @homes.get(song) is some(home) { fail Refusal.already_active(song, home) }
    if not seen.add(song) { fail Refusal.already_active(song, category) }
  }

  if songs.is_empty() { return }  // A category only comes with its first song.

  index = @priority_count(category)
  prove every song in songs { not @order_of(category).has(song) }
  edit order = @orders.get_or_insert(category, Order.new())
  order.insert(songs, index)
  prove every song: Song {
    order.songs.has(song) == (songs.has(song) or (old self).order_of(category).has(song))
  }

  for at, song in songs {
    invariant every other: Song {
      @homes.get(other)
        == if songs[..at].has(other) { some(category) } else { (old @homes).get(other) }
    }

    @homes[song] = category
  }
}

// A waiting song leaves its hour too.
pub fn Rotation.retire(edit self, song: Song) {
  claim fails == not (old @homes).has(song)
  claim if fails { identical(self, old self) }
  claim if succeeds {
    every category: Category {
      @order_of(category) == (old self).order_of(category).filter(other => other != song)
    }
  }

  claim every other: Song {
    @waiting.get(other) == if other == song { none } else { (old @waiting).get(other) }
  }

  claim every other: Song {
    @priority.has(other) == (other != song and (old @priority).has(other))
  }

  category = @homes.get(song) else fail Refusal.not_active(song)

  edit order = @orders.get(category) else panic("an active song's category has an order")
  spec before = order.songs
  order.remove(song)
  prove order.songs == before.filter(other => other != song)
  prove every other in order.songs { other != song and before.has(other) }
  prove every other in order.songs { @homes.get(other) == category }
  prove every other, home in @homes { other == song or home != category or order.songs.has(other) }

  if order.songs.is_empty() { _ = @orders.swap_remove(category) }
  prove every name, each_order in @orders {
    every other in each_order.songs { other != song and @homes.get(other) == name }
  }

  prove every name: Category {
    name == category or every other in (old self).order_of(name) { other != song }
  }

  _ = @homes.swap_remove(song)
  _ = @waiting.swap_remove(song)
  _ = @priority.swap_remove(song)
}

// Moves a song within its category. The front is position 1. A returned song that's left behind one
// without priority loses its own, or new songs would have to follow it there.
pub fn Rotation.move_to(edit self, song: Song, position: Int) {
  claim succeeds == (old self).can_move(song, position)
  claim if fails { identical(self, old self) }
  claim if succeeds {
    @homes.get(song) is some(category) and @order_of(category).get(position - 1) == song
  }

  claim every category: Category {
    @order_of(category).filter(other => other != song)
      == (old self).order_of(category).filter(other => other != song)
  }

  claim identical(@homes, old @homes)
  claim identical(@waiting, old @waiting)
  claim if succeeds {
    every other: Song {
      @priority.has(other) == keeps_priority(other, old self, self)
    }
  }

  category = @homes.get(song) else fail Refusal.not_active(song)
  edit order = @orders.get(category) else panic("an active song's category has an order")
  size = order.songs.size
  if not 1 <= position <= size { fail Refusal.no_such_position(category, size) }
  if @waiting.get(song) is some(hour) { fail Refusal.still_to_air(song, hour) }
  for other in order.behind(song, position - 1) {
    if @waiting.get(other) is some(hour) { fail Refusal.ahead_of(other, hour) }
  }

  move_and_end_priority(edit order, edit @priority, song, position - 1)
  proof only_one_category_changed(old self, @orders, @priority, category)
}

// This only looks at the front, since every command replays the log's moves.
fn move_and_end_priority(edit order: Order, edit priority: Set<Song>, song: Song, index: Size) {
  spec was = (old order).songs

  proved require order.songs.has(song) and index < order.songs.size
  proved require come_first(priority, order.songs)

  claim is_permutation(order.songs, was) and order.songs.get(index) == song
  claim order.songs.filter(other => other != song) == was.filter(other => other != song)
  claim come_first(priority, order.songs)
  claim every other in order.songs {
    priority.has(other) == is_in_leading(other, old priority, order.songs)
  }

  // Only the song and those that end up behind it can lose their priority.
  claim every other: Song {
    other == song
      or was.filter(rest => rest != song)[index..].has(other)
      or priority.has(other) == (old priority).has(other)
  }

  priority_count = count_leading(priority, order.songs)
  if index >= priority_count {
    _ = priority.swap_remove(song)
  } else if not priority.has(song) {
    prove every other in was[index..priority_count] {
      was.filter(rest => rest != song)[index..].has(other)
    } by {
      if was.find(song) is some(at) { without_one(was, at, song) }
    }

    remove_all(edit priority, order.songs[index..priority_count])
  }

  order.move_to(song, index)
  proof move_ends_priority(was, order.songs, song, index, priority_count, old priority, priority)
}

fn remove_all(edit set: Set<Song>, songs: [Song]) {
  claim every song: Song {
    set.has(song) == ((old set).has(song) and not songs.has(song))
  }

  for song in songs { _ = set.swap_remove(song) }
}
