// The terms that Rotation's claims use. None of this runs.
part of rotation

pub spec fn Rotation.order_of(self, category: Category) -> [Song] {
  if @orders.get(category) is some(order) { order.songs } else { [] }
}

// No song of the set is behind one that isn't in it.
pub spec fn come_first(set: Set<Song>, songs: [Song]) -> Bool {
  every behind in 0..songs.size {
    if set.has(songs[behind]) {
      every ahead in 0..behind { set.has(songs[ahead]) }
    }
  }
}

pub spec fn Rotation.has_orders(self, orders: Map<Category, List<Song>>) -> Bool {
  every category: Category { @order_of(category) == songs_in(category, orders) }
}

pub spec fn songs_in(category: Category, orders: Map<Category, List<Song>>) -> [Song] {
  if orders.get(category) is some(songs) { songs } else { [] }
}

// None of the songs is in rotation, or is given twice.
pub spec fn Rotation.can_add(self, songs: [Song]) -> Bool {
  every song in songs { songs.count_of(song) == 1 and not @homes.has(song) }
}

pub spec fn Rotation.order_with_soon(self, songs: [Song], category: Category) -> [Song] {
  index = @priority_count(category)
  @order_of(category)[..index] + songs + @order_of(category)[index..]
}

// Neither the song nor any that would end up behind it is waiting.
pub spec fn Rotation.can_move(self, song: Song, position: Int) -> Bool {
  @homes.get(song) is some(category)
    and 1 <= position <= @order_of(category).size
    and not @waiting.has(song)
    and every other in @order_of(category).filter(other => other != song)[position - 1..] {
      not @waiting.has(other)
    }
}

// The song had priority before a move, and so had every song that's now ahead of it.
pub spec fn keeps_priority(song: Song, before: Rotation, after: Rotation) -> Bool {
  before.homes.get(song) is some(category)
    and is_in_leading(song, before.priority, after.order_of(category))
}

// The song is in the set, and so is every song ahead of it.
pub spec fn is_in_leading(song: Song, set: Set<Song>, songs: [Song]) -> Bool {
  songs.find(song) is some(at) and set.has(song) and every ahead in 0..at { set.has(songs[ahead]) }
}

// Every pick is an active song, and each category's picks are the first songs of its order that
// aren't skipped.
pub spec fn Rotation.has_at_the_front(self, picks: [Song], skipped: Map<Song, Int>) -> Bool {
  (every song in picks { @homes.has(song) }) and every category, _ in @orders {
    begins_with(@order_without(category, skipped), picks_in(category, picks, @homes))
  }
}

pub spec fn Rotation.order_without(self, category: Category, skipped: Map<Song, Int>) -> [Song] {
  @order_of(category).filter(song => not skipped.has(song))
}

pub spec fn begins_with(songs: [Song], front: [Song]) -> Bool {
  front.size <= songs.size and songs[..front.size] == front
}

pub spec fn picks_in(category: Category, picks: [Song], homes: Map<Song, Category>) -> [Song] {
  picks.filter(song => homes.get(song) == category)
}
