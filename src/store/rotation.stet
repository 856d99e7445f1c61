// Every category's order, and the rules for changing them.
pub module

part rotation_spec, rotation_lemmas

import ./bad_snapshot { BadSnapshot }
import ./names { Category, Song }
import ./order { Order, without_one }
import ./refusal { Refusal }

// `homes` has the category of each active song. `waiting` has the songs that are still to air, each
// with the number of its hour. `priority` has the songs that new ones may not go ahead of. A song
// gains priority when it's scheduled, and keeps it if it's returned. It loses it when it airs or is
// retired, or a move leaves it behind a song that has none.
pub type Rotation {
  pub readonly orders: Map<Category, Order> = Map(),
  pub readonly homes: Map<Song, Category> = Map(),
  pub readonly waiting: Map<Song, Int> = Map(),
  pub readonly priority: Set<Song> = Set(),
}
  // Each category's order holds every one of its active songs exactly once, and no other song.
  claim every song, category in @homes {
    @orders.get(category) is some(order) and order.songs.count_of(song) == 1
  }
  claim every category, order in @orders {
    every song in order.songs { @homes.get(song) == category }
  }

  // A category goes with its last song.
  claim every _, order in @orders { order.songs.size > 0 }

  claim every song, _ in @waiting { @homes.has(song) and @priority.has(song) }
  claim every song in @priority { @homes.has(song) }

  // The songs with priority lead their category, so that a new song can go behind them
  // without following any other.
  claim every _, order in @orders { come_first(@priority, order.songs) }

pub fn Rotation.new() -> Rotation { Rotation {} }

// Rebuilds a rotation by its own rules, and fails with the first that these parts break.
pub fn Rotation.from_orders(
  orders: Map<Category, List<Song>>,
  waiting: Map<Song, Int>,
  priority: Set<Song>,
) -> Rotation {
  claim if succeeds {
    result.has_orders(orders)
      and identical(result.waiting, waiting)
      and identical(result.priority, priority)
  }

  // Any rotation's orders are accepted.
  claim every original: Rotation {
    if original.has_orders(orders)
        and identical(original.waiting, waiting)
        and identical(original.priority, priority) {
      succeeds
    }
  }

  var rotation = Rotation.new()
  for category, songs in orders {
    invariant rotation.waiting.is_empty() and rotation.priority.is_empty()
    invariant every name: Category {
      rotation.order_of(name) == if _rest.has(name) { [] } else { songs_in(name, orders) }
    }

    rotation.add_all(songs, category)
  }

  for song, _ in waiting {
    if not rotation.homes.has(song) { fail BadSnapshot.in_no_order(song) }
    if not priority.has(song) { fail BadSnapshot.waiting_without_priority(song) }
  }

  for song in priority {
    if not rotation.homes.has(song) { fail BadSnapshot.in_no_order(song) }
  }

  for category, order in rotation.orders {
    behind = order.songs[count_leading(priority, order.songs)..]
    if behind.any(song => priority.has(song)) { fail BadSnapshot.priority_not_first(category) }
  }

  rotation.waiting = waiting
  rotation.priority = priority
  rotation
}

fn Rotation.add_all(edit self, songs: [Song], category: Category) {
  claim identical(@waiting, old @waiting) and identical(@priority, old @priority)
  claim if succeeds { @order_of(category) == (old self).order_of(category) + songs }
  claim every other: Category {
    other == category or @order_of(other) == (old self).order_of(other)
  }

  claim if every song in songs { songs.count_of(song) == 1 and not (old @homes).has(song) } {
    succeeds
  }

  for at, song in songs {
    invariant every other: Song {
      @homes.has(other) == ((old @homes).has(other) or songs[..at].has(other))
    }

    @add(song, category) catch _ { fail BadSnapshot.listed_twice(song) }
  }
}

// Returns a category's order, which is empty if there's no such category.
pub fn Rotation.songs(self, category: Category) -> List<Song> {
  claim result == @order_of(category)

  if @orders.get(category) is some(order) { order.songs } else { [] }
}

pub fn Rotation.songs_by_category(self) -> Map<Category, List<Song>> {
  claim @has_orders(result)

  var songs = Map<Category, List<Song>>()
  for category, order in @orders { songs[category] = order.songs }
  songs
}

pub fn Rotation.is_waiting(self, song: Song) -> Bool { @waiting.has(song) }

// Counts the songs ahead of the first that isn't in the set.
pub fn count_leading(set: Set<Song>, songs: [Song]) -> Size {
  claim result <= songs.size and every song in songs[..result] { set.has(song) }
  claim result == songs.size or not set.has(songs[result])

  songs.find_where(song => not set.has(song)) else songs.size
}

// Counts a category's songs that have priority, which lead it.
pub fn Rotation.priority_count(self, category: Category) -> Size {
  spec songs = @order_of(category)
  claim result <= songs.size and every song in songs[result..] { not @priority.has(song) }
  claim every song in songs[..result] { @priority.has(song) }

  order = @orders.get(category) else return 0
  count_leading(@priority, order.songs)
}

// An hour is open for as long as a song is waiting for it. The oldest comes first.
pub fn Rotation.open_hours(self) -> List<Int> {
  claim every _, hour in @waiting { result.has(hour) }
  claim every hour in result {
    any _, its_hour in @waiting { its_hour == hour }
  }

  claim result.is_sorted()

  Set.of(@waiting.values()).keys().sorted()
}

pub fn Rotation.add(edit self, song: Song, category: Category) {
  claim fails == (old @homes).has(song)
  claim if fails { identical(self, old self) }
  claim if succeeds {
    @order_of(category) == (old self).order_of(category) + [song]
  }

  claim every other: Category {
    other == category or @order_of(other) == (old self).order_of(other)
  }

  claim identical(@waiting, old @waiting) and identical(@priority, old @priority)

  if @homes.get(song) is some(home) { fail Refusal.already_active(song, home) }

  @orders.get_or_insert(category, Order.new()).add(song)
  @homes[song] = category
}

// Adds songs as near the front as they can go, which is behind those with priority.
pub fn Rotation.add_soon(edit self, songs: [Song], category: Category) {
  claim succeeds == (old self).can_add(songs)
  claim if fails { identical(self, old self) }
  claim if succeeds {
    @order_of(category) == (old self).order_with_soon(songs, category)
  }

  claim every other: Category {
    other == category or @order_of(other) == (old self).order_of(other)
  }

  claim identical(@waiting, old @waiting) and identical(@priority, old @priority)

  var seen = Set<Song>()
  for at, song in songs {
    invariant every other: Song { seen.has(other) == songs[..at].has(other) }
    invariant @can_add(songs[..at])

    if @homes.get(song) is some(home) { fail Refusal.already_active(song, home) }
    if not seen.add(song) { fail Refusal.already_active(song, category) }
  }

  if songs.is_empty() { return }  // A category only comes with its first song.

  index = @priority_count(category)
  prove every song in songs { not @order_of(category).has(song) }
  edit order = @orders.get_or_insert(category, Order.new())
  order.insert(songs, index)
  prove every song: Song {
    order.songs.has(song) == (songs.has(song) or (old self).order_of(category).has(song))
  }

  for at, song in songs {
    invariant every other: Song {
      @homes.get(other)
        == if songs[..at].has(other) { some(category) } else { (old @homes).get(other) }
    }

    @homes[song] = category
  }
}

// A waiting song leaves its hour too.
pub fn Rotation.retire(edit self, song: Song) {
  claim fails == not (old @homes).has(song)
  claim if fails { identical(self, old self) }
  claim if succeeds {
    every category: Category {
      @order_of(category) == (old self).order_of(category).filter(other => other != song)
    }
  }

  claim every other: Song {
    @waiting.get(other) == if other == song { none } else { (old @waiting).get(other) }
  }

  claim every other: Song {
    @priority.has(other) == (other != song and (old @priority).has(other))
  }

  category = @homes.get(song) else fail Refusal.not_active(song)

  edit order = @orders.get(category) else panic("an active song's category has an order")
  spec before = order.songs
  order.remove(song)
  prove order.songs == before.filter(other => other != song)
  prove every other in order.songs { other != song and before.has(other) }
  prove every other in order.songs { @homes.get(other) == category }
  prove every other, home in @homes { other == song or home != category or order.songs.has(other) }

  if order.songs.is_empty() { _ = @orders.swap_remove(category) }
  prove every name, each_order in @orders {
    every other in each_order.songs { other != song and @homes.get(other) == name }
  }

  prove every name: Category {
    name == category or every other in (old self).order_of(name) { other != song }
  }

  _ = @homes.swap_remove(song)
  _ = @waiting.swap_remove(song)
  _ = @priority.swap_remove(song)
}

// Moves a song within its category. The front is position 1. A returned song that's left behind one
// without priority loses its own, or new songs would have to follow it there.
pub fn Rotation.move_to(edit self, song: Song, position: Int) {
  claim succeeds == (old self).can_move(song, position)
  claim if fails { identical(self, old self) }
  claim if succeeds {
    @homes.get(song) is some(category) and @order_of(category).get(position - 1) == song
  }

  claim every category: Category {
    @order_of(category).filter(other => other != song)
      == (old self).order_of(category).filter(other => other != song)
  }

  claim identical(@homes, old @homes)
  claim identical(@waiting, old @waiting)
  claim if succeeds {
    every other: Song {
      @priority.has(other) == keeps_priority(other, old self, self)
    }
  }

  category = @homes.get(song) else fail Refusal.not_active(song)
  edit order = @orders.get(category) else panic("an active song's category has an order")
  size = order.songs.size
  if not 1 <= position <= size { fail Refusal.no_such_position(category, size) }
  if @waiting.get(song) is some(hour) { fail Refusal.still_to_air(song, hour) }
  for other in order.behind(song, position - 1) {
    if @waiting.get(other) is some(hour) { fail Refusal.ahead_of(other, hour) }
  }

  move_and_end_priority(edit order, edit @priority, song, position - 1)
  proof only_one_category_changed(old self, @orders, @priority, category)
}

// This only looks at the front, since every command replays the log's moves.
fn move_and_end_priority(edit order: Order, edit priority: Set<Song>, song: Song, index: Size) {
  spec was = (old order).songs

  proved require order.songs.has(song) and index < order.songs.size
  proved require come_first(priority, order.songs)

  claim is_permutation(order.songs, was) and order.songs.get(index) == song
  claim order.songs.filter(other => other != song) == was.filter(other => other != song)
  claim come_first(priority, order.songs)
  claim every other in order.songs {
    priority.has(other) == is_in_leading(other, old priority, order.songs)
  }

  // Only the song and those that end up behind it can lose their priority.
  claim every other: Song {
    other == song
      or was.filter(rest => rest != song)[index..].has(other)
      or priority.has(other) == (old priority).has(other)
  }

  priority_count = count_leading(priority, order.songs)
  if index >= priority_count {
    _ = priority.swap_remove(song)
  } else if not priority.has(song) {
    prove every other in was[index..priority_count] {
      was.filter(rest => rest != song)[index..].has(other)
    } by {
      if was.find(song) is some(at) { without_one(was, at, song) }
    }

    remove_all(edit priority, order.songs[index..priority_count])
  }

  order.move_to(song, index)
  proof move_ends_priority(was, order.songs, song, index, priority_count, old priority, priority)
}

fn remove_all(edit set: Set<Song>, songs: [Song]) {
  claim every song: Song {
    set.has(song) == ((old set).has(song) and not songs.has(song))
  }

  for song in songs { _ = set.swap_remove(song) }
}

// What a new hour does about those that are open. It's the one difference between `schedule`, which
// ends them, and `queue`, which passes over their songs.
pub type OpenHours = end | pass_over

const no_songs: Map<Song, Int> = Map()

// Returns the songs that a new hour has to leave out, with the hours that they go on waiting for.
pub fn Rotation.skipped(self, open_hours: OpenHours) -> read Map<Song, Int> {
  claim if open_hours == :end { result.is_empty() } else { identical(result, @waiting) }

  match open_hours {
    :end => no_songs
    :pass_over => @waiting
  }
}

// Makes `picks` wait for `hour`. The scheduler proposes them, and this checks that they come from
// the front of each category, in order.
pub fn Rotation.begin_hour(edit self, picks: [Song], hour: Int, open_hours: OpenHours) {
  spec skipped = (old self).skipped(open_hours)

  claim succeeds == (old self).has_at_the_front(picks, skipped)
  claim if fails { identical(self, old self) }
  claim every category: Category { @order_of(category) == (old self).order_of(category) }
  claim if succeeds {
    every song: Song {
      @waiting.get(song) == if picks.has(song) { some(hour) } else { skipped.get(song) }
    }
  }

  claim if succeeds {
    every song: Song {
      @priority.has(song) == ((old @priority).has(song) or picks.has(song))
    }
  }

  // No song is taken from an hour that stays open.
  claim if succeeds {
    every song in picks { not skipped.has(song) }
  }

  if not @are_at_the_front(picks, @skipped(open_hours)) { fail Refusal.not_from_the_front }

  proof picks_are_not_skipped(self, picks, skipped)
  @priority.extend(picks)
  proof picks_come_first(old self, picks, skipped, @priority)
  if open_hours == :end { @waiting.clear() }
  for song in picks { @waiting[song] = hour }
}

fn Rotation.are_at_the_front(self, picks: [Song], skipped: Map<Song, Int>) -> Bool {
  claim result == @has_at_the_front(picks, skipped)

  picks.all(song => @homes.has(song)) and @orders.all((category, order) => {
    own_picks = picks.filter(song => @homes.get(song) == category)
    order.first_songs(own_picks.size, skipped) == own_picks
  })
}

// Moves a waiting song to the back of its category, because it has aired. The deck has moved on
// from any earlier hours, so they end.
pub fn Rotation.confirm(edit self, song: Song) {
  claim succeeds == (old self).is_waiting(song)
  claim if fails { identical(self, old self) }
  claim if succeeds {
    every category: Category {
      @order_of(category)
        == (old self).order_of(category).filter(other => other != song)
          + if @homes.get(song) == category { [song] } else { [] }
    }
  }

  claim if (old @waiting).get(song) is some(hour) {
    every other: Song {
      @waiting.get(other)
        == if other != song and (old @waiting).get(other) is some(its_hour) and its_hour >= hour {
          some(its_hour)
        } else {
          none
        }
    }
  }

  claim if succeeds {
    every other: Song {
      @priority.has(other) == (other != song and (old @priority).has(other))
    }
  }

  hour = @waiting.get(song) else fail Refusal.not_scheduled(song)
  _ = @waiting.swap_remove(song)
  @waiting.retain((_, its_hour) => its_hour >= hour)
  @send_back(song)
}

// Moves a song that has aired to the back of its category, and ends no hour.
pub fn Rotation.send_back(edit self, song: Song) {
  proved require @homes.has(song) and not @waiting.has(song)
  claim every category: Category {
    @order_of(category)
      == (old self).order_of(category).filter(other => other != song)
        + if @homes.get(song) == category { [song] } else { [] }
  }

  claim identical(@homes, old @homes) and identical(@waiting, old @waiting)
  claim every other: Song {
    @priority.has(other) == (other != song and (old @priority).has(other))
  }

  category = @homes.get(song) else panic("the song is active")
  edit order = @orders.get(category) else panic("an active song's category has an order")
  order.send_back(song)
  _ = @priority.swap_remove(song)
  prove every name: Category {
    name == category or every other in (old self).order_of(name) { other != song }
  }
}

// Gives up on an hour's songs that haven't aired. They keep their places at the front.
pub fn Rotation.end_given_hour(edit self, hour: Int) {
  claim every category: Category { @order_of(category) == (old self).order_of(category) }
  claim every song: Song {
    @waiting.get(song)
      == if (old @waiting).get(song) == hour { none } else { (old @waiting).get(song) }
  }

  claim identical(@priority, old @priority)

  @waiting.retain((_, its_hour) => its_hour != hour)
}
