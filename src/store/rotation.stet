// Every category's order, and the rules for changing them.
pub module

import ./names { Category, Song }
import ./order { Order }
import ./refusal { Refusal }

// `homes` has the category of each active song.
pub type Rotation {
  pub readonly orders: Map<Category, Order> = Map(),
  pub readonly homes: Map<Song, Category> = Map(),
}
  // Each category's order holds every one of its active songs exactly once, and no other song.
  claim every song, category in @homes {
    @orders.get(category) is some(order) and order.sequence().count_of(song) == 1
  }
  claim every category, order in @orders {
    every song in order.sequence() { @homes.get(song) == category }
  }

pub spec fn Rotation.order_of(self, category: Category) -> [Song] {
  if @orders.get(category) is some(order) { order.sequence() } else { [] }
}

pub fn Rotation.new() -> Rotation { Rotation {} }

// Returns a category's order, which is empty if there's no such category.
pub fn Rotation.songs(self, category: Category) -> List<Song> {
  claim result == @order_of(category)

  if @orders.get(category) is some(order) { order.songs() } else { [] }
}

pub fn Rotation.is_mid_hour(self) -> Bool {
  claim result == any _, order in @orders { order.scheduled.size > 0 }

  @orders.any((_, order) => not order.scheduled.is_empty())
}

pub fn Rotation.add(edit self, song: Song, category: Category) {
  claim fails == ((old self).is_mid_hour() or (old @homes).has(song))
  claim if fails { identical(self, old self) }
  claim if succeeds {
    @order_of(category) == (old self).order_of(category) + [song]
  }

  claim every other: Category {
    other == category or @order_of(other) == (old self).order_of(other)
  }

  if @is_mid_hour() { fail Refusal.mid_hour }
  if @homes.get(song) is some(home) { fail Refusal.already_active(song, home) }

  @orders.get_or_insert(category, Order.new()).add(song)
  @homes[song] = category
}

pub fn Rotation.retire(edit self, song: Song) {
  claim fails == ((old self).is_mid_hour() or not (old @homes).has(song))
  claim if fails { identical(self, old self) }
  claim if succeeds {
    every category: Category {
      @order_of(category) == (old self).order_of(category).filter(other => other != song)
    }
  }

  if @is_mid_hour() { fail Refusal.mid_hour }
  category = @homes.get(song) else fail Refusal.not_active(song)

  edit order = @orders.get(category) else panic("an active song's category has an order")
  spec before = order.sequence()
  order.remove(song)
  prove order.sequence() == before.filter(other => other != song)
  prove every other in order.sequence() { other != song and before.has(other) }
  prove every other in order.sequence() { @homes.get(other) == category }
  if order.waiting.is_empty() { _ = @orders.swap_remove(category) }
  prove every name, each_order in @orders {
    every other in each_order.sequence() { other != song and @homes.get(other) == name }
  }

  prove every name: Category {
    name == category or every other in (old self).order_of(name) { other != song }
  }

  _ = @homes.swap_remove(song)
}

// Moves a song within its category. The front is position 1.
pub fn Rotation.move_to(edit self, song: Song, position: Int) {
  claim succeeds
    == (not (old self).is_mid_hour()
      and (old @homes).get(song) is some(category)
      and 1 <= position <= (old self).order_of(category).size)
  claim if fails { identical(self, old self) }
  claim if succeeds {
    @homes.get(song) is some(category) and @order_of(category).get(position - 1) == song
  }

  claim every category: Category {
    @order_of(category).filter(other => other != song)
      == (old self).order_of(category).filter(other => other != song)
  }

  if @is_mid_hour() { fail Refusal.mid_hour }
  category = @homes.get(song) else fail Refusal.not_active(song)
  edit order = @orders.get(category) else panic("an active song's category has an order")
  size = order.waiting.size
  if not 1 <= position <= size { fail Refusal.no_such_position(category, size) }

  order.move_to(song, position - 1)
}
