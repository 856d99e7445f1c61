// All that the station keeps: the rotation, the latest hour, and when each song was played.
pub module

import bytes { Bytes }
import ./names { Category, Song }
import ./refusal { Refusal }
import ./rotation { Rotation }

pub type Change =
  | add(Song, Category)
  | retire(Song)
  | move_to(Song, position: Int)
  | schedule(picks: List<Song>)
  | confirm(hour: Int, Song)
  | end_hour

// Hours count from 1, so the number is 0 until one has been scheduled. `orders` are the orders
// that the picks were taken from, which explain them after the rotation has moved on.
pub data Hour { number: Int = 0, picks: List<Song> = [], orders: Map<Category, List<Song>> = Map() }

pub type Outcome = scheduled | aired | returned

// `plays` has every song that was ever added, with the hours in which it aired. That's how a deck's
// file can be replayed again, however old it is.
pub type Station {
  pub readonly rotation: Rotation,
  pub readonly hour: Hour = Hour {},
  pub readonly plays: Map<Song, List<Int>> = Map(),
}

// A Station as a checkpoint saves it.
pub type Snapshot {
  orders: Map<Category, List<Song>>,
  unaired: List<Song>,
  hour: Hour,
  plays: Map<Song, List<Int>>,
}

pub Snapshot is Bytes

pub fn Station.new() -> Station { Station { rotation: Rotation.new() } }

// The rotation is rebuilt by its own rules, so this fails if the snapshot breaks one.
pub fn Station.restore(take snapshot: Snapshot) -> Station {
  Snapshot { orders, unaired, hour, plays } = take snapshot
  var rotation = Rotation.new()
  for category, songs in orders {
    for song in songs { rotation.add(song, category) }
  }

  rotation.schedule(unaired)
  Station { rotation, hour, plays }
}

pub fn Station.snapshot(self) -> Snapshot {
  unaired = @hour.picks.filter(song => @rotation.is_scheduled(song))
  Snapshot { orders: @orders(), unaired, hour: @hour, plays: @plays }
}

pub fn Station.has_aired(self, song: Song, hour: Int) -> Bool {
  @plays.get(song) is some(hours) and hours.has(hour)
}

// Says what has become of one of the latest hour's picks.
pub fn Station.outcome(self, pick: Song) -> Outcome {
  if @has_aired(pick, @hour.number) { return :aired }
  if @rotation.is_scheduled(pick) { :scheduled } else { :returned }
}

// Every change goes through here, whether it comes from a command or from the log.
pub fn Station.apply(edit self, change: Change) {
  claim if fails { identical(self, old self) }

  // A confirmation counts exactly when its song is waiting to air in its hour.
  claim if change is :confirm(hour, song) {
    succeeds == (hour == old @hour.number and (old @rotation).is_scheduled(song))
  }

  claim if succeeds and change is :confirm(_, song) { not @rotation.is_scheduled(song) }

  // Nothing but a play or a programmer's edit changes an order.
  claim if change is :schedule(_) | :end_hour {
    every category: Category {
      @rotation.order_of(category) == (old @rotation).order_of(category)
    }
  }

  match change {
    :add(song, category) => {
      @rotation.add(song, category)
      if not @plays.has(song) { @plays[song] = [] }
    }
    :retire(song) => @rotation.retire(song)
    :move_to(song, position) => @rotation.move_to(song, position)
    :schedule(picks) => {
      @rotation.schedule(picks)
      @hour = Hour { number: @hour.number + 1, picks, orders: @orders() }
    }
    :confirm(hour, song) => {
      if hour != @hour.number or not @rotation.is_scheduled(song) {
        fail @why_unconfirmable(hour, song)
      }

      @rotation.confirm(song)
      @plays.get_or_insert(song, []).push(hour)
    }
    :end_hour => @rotation.end_hour()
  }
}

fn Station.why_unconfirmable(self, hour: Int, song: Song) -> Refusal {
  if not 1 <= hour <= @hour.number { return :no_such_hour(hour) }
  if @has_aired(song, hour) { return :already_confirmed(hour, song) }
  if hour < @hour.number or @hour.picks.has(song) { return :hour_is_over(hour, song) }

  :not_scheduled(song)
}

fn Station.orders(self) -> Map<Category, List<Song>> {
  var orders = Map<Category, List<Song>>()
  for category, order in @rotation.orders { orders[category] = order.songs() }
  orders
}
