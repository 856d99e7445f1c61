// All that the station keeps: the rotation, the latest hour, and when each song was played.
pub module

part station_lemmas

import bytes { Bytes }
import ./names { Category, Song }
import ./refusal { Refusal }
import ./rotation { Rotation, picks_in }

pub type Change =
  | add(Song, Category)
  | retire(Song)
  | move_to(Song, position: Int)
  | schedule(picks: List<Song>)
  | confirm(hour: Int, Song)
  | end_hour

// Hours count from 1, so the number is 0 until one has been scheduled. `orders` are the orders
// that the picks were taken from, which explain them after the rotation has moved on.
pub data Hour { number: Int = 0, picks: List<Song> = [], orders: Map<Category, List<Song>> = Map() }

pub type Outcome = scheduled | aired | returned

// `plays` has every song that was ever added, with the hours in which it aired. That's how a deck's
// file can be replayed again, however old it is.
pub type Station {
  pub readonly rotation: Rotation,
  pub readonly hour: Hour = Hour {},
  pub readonly plays: Map<Song, List<Int>> = Map(),
}
  claim follows_picks(@rotation, @hour.picks)

  // While an hour is on air, its scheduled songs are exactly the picks that haven't aired.
  claim if @rotation.is_mid_hour() {
    every pick in @hour.picks {
      @rotation.is_scheduled(pick) != hours_of(pick, @plays).has(@hour.number)
    }
  }

  // No play counts twice, and none is in an hour that hasn't begun.
  claim every _, hours in @plays {
    every at, hour in hours { hour <= @hour.number and (at == 0 or hours[at - 1] < hour) }
  }

// The scheduled songs are among the hour's picks, in the order in which they were picked.
pub spec fn follows_picks(rotation: Rotation, picks: [Song]) -> Bool {
  every category: Category {
    rotation.scheduled_in(category)
      == picks.filter(song => rotation.scheduled_in(category).has(song))
  }
}

pub spec fn hours_of(song: Song, plays: Map<Song, List<Int>>) -> [Int] {
  if plays.get(song) is some(hours) { hours } else { [] }
}

// A Station as a checkpoint saves it.
pub type Snapshot {
  orders: Map<Category, List<Song>>,
  unaired: List<Song>,
  hour: Hour,
  plays: Map<Song, List<Int>>,
}

pub Snapshot is Bytes

pub spec fn Snapshot.is_of(self, station: Station) -> Bool {
  station.rotation.has_orders(@orders)
    and @unaired == station.hour.picks.filter(song => station.rotation.is_scheduled(song))
    and identical(@hour, station.hour)
    and identical(@plays, station.plays)
}

// The parts of a snapshot contradict each other.
pub type BadSnapshot {}

pub fn Station.new() -> Station { Station { rotation: Rotation.new() } }

// The rotation is rebuilt by its own rules, so this fails if the snapshot breaks one.
pub fn Station.restore(take snapshot: Snapshot) -> Station {
  // A snapshot of any station is accepted, and gives that station.
  claim every original: Station {
    if (old snapshot).is_of(original) { succeeds and result == original }
  }

  Snapshot { orders, unaired, hour, plays } = take snapshot
  var rotation = Rotation.from_orders(orders)
  proof unaired_fit(old snapshot, rotation)
  spec rebuilt = rotation
  rotation.schedule(unaired)
  proof rotation_is_restored(old snapshot, rebuilt, rotation)

  if hour.picks.filter(song => rotation.is_scheduled(song)) != unaired { fail BadSnapshot {} }
  if not plays.all((_, hours) => is_history(hours, hour.number)) { fail BadSnapshot {} }
  if rotation.is_mid_hour()
      and hour.picks.any(
        pick => rotation.is_scheduled(pick) == is_played(plays, pick, hour.number)
      ) {
    fail BadSnapshot {}
  }

  proof unaired_follow_picks(rotation, hour.picks)
  Station { rotation, hour, plays }
}

// Each hour has to be later than the one before it, and none after `latest`.
fn is_history(hours: [Int], latest: Int) -> Bool {
  for at, hour in hours {
    if hour > latest or (at > 0 and hour <= hours[at - 1]) { return false }
  }

  true
}

fn is_played(plays: Map<Song, List<Int>>, song: Song, hour: Int) -> Bool {
  plays.get(song) is some(hours) and hours.has(hour)
}

pub fn Station.snapshot(self) -> Snapshot {
  claim result.is_of(self)

  unaired = @hour.picks.filter(song => @rotation.is_scheduled(song))
  Snapshot { orders: @rotation.songs_by_category(), unaired, hour: @hour, plays: @plays }
}

// A checkpoint loses nothing, even in the middle of an hour, and is never refused.
pub proof fn snapshot_restores(station: Station) {
  claim Station.restore(station.snapshot()) == station
}

pub fn Station.has_aired(self, song: Song, hour: Int) -> Bool { is_played(@plays, song, hour) }

// Says what has become of one of the latest hour's picks.
pub fn Station.outcome(self, pick: Song) -> Outcome {
  if @has_aired(pick, @hour.number) { return :aired }
  if @rotation.is_scheduled(pick) { :scheduled } else { :returned }
}

// Says exactly which changes are accepted.
pub spec fn Station.allows(self, change: Change) -> Bool {
  match change {
    :add(song, _) => not @rotation.is_mid_hour() and not @rotation.homes.has(song)
    :retire(song) => not @rotation.is_mid_hour() and @rotation.homes.has(song)
    :move_to(song, position) => not @rotation.is_mid_hour()
      and @rotation.homes.get(song) is some(home)
      and 1 <= position <= @rotation.order_of(home).size
    :schedule(picks) => @rotation.has_at_the_front(picks)
    :confirm(hour, song) => hour == @hour.number and @rotation.is_scheduled(song)
    :end_hour => true
  }
}

// Says what a change does to one category's order.
pub spec fn is_right_order(
  before: Rotation,
  change: Change,
  after: Rotation,
  category: Category,
) -> Bool {
  was = before.order_of(category)
  now = after.order_of(category)
  match change {
    :add(song, home) => now == if home == category { was + [song] } else { was }
    :retire(song) => now == was.filter(other => other != song)
    :move_to(song, position) => if before.homes.get(song) == category {
      now.get(position - 1) == song
        and now.filter(other => other != song) == was.filter(other => other != song)
    } else {
      now == was
    }
    :confirm(_, song) => if before.homes.get(song) == category {
      now == was.filter(other => other != song) + [song]
    } else {
      now == was
    }
    :schedule(_) | :end_hour => now == was
  }
}

// Says which of a category's songs are still to air after a change.
pub spec fn scheduled_after(before: Rotation, change: Change, category: Category) -> [Song] {
  match change {
    :schedule(picks) => picks_in(category, picks, before.homes)
    :confirm(_, song) => before.scheduled_in(category).filter(other => other != song)
    :add(_, _) | :retire(_) | :move_to(_, _) | :end_hour => []
  }
}

// Every change goes through here, whether it comes from a command or from the log.
pub fn Station.apply(edit self, change: Change) {
  claim succeeds == (old self).allows(change)
  claim if fails { identical(self, old self) }
  claim if succeeds {
    every category: Category { is_right_order(old @rotation, change, @rotation, category) }
  }

  claim if succeeds {
    every category: Category {
      @rotation.scheduled_in(category) == scheduled_after(old @rotation, change, category)
    }
  }

  claim if succeeds and change is :confirm(_, song) { not @rotation.is_scheduled(song) }

  // Only a confirmation records a play, and no play is ever forgotten.
  claim every song: Song {
    hours_of(song, @plays)
      == hours_of(song, old @plays)
        + if succeeds and change is :confirm(hour, aired) and aired == song { [hour] } else { [] }
  }

  // Only a schedule begins an hour.
  claim if succeeds and change is :schedule(picks) {
    @hour.number == old @hour.number + 1 and @hour.picks == picks
  } else {
    identical(@hour, old @hour)
  }

  match change {
    :add(song, category) => @add(song, category)
    :retire(song) => @retire(song)
    :move_to(song, position) => @move_to(song, position)
    :schedule(picks) => @schedule(picks)
    :confirm(hour, song) => @confirm(hour, song)
    :end_hour => @end_hour()
  }
}

fn Station.add(edit self, song: Song, category: Category) {
  @rotation.add(song, category)
  if not @plays.has(song) { @plays[song] = [] }
}

fn Station.retire(edit self, song: Song) { @rotation.retire(song) }

fn Station.move_to(edit self, song: Song, position: Int) { @rotation.move_to(song, position) }

fn Station.end_hour(edit self) { @rotation.end_hour() }

fn Station.schedule(edit self, picks: List<Song>) {
  @rotation.schedule(picks)
  @hour = Hour { number: @hour.number + 1, picks, orders: @rotation.songs_by_category() }
  proof all_follow_picks(@rotation, picks)
}

fn Station.confirm(edit self, hour: Int, song: Song) {
  if hour != @hour.number or not @rotation.is_scheduled(song) {
    fail @why_unconfirmable(hour, song)
  }

  // The song is still to air, so all of its plays are in earlier hours.
  prove @rotation.is_mid_hour() and @hour.picks.has(song)
  prove every played in hours_of(song, @plays) { played < hour }

  @rotation.confirm(song)
  @plays.get_or_insert(song, []).push(hour)
  proof rest_follow_picks(old @rotation, @rotation, @hour.picks, song)
}

fn Station.why_unconfirmable(self, hour: Int, song: Song) -> Refusal {
  // The deck takes this one for success, so it mustn't hide a play that was never recorded.
  claim (result is :already_confirmed(_, _)) == (1 <= hour and hours_of(song, @plays).has(hour))

  if not 1 <= hour <= @hour.number { return :no_such_hour(hour) }
  if @has_aired(song, hour) { return :already_confirmed(hour, song) }
  if hour < @hour.number or @hour.picks.has(song) { return :hour_is_over(hour, song) }

  :not_scheduled(song)
}
