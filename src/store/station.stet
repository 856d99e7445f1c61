// All that the station keeps: the rotation, the latest hour, and when each song was played.
pub module

part snapshot

import bytes { Bytes }
import ./names { Category, Song }
import ./refusal { Refusal }
import ./rotation { Rotation }

pub type Change =
  | add(Song, Category)
  | retire(Song)
  | move_to(Song, position: Int)
  | schedule(picks: List<Song>)
  | confirm(hour: Int, Song)
  | end_hour

// Hours count from 1, so the number is 0 until one has been scheduled. `orders` are the orders
// that the picks were taken from, which explain them after the rotation has moved on.
pub data Hour { number: Int = 0, picks: List<Song> = [], orders: Map<Category, List<Song>> = Map() }

pub type Outcome = scheduled | aired | returned | pulled

// `plays` has every song that was ever added, with the hours in which it aired. That's how a deck's
// file can be replayed again, however old it is. `pulls` has the hours that a song was retired from
// while it was waiting.
pub type Station {
  pub readonly rotation: Rotation,
  pub readonly hour: Hour = Hour {},
  pub readonly plays: Map<Song, List<Int>> = Map(),
  pub readonly pulls: Map<Song, List<Int>> = Map(),
}
  claim every number: Int { follows_picks(@rotation, number, picks_for(number, @hour)) }

  // While an hour is open, its waiting songs are exactly the picks that haven't aired or been
  // pulled.
  claim every _, number in @rotation.waiting {
    every pick in picks_for(number, @hour) {
      (@rotation.waiting.get(pick) == number)
        != (hours_of(pick, @plays).has(number) or hours_of(pick, @pulls).has(number))
    }
  }

  // No play counts twice, and none is in an hour that hasn't begun.
  claim every _, hours in @plays {
    every at, hour in hours { hour <= @hour.number and (at == 0 or hours[at - 1] < hour) }
  }

  // A song that's been pulled from an hour never has a play in it.
  claim every song, hours in @pulls {
    every hour in hours {
      hour <= @hour.number and not hours_of(song, @plays).has(hour)
    }
  }

// An hour's waiting songs are among its picks, and each category has them in the order in which
// they were picked.
pub spec fn follows_picks(rotation: Rotation, hour: Int, picks: [Song]) -> Bool {
  every category: Category {
    rotation.order_of(category).filter(song => rotation.waiting.get(song) == hour) == picks.filter(
      song => rotation.waiting.get(song) == hour and rotation.homes.get(song) == category
    )
  }
}

fn picks_for(number: Int, latest: Hour) -> [Song] {
  if number == latest.number { latest.picks } else { [] }
}

pub spec fn hours_of(song: Song, history: Map<Song, List<Int>>) -> [Int] {
  if history.get(song) is some(hours) { hours } else { [] }
}

pub fn Station.new() -> Station { Station { rotation: Rotation.new() } }

fn has_hour(history: Map<Song, List<Int>>, song: Song, hour: Int) -> Bool {
  history.get(song) is some(hours) and hours.has(hour)
}

pub fn Station.has_aired(self, song: Song, hour: Int) -> Bool { has_hour(@plays, song, hour) }

// Says what has become of one of the latest hour's picks.
pub fn Station.outcome(self, pick: Song) -> Outcome {
  if @has_aired(pick, @hour.number) { return :aired }
  if has_hour(@pulls, pick, @hour.number) { return :pulled }
  if @rotation.is_scheduled(pick) { :scheduled } else { :returned }
}

// Says exactly which changes are accepted.
pub spec fn Station.allows(self, change: Change) -> Bool {
  match change {
    :add(song, _) => not @rotation.homes.has(song)
    :retire(song) => @rotation.homes.has(song)
    :move_to(song, position) => @rotation.can_move(song, position)
    :schedule(picks) => @rotation.has_at_the_front(picks)
    :confirm(hour, song) => @rotation.waiting.get(song) == hour
    :end_hour => true
  }
}

// Says what a change does to one category's order.
pub spec fn is_right_order(
  before: Rotation,
  change: Change,
  after: Rotation,
  category: Category,
) -> Bool {
  was = before.order_of(category)
  now = after.order_of(category)
  match change {
    :add(song, home) => now == if home == category { was + [song] } else { was }
    :retire(song) => now == was.filter(other => other != song)
    :move_to(song, position) => if before.homes.get(song) == category {
      now.get(position - 1) == song
        and now.filter(other => other != song) == was.filter(other => other != song)
    } else {
      now == was
    }
    :confirm(_, song) => if before.homes.get(song) == category {
      now == was.filter(other => other != song) + [song]
    } else {
      now == was
    }
    :schedule(_) | :end_hour => now == was
  }
}

// Says which hour a song is waiting for after a change, if any.
pub spec fn is_right_wait(before: Station, change: Change, after: Rotation, song: Song) -> Bool {
  was = before.rotation.waiting.get(song)
  now = after.waiting.get(song)
  match change {
    :schedule(picks) => if picks.has(song) {
      now is some(hour) and hour == before.hour.number + 1
    } else {
      now is none
    }
    :confirm(_, gone) | :retire(gone) => now == if song == gone { none } else { was }
    :add(_, _) | :move_to(_, _) => now == was
    :end_hour => now is none
  }
}

// Every change goes through here, whether it comes from a command or from the log.
pub fn Station.apply(edit self, change: Change) {
  claim succeeds == (old self).allows(change)
  claim if fails { identical(self, old self) }
  claim if succeeds {
    every category: Category { is_right_order(old @rotation, change, @rotation, category) }
  }

  claim if succeeds {
    every song: Song { is_right_wait(old self, change, @rotation, song) }
  }

  // Only a confirmation records a play, and no play is ever forgotten.
  claim every song: Song {
    hours_of(song, @plays)
      == hours_of(song, old @plays)
        + if succeeds and change is :confirm(hour, aired) and aired == song { [hour] } else { [] }
  }

  // Only retiring a waiting song pulls it, and that's never forgotten either.
  claim every song: Song {
    hours_of(song, @pulls)
      == hours_of(song, old @pulls)
        + if change is :retire(retired)
            and retired == song
            and (old @rotation).waiting.get(song) is some(hour) {
              [hour]
            } else {
              []
            }
  }

  // Only a schedule begins an hour.
  claim if succeeds and change is :schedule(picks) {
    @hour.number == old @hour.number + 1 and @hour.picks == picks
  } else {
    identical(@hour, old @hour)
  }

  match change {
    :add(song, category) => @add(song, category)
    :retire(song) => @retire(song)
    :move_to(song, position) => @move_to(song, position)
    :schedule(picks) => @schedule(picks)
    :confirm(hour, song) => @confirm(hour, song)
    :end_hour => @end_hour()
  }
}

fn Station.add(edit self, song: Song, category: Category) {
  @rotation.add(song, category)
  if not @plays.has(song) { @plays[song] = [] }
}

fn Station.retire(edit self, song: Song) {
  waited_for = @rotation.waiting.get(song)
  @rotation.retire(song)
  if waited_for is some(hour) { @pulls.get_or_insert(song, []).push(hour) }
}

fn Station.move_to(edit self, song: Song, position: Int) { @rotation.move_to(song, position) }

fn Station.end_hour(edit self) { @rotation.end_hour() }

fn Station.schedule(edit self, picks: List<Song>) {
  @rotation.schedule(picks, @hour.number + 1)
  @hour = Hour { number: @hour.number + 1, picks, orders: @rotation.songs_by_category() }
}

fn Station.confirm(edit self, hour: Int, song: Song) {
  if @rotation.waiting.get(song) != hour { fail @why_unconfirmable(hour, song) }

  @rotation.confirm(song)
  @plays.get_or_insert(song, []).push(hour)
}

fn Station.why_unconfirmable(self, hour: Int, song: Song) -> Refusal {
  // The deck takes this one for success, so it mustn't hide a play that was never recorded.
  claim (result is :already_confirmed(_, _)) == (1 <= hour and hours_of(song, @plays).has(hour))

  if not 1 <= hour <= @hour.number { return :no_such_hour(hour) }
  if @has_aired(song, hour) { return :already_confirmed(hour, song) }
  if has_hour(@pulls, song, hour) { return :pulled(hour, song) }
  if hour < @hour.number or @hour.picks.has(song) { return :hour_is_over(hour, song) }

  :not_scheduled(song)
}
