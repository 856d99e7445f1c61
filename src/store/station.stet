// All that the station keeps: the rotation, its hours, and when each song was played.
pub module

part earlier_builds, snapshot, station_lemmas, station_promises

import bytes { Bytes }
import ./bad_snapshot { BadSnapshot }
import ./names { Category, Song }
import ./refusal { Refusal }
import ./rotation {
  OpenHours, Rotation, begins_with, count_leading, is_in_leading, keeps_priority, picks_in,
}

pub type Change =
  | add(Song, Category)
  | add_soon(List<Song>, Category)
  | retire(Song)
  | move_to(Song, position: Int)
  | schedule(picks: List<Song>)
  | queue(picks: List<Song>)
  | confirm(hour: Int, Song)
  | end_given_hour(hour: Int)
  | end_oldest_hour  // of those that are open

// The names in quotes are in existing logs, so they have to stay.
pub Change is Bytes {
  end_given_hour as "cancel"
  end_oldest_hour as "end_hour"
}

// Returns the change that begins the next hour with these picks.
pub fn Change.begin_hour(take picks: List<Song>, open_hours: OpenHours) -> Change {
  match open_hours {
    :end => :schedule(picks)
    :pass_over => :queue(picks)
  }
}

// Hours count from 1, so the number is 0 until one has been scheduled. `orders` are the orders
// that the picks were taken from, and `skipped` the songs that were waiting then, with their hours.
// They explain the picks after the rotation has moved on.
pub data Hour {
  number: Int = 0,
  picks: List<Song> = [],
  orders: Map<Category, List<Song>> = Map(),
  skipped: Map<Song, Int> = Map(),
}

pub type Outcome = waiting | aired | returned | pulled

// `plays` has every song that was ever added, with the hours in which it aired. That's how a deck's
// file can be replayed again, however old it is. `pulls` has the hours that a song was retired from
// while it was waiting. `earlier` has the picks of the hours that were open when the latest began.
// `unconfirmed` has the last hour that each song was scheduled for, until the song airs or is
// retired. It outlasts the hour, so that a play can be reported late.
pub type Station {
  pub readonly rotation: Rotation,
  pub readonly hour: Hour = Hour {},
  pub readonly earlier: Map<Int, List<Song>> = Map(),
  pub readonly plays: Map<Song, List<Int>> = Map(),
  pub readonly pulls: Map<Song, List<Int>> = Map(),
  pub readonly unconfirmed: Map<Song, Int> = Map(),
}
  claim every number: Int {
    follows_picks(@rotation, number, picks_for(number, @hour, @earlier))
  }

  // A song only waits for the last hour that it was scheduled for. That hour has begun, is later
  // than all of its plays, and isn't one that it was pulled from.
  claim every song, number in @rotation.waiting { @unconfirmed.get(song) == number }
  claim every song, number in @unconfirmed {
    @rotation.homes.has(song)
      and number <= @hour.number
      and not hours_of(song, @pulls).has(number)
      and every hour in hours_of(song, @plays) { hour < number }
  }

  // While an hour is open, its waiting songs are exactly the picks that haven't aired or been
  // pulled.
  claim every _, number in @rotation.waiting {
    every pick in picks_for(number, @hour, @earlier) {
      (@rotation.waiting.get(pick) == number)
        != (hours_of(pick, @plays).has(number) or hours_of(pick, @pulls).has(number))
    }
  }

  // No play counts twice, and none is in an hour that hasn't begun.
  claim every _, hours in @plays {
    every at, hour in hours { hour <= @hour.number and (at == 0 or hours[at - 1] < hour) }
  }

  // A song that's been pulled from an hour never has a play in it.
  claim every song, hours in @pulls {
    every hour in hours {
      hour <= @hour.number and not hours_of(song, @plays).has(hour)
    }
  }

// An hour's waiting songs are among its picks, and each category has them in the order in which
// they were picked.
pub spec fn follows_picks(rotation: Rotation, hour: Int, picks: [Song]) -> Bool {
  every category: Category { category_follows(category, rotation, hour, picks) }
}

pub spec fn category_follows(
  category: Category,
  rotation: Rotation,
  hour: Int,
  picks: [Song],
) -> Bool {
  rotation.order_of(category).filter(song => rotation.waiting.get(song) == hour) == picks.filter(
    song => rotation.waiting.get(song) == hour and rotation.homes.get(song) == category
  )
}

fn picks_for(number: Int, latest: Hour, earlier: Map<Int, List<Song>>) -> [Song] {
  if number == latest.number { return latest.picks }
  if earlier.get(number) is some(picks) { picks } else { [] }
}

pub spec fn hours_of(song: Song, history: Map<Song, List<Int>>) -> [Int] {
  if history.get(song) is some(hours) { hours } else { [] }
}

pub fn Station.new() -> Station { Station { rotation: Rotation.new() } }

fn has_hour(history: Map<Song, List<Int>>, song: Song, hour: Int) -> Bool {
  history.get(song) is some(hours) and hours.has(hour)
}

pub fn Station.has_aired(self, song: Song, hour: Int) -> Bool { has_hour(@plays, song, hour) }

// Says whether this play would count, although its hour is over.
pub fn Station.is_late(self, song: Song, hour: Int) -> Bool {
  @unconfirmed.get(song) == hour and not @rotation.is_waiting(song)
}

// Returns the picks of the latest hour or an open one. Those of other hours aren't kept.
pub fn Station.picks_of(self, hour: Int) -> [Song] { picks_for(hour, @hour, @earlier) }

fn is_open(rotation: Rotation, hour: Int, picks: [Song]) -> Bool {
  picks.any(pick => rotation.waiting.get(pick) == hour)
}

// Says what has become of one of an hour's picks.
pub fn Station.outcome(self, pick: Song, hour: Int) -> Outcome {
  if @has_aired(pick, hour) { return :aired }
  if has_hour(@pulls, pick, hour) { return :pulled }
  if @rotation.waiting.get(pick) == hour { :waiting } else { :returned }
}

// Says exactly which changes are accepted.
pub spec fn Station.allows(self, change: Change) -> Bool {
  match change {
    :add(song, _) => not @rotation.homes.has(song)
    :add_soon(songs, _) => @rotation.can_add(songs)
    :retire(song) => @rotation.homes.has(song)
    :move_to(song, position) => @rotation.can_move(song, position)
    :schedule(picks) => @rotation.has_at_the_front(picks, Map())
    :queue(picks) => @rotation.has_at_the_front(picks, @rotation.waiting)
    :confirm(hour, song) => @unconfirmed.get(song) == hour
    :end_oldest_hour => true
    :end_given_hour(hour) => 1 <= hour <= @hour.number
  }
}

// Says what a change does to one category's order.
pub spec fn is_right_order(
  before: Rotation,
  change: Change,
  after: Rotation,
  category: Category,
) -> Bool {
  was = before.order_of(category)
  now = after.order_of(category)
  match change {
    :add(song, home) => now == if home == category { was + [song] } else { was }
    :add_soon(songs, home) => now
      == if home == category { before.order_with_soon(songs, home) } else { was }
    :retire(song) => now == was.filter(other => other != song)
    :move_to(song, position) => if before.homes.get(song) == category {
      now.get(position - 1) == song
        and now.filter(other => other != song) == was.filter(other => other != song)
    } else {
      now == was
    }
    :confirm(_, song) => if before.homes.get(song) == category {
      now == was.filter(other => other != song) + [song]
    } else {
      now == was
    }
    :schedule(_) | :queue(_) | :end_oldest_hour | :end_given_hour(_) => now == was
  }
}

// Says which hour a song is waiting for after a change, if any.
pub spec fn is_right_wait(before: Station, change: Change, after: Rotation, song: Song) -> Bool {
  was = before.rotation.waiting.get(song)
  now = after.waiting.get(song)
  match change {
    :schedule(picks) | :queue(picks) if picks.has(song) =>
      now is some(hour) and hour == before.hour.number + 1
    :schedule(_) => now is none
    :confirm(hour, aired) if before.rotation.waiting.get(aired) != hour => now == was
    :confirm(hour, aired) => now
      == if song == aired or (was is some(its_hour) and its_hour < hour) { none } else { was }
    :retire(retired) => now == if song == retired { none } else { was }
    :end_oldest_hour => now
      == if was is some(hour) and is_oldest(hour, before.rotation) { none } else { was }
    :end_given_hour(hour) => now == if was == hour { none } else { was }
    :add(_, _) | :add_soon(_, _) | :move_to(_, _) | :queue(_) => now == was
  }
}

// Says whether a song has priority after a change.
pub spec fn is_right_priority(
  before: Rotation,
  change: Change,
  after: Rotation,
  song: Song,
) -> Bool {
  was = before.priority.has(song)
  now = after.priority.has(song)
  match change {
    :schedule(picks) | :queue(picks) => now == (was or picks.has(song))
    :confirm(_, gone) | :retire(gone) => now == (was and song != gone)
    :move_to(_, _) => now == keeps_priority(song, before, after)
    :add(_, _) | :add_soon(_, _) | :end_oldest_hour | :end_given_hour(_) => now == was
  }
}

// Says which hour a song's play would count for after a change, if any. Neither a move nor the end
// of an hour makes a difference.
spec fn is_right_unconfirmed(before: Station, change: Change, after: Station, song: Song) -> Bool {
  was = before.unconfirmed.get(song)
  now = after.unconfirmed.get(song)
  match change {
    :schedule(picks) | :queue(picks) if picks.has(song) =>
      now is some(hour) and hour == before.hour.number + 1
    :confirm(_, gone) | :retire(gone) => now == if song == gone { none } else { was }
    :schedule(_) | :queue(_) | :end_oldest_hour | :end_given_hour(_) => now == was
    :add(_, _) | :add_soon(_, _) | :move_to(_, _) => now == was
  }
}

spec fn is_oldest(hour: Int, rotation: Rotation) -> Bool {
  every _, other in rotation.waiting { hour <= other }
}

// Says all that an accepted change does.
pub spec fn is_right_step(before: Station, change: Change, after: Station) -> Bool {
  opaque
  (every category: Category {
    is_right_order(before.rotation, change, after.rotation, category)
  })
    and (every song: Song { is_right_wait(before, change, after.rotation, song) })
    and (every song: Song {
      is_right_priority(before.rotation, change, after.rotation, song)
    })
    and (every song: Song { is_right_unconfirmed(before, change, after, song) })
    and (every song: Song { are_right_plays(before, change, after, song) })
    and (every song: Song { are_right_pulls(before, change, after, song) })
    and is_right_hour(before.hour, change, after.hour)
}

// Only a confirmation records a play, and no play is ever forgotten.
spec fn are_right_plays(before: Station, change: Change, after: Station, song: Song) -> Bool {
  hours_of(song, after.plays)
    == hours_of(song, before.plays)
      + if change is :confirm(hour, aired) and aired == song { [hour] } else { [] }
}

// Only retiring a waiting song pulls it, and that's never forgotten either.
spec fn are_right_pulls(before: Station, change: Change, after: Station, song: Song) -> Bool {
  hours_of(song, after.pulls)
    == hours_of(song, before.pulls)
      + if change is :retire(retired)
          and retired == song
          and before.rotation.waiting.get(song) is some(hour) {
            [hour]
          } else {
            []
          }
}

// Only scheduling or queueing begins an hour.
spec fn is_right_hour(before: Hour, change: Change, after: Hour) -> Bool {
  if change is :schedule(picks) | :queue(picks) {
    after.number == before.number + 1 and after.picks == picks
  } else {
    identical(after, before)
  }
}

// Every change goes through here, whether it comes from a command or from the log.
pub fn Station.apply(edit self, change: Change) {
  claim succeeds == (old self).allows(change)
  claim if fails { identical(self, old self) } else { is_right_step(old self, change, self) }

  match change {
    :add(song, category) => @add(song, category)
    :add_soon(songs, category) => @add_soon(songs, category)
    :retire(song) => @retire(song)
    :move_to(song, position) => @move_to(song, position)
    :schedule(picks) => @begin_hour(picks, :end)
    :queue(picks) => @begin_hour(picks, :pass_over)
    :confirm(hour, song) => @confirm(hour, song)
    :end_oldest_hour => @end_oldest_hour()
    :end_given_hour(hour) => @end_given_hour(hour)
  }
}

fn Station.add(edit self, song: Song, category: Category) {
  claim if succeeds { is_right_step(old self, :add(song, category), self) }

  @rotation.add(song, category)
  proof all_follow_picks(old self, @rotation, song)
  if not @plays.has(song) { @plays[song] = [] }
}

fn Station.add_soon(edit self, songs: List<Song>, category: Category) {
  claim if succeeds { is_right_step(old self, :add_soon(songs, category), self) }

  @rotation.add_soon(songs, category)
  proof added_songs_keep_picks(old self, @rotation, songs, category)
  for song in songs {
    if not @plays.has(song) { @plays[song] = [] }
  }
}

fn Station.retire(edit self, song: Song) {
  claim if succeeds { is_right_step(old self, :retire(song), self) }

  waited_for = @rotation.waiting.get(song)
  @rotation.retire(song)
  proof all_follow_picks(old self, @rotation, song)
  _ = @unconfirmed.swap_remove(song)
  if waited_for is some(hour) { @pulls.get_or_insert(song, []).push(hour) }
  prove every other: Song {
    other == song or hours_of(other, @pulls) == hours_of(other, old @pulls)
  }

  prove every number: Int {
    hours_of(song, @pulls).has(number)
      == (hours_of(song, old @pulls).has(number) or waited_for == number)
  }

  prove every other, number in @rotation.waiting { (old @rotation).waiting.get(other) == number }
}

fn Station.move_to(edit self, song: Song, position: Int) {
  claim if succeeds { is_right_step(old self, :move_to(song, position), self) }

  @rotation.move_to(song, position)
  proof all_follow_picks(old self, @rotation, song)
}

fn Station.end_oldest_hour(edit self) {
  claim is_right_step(old self, :end_oldest_hour, self)

  if @rotation.open_hours().first() is some(oldest) { @rotation.end_given_hour(oldest) }
  proof all_follow_picks(old self, @rotation, none)
}

fn Station.end_given_hour(edit self, hour: Int) {
  claim if succeeds { is_right_step(old self, :end_given_hour(hour), self) }

  if not 1 <= hour <= @hour.number { fail Refusal.no_such_hour(hour) }
  @rotation.end_given_hour(hour)
  proof all_follow_picks(old self, @rotation, none)
}

fn Station.begin_hour(edit self, picks: List<Song>, open_hours: OpenHours) {
  claim if succeeds {
    is_right_step(old self, Change.begin_hour(picks, open_hours), self)
  }

  // The hours that stay open keep their picks.
  claim every song, number in (old @rotation).skipped(open_hours) {
    @picks_of(number) == (old self).picks_of(number)
  } by {
    waiting_songs_are_picks(old @rotation, number, (old self).picks_of(number))

    // The waiting song is what keeps its hour in `earlier`.
    prove (old self).picks_of(number).has(song) and @rotation.waiting.get(song) == number
    prove is_open(@rotation, number, (old self).picks_of(number))
  }

  skipped = copy @rotation.skipped(open_hours)
  @rotation.begin_hour(picks, @hour.number + 1, open_hours)
  set_hours(edit @unconfirmed, picks, @hour.number + 1)
  match open_hours {
    :end => @earlier.clear()
    :pass_over => {
      @earlier[@hour.number] = @hour.picks
      @earlier.retain((number, its_picks) => is_open(@rotation, number, its_picks))
    }
  }

  @hour = Hour { number: @hour.number + 1, picks, orders: @rotation.songs_by_category(), skipped }
  proof new_hour_follows_picks(@rotation, @hour.number, picks, @hour.skipped)
  prove every song in picks { not @hour.skipped.has(song) }
  prove every song: Song {
    not hours_of(song, @plays).has(@hour.number) and not hours_of(song, @pulls).has(@hour.number)
  }

  prove every number: Int {
    number == @hour.number
      or picks_for(number, @hour, @earlier).size == 0
      or picks_for(number, @hour, @earlier) == picks_for(number, old @hour, old @earlier)
  }

  prove every song, number in @rotation.waiting {
    number == @hour.number or @hour.skipped.get(song) == number
  }

  prove every number: Int {
    if number != @hour.number {
      follows_picks(@rotation, number, picks_for(number, @hour, @earlier))
    }
  } by {
    if number != @hour.number {
      earlier_hour_follows_picks(old self, @rotation, number, picks_for(number, @hour, @earlier))
    }
  }
}

fn set_hours(edit hours: Map<Song, Int>, songs: [Song], hour: Int) {
  claim every song: Song {
    hours.get(song) == if songs.has(song) { some(hour) } else { (old hours).get(song) }
  }

  for song in songs { hours[song] = hour }
}

fn Station.confirm(edit self, hour: Int, song: Song) {
  claim if succeeds { is_right_step(old self, :confirm(hour, song), self) }

  if @unconfirmed.get(song) != hour { fail @why_unconfirmable(hour, song) }

  if @is_late(song, hour) { @rotation.send_back(song) } else { @rotation.confirm(song) }
  proof only_aired_song_moved(old @rotation, @rotation, song)
  proof all_follow_picks(old self, @rotation, song)
  _ = @unconfirmed.swap_remove(song)
  @plays.get_or_insert(song, []).push(hour)
  prove every other: Song {
    other == song or hours_of(other, @plays) == hours_of(other, old @plays)
  }

  prove every number: Int {
    hours_of(song, @plays).has(number) == (hours_of(song, old @plays).has(number) or number == hour)
  }

  prove every other, number in @rotation.waiting { (old @rotation).waiting.get(other) == number }
}

fn Station.why_unconfirmable(self, hour: Int, song: Song) -> Refusal {
  // The deck takes this one for success, so it mustn't hide a play that was never recorded.
  claim (result is :already_confirmed(_, _)) == (1 <= hour and hours_of(song, @plays).has(hour))

  if not 1 <= hour <= @hour.number { return :no_such_hour(hour) }
  if @has_aired(song, hour) { return :already_confirmed(hour, song) }
  if has_hour(@pulls, song, hour) { return :pulled(hour, song) }

  picks = @picks_of(hour)
  is_past = hour < @hour.number and not is_open(@rotation, hour, picks)
  if is_past or picks.has(song) { return :hour_is_over(hour, song) }

  :not_scheduled(song)
}
