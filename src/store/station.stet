// All that the station keeps: the rotation, its hours, and when each song was played.
//
// What runs is here, in snapshot.stet and in earlier_builds.stet. station_spec.stet says what each
// change has to do, station_promises.stet what follows from that, and station_lemmas.stet why the
// claims hold.
pub module

part snapshot, earlier_builds, station_spec, station_promises, station_lemmas

import bytes { Bytes }
import ./bad_snapshot { BadSnapshot }
import ./names { Category, Song }
import ./refusal { Refusal }
import ./rotation {
  OpenHours, Rotation, begins_with, count_leading, is_in_leading, keeps_priority, picks_in,
}

pub type Change =
  | add(Song, Category)
  | add_soon(List<Song>, Category)
  | retire(Song)
  | move_to(Song, position: Int)
  | schedule(picks: List<Song>)
  | queue(picks: List<Song>)
  | confirm(hour: Int, Song)
  | end_given_hour(hour: Int)
  | end_oldest_hour  // of those that are open

// The names in quotes are in existing logs, so they have to stay.
pub Change is Bytes {
  end_given_hour as "cancel"
  end_oldest_hour as "end_hour"
}

// Returns the change that begins the next hour with these picks.
pub fn Change.begin_hour(take picks: List<Song>, open_hours: OpenHours) -> Change {
  match open_hours {
    :end => :schedule(picks)
    :pass_over => :queue(picks)
  }
}

// Hours count from 1, so the number is 0 until one has been scheduled. `orders` are the orders
// that the picks were taken from, and `skipped` the songs that were waiting then, with their hours.
// They explain the picks after the rotation has moved on.
pub data Hour {
  number: Int = 0,
  picks: List<Song> = [],
  orders: Map<Category, List<Song>> = Map(),
  skipped: Map<Song, Int> = Map(),
}

pub type Outcome = waiting | aired | returned | pulled

// `plays` has every song that was ever added, with the hours in which it aired. That's how a deck's
// file can be replayed again, however old it is. `pulls` has the hours that a song was retired from
// while it was waiting. `earlier` has the picks of the hours that were open when the latest began.
// `unconfirmed` has the last hour that each song was scheduled for, until the song airs or is
// retired. It outlasts the hour, so that a play can be reported late.
pub type Station {
  pub readonly rotation: Rotation,
  pub readonly hour: Hour = Hour {},
  pub readonly earlier: Map<Int, List<Song>> = Map(),
  pub readonly plays: Map<Song, List<Int>> = Map(),
  pub readonly pulls: Map<Song, List<Int>> = Map(),
  pub readonly unconfirmed: Map<Song, Int> = Map(),
}
  // Each hour's waiting songs are among its picks, and in the order in which they were picked.
  claim every number: Int {
    follows_picks(@rotation, number, picks_for(number, @hour, @earlier))
  }

  // A song only waits for the last hour that it was scheduled for. That hour has begun, is later
  // than all of its plays, and isn't one that it was pulled from.
  claim every song, number in @rotation.waiting { @unconfirmed.get(song) == number }
  claim every song, number in @unconfirmed {
    @rotation.homes.has(song)
      and number <= @hour.number
      and not hours_of(song, @pulls).has(number)
      and every hour in hours_of(song, @plays) { hour < number }
  }

  // While an hour is open, its waiting songs are exactly the picks that haven't aired or been
  // pulled.
  claim every _, number in @rotation.waiting {
    every pick in picks_for(number, @hour, @earlier) {
      (@rotation.waiting.get(pick) == number)
        != (hours_of(pick, @plays).has(number) or hours_of(pick, @pulls).has(number))
    }
  }

  // No play counts twice, and none is in an hour that hasn't begun.
  claim every _, hours in @plays {
    every at, hour in hours { hour <= @hour.number and (at == 0 or hours[at - 1] < hour) }
  }

  // A song that's been pulled from an hour never has a play in it.
  claim every song, hours in @pulls {
    every hour in hours {
      hour <= @hour.number and not hours_of(song, @plays).has(hour)
    }
  }

pub fn Station.new() -> Station { Station { rotation: Rotation.new() } }

// Every change goes through here, whether it comes from a command or from the log.
pub fn Station.apply(edit self, change: Change) {
  claim succeeds == (old self).allows(change)
  claim if fails { identical(self, old self) } else { is_right_step(old self, change, self) }

  match change {
    :add(song, category) => @add(song, category)
    :add_soon(songs, category) => @add_soon(songs, category)
    :retire(song) => @retire(song)
    :move_to(song, position) => @move_to(song, position)
    :schedule(picks) => @begin_hour(picks, :end)
    :queue(picks) => @begin_hour(picks, :pass_over)
    :confirm(hour, song) => @confirm(hour, song)
    :end_given_hour(hour) => @end_given_hour(hour)
    :end_oldest_hour => @end_oldest_hour()
  }
}

fn Station.add(edit self, song: Song, category: Category) {
  claim if succeeds { is_right_step(old self, :add(song, category), self) }

  @rotation.add(song, category)
  proof all_follow_picks(old self, @rotation, song)
  if not @plays.has(song) { @plays[song] = [] }
}

fn Station.add_soon(edit self, songs: List<Song>, category: Category) {
  claim if succeeds { is_right_step(old self, :add_soon(songs, category), self) }

  @rotation.add_soon(songs, category)
  proof added_songs_keep_picks(old self, @rotation, songs, category)
  for song in songs {
    if not @plays.has(song) { @plays[song] = [] }
  }
}

fn Station.retire(edit self, song: Song) {
  claim if succeeds { is_right_step(old self, :retire(song), self) }

  waited_for = @rotation.waiting.get(song)
  @rotation.retire(song)
  proof all_follow_picks(old self, @rotation, song)
  _ = @unconfirmed.swap_remove(song)
  if waited_for is some(hour) { record_hour(edit @pulls, song, hour) }
  prove every other, number in @rotation.waiting { (old @rotation).waiting.get(other) == number }
}

fn Station.move_to(edit self, song: Song, position: Int) {
  claim if succeeds { is_right_step(old self, :move_to(song, position), self) }

  @rotation.move_to(song, position)
  proof all_follow_picks(old self, @rotation, song)
}

fn Station.begin_hour(edit self, picks: List<Song>, open_hours: OpenHours) {
  claim if succeeds {
    is_right_step(old self, Change.begin_hour(picks, open_hours), self)
  }

  // The hours that stay open keep their picks.
  claim every _, number in (old @rotation).skipped(open_hours) {
    @picks_of(number) == (old self).picks_of(number)
  }

  skipped = copy @rotation.skipped(open_hours)
  @rotation.begin_hour(picks, @hour.number + 1, open_hours)
  set_hours(edit @unconfirmed, picks, @hour.number + 1)
  match open_hours {
    :end => @earlier.clear()
    :pass_over => {
      @earlier[@hour.number] = @hour.picks
      @earlier.retain((number, its_picks) => is_open(@rotation, number, its_picks))
    }
  }

  @hour = Hour { number: @hour.number + 1, picks, orders: @rotation.songs_by_category(), skipped }
  proof hour_has_begun(old self, @rotation, @hour, @earlier)
}

fn Station.confirm(edit self, hour: Int, song: Song) {
  claim if succeeds { is_right_step(old self, :confirm(hour, song), self) }

  if @unconfirmed.get(song) != hour { fail @why_unconfirmable(hour, song) }

  if @is_late(song, hour) { @rotation.send_back(song) } else { @rotation.confirm(song) }
  proof only_aired_song_moved(old @rotation, @rotation, song)
  proof all_follow_picks(old self, @rotation, song)
  _ = @unconfirmed.swap_remove(song)
  record_hour(edit @plays, song, hour)
  prove every other, number in @rotation.waiting { (old @rotation).waiting.get(other) == number }
}

fn Station.why_unconfirmable(self, hour: Int, song: Song) -> Refusal {
  // The deck takes this one for success, so it mustn't hide a play that was never recorded.
  claim (result is :already_confirmed(_, _)) == (1 <= hour and hours_of(song, @plays).has(hour))

  if not 1 <= hour <= @hour.number { return :no_such_hour(hour) }
  if @has_aired(song, hour) { return :already_confirmed(hour, song) }
  if has_hour(@pulls, song, hour) { return :pulled(hour, song) }

  picks = @picks_of(hour)
  is_past = hour < @hour.number and not is_open(@rotation, hour, picks)
  if is_past or picks.has(song) { return :hour_is_over(hour, song) }

  :not_scheduled(song)
}

fn Station.end_given_hour(edit self, hour: Int) {
  claim if succeeds { is_right_step(old self, :end_given_hour(hour), self) }

  if not 1 <= hour <= @hour.number { fail Refusal.no_such_hour(hour) }
  @rotation.end_given_hour(hour)
  proof all_follow_picks(old self, @rotation, none)
}

fn Station.end_oldest_hour(edit self) {
  claim is_right_step(old self, :end_oldest_hour, self)

  if @rotation.open_hours().first() is some(oldest) { @rotation.end_given_hour(oldest) }
  proof all_follow_picks(old self, @rotation, none)
}

pub fn Station.has_aired(self, song: Song, hour: Int) -> Bool { has_hour(@plays, song, hour) }

// Says whether this play would count, although its hour is over.
pub fn Station.is_late(self, song: Song, hour: Int) -> Bool {
  @unconfirmed.get(song) == hour and not @rotation.is_waiting(song)
}

// Returns the picks of the latest hour or an open one. Those of other hours aren't kept.
pub fn Station.picks_of(self, hour: Int) -> [Song] { picks_for(hour, @hour, @earlier) }

// Says what has become of one of an hour's picks.
pub fn Station.outcome(self, pick: Song, hour: Int) -> Outcome {
  if @has_aired(pick, hour) { return :aired }
  if has_hour(@pulls, pick, hour) { return :pulled }
  if @rotation.waiting.get(pick) == hour { :waiting } else { :returned }
}

fn picks_for(number: Int, latest: Hour, earlier: Map<Int, List<Song>>) -> [Song] {
  if number == latest.number { return latest.picks }
  if earlier.get(number) is some(picks) { picks } else { [] }
}

fn has_hour(history: Map<Song, List<Int>>, song: Song, hour: Int) -> Bool {
  history.get(song) is some(hours) and hours.has(hour)
}

fn is_open(rotation: Rotation, hour: Int, picks: [Song]) -> Bool {
  picks.any(pick => rotation.waiting.get(pick) == hour)
}

fn set_hours(edit hours: Map<Song, Int>, songs: [Song], hour: Int) {
  claim every song: Song {
    hours.get(song) == if songs.has(song) { some(hour) } else { (old hours).get(song) }
  }

  for song in songs { hours[song] = hour }
}

fn record_hour(edit history: Map<Song, List<Int>>, song: Song, hour: Int) {
  claim hours_of(song, history) == hours_of(song, old history) + [hour]
  claim every other: Song {
    other == song or history.get(other) == (old history).get(other)
  }

  claim every other: Song, number: Int {
    hours_of(other, history).has(number)
      == (hours_of(other, old history).has(number) or (other == song and number == hour))
  }

  history.get_or_insert(song, []).push(hour)
}
