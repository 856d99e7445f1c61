// Reads what earlier builds saved, so that their stations open with the same orders, hours and
// plays. This build writes none of it. These are the builds, oldest first, with what each wrote:
//
//   What was new              Checkpoint  A command's record
//   The first build           SnapshotV1  Record.old_unnumbered
//   saved-count               SnapshotV1  Record.old_command
//   `queue`                   SnapshotV2  Record.old_command
//   `add --soon`              SnapshotV3  Record.old_command
//   Late plays (this build)   Snapshot    Record.command
//
// A checkpoint is upgraded one version at a time as it's read. Old records need more than that,
// because `add --soon` has changed. A returned song used to lose its claim to the front only if it
// was itself moved back, so new songs could go further back than they do now. The records don't say
// where they went, so `OldRules` works that out again.
//
// For that it needs the last checkpoint's claims as its own build counted them. An upgrade can
// return nothing but a Snapshot, so it leaves them in `Snapshot.old_unaired`.
part of station

// From when only the latest hour could be open.
type SnapshotV1 {
  orders: Map<Category, List<Song>>,
  unaired: List<Song>,
  hour: Hour,
  plays: Map<Song, List<Int>>,
}

pub SnapshotV1 is Bytes

// From before returned songs were kept track of.
type SnapshotV2 {
  orders: Map<Category, List<Song>>,
  waiting: Map<Song, Int>,
  hour: Hour,
  earlier: Map<Int, List<Song>>,
  plays: Map<Song, List<Int>>,
  pulls: Map<Song, List<Int>>,
}

pub SnapshotV2 is Bytes {
  version = 2

  fn upgrade(take old: SnapshotV1) -> SnapshotV2 {
    waiting = Map.of(old.unaired, song => (song, old.hour.number))
    SnapshotV2 {
      orders: old.orders,
      waiting,
      hour: old.hour,
      earlier: Map(),
      plays: old.plays,
      pulls: Map(),
    }
  }
}

// Finds the unaired songs that left a trace. When the latest hour began, each category's were at
// least those up to its last waiting song. Any that no longer lead it have aired or been edited.
fn SnapshotV2.known_unaired(self) -> Set<Song> {
  var waiting_then = @hour.skipped, fronts_then = Set<Song>()
  for song in @hour.picks { waiting_then[song] = @hour.number }
  for _, songs in @hour.orders {
    last = songs.find_last_where(song => waiting_then.has(song)) else continue
    fronts_then.extend(songs[..last + 1])
  }

  var unaired = Set.of(@waiting.keys())
  for _, songs in @orders {
    for song in songs {
      is_settled = waiting_then.get(song) is some(hour)
        and (has_hour(@plays, song, hour) or has_hour(@pulls, song, hour))
      if is_settled or not fronts_then.has(song) { break }
      unaired.add(song)
    }
  }

  unaired
}

// From before late plays counted, so it doesn't say which hours its returned songs were in. Its
// `unaired` also has songs that others were moved ahead of.
type SnapshotV3 {
  orders: Map<Category, List<Song>>,
  waiting: Map<Song, Int>,
  unaired: Set<Song>,
  hour: Hour,
  earlier: Map<Int, List<Song>>,
  plays: Map<Song, List<Int>>,
  pulls: Map<Song, List<Int>>,
}

pub SnapshotV3 is Bytes {
  version = 3

  fn upgrade(take old: SnapshotV2) -> SnapshotV3 {
    unaired = old.known_unaired()
    SnapshotV2 { orders, waiting, hour, earlier, plays, pulls } = take old
    SnapshotV3 { orders, waiting, unaired, hour, earlier, plays, pulls }
  }
}

// Only the songs that still lead their category keep their claims.
fn SnapshotV3.upgraded(take self) -> Snapshot {
  SnapshotV3 { orders, waiting, unaired, hour, earlier, plays, pulls } = take self
  var leading = Set<Song>()
  for _, songs in orders { leading.extend(songs[..count_leading(unaired, songs)]) }

  Snapshot {
    orders,
    waiting,
    unaired: leading,
    hour,
    earlier,
    plays,
    pulls,
    unconfirmed: waiting,
    old_unaired: unaired,
  }
}

// `unaired` has the songs that an earlier build counted as waiting or returned.
internal type OldRules { unaired: Set<Song> = Set() }

internal fn OldRules.new() -> OldRules { OldRules {} }

// Returns the rules for the old records that follow a checkpoint.
internal fn OldRules.after(snapshot: Snapshot) -> OldRules {
  OldRules { unaired: snapshot.old_unaired }
}

// Replays an old record's changes as today's, so the station still keeps all of today's rules.
internal fn OldRules.replay(edit self, edit station: Station, changes: [Change]) {
  for change in changes { @apply(edit station, change) }
}

fn OldRules.apply(edit self, edit station: Station, change: Change) {
  match change {
    :add_soon(songs, category) => return @add_soon(edit station, songs, category)
    :schedule(picks) | :queue(picks) => @unaired.extend(picks)
    :confirm(_, song) | :retire(song) => _ = @unaired.swap_remove(song)
    :move_to(song, position) => if @unaired.has(song)
        and station.rotation.homes.get(song) is some(category)
        and position > @front_size(station, category) {
      _ = @unaired.swap_remove(song)
    }
    :add(_, _) | :end_hour | :cancel(_) => {}
  }

  station.apply(change)
}

// Adds the songs where they'd go today, and then moves them back to where they went then.
fn OldRules.add_soon(self, edit station: Station, songs: [Song], category: Category) {
  front_size = @front_size(station, category)
  is_further_back = front_size > station.rotation.front_size(category)
  station.apply(:add_soon(songs, category))
  if is_further_back {
    // The last goes first. A song that moves back shifts each one that it passes forward, so in
    // the other order it would displace those that were already in place.
    for at, song in reverse songs { station.apply(:move_to(song, front_size + at + 1)) }
  }
}

// Counts the songs that an earlier build's `add --soon` left ahead of the new ones. That's all of
// them up to the last in `unaired`, with any ordinary songs in between.
fn OldRules.front_size(self, station: Station, category: Category) -> Size {
  order = station.rotation.orders.get(category) else return 0
  last = order.songs.find_last_where(song => @unaired.has(song)) else return 0
  last + 1
}
