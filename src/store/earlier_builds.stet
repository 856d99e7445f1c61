// Reads what earlier builds saved, so that their stations open with the same orders, hours and
// plays. This build writes none of it. These are the builds, oldest first, with what each wrote:
//
//   What was new              Checkpoint  A command's record
//   The first build           SnapshotV1  Record.old_unnumbered
//   saved-count               SnapshotV1  Record.old_command
//   `queue`                   SnapshotV2  Record.old_command
//   `add --soon`              SnapshotV3  Record.old_command
//   Late plays (this build)   Snapshot    Record.command
//
// A checkpoint is upgraded one version at a time as it's read. Old records need more than that,
// because `add --soon` has changed. A returned song used to lose its priority only if it was itself
// moved back, so new songs could go further back than they do now. The records don't say where they
// went, so `OldRules` works that out again.
//
// For that it needs to know which songs had priority, by the old rule, at the last checkpoint. An
// upgrade can return nothing but a Snapshot, so it leaves them in `Snapshot.old_priority`.
part of station

// From when only the latest hour could be open.
type SnapshotV1 {
  orders: Map<Category, List<Song>>,
  unaired: List<Song>,  // the waiting songs, under a saved name that has to stay
  hour: Hour,
  plays: Map<Song, List<Int>>,
}

pub SnapshotV1 is Bytes

// From before returned songs were kept track of.
type SnapshotV2 {
  orders: Map<Category, List<Song>>,
  waiting: Map<Song, Int>,
  hour: Hour,
  earlier: Map<Int, List<Song>>,
  plays: Map<Song, List<Int>>,
  pulls: Map<Song, List<Int>>,
}

pub SnapshotV2 is Bytes {
  version = 2

  fn upgrade(take old: SnapshotV1) -> SnapshotV2 {
    waiting = Map.of(old.unaired, song => (song, old.hour.number))
    SnapshotV2 {
      orders: old.orders,
      waiting,
      hour: old.hour,
      earlier: Map(),
      plays: old.plays,
      pulls: Map(),
    }
  }
}

// Finds the songs with priority that left a trace. When the latest hour began, each category's were
// at least those up to its last waiting song. Any that no longer lead it have aired or been edited.
fn SnapshotV2.guess_priority(self) -> Set<Song> {
  var waiting_then = @hour.skipped, fronts_then = Set<Song>()
  for song in @hour.picks { waiting_then[song] = @hour.number }
  for _, songs in @hour.orders {
    last = songs.find_last_where(song => waiting_then.has(song)) else continue
    fronts_then.extend(songs[..last + 1])
  }

  var priority = Set.of(@waiting.keys())
  for _, songs in @orders {
    for song in songs {
      is_settled = waiting_then.get(song) is some(hour)
        and (has_hour(@plays, song, hour) or has_hour(@pulls, song, hour))
      if is_settled or not fronts_then.has(song) { break }
      priority.add(song)
    }
  }

  priority
}

// From before late plays counted, so it doesn't say which hours its returned songs were in. Songs
// that others were moved ahead of still have priority in it.
type SnapshotV3 {
  orders: Map<Category, List<Song>>,
  waiting: Map<Song, Int>,
  unaired: Set<Song>,  // the songs with priority, under a saved name that has to stay
  hour: Hour,
  earlier: Map<Int, List<Song>>,
  plays: Map<Song, List<Int>>,
  pulls: Map<Song, List<Int>>,
}

pub SnapshotV3 is Bytes {
  version = 3

  fn upgrade(take old: SnapshotV2) -> SnapshotV3 {
    unaired = old.guess_priority()
    SnapshotV2 { orders, waiting, hour, earlier, plays, pulls } = take old
    SnapshotV3 { orders, waiting, unaired, hour, earlier, plays, pulls }
  }
}

// Only the songs that still lead their category keep their priority.
fn SnapshotV3.upgraded(take self) -> Snapshot {
  SnapshotV3 { orders, waiting, unaired, hour, earlier, plays, pulls } = take self
  var leading = Set<Song>()
  for _, songs in orders { leading.extend(songs[..count_leading(unaired, songs)]) }

  Snapshot {
    orders,
    waiting,
    priority: leading,
    hour,
    earlier,
    plays,
    pulls,
    unconfirmed: waiting,
    old_priority: unaired,
  }
}

// `priority` has the songs that had it by the old rule.
internal type OldRules { priority: Set<Song> = Set() }

internal fn OldRules.new() -> OldRules { OldRules {} }

// Returns the rules for the old records that follow a checkpoint.
internal fn OldRules.after(snapshot: Snapshot) -> OldRules {
  OldRules { priority: snapshot.old_priority }
}

// Replays an old record's changes as today's, so the station still keeps all of today's rules.
internal fn OldRules.replay(edit self, edit station: Station, changes: [Change]) {
  for change in changes { @apply(edit station, change) }
}

fn OldRules.apply(edit self, edit station: Station, change: Change) {
  match change {
    :add_soon(songs, category) => return @add_soon(edit station, songs, category)
    :schedule(picks) | :queue(picks) => @priority.extend(picks)
    :confirm(_, song) | :retire(song) => _ = @priority.swap_remove(song)
    :move_to(song, position) => if @priority.has(song)
        and station.rotation.homes.get(song) is some(category)
        and position > @soon_index(station, category) {
      _ = @priority.swap_remove(song)
    }
    :add(_, _) | :end_oldest_hour | :end_given_hour(_) => {}
  }

  station.apply(change)
}

// Adds the songs where they'd go today, and then moves them back to where they went then.
fn OldRules.add_soon(self, edit station: Station, songs: [Song], category: Category) {
  soon_index = @soon_index(station, category)
  is_further_back = soon_index > station.rotation.priority_count(category)
  station.apply(:add_soon(songs, category))
  if is_further_back {
    // The last goes first. A song that moves back shifts each one that it passes forward, so in
    // the other order it would displace those that were already in place.
    for at, song in reverse songs { station.apply(:move_to(song, soon_index + at + 1)) }
  }
}

// Counts the songs that an earlier build's `add --soon` left ahead of the new ones. That's all of
// them up to the last in `priority`, with any others in between.
fn OldRules.soon_index(self, station: Station, category: Category) -> Size {
  order = station.rotation.orders.get(category) else return 0
  last = order.songs.find_last_where(song => @priority.has(song)) else return 0
  last + 1
}
