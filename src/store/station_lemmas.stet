// Lemmas for the proofs in station.stet.
part of station

proof fn filter_twice(
  songs: [Song],
  first: fn(Song) -> Bool,
  second: fn(Song) -> Bool,
  both: fn(Song) -> Bool,
) {
  require every song in songs { both(song) == (first(song) and second(song)) }
  claim songs.filter(first).filter(second) == songs.filter(both)
}

// An hour has just been scheduled.
proof fn all_follow_picks(rotation: Rotation, picks: [Song]) {
  require every category: Category {
    rotation.scheduled_in(category) == picks_in(category, picks, rotation.homes)
  }

  claim every category: Category {
    rotation.scheduled_in(category)
      == picks.filter(song => rotation.scheduled_in(category).has(song))
  } by {
    filter_same(
      picks,
      song => rotation.homes.get(song) == category,
      song => rotation.scheduled_in(category).has(song),
    )
  }
}

// One song has just been confirmed.
proof fn rest_follow_picks(before: Rotation, after: Rotation, picks: [Song], aired: Song) {
  require follows_picks(before, picks)
  require every category: Category {
    after.scheduled_in(category) == before.scheduled_in(category).filter(song => song != aired)
  }

  claim every category: Category {
    after.scheduled_in(category) == picks.filter(song => after.scheduled_in(category).has(song))
  } by {
    filter_twice(
      picks,
      song => before.scheduled_in(category).has(song),
      song => song != aired,
      song => after.scheduled_in(category).has(song),
    )
  }
}

// An hour's unaired songs have just been restored.
proof fn unaired_follow_picks(rotation: Rotation, picks: [Song]) {
  require every category: Category {
    rotation.scheduled_in(category)
      == picks_in(category, picks.filter(song => rotation.is_scheduled(song)), rotation.homes)
  }

  claim every category: Category {
    rotation.scheduled_in(category)
      == picks.filter(song => rotation.scheduled_in(category).has(song))
  } by {
    filter_twice(
      picks,
      song => rotation.is_scheduled(song),
      song => rotation.homes.get(song) == category,
      song => rotation.scheduled_in(category).has(song),
    )
  }
}
