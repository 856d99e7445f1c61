// What an hour does to the rotation: it begins, its songs air, and it ends.
part of rotation

// What a new hour does about those that are open. It's the one difference between `schedule`, which
// ends them, and `queue`, which passes over their songs.
pub type OpenHours = end | pass_over

const no_songs: Map<Song, Int> = Map()

// Returns the songs that a new hour has to leave out, with the hours that they go on waiting for.
pub fn Rotation.skipped(self, open_hours: OpenHours) -> read Map<Song, Int> {
  claim if open_hours == :end { result.is_empty() } else { identical(result, @waiting) }

  match open_hours {
    :end => no_songs
    :pass_over => @waiting
  }
}

// Makes `picks` wait for `hour`. The scheduler proposes them, and this checks that they come from
// the front of each category, in order.
pub fn Rotation.begin_hour(edit self, picks: [Song], hour: Int, open_hours: OpenHours) {
  spec skipped = (old self).skipped(open_hours)

  claim succeeds == (old self).has_at_the_front(picks, skipped)
  claim if fails { identical(self, old self) }
  claim every category: Category { @order_of(category) == (old self).order_of(category) }
  claim if succeeds {
    every song: Song {
      @waiting.get(song) == if picks.has(song) { some(hour) } else { skipped.get(song) }
    }
  }

  claim if succeeds {
    every song: Song {
      @priority.has(song) == ((old @priority).has(song) or picks.has(song))
    }
  }

  // No song is taken from an hour that stays open.
  claim if succeeds {
    every song in picks { not skipped.has(song) }
  }

  if not @are_at_the_front(picks, @skipped(open_hours)) { fail Refusal.not_from_the_front }

  proof picks_are_not_skipped(self, picks, skipped)
  @priority.extend(picks)
  proof picks_come_first(old self, picks, skipped, @priority)
  if open_hours == :end { @waiting.clear() }
  for song in picks { @waiting[song] = hour }
}

fn Rotation.are_at_the_front(self, picks: [Song], skipped: Map<Song, Int>) -> Bool {
  claim result == @has_at_the_front(picks, skipped)

  picks.all(song => @homes.has(song)) and @orders.all((category, order) => {
    own_picks = picks.filter(song => @homes.get(song) == category)
    order.first_songs(own_picks.size, skipped) == own_picks
  })
}

// Moves a waiting song to the back of its category, because it has aired. The deck has moved on
// from any earlier hours, so they end.
pub fn Rotation.confirm(edit self, song: Song) {
  claim succeeds == (old self).is_waiting(song)
  claim if fails { identical(self, old self) }
  claim if succeeds {
    every category: Category {
      @order_of(category)
        == (old self).order_of(category).filter(other => other != song)
          + if @homes.get(song) == category { [song] } else { [] }
    }
  }

  claim if (old @waiting).get(song) is some(hour) {
    every other: Song {
      @waiting.get(other)
        == if other != song and (old @waiting).get(other) is some(its_hour) and its_hour >= hour {
          some(its_hour)
        } else {
          none
        }
    }
  }

  claim if succeeds {
    every other: Song {
      @priority.has(other) == (other != song and (old @priority).has(other))
    }
  }

  hour = @waiting.get(song) else fail Refusal.not_scheduled(song)
  _ = @waiting.swap_remove(song)
  @waiting.retain((_, its_hour) => its_hour >= hour)
  @send_back(song)
}

// Moves a song that has aired to the back of its category, and ends no hour.
pub fn Rotation.send_back(edit self, song: Song) {
  proved require @homes.has(song) and not @waiting.has(song)
  claim every category: Category {
    @order_of(category)
      == (old self).order_of(category).filter(other => other != song)
        + if @homes.get(song) == category { [song] } else { [] }
  }

  claim identical(@homes, old @homes) and identical(@waiting, old @waiting)
  claim every other: Song {
    @priority.has(other) == (other != song and (old @priority).has(other))
  }

  category = @homes.get(song) else panic("the song is active")
  edit order = @orders.get(category) else panic("an active song's category has an order")
  order.send_back(song)
  _ = @priority.swap_remove(song)
  prove every name: Category {
    name == category or every other in (old self).order_of(name) { other != song }
  }
}

// Gives up on an hour's songs that haven't aired. They keep their places at the front.
pub fn Rotation.end_given_hour(edit self, hour: Int) {
  claim every category: Category { @order_of(category) == (old self).order_of(category) }
  claim every song: Song {
    @waiting.get(song)
      == if (old @waiting).get(song) == hour { none } else { (old @waiting).get(song) }
  }

  claim identical(@priority, old @priority)

  @waiting.retain((_, its_hour) => its_hour != hour)
}
