// Chooses the songs for an hour.
pub module

import store/journal { Transaction }
import store/names { Category, Song }
import store/refusal { Refusal }
import store/rotation { OpenHours, Rotation, begins_with, picks_in, songs_in }
import store/station { Change }

// Picks the next hour's songs, and begins it.
pub fn begin_hour(edit transaction: Transaction, clock: [Category], open_hours: OpenHours) {
  spec before = old transaction.station.rotation

  // An hour is refused only if a category runs out, and never by the store.
  claim fails == runs_out(before, clock, before.skipped(open_hours))
  claim if succeeds {
    transaction.station.hour.picks == plan(before, clock, before.skipped(open_hours))
  }

  rotation = transaction.station.rotation
  picks = plan(rotation, clock, rotation.skipped(open_hours))
  transaction.apply(Change.begin_hour(picks, open_hours))
}

spec fn runs_out(rotation: Rotation, clock: [Category], skipped: Map<Song, Int>) -> Bool {
  any slot, category in clock {
    clock[..slot].count_of(category) >= rotation.order_without(category, skipped).size
  }
}

// `clock` has a category for each slot of the hour. Each slot gets the first song of its category
// that isn't skipped, and that an earlier slot didn't take.
fn plan(rotation: Rotation, clock: [Category], skipped: Map<Song, Int>) -> List<Song> {
  claim if succeeds { result.size == clock.size }
  claim if succeeds {
    every slot, category in clock {
      rotation.order_without(category, skipped).get(clock[..slot].count_of(category))
        == result[slot]
    }
  }

  claim fails == runs_out(rotation, clock, skipped)

  // The store accepts every hour that's planned here.
  claim if succeeds { rotation.has_at_the_front(result, skipped) }

  choices = choices_by_category(rotation, skipped)
  var picks = List<Song>(), taken = Map<Category, Size>()
  for slot, category in clock {
    invariant picks.size == slot
    invariant every name: Category { (taken.get(name) else 0) == clock[..slot].count_of(name) }
    invariant every done in 0..slot {
      rotation.order_without(clock[done], skipped).get(clock[..done].count_of(clock[done]))
        == picks[done]
    }

    invariant every song in picks { rotation.homes.has(song) }
    invariant every name: Category {
      picks_in(name, picks, rotation.homes).size == (taken.get(name) else 0)
        and begins_with(
          rotation.order_without(name, skipped),
          picks_in(name, picks, rotation.homes),
        )
    }

    songs = choices.get(category) else fail Refusal.no_such_category(category)
    index = taken.get(category) else 0
    song = songs.get(index) else fail shortage(rotation, category, index)
    picks.push(song)
    taken[category] = index + 1
  }

  picks
}

fn choices_by_category(rotation: Rotation, skipped: Map<Song, Int>) -> Map<Category, List<Song>> {
  claim every category: Category {
    songs_in(category, result) == rotation.order_without(category, skipped)
  }

  var choices = Map<Category, List<Song>>()
  for category, order in rotation.orders {
    choices[category] = order.songs.filter(song => not skipped.has(song))
  }

  choices
}

fn shortage(rotation: Rotation, category: Category, available: Int) -> Refusal {
  if available < rotation.songs(category).size { return :too_few_to_queue(category, available) }
  :too_few_songs(category, available)
}
