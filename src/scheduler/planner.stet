// Chooses the songs for an hour.
pub module

import store/journal { Transaction }
import store/names { Category, Song }
import store/refusal { Refusal }
import store/rotation { Rotation, begins_with, picks_in }

// Plans the next hour, and puts it on air.
pub fn schedule(edit transaction: Transaction, clock: [Category]) {
  // An hour is refused only if a category runs out, and never by the store.
  claim fails == runs_out(old transaction.station.rotation, clock)
  claim if succeeds {
    transaction.station.hour.picks == plan(old transaction.station.rotation, clock)
  }

  transaction.apply(:schedule(plan(transaction.station.rotation, clock)))
}

spec fn runs_out(rotation: Rotation, clock: [Category]) -> Bool {
  any slot, category in clock {
    clock[..slot].count_of(category) >= rotation.order_of(category).size
  }
}

// `clock` has a category for each slot of the hour. Each slot gets the first song of its category
// that an earlier slot didn't take.
fn plan(rotation: Rotation, clock: [Category]) -> List<Song> {
  claim if succeeds { result.size == clock.size }
  claim if succeeds {
    every slot, category in clock {
      rotation.order_of(category).get(clock[..slot].count_of(category)) == result[slot]
    }
  }

  claim fails == runs_out(rotation, clock)

  // The store accepts every hour that's planned here.
  claim if succeeds { rotation.has_at_the_front(result, Map()) }

  var picks = List<Song>(), taken = Map<Category, Size>()
  for slot, category in clock {
    invariant picks.size == slot
    invariant every name: Category { (taken.get(name) else 0) == clock[..slot].count_of(name) }
    invariant every done in 0..slot {
      rotation.order_of(clock[done]).get(clock[..done].count_of(clock[done])) == picks[done]
    }

    invariant every song in picks { rotation.homes.has(song) }
    invariant every name: Category {
      picks_in(name, picks, rotation.homes).size == (taken.get(name) else 0)
        and begins_with(rotation.order_of(name), picks_in(name, picks, rotation.homes))
    }

    order = rotation.orders.get(category) else fail Refusal.no_such_category(category)
    index = taken.get(category) else 0
    song = order.songs.get(index) else fail Refusal.too_few_songs(category, index)
    picks.push(song)
    taken[category] = index + 1
  }

  picks
}
