// Chooses the songs for an hour.
pub module

import store/names { Category, Song }
import store/refusal { Refusal }
import store/rotation { Rotation }

// `clock` has a category for each slot of the hour. Each slot gets the first song of its category
// that an earlier slot didn't take.
pub fn plan(rotation: Rotation, clock: [Category]) -> List<Song> {
  claim if succeeds { result.size == clock.size }
  claim if succeeds {
    every slot, category in clock {
      rotation.order_of(category).get(clock[..slot].count_of(category)) == result[slot]
    }
  }

  claim fails == any slot, category in clock {
    clock[..slot].count_of(category) >= rotation.order_of(category).size
  }

  var picks = List<Song>(), taken = Map<Category, Size>()
  for slot, category in clock {
    invariant picks.size == slot
    invariant every name: Category { (taken.get(name) else 0) == clock[..slot].count_of(name) }
    invariant every done in 0..slot {
      rotation.order_of(clock[done]).get(clock[..done].count_of(clock[done])) == picks[done]
    }

    order = rotation.orders.get(category) else fail Refusal.no_such_category(category)
    index = taken.get(category) else 0
    song = order.get(index) else fail Refusal.too_few_songs(category, index)
    picks.push(song)
    taken[category] = index + 1
  }

  picks
}
