// Works out why an hour did or didn't pick a song.
pub module

import store/names { Category, Song }
import store/station { Hour }

// Slots and positions count from 1, and are as they were when the hour was scheduled.
pub type Reason =
  | picked(slot: Int, Category, position: Int)
  | was_waiting(hour: Int)
  | too_far_back(Category, position: Int, taken: Int, has_skipped: Bool)
  | category_unused(Category)
  | not_in_rotation

pub fn reason_for(song: Song, hour: Hour) -> Reason {
  if hour.skipped.get(song) is some(earlier) { return :was_waiting(earlier) }

  for category, order in hour.orders {
    index = order.find(song) else continue
    if hour.picks.find(song) is some(slot) { return :picked(slot + 1, category, index + 1) }

    picks = Set.of(hour.picks)
    taken = order.count(other => picks.has(other))
    if taken == 0 { return :category_unused(category) }
    return :too_far_back(category, index + 1, taken, order.any(other => hour.skipped.has(other)))
  }

  :not_in_rotation
}

test "a scheduled hour has a reason for each song, picked or not" {
  hour = Hour {
    number: 1,
    picks: ["x", "a", "b"],
    orders: Map.of_pairs([("hits", ["a", "b", "c"]), ("gold", ["x"]), ("jazz", ["j"])]),
  }

  expect reason_for("b", hour) == :picked(3, "hits", 2)
  expect reason_for("c", hour) == :too_far_back("hits", 3, 2, false)
  expect reason_for("j", hour) == :category_unused("jazz")
  expect reason_for("z", hour) == :not_in_rotation
}

test "a queued hour's reasons say which songs it passed over" {
  hour = Hour {
    number: 3,
    picks: ["b", "x"],
    orders: Map.of_pairs([("hits", ["a", "b", "c"]), ("gold", ["x", "y"]), ("jazz", ["j", "k"])]),
    skipped: Map.of_pairs([("a", 2), ("j", 1)]),
  }

  expect reason_for("a", hour) == :was_waiting(2)
  expect reason_for("b", hour) == :picked(1, "hits", 2)
  expect reason_for("c", hour) == :too_far_back("hits", 3, 1, true)
  expect reason_for("y", hour) == :too_far_back("gold", 2, 1, false)
  expect reason_for("j", hour) == :was_waiting(1)
  expect reason_for("k", hour) == :category_unused("jazz")
}
