// The rules that a saved copy of the station can be found to break. Each stands for a claim of
// Rotation or of Station. To a user, they all mean that the log is damaged.
pub module

import ./names { Category, Song }

pub type BadSnapshot =
  // Rotation's
  | listed_twice(Song)
  | in_no_order(Song)
  | waiting_without_priority(Song)
  | priority_not_first(Category)
  // Station's
  | out_of_picked_order
  | waiting_for_wrong_hour
  | wrong_play_would_count
  | pick_unaccounted_for
  | impossible_play
  | impossible_pull
