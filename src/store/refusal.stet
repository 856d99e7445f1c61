// The reasons for which the station turns a request down.
pub module

import ./names { Category, Song }

pub type Refusal =
  | already_active(Song, Category)
  | not_active(Song)
  | unknown_song(Song)
  | no_such_category(Category)
  | no_such_position(Category, size: Int)
  | still_to_air(Song, hour: Int)
  | ahead_of(Song, hour: Int)
  | too_few_songs(Category, size: Int)
  | too_few_to_queue(Category, left: Int)
  | not_from_the_front
  | not_scheduled(Song)
  | no_such_hour(Int)
  | hour_is_over(Int, Song)
  | pulled(Int, Song)
  | already_confirmed(Int, Song)

pub fn Refusal.message(self) -> Text {
  match self {
    :already_active(song, category) => "\"{song}\" is already in {category}"
    :not_active(song) => "\"{song}\" isn't in any category"
    :unknown_song(song) => "\"{song}\" has never been added"
    :no_such_category(category) => "there's no category called {category}"
    :no_such_position(category, size) => "{category} has only positions 1 to {size}"
    :still_to_air(song, hour) => "\"{song}\" is still to air in hour {hour}, so it can't be moved"
    :ahead_of(song, hour) =>
      "that would be ahead of \"{song}\", which is still to air in hour {hour}"
    :too_few_songs(category, size) =>
      "{category} has only {size.with_noun("song", "songs")}, and that hour needs more"
    :too_few_to_queue(category, left) => "{category} has only {left.with_noun("song", "songs")} left to queue, and that hour needs more"
    :not_from_the_front => "an hour has to take its songs from the front of each category"
    :not_scheduled(song) => "\"{song}\" wasn't scheduled in that hour"
    :no_such_hour(hour) => "hour {hour} hasn't been scheduled"
    :hour_is_over(hour, song) => "hour {hour} is over, with no play of \"{song}\""
    :pulled(hour, song) => "\"{song}\" was retired, which pulled it from hour {hour}"
    :already_confirmed(hour, song) => "\"{song}\" is already confirmed for hour {hour}"
  }
}
