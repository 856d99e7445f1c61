// The commands, and what each asks of the store.
pub module

import cli
import store/journal
import store/names { Category, Song }
import store/station { Change }
import ./listings

pub type Command =
  | init                                   // make an empty station
  | add(category: Category, songs: Songs)  // add songs at the back of a category
  | retire(songs: Songs)                   // take songs out of rotation
  | move(song: Song, position: Int)        // move a song within its category, where 1 is the front
  | show(category: Category?)              // print each category's order

pub Command is cli.Cli

pub type Songs = List<Song> where it.size > 0

// Returns what to print, so that a slow reader never holds the station's lock.
pub fn run(folder: Path, command: Command) -> Text {
  match command {
    :init => {
      journal.create(folder)
      ""
    }
    :add(category, songs) => save(folder, songs.map(song => Change.add(song, category)))
    :retire(songs) => save(folder, songs.map(song => Change.retire(song)))
    :move(song, position) => save(folder, [:move_to(song, position)])
    :show(category) => listings.orders(journal.read(folder), category)
  }
}

fn save(folder: Path, changes: [Change]) -> Text {
  journal.update(folder, (edit transaction) => {
    for change in changes { transaction.apply(change) }
  })

  ""
}
