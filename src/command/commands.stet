// The commands, and what each asks of the store.
pub module

import cli
import scheduler/planner
import store/journal { Transaction }
import store/names { Category, Song }
import store/station { Change }
import ./listings

pub type Command =
  | init  // make an empty station
  | add(category: Category, songs: Songs)  // add songs at the back of a category
  | retire(songs: Songs)  // take songs out of rotation
  | move(song: Song, position: Int)  // move a song within its category, where 1 is the front
  | schedule(categories: Categories)  // schedule the next hour, with a category for each slot
  | confirm(hour: Int, song: Song)  // record that a song has aired
  | end_hour  // return the unaired songs to the front, so that edits can be made
  | hour  // print the latest hour, and what has aired
  | show(category: Category?)  // print each category's order

pub Command is cli.Cli

pub type Songs = List<Song> where it.size > 0
pub type Categories = List<Category> where it.size > 0

// Returns what to print, so that a slow reader never holds the station's lock.
pub fn run(folder: Path, command: Command) -> Text {
  match command {
    :init => {
      journal.create(folder)
      ""
    }
    :add(category, songs) => save(folder, songs.map(song => Change.add(song, category)))
    :retire(songs) => save(folder, songs.map(song => Change.retire(song)))
    :move(song, position) => save(folder, [:move_to(song, position)])
    :schedule(clock) => journal.update(folder, (edit transaction) => {
      transaction.apply(:schedule(planner.plan(transaction.station.rotation, clock)))
      listings.playlist(transaction.station.hour)
    })
    :confirm(hour, song) => journal.update(folder, (edit transaction) => {
      if confirm(edit transaction, hour, song) { "confirmed\n" } else { "already confirmed\n" }
    })
    :end_hour => save(folder, [:end_hour])
    :hour => listings.latest_hour(journal.read(folder))
    :show(category) => listings.orders(journal.read(folder), category)
  }
}

// Returns false if the play was confirmed before. That's no mistake, since a deck that lost power
// can't know which of its reports got through.
fn confirm(edit transaction: Transaction, hour: Int, song: Song) -> Bool {
  transaction.apply(:confirm(hour, song)) catch :already_confirmed(_, _) { return false }
  true
}

fn save(folder: Path, changes: [Change]) -> Text {
  journal.update(folder, (edit transaction) => {
    for change in changes { transaction.apply(change) }
  })

  ""
}
