// The commands, and what each asks of the store.
pub module

import cli
import io
import scheduler/planner
import store/journal { Journal }
import store/names { Category, Song }
import store/rotation { OpenHours }
import store/station { Change }
import ./deck
import ./listings
import ./why

pub type Command =
  | init  // make an empty station
  // add songs at the back of a category, or near the front with --soon
  | add(category: Category, songs: Songs, Add)
  | retire(songs: Songs)  // take songs out of rotation, and out of any hour that they wait for
  | move(song: Song, position: Int)  // move a song within its category, where 1 is the front
  | schedule(categories: Categories)  // end every open hour, and schedule the next one afresh
  | queue(categories: Categories)  // schedule another hour, with a category for each slot
  | confirm(hour: Int, song: Song)  // record that a song has aired
  // confirm each line HOUR SONG of the deck's file; nothing is confirmed until the input ends
  | replay(file: cli.FileOrDash)
  | end_hour(hour: Int?)       // end an hour, or the oldest open one, and return its unaired songs
  | hour                       // print the open hours or the latest, and what has aired
  | show(category: Category?)  // print each category's order
  | why(song: Song)            // explain why the latest hour did or didn't pick a song

pub Command is cli.Cli

pub data Add {
  soon: Bool,  // add them at the front, behind any songs that were scheduled and haven't aired
}

pub Add is cli.Cli

pub type Songs = List<Song> where it.size > 0
pub type Categories = List<Category> where it.size > 0

// What a command has to say. It's printed afterward, so that a slow reader never holds the
// station's lock. `refusals` are the parts that were left out of a command that was otherwise done.
pub data Output { text: Text = "", refusals: List<Text> = [] }

pub fn run(journal: Journal, command: Command) -> Output {
  match command {
    :init => {
      journal.create()
      Output {}
    }
    :add(category, songs, options) if options.soon => save(journal, [:add_soon(songs, category)])
    :add(category, songs, _) => save(journal, songs.map(song => Change.add(song, category)))
    :retire(songs) => save(journal, songs.map(song => Change.retire(song)))
    :move(song, position) => save(journal, [:move_to(song, position)])
    :schedule(clock) => begin_hour(journal, clock, open_hours: :end)
    :queue(clock) => begin_hour(journal, clock, open_hours: :pass_over)
    :confirm(hour, song) => confirm(journal, hour, song)
    :replay(file) => replay(journal, io.reader_or_stdin(file.path()).read_all())
    :end_hour(none) => save(journal, [:end_oldest_hour])
    :end_hour(some(hour)) => save(journal, [:end_given_hour(hour)])
    :hour => Output { text: listings.hours(journal.read()) }
    :show(category) => Output { text: listings.orders(journal.read(), category) }
    :why(song) => Output { text: why.explain(journal.read(), song) }
  }
}

fn save(journal: Journal, changes: [Change]) -> Output {
  journal.update((edit transaction) => {
    for change in changes { transaction.apply(change) }
  })

  Output {}
}

fn begin_hour(journal: Journal, clock: [Category], open_hours: OpenHours) -> Output {
  journal.update((edit transaction) => {
    planner.begin_hour(edit transaction, clock, open_hours)
    Output { text: listings.playlist(transaction.station.hour) }
  })
}

fn confirm(journal: Journal, hour: Int, song: Song) -> Output {
  is_new = journal.update((edit transaction) => deck.confirm(edit transaction, hour, song))
  Output { text: if is_new { "confirmed\n" } else { "already confirmed\n" } }
}

fn replay(journal: Journal, file: [u8]) -> Output {
  tally = journal.update((edit transaction) => deck.replay(edit transaction, file))
  Output { text: tally.summary(), refusals: tally.refusals }
}
