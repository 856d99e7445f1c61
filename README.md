# rotation

A small radio station plays songs from categories such as hits and gold, and takes each category's
songs in turn so that nothing repeats too soon. This command keeps those orders in a folder, picks
each hour's songs from the front, and records the plays that the playout deck reports. A song moves
to the back only once its play is confirmed. A scheduled song keeps its place until then, so after a
power cut the songs that never aired are first in line, with nothing to repair.

A scheduled song is *waiting* while it's still to air in its hour. An hour is *open* while any of
its songs is waiting, and several can be open at once. If the hour is ended before a song airs, that
song is *returned*: it stays at the front of its category, and can be picked again.

## An example
Build the command with `stet release -o out/rotation`, and put out/ on your PATH. This makes a
station in the folder `station`, and schedules an hour by naming a category for each slot:

    $ rotation station init
    journal: rotation wasn't in station, so a new empty one was created there
    $ rotation station add hits "Call Me" Rapture Atomic
    $ rotation station add gold Respect Superstition
    $ rotation station queue hits gold hits
    1 Call Me
    1 Respect
    1 Rapture

The deck plays "Call Me" and reports it. It plays Respect too, but that report is missed, so a
replay of the deck's file catches up with it:

    $ rotation station confirm 1 "Call Me"
    confirmed
    $ printf '1 Call Me\n1 Respect\n' > deck.log
    $ rotation station replay deck.log
    1 confirmed, 1 already confirmed, 0 refused

The hour ends before Rapture airs, so it's returned, and is first in the next hour:

    $ rotation station end-hour
    $ rotation station hour
    hour 1
      1. Call Me (aired)
      2. Respect (aired)
      3. Rapture (returned)
    $ rotation station queue hits gold hits
    2 Rapture
    2 Superstition
    2 Atomic
    $ rotation station show hits
    hits
      1. Rapture (scheduled)
      2. Atomic (scheduled)
      3. Call Me

## The hourly routine
The deck reports each song as it airs, by `confirm`, and adds the same line to its file. At ten to
the hour, run these two commands:

    rotation station replay deck.log            # catches up with any report that was missed
    rotation station queue hits gold hits       # prints the next hour, for the deck

Queueing ends nothing, so the rest of the hour on air can still be confirmed. The first play of the
next hour ends it. Any songs that the deck dropped are then first in line for the next `queue`.

A replay is one step, so **nothing is confirmed until its input ends**. It can't follow the deck's
file: `tail -f deck.log | rotation station replay -` never saves a play.

A play that's reported after its hour is over is *late*. It still counts if that's the last hour
that the song was scheduled for, and the song hasn't been retired since. So replay before you queue,
which could pick the song again. A late play ends and reopens no hour. It's refused on a file's last
line if that has no line ending, since the name may be torn.

You can edit at any time. If you retire a waiting song, take it off the deck as well, since its play
will be refused. Do the same with an hour that you cancel by `end-hour HOUR`, or its songs may air
twice.

## Getting a new song on the air soon
    rotation station add --soon hits "Dreaming" "Union City Blue"

The songs go in side by side, in that order, as near the front as they can. Waiting and returned
songs have *priority*, so the new ones go right behind those. Open hours don't change, so the new
songs are picked by a later `queue` or `schedule`.

A returned song loses its priority if a `move` leaves it behind a song that has none, whichever song
was moved. With A and B returned in A, B, C, D, `move D 2` and `add --soon hits N` give A, N, D, B,
C. Otherwise new songs stay behind returned ones, even a cancelled day's, so use `move` if they
can't wait.

## After a restart
A restart ends no hour. **Replay the deck's file first**, before the deck reports anything new and
before you schedule. That keeps the plays in order, and a play can't be confirmed once its song has
been scheduled again.

    rotation station replay deck.log
    mv deck.log deck.old                        # and have the deck start a new file
    rotation station hour                       # shows what's still to air

**Start a new deck file after that replay**, before the deck writes again. The power cut may have
torn the old file's last line, and the deck's next line would be joined to it: `1` and then `1 A`
make `11 A`. That can't be told from a real line, so once hour 11 picks A, a replay would confirm it
before it airs, and end hour 10 while it's on air.

- If the deck can carry on with those hours, let it, and go on with the routine. If the power failed
  during a `queue`, `hour` shows whether it was saved. Running it again would add another hour.
- To start afresh, clear the deck's playlists and run `schedule` in place of `queue`, once. It ends
  every open hour, so the songs that never aired are picked first.

## Commands
| `rotation DIR …` | What it does |
|-|-|
| `init` | Makes an empty station in DIR, or leaves the one that's there |
| `add CATEGORY SONG...` | Adds songs at the back of a category |
| `add --soon CATEGORY SONG...` | Adds them at the front, behind any songs that have priority |
| `retire SONG...` | Takes songs out of rotation. A waiting song is pulled from its hour, with no replacement |
| `move SONG POSITION` | Moves a song within its category, where 1 is the front. It's refused if the song is waiting, or would end up ahead of one that is |
| `queue CATEGORY...` | Schedules the next hour from the songs that aren't waiting, given a category for each slot, and prints a line `HOUR SONG` for each |
| `schedule CATEGORY...` | Does the same, but ends every open hour and picks afresh |
| `confirm HOUR SONG` | Records a play, and ends every earlier open hour unless it's late. Repeating a confirmation changes nothing |
| `replay FILE` | Confirms each line `HOUR SONG` of a file, or of standard input for `-` |
| `end-hour [HOUR]` | Ends that hour, or the oldest open one, and returns its waiting songs |
| `hour` | Prints each open hour, or the latest if none is open, and what became of each song |
| `show [CATEGORY]` | Prints each category's order, and marks the waiting songs as `(scheduled)` |
| `why SONG` | Explains why the latest hour did or didn't pick a song |

A command that's refused changes nothing, even if only one of its songs or slots was at fault. The
exception is `replay`, which keeps its good lines. Put `--` before a name that starts with a dash.

The program exits with 1 if something was refused, with 2 for a wrong command line or a file that
can't be read or written, and with 3 if the command was done but its output was lost. If a failing
disk leaves it unknown whether a command was saved, it says so and exits with 2. Look at `hour` or
`show` before you run it again.

## Limits
- **Replaying a playlist by mistake confirms all of it**, since its lines are the same as the
  deck's. That also ends any earlier hour that's on air, and there's no undo.
- **A forgotten category isn't noticed.** `add Dreaming "Union City Blue"` makes a category called
  Dreaming, and adds nothing to hits. Retire the song, and add both again.
- **Commands that wait aren't served in order.** A command that finds another one using the station
  waits for it, but a later one may go first, and readers that keep overlapping can hold up a
  `confirm`. Songs go to the back in the order that they're confirmed, so have the deck wait for
  each `confirm` before it sends the next.
- **The log's files are private to whoever ran `init`** (mode 600), whatever the umask. If the deck
  runs under another account, use `chmod` to give it the station's folder and files.

## Damage and backups
The station is kept as a log of commands, which from time to time starts again from a *checkpoint*,
a saved copy of the whole station. The log is checked against the rules each time it's read, and a
damaged one is reported. The file saved-count says how many commands have been saved, so a log that
has lost its end is reported too. To back up a station, copy its whole folder while no command is
running.

If you have no whole copy, you can go on with what's left of a shortened log only if its beginning
is whole. That's its checkpoint, once it has one, and is often most of the log. To tell, run `show`:
- If it says that the log "has only N of the M commands that were saved", and to empty saved-count,
  that works. Empty it, and replay the deck's file. The commands after the first N are lost, so if N
  is 0, you start again from `init`.
- If it says "the journal is damaged", the log is cut inside its beginning, or damaged in some other
  way. Emptying saved-count won't help, and nor will `init`. **Only a backup helps.**

After you restore a backup or go on with a shortened log, the lost hours' numbers are used again. So
replay the deck's file once, and **start a new one before you schedule or queue**. Its old lines
would otherwise confirm songs in the new hours before they air, and end the hours before those.

If a log is cut short, some losses can't be told from a torn write, so they aren't reported:
- A command can be lost if it was interrupted before its count reached the disk, or warned that the
  count wasn't updated. A later command that finds the count behind the log brings it up to date.
- Any commands can be lost if saved-count is damaged as well, or is as old as the log.
- Any commands can be lost if saved-count is missing and the log is cut inside its very first one.

## Stations from earlier builds
A station that an earlier build wrote opens with the same orders, hours and plays. That build saved
less than this one does, so these limits apply, and they're exceptions to what's proved below:
- A late play is refused if its hour ended before the last checkpoint of a build from before late
  plays counted.
- That checkpoint may not show that a move passed a returned song, if the songs ahead of it had all
  gone again or been scheduled by then. Such a song keeps its priority.
- A station from before `--soon` may not know of all its returned songs, even those of its latest
  hour. Until such a song is scheduled again, `--soon` can go ahead of it.
- If a log is from a build that kept no saved-count, losing its end isn't reported until this build
  has saved a command there.
- Once this build has written to a station, a build from before late plays may report it as damaged.
  So take a backup first if you might go back.

## What's proved
These hold of the station in memory, after each change that comes from a command or from the log. A
change is one hour's beginning or end, one play, one song's edit, or a whole `add --soon`.
- Each category's order holds each of its active songs exactly once, and no other song.
- Each slot gets the first song of its category that an earlier slot didn't take, and for `queue`,
  that isn't waiting. An hour is refused only if a category runs out. No song waits in two slots.
- `queue` leaves the other hours open, and `schedule` ends them. Ending an hour returns just its
  waiting songs. None of these changes an order.
- Waiting and returned songs stay at the front, in the order they were first scheduled since they
  last aired, unless a `move` moves a returned song or puts another ahead of one.
- A play counts exactly when it's for the last hour that its song was scheduled for, and the song
  hasn't aired or been retired since. It sends the song to the back, and unless it's late, ends just
  the earlier hours.
- Only a confirmation records a play. One that's accepted, even as a repeat, is on record, and no
  play counts twice or is forgotten.
- `add`, `retire` and `move` do what the table above says, and keep the rest in order. `add --soon`
  leaves only songs with priority ahead of its own, and none behind. An edit is refused only for a
  song that's already there or given twice, a song or position that isn't there, or a move that the
  table rules out. A pulled song's play is never accepted for that hour.
- A change that's refused changes nothing.

These hold of saving:
- A checkpoint gives back the very station that it was made from, and each record decodes to what
  was encoded.
- The changes that are handed over for saving go into the log as one record, or the save fails.
- The file saved-count is written only once the log is safely on disk. For `init`, that's only
  tested.
- `show`, `hour` and `why` answer only once that count is found to be up to date, or the log has
  been made safe. Comparing the count with the log is only tested.

It isn't proved that a whole command is saved, or survives a crash. The proofs don't cover turning a
command line or a deck's file into changes, handing those over for saving, the log library, the
disk, or what's printed. They don't rule out a panic.

## What's only tested
- A command that reports success has saved its changes, and a plain `add` or a `retire` of several
  songs changes none of them if one is refused.
- Replaying the log gives the same station, so the rules hold across a crash. Each command that
  writes is tried with a simulated kill, power cut and failing disk at its file operations, and is
  done completely or not at all. What's shown after such a fault survives a power cut.
- Commands that run at the same time act as if one ran after the other.
- The deck's file is read correctly, a line that may be torn is refused, and `why` and the listings
  are right. Random runs of power cuts and of every command but `init` are compared with a plain
  model, and some cross checkpoints. The wording of refusals is tested by examples.
- A log is reported if it's damaged, or cut short at any byte that loses a command, and emptying
  saved-count helps just when the report says so. The log stays short through power cuts.
- Logs from earlier builds are read as described above, even mid-hour.
- The built program works with 10,000 songs, over a week of hours and with a week of them open.

## How it's built
- src/store has the orders and their rules, and keeps them in a write-ahead log with checkpoints.
  Start at station.stet. What earlier builds saved is explained in earlier_builds.stet.
- src/scheduler picks an hour's songs, and works out the reasons.
- src/command has the commands, the deck's file and the wording.
- src/tests runs the whole command on a simulated machine, with a file for each topic. The scripts
  in test/ run the built program.
