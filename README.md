# rotation

Keeps a radio station's category rotations in a folder. A song moves to the back of its category
only once its play is confirmed. A scheduled song keeps its place until then, so after any crash the
songs that never aired are first in line, with nothing to repair.

Build it with `stet release -o out/rotation`, and put out/ on your PATH.

    rotation station init
    rotation station add hits "Call Me" Rapture Atomic
    rotation station add gold Respect Superstition
    rotation station queue hits gold            # prints "1 Call Me" and "1 Respect"
    rotation station queue hits gold            # prints "2 Rapture" and "2 Superstition"
    rotation station confirm 1 "Call Me"
    rotation station hour
    rotation station show
    rotation station why "Call Me"

Several hours can be open at once. A song is *waiting* while it's still to air in one of them, and
an hour ends by itself once none of its songs is waiting.

## The hourly routine
The deck reports each song as it airs, by `confirm`, and adds the same line to its file. At ten to
the hour:

    rotation station replay deck.log            # catches up with any report that was missed
    rotation station queue hits gold hits       # prints the next hour, for the deck

Queueing ends nothing, so the rest of the hour on air can still be confirmed. The first play of the
next hour ends it. Any songs that the deck dropped are then first in line for the next `queue`.

A replay is one step, so **nothing is confirmed until its input ends**. It can't follow the deck's
file: `tail -f deck.log | rotation station replay -` never saves a play.

A play that's reported after its hour is over is *late*. It still counts if that's the last hour
that the song was scheduled for, and the song hasn't been retired since. So replay before you queue,
which could pick the song again. A late play ends and reopens no hour. It's refused on a file's last
line if that has no line ending, since the name may be torn. A station from before late plays
counted may refuse one for an hour that ended before the upgrade.

You can edit at any time. If you retire a waiting song, take it off the deck as well, since its play
will be refused. Do the same with an hour that you cancel by `end-hour HOUR`, or its songs may air
twice.

## Getting a new song on the air soon
    rotation station add --soon hits "Dreaming" "Union City Blue"

The songs go in side by side, in that order, as near the front as they can. That's behind any songs
that were scheduled and haven't aired, whether they're waiting or their hour has ended. Open hours
don't change, so the new songs are picked by a later `queue` or `schedule`.

A returned song, whose hour ended before it aired, loses its priority if a `move` leaves
it behind a song that's neither waiting nor returned, whichever song was moved. `--soon` then treats
it as an ordinary song. With A and B returned in A, B, C, D, `move D 2` and `add --soon hits N` give
A, N, D, B, C. Otherwise new songs stay behind returned ones, even a cancelled day's, so use `move`
if they can't wait.

That goes for moves made by earlier builds too, with one limit. If the songs ahead of a returned one
had all gone again, or been scheduled, by the time of such a build's last checkpoint (a saved copy
of the whole station), nothing shows that it was passed, and it keeps its priority.

A station from before `--soon` may have no record that a song was returned before its latest hour
began. Until that song is scheduled again, `--soon` can go ahead of it.

## After a restart
A restart ends no hour. **Replay the deck's file first**, before the deck reports anything new and
before you schedule. That keeps the plays in order, and a play can't be confirmed once its song has
been scheduled again.

    rotation station replay deck.log
    mv deck.log deck.old                        # and have the deck start a new file
    rotation station hour                       # shows what's still to air

**Start a new deck file after that replay**, before the deck writes again. The power cut may have
torn the old file's last line, and the deck's next line would be joined to it: `1` and then `1 A`
make `11 A`. That can't be told from a real line, so once hour 11 picks A, a replay would confirm it
before it airs, and end hour 10 while it's on air.

- If the deck can carry on with those hours, let it, and go on with the routine. If the power failed
  during a `queue`, `hour` shows whether it was saved. Running it again would add another hour.
- To start afresh, clear the deck's playlists and run `schedule` in place of `queue`, once. It ends
  every open hour, so the songs that never aired are picked first.

## Commands
| `rotation DIR …` | What it does |
|-|-|
| `init` | Makes an empty station in DIR, or leaves the one that's there |
| `add CATEGORY SONG...` | Adds songs at the back of a category |
| `add --soon CATEGORY SONG...` | Adds them at the front, behind any songs that were scheduled and haven't aired |
| `retire SONG...` | Takes songs out of rotation. A waiting song is pulled from its hour, with no replacement |
| `move SONG POSITION` | Moves a song within its category, where 1 is the front. It's refused if the song is waiting, or would end up ahead of one that is |
| `queue CATEGORY...` | Schedules the next hour from the songs that aren't waiting, given a category for each slot, and prints a line `HOUR SONG` for each |
| `schedule CATEGORY...` | The same, but ends every open hour and picks afresh |
| `confirm HOUR SONG` | Records a play, and ends every earlier open hour unless it's late. Repeating a confirmation changes nothing |
| `replay FILE` | Confirms each line `HOUR SONG` of a file, or of standard input for `-`. Nothing is confirmed until the input ends |
| `end-hour [HOUR]` | Ends that hour, or the oldest open one. Its unaired songs keep their places |
| `hour` | Prints each open hour, or the latest if none is open, and what became of each song |
| `show [CATEGORY]` | Prints each category's order, and marks the waiting songs |
| `why SONG` | Explains why the latest hour did or didn't pick a song |

It exits with 1 if something was refused, with 2 for a wrong command line or a file that can't be
read or written, and with 3 if the command was done but its output was lost. If a failing disk
leaves it unknown whether a command was saved, it says so and exits with 2. Look at `hour` or `show`
before you run it again. Put `--` before a name that starts with a dash.

## How it's built
- src/store has the orders and their rules, and keeps them in a write-ahead log with checkpoints.
- src/scheduler picks an hour's songs, and works out the reasons.
- src/command has the commands, the deck's file and the wording.

## What's proved
A *change* is one step: scheduling or ending an hour, confirming a play, adding, retiring or moving
one song, or a whole `add --soon`. A song is *returned* if its hour ended before it aired.

These hold of the station in memory, for every change, whether it comes from a command or the log:
- Each category's order holds every one of its active songs exactly once, and no other song.
- Each slot of an hour gets the first song of its category that an earlier slot didn't take. `queue`
  also passes over waiting songs. An hour is refused only if a category runs out.
- `queue` and `schedule` each begin the next hour, with its songs waiting for it. `queue` leaves the
  other hours open, and `schedule` ends them. Ending an hour returns just that hour's waiting songs.
  None of these changes any order.
- No song is ever waiting in two slots at once.
- Waiting and returned songs stay at the front of their categories, in the order they were first
  scheduled since they last aired. Only a `move` can upset that, by moving a returned song or putting
  another ahead of one.
- A confirmation counts exactly when it's for the last hour that its song was scheduled for, and the
  song hasn't aired or been retired since. It moves the song to the back, and leaves the rest in
  order. It ends every earlier hour and no later one, or if it's late, ends and reopens none.
- Only a confirmation records a play. No play counts twice or is forgotten. If a play is accepted,
  as new or as a repeat, it's on record, and a repeat changes nothing.
- A plain `add` puts a song at the back, a retired one leaves, and a moved one lands where it was
  asked to. The rest keep their relative order. These are refused only for a song that's already
  there, a song or position that isn't, or a move of a waiting song or to a place ahead of one.
- `add --soon` puts its songs side by side, in order, right behind the category's last waiting or
  returned song, or first if there's none. The rest keep their relative order. It adds all of its
  songs, or none if one is in rotation or is given twice. Only waiting and returned songs are left
  ahead of those that it adds, and none behind. Here a song no longer counts as returned once a move
  has left it behind one that's neither waiting nor returned.
- Retiring a waiting song pulls it from its hour, and its play for that hour is never accepted.
  Adding, retiring and moving change nothing else about what's waiting.
- A change that's refused changes nothing.

A station from before `--soon` may not know of all its returned songs, even those of its latest
hour. `add --soon` can go ahead of those, despite the rules above. One from before late plays may
not know which hours its returned songs were in, or that a move once passed them.

These hold of saving:
- A checkpoint, which is a saved copy of the whole station, gives back the very station that it was
  made from, even with hours open. Each record in the log decodes to what was encoded.
- The changes that are handed over for saving go into the log as one record. If that can't be
  written, the save fails.
- The file saved-count, which says how many commands have been saved, is written only once the log
  has them safely on disk. For `init`, that's only tested.
- `show`, `hour` and `why` answer only once saved-count is found to be up to date, or the log has
  been made safe on disk. Comparing the count with the log is only tested.

So it isn't proved that a whole command is saved, or survives a crash. The proofs don't cover turning
a command line or a deck's file into changes, handing those over for saving, the log library, the
disk, or what's printed. They don't rule out a panic.

## What's only tested
- That a command which reports success has saved its changes, and that a plain `add` or a `retire`
  of several songs changes none of them if one is refused.
- That the log and its checkpoints give back the records that were saved, and that replaying them
  gives the same station, so that those rules hold across a crash. Each command that writes is
  tried with a simulated kill, power cut and failing disk at its file operations, and is done
  completely or not at all. So is one that makes a checkpoint, and a play that ends an earlier hour.
  What's shown after such a fault survives a power cut.
- That a log from before `queue`, `--soon` or late plays is still read, even mid-hour, and gives the
  same orders, and which returned songs are found in its checkpoint.
- That commands which run at the same time act as if one ran after the other.
- Reading the deck's file, including the refusal of a line that may be torn, `why`, and what's
  printed. Random runs of power cuts and of every command but `init` are compared with a plain
  model, and some cross checkpoints. The wording of refusals is tested by examples.
- That a log is reported if it's damaged, or cut short at any byte that loses a command, and that
  it stays short through power cuts. That emptying saved-count helps just when the report says so.
- The built program, with 10,000 songs, over a week of hours and with a week of them open at once.

## Damage and backups
The log is checked against the rules each time it's read, and a damaged one is reported. The file
saved-count says how many commands have been saved, so a log that has lost its end is reported too.
To back up a station, copy its whole folder while no command is running.

If you have no whole copy, you can go on with what's left of a shortened log only if its beginning
is whole. That's its checkpoint, once it has one, and is often most of the log. To tell, run `show`:
- If it says that the log "has only N of the M commands that were saved", and to empty saved-count,
  that works. Empty it, and replay the deck's file. The commands after the first N are lost, so if N
  is 0, you start again from `init`.
- If it says "the journal is damaged", the log is cut inside its beginning, or damaged in some other
  way. Emptying saved-count won't help, and nor will `init`. **Only a backup helps.**

After you restore a backup or go on with a shortened log, the lost hours' numbers are used again. So
replay the deck's file once, and **start a new one before you schedule or queue**. Its old lines
would otherwise confirm songs in the new hours before they air, and end the hours before those.

Once this build has written to a station, a build from before late plays may report it as damaged.
So take a backup first if you might go back.

If a log is cut short, these losses can't be told from a torn write, so they aren't reported:
- A command that was interrupted before its count reached the disk, or that warned that the count
  wasn't updated. A later command that finds the count behind the log brings it up to date.
- Any commands, if saved-count is damaged as well, or is as old as the log.
- Any commands, if saved-count is missing and the log is from an earlier build that kept no count,
  or is cut inside its very first command.
