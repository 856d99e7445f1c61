# rotation

Keeps a radio station's category rotations in a folder. A song moves to the back of its category
only once its play is confirmed. A scheduled song keeps its place until then, so after any crash the
songs that never aired are first in line, with nothing to repair.

Build it with `stet release -o out/rotation`, and put out/ on your PATH.

    rotation station init
    rotation station add hits "Call Me" Rapture Atomic
    rotation station add gold Respect Superstition
    rotation station schedule hits gold hits    # prints "1 Call Me", "1 Respect" and "1 Rapture"
    rotation station confirm 1 "Call Me"

    # The power fails. The deck had aired Respect, but not Rapture.
    printf '1 Call Me\n1 Respect\n' > deck.log
    rotation station replay deck.log            # 1 confirmed, 1 already confirmed, 0 refused
    rotation station schedule hits gold hits    # hour 2 starts with Rapture
    rotation station show
    rotation station why "Call Me"

After a restart, replay the deck's file **before** you schedule. Scheduling ends the hour that was
on air, and a play can't be confirmed once its hour is over.

| `rotation DIR …` | What it does |
|-|-|
| `init` | Makes an empty station in DIR, or leaves the one that's there |
| `add CATEGORY SONG...` | Adds songs at the back of a category |
| `retire SONG...` | Takes songs out of rotation |
| `move SONG POSITION` | Moves a song within its category, where 1 is the front |
| `schedule CATEGORY...` | Schedules the next hour, given a category for each slot, and prints a line `HOUR SONG` for each |
| `confirm HOUR SONG` | Records a play. Repeating a confirmation does no harm |
| `replay FILE` | Confirms each line `HOUR SONG` of a file, or of standard input for `-` |
| `end-hour` | Returns the unaired songs to the front. `add`, `retire` and `move` are refused while any are still to air |
| `hour` | Prints the latest hour, and what became of each song |
| `show [CATEGORY]` | Prints each category's order |
| `why SONG` | Explains why the latest hour did or didn't pick a song |

It exits with 1 if something was refused, with 2 for a wrong command line or a file that can't be
read or written, and with 3 if the command was done but its output was lost. If a failing disk
leaves it unknown whether a command was saved, it says so and exits with 2. Look at `hour` or `show`
before you run it again. Put `--` before a name that starts with a dash.

## How it's built
- src/store has the orders and their rules, and keeps them in a write-ahead log with checkpoints.
- src/scheduler picks an hour's songs, and works out the reasons.
- src/command has the commands, the deck's file and the wording.

## What's proved
These hold of the station in memory, for every change, whether it comes from a command or the log:
- Each category's order holds every one of its active songs exactly once, and no other song.
- Each slot of an hour gets the first song of its category that an earlier slot didn't take.
  Scheduling is refused only if a category runs out: the store accepts every hour that's planned.
- A schedule begins the next hour, with just its picks scheduled. Until the hour ends, the picks that
  haven't aired are at the front of their categories, in the order in which they were scheduled.
  Scheduling an hour or ending one changes no order.
- A confirmation counts exactly when its song is still to air in that hour. It moves that song to
  the back, and leaves the rest in order.
- Only a confirmation records a play. No play counts twice or is forgotten. A confirmation that's
  accepted, as new or as a repeat, is in the record of plays, and a repeat changes nothing.
- An added song goes to the back, a retired one leaves, and a moved one lands where it was asked to.
  The rest keep their relative order. These are refused mid-hour, and otherwise only for a song
  that's already there, or a song or position that isn't.
- A change that's refused changes nothing.

And these hold of what's saved:
- A checkpoint's snapshot restores the very station that it was taken of, even mid-hour.
- A record decodes to what was encoded.
- Saving a transaction appends one record with exactly its accepted changes, and fails if that does.
- A count is written to saved-count only after the append, or, to catch up with a log that's ahead
  of it, only once the log library has said that the log is safe.
- A station is read for `show`, `hour` or `why` only if the check of its count found the count up to
  date, or the log library has said that the log is safe. The check itself is only tested.

The proofs stop at the log library and the disk, and at the code that turns a command line or a
deck's file into changes, and a station into text. They don't rule out a panic.

## What's only tested
- That the log and its checkpoints give back the records that were saved, and that replaying them
  gives the same station, so that those rules hold across a crash. Each command that writes is
  tried with a simulated kill, power cut and failing disk at its file operations, and is done
  completely or not at all. So is one that makes a checkpoint. What's shown after such a fault
  survives a power cut.
- That commands which run at the same time act as if one ran after the other.
- Reading the deck's file, `why`, and what's printed. Random runs of power cuts and of every command
  but `init` are compared with a plain model, and some cross checkpoints. The wording of refusals is
  tested by examples.
- That a log is reported if it's damaged, or cut short at any byte that loses a command, and that
  it stays short through power cuts.
- The built program, over a week of hours with 10,000 songs.

## Damage and backups
The log is checked against the rules each time it's read, and a damaged one is reported. The file
saved-count says how many commands have been saved, so a log that has lost its end is reported too.
To back up a station, copy its whole folder while no command is running. If you have no whole copy,
empty saved-count to go on with what's left of a log that was cut short, and replay the deck's file.

After you restore a backup or go on with a shortened log, the lost hours' numbers are used again. So
replay the deck's file once, and **start a new one before you schedule**. Its old lines would
otherwise confirm songs in the new hours before they air.

If a log is cut short, these losses can't be told from a torn write, so they aren't reported:
- A command that was interrupted before its count reached the disk, or that warned that the count
  wasn't updated. A later command that finds the count behind the log brings it up to date.
- Any commands, if saved-count is damaged as well, or is as old as the log.
- Any commands, if saved-count is missing and the log is from an earlier build that kept no count,
  or is cut inside its very first command.
