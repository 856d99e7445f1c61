# rotation

Keeps a radio station's category rotations in a folder. A song moves to the back of its category
only once its play is confirmed. A scheduled song keeps its place until then, so after any crash the
songs that never aired are first in line, with nothing to repair.

Build it with `stet release -o out/rotation`, and put out/ on your PATH.

    rotation station init
    rotation station add hits "Call Me" Rapture Atomic
    rotation station add gold Respect Superstition
    rotation station schedule hits gold hits    # prints "1 Call Me", "1 Respect" and "1 Rapture"
    rotation station confirm 1 "Call Me"

    # The power fails. The deck had aired Respect, but not Rapture.
    printf '1 Call Me\n1 Respect\n' > deck.log
    rotation station replay deck.log            # 1 confirmed, 1 already confirmed, 0 refused
    rotation station schedule hits gold hits    # hour 2 starts with Rapture
    rotation station show
    rotation station why "Call Me"

After a restart, replay the deck's file **before** you schedule. Scheduling ends the hour that was
on air, and a play can't be confirmed once its hour is over.

| `rotation DIR …` | What it does |
|-|-|
| `init` | Makes an empty station in DIR, or leaves the one that's there |
| `add CATEGORY SONG...` | Adds songs at the back of a category |
| `retire SONG...` | Takes songs out of rotation |
| `move SONG POSITION` | Moves a song within its category, where 1 is the front |
| `schedule CATEGORY...` | Schedules the next hour, given a category for each slot, and prints a line `HOUR SONG` for each |
| `confirm HOUR SONG` | Records a play. Repeating a confirmation does no harm |
| `replay FILE` | Confirms each line `HOUR SONG` of a file, or of standard input for `-` |
| `end-hour` | Returns the unaired songs to the front. `add`, `retire` and `move` are refused while any are still to air |
| `hour` | Prints the latest hour, and what became of each song |
| `show [CATEGORY]` | Prints each category's order |
| `why SONG` | Explains why the latest hour did or didn't pick a song |

It exits with 1 if something was refused, with 2 for a wrong command line or a file that can't be
read or written, and with 3 if the command was done but its output was lost.

## How it's built
- src/store has the orders and their rules, and keeps them in a write-ahead log with checkpoints.
- src/scheduler picks an hour's songs, and works out the reasons.
- src/command has the commands, the deck's file and the wording.

## What's proved
These hold of the rotation in memory, for every input:
- Each category's order holds every one of its active songs exactly once, and no other song.
- Each slot of an hour gets the first song of its category that an earlier slot didn't take. Planning
  fails only if a category runs out.
- The scheduled songs are at the front of their categories, in the order in which they were
  scheduled. Scheduling an hour or ending one changes no order.
- A confirmation counts exactly when its song is still to air in that hour. It moves that song to
  the back, and leaves the rest in order.
- Adding, retiring or moving a song keeps the relative order of the rest. They're refused mid-hour.
- A change that's refused changes nothing.

It's also proved that a transaction appends at most one record to the log, and fails if that does.

## What's only tested
- That what's read back from the log and its checkpoints is what was saved, so that those rules hold
  across a crash. Each command that writes is tried with a simulated kill, power cut and failing
  disk at its file operations, and is done completely or not at all.
- That commands which run at the same time act as if one ran after the other.
- The hours' numbers, the record of plays, the deck's file, `why`, and all that's printed. Random
  runs of commands and power cuts are compared with a plain model.
- The built program, over a week of hours with 10,000 songs.

The log is checked against the rules each time it's read, and a damaged one is reported. But damage
to its very last record looks like a write that the power cut short, so that record is dropped. If
it held plays, replaying the deck's file brings them back.
