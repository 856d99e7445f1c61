# Notes

## Rules that must always hold
README.md explains *waiting*, *returned* and *priority*.

1. Each category's order holds every one of its active songs exactly once.
2. A song moves to the back only after its play is confirmed, or when a programmer moves it there.
   Adding or retiring a song never changes the relative order of the rest.
3. A play counts only for an hour that the song was scheduled for, and never twice.
4. After any crash, songs that were scheduled but haven't aired are at the front of their
   categories, in the order they were first scheduled since they last aired, unless a programmer's
   move rearranged returned ones.
5. A command is saved whole or not at all, with all of its songs and any hours that it ends. What a
   command has reported as done, or has shown, survives a power cut.
6. No song is ever waiting in two slots at once.
7. `add --soon` leaves only waiting and returned songs ahead of those it adds, and never passes a
   waiting one.
8. A station from an earlier build opens with the orders, hours and plays that it had there.

## Other rules
- A song is known by its name, which is compared exactly, including its case. Song and category
  names are printable text with no space at either end.
- A song is in one category at a time. To change its category, retire it and add it again. It keeps
  its record of plays.
- A category comes with its first song, and goes with its last. `show` lists categories by name.
- Hours are numbered from 1 in the order that they're scheduled, and have nothing to do with the
  clock. A cancelled hour keeps its number. `hour` lists the oldest first.
- `end-hour` does nothing if the hour is over, or if none is named and none is open. It refuses a
  number that was never scheduled.
- An hour's plays may be confirmed in any order, and songs go to the back in that order.
- A `move` to a place ahead of a waiting song is refused even if the song is there already, as a
  returned one can be. The refusal names the first such waiting song, and its hour.
- A returned song that has lost its priority has none until it's scheduled again, even if it's moved
  back to the front. So moving it ahead of other returned songs ends their priority.
- `why` explains the latest hour, even a cancelled one, by places in the whole order. That a song
  was waiting when the hour was queued comes before any other reason.
- `replay` reports each line that it refuses, and then exits with 1. It skips blank lines, and
  accepts CR LF and a byte-order mark.
- A last line with no line ending is refused if it could be the start of another song's name in the
  latest hour, or in one that's open when the line is reached, since a power cut may have torn it.
  Otherwise a repeat on such a line is accepted, even of a late play.
- A station whose log has lost its end, or whose log or saved-count is missing, refuses every
  command, including `init`, and exits with 2.
- An unreadable saved-count is written again from the log, since a power cut can tear it.
- `show`, `hour` and `why` write nothing, unless saved-count is behind the log, as after a crash.
  Then they first make the log safe, and exit with 2 if they can't, as on a full or read-only disk.
