# Notes

## Rules that must always hold
A song is *waiting* while it's still to air in an open hour. It's *returned* if the hour ends first.

1. Each category's order holds every one of its active songs exactly once.
2. A song moves to the back only after its play is confirmed, or when a programmer moves it there.
3. A play counts only for an hour that the song was scheduled for, and never twice.
4. After any crash, songs that were scheduled but haven't aired are at the front of their
   categories, in the order they were first scheduled since they last aired, unless a programmer's
   move rearranged returned ones.
5. Retiring a song doesn't change the relative order of the rest.
6. What a command has reported as done, or has shown, survives a power cut, and no command is ever
   half done.
7. No song is ever waiting in two slots at once.
8. A play and the hours that it ends are saved together or not at all.
9. Adding songs never changes the relative order of those already there.
10. One command's songs are all added, in their places, or none is, even if the power fails.
11. `add --soon` leaves only waiting and returned songs ahead of those it adds, and never passes a
    waiting one.
12. A station from an earlier build opens with the same orders, hours and plays as before.

## Other rules
- A song is known by its name, which is compared exactly, including its case. Song and category
  names are printable text with no space at either end.
- A song is in one category at a time. To change its category, retire it and add it again. It keeps
  its record of plays.
- A category comes with its first song, and goes with its last. `show` lists categories by name.
- Hours are numbered from 1 in the order that they're scheduled, and have nothing to do with the
  clock. A cancelled hour keeps its number.
- `queue` ends nothing, and passes over waiting songs. `schedule` ends every open hour and picks
  afresh, unless it's refused. Either is refused as a whole if a category runs out.
- An hour ends by itself once none of its songs is waiting. A restart ends none.
- `end-hour` ends the oldest open hour, if any. `end-hour HOUR` ends just that one, does nothing if
  it's over, and refuses a number that was never scheduled.
- Queueing or ending an hour changes no order, so a returned song can be ahead of waiting ones.
- A play counts only under the last hour that its song was scheduled for, and only if the song
  hasn't been retired since. Moves make no difference. It's *late* if that hour is over.
- A new play ends every earlier open hour. A late, repeated or refused one ends and reopens none.
- An hour's plays may be confirmed in any order, and songs go to the back in that order.
- `retire` pulls a waiting song from its hour, with no replacement. Its play for that hour is
  refused, even if the song is added again.
- `move` is refused if the song is waiting, or would end up ahead of a waiting song of its category,
  even if it's there already. The refusal names the first such song, and its hour.
- `add --soon` puts its songs right behind the category's last waiting or returned song, or at the
  very front if there's none. It changes no open hour.
- For `--soon`, a song stops counting as returned once it's retired, or a move of any song leaves it
  behind one that's neither waiting nor returned. It's then an ordinary song until it's scheduled
  again, even if it's moved back to the front. So moving it ahead of returned songs ends their
  claim.
- `hour` prints each open hour, oldest first, or the latest hour if none is open.
- `why` explains the latest hour, even a cancelled one, by places in the whole order. That a song
  was waiting when the hour was queued comes before any other reason.
- If `add` or `retire` refuses one of its songs, it changes none of them.
- `replay` reports each line that it refuses, keeps the other lines, and exits with 1. It skips blank
  lines, and accepts CR LF and a byte-order mark.
- A last line with no line ending is refused if it could be the start of another song's name in the
  latest hour, or in one that's open when the line is reached, since a power cut may have torn it.
  A late play on such a line is always refused, unless it's a repeat.
- A station whose log has lost its end, or whose log or saved-count is missing, refuses every
  command, including `init`, and exits with 2.
- An unreadable saved-count is written again from the log, since a power cut can tear it.
- `show`, `hour` and `why` write nothing, unless saved-count is behind the log, as after a crash.
  Then they first make the log safe, and exit with 2 if they can't, as on a full or read-only disk.
- A command that finds another one using the station waits for it.
