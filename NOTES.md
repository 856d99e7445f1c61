# Notes

## Open questions
- **May the next hour be scheduled while this one is still airing?** The spec doesn't say. Here one
  hour is open at a time: scheduling the next ends the last, and picks its unaired songs again.
  That's what a restart needs, but it means that a station can't schedule ahead.
- **Should a play that's reported after its hour has ended still count?** Here it's refused, since
  the song may already be in the next hour. So after a power cut, replay the deck's file first.
- **What should an hour do if a category has too few songs for it?** Here the whole hour is
  refused, so that no song repeats within an hour and no hour is short without anyone knowing.
- **Should an hour's number be used again after a backup is restored?** Here it is, so a line that
  the deck wrote for a lost hour can confirm a song in the new hour with that number. README says to
  start a new deck's file. An id that's never reused would rule this out, but would change the lines
  that the deck reads and writes.
- **Should an unreadable saved-count stop the station?** Here it's written again from the log, since
  a power cut can tear it. So a log that's been cut short as well goes unreported. Refusing would
  catch that, but could keep the station off the air after an ordinary power cut.

## Rules that must always hold
1. Each category's order holds every one of its active songs exactly once.
2. A song moves to the back only after its play is confirmed, or when a programmer moves it there.
3. A confirmation for a song that wasn't scheduled is refused, and no play counts twice.
4. After any crash, the songs that were scheduled but never aired are at the front of their
   categories, in the order in which they had been scheduled.
5. Retiring a song doesn't change the relative order of the rest.
6. What a command has reported as done, or has shown, survives a power cut, and no command is ever
   half done.

## Other rules
- A song is known by its name, which is compared exactly, including its case. Song and category
  names are printable text with no space at either end.
- A song is in one category at a time. To change its category, retire it and add it again. It keeps
  its record of plays.
- A category comes with its first song, and goes with its last. `show` lists categories by name.
- Hours are numbered from 1 in the order that they're scheduled, and have nothing to do with the
  clock. An hour ends by itself when its last song is confirmed.
- A restart doesn't end the hour on air, so its plays can still be confirmed.
- Plays may be confirmed in any order, and songs go to the back in that order.
- If `add` or `retire` refuses one of its songs, it changes none of them.
- `replay` reports each line that it refuses, keeps the other lines, and exits with 1. It skips blank
  lines, and accepts CR LF and a byte-order mark.
- A last line with no line ending is refused if it could be the start of another song's name in the
  latest hour, since a power cut may have torn it.
- A station whose log has lost its end, or whose log or saved-count is missing, refuses every
  command, including `init`, and exits with 2.
- `show`, `hour` and `why` write nothing, unless saved-count is behind the log, as after a crash.
  Then they first make the log safe, and exit with 2 if they can't, as on a full or read-only disk.
- A command that finds another one using the station waits for it.
