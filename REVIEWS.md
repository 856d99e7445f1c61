# Reviews

## 2027-01-07, at 0ec3d6b
One small bug, which only affects a station from before `--soon`. No saved command was lost, and
nothing panicked.

### What was tried
- 18,000 random commands against a separately written model, across checkpoints.
- A log and its count cut, flipped or zeroed at about 1,000 places. Each was reported, or read whole.
- 1,000 `add --soon` from four callers at once, with a kill sent to half of them.
- 75 random stations from three earlier builds, opened at every fifth command.
- Odd names, numbers and deck files, links, a station inside another, closed streams, and the
  program piped into itself.
- 7,760 hours of plays, 3,000 moves among 10,000 songs, and a category of 100,000.
- Real power cuts weren't tried. Only the project's own simulation covers those.

### Bug: after an upgrade, `--soon` passes the latest hour's returned songs
With the build at ace6312, from before `--soon`:

    rotation s init
    rotation s add hits A B C D
    rotation s queue hits hits
    rotation s end-hour
    rotation s move D 1
    rotation s add gold $(seq -f 'gold-song-number-%g' 5000)    # brings on a checkpoint

Then with this build, `hour` lists A and B as returned. Run `add --soon hits N` and `show hits`.

- **Right:** D, A, B, N, C. NOTES.md says that new songs go behind the last returned song, which
  still counts "if another song is moved ahead of it", and that an old checkpoint shows those that
  its latest hour picked. README.md only excepts songs returned before the latest hour began.
- **Got:** N, D, A, B, C, with exit 0. Without the `add gold` line, the answer is right.

### For the owner to decide
Each of these was seen, follows the rules as written, and could hurt a station.

1. **A torn line in the deck's file can confirm a song before it airs.** The power fails after the
   `1` of `1 A`, and the deck then appends `1 A` again, making `11 A`. That's refused until hour 11
   picks A. With hours 10 (C, D) and 11 (A, B) open, the routine `replay` then exited with 0, sent A
   to the back and ended hour 10, so `confirm 10 C` was refused. It takes a chance match, and the
   program can't tell such a line from a real one. README.md doesn't say to start a new file after
   a power cut.
2. **The hourly `replay` doesn't catch up with "any report that was missed"**, as README.md says it
   does. Hours 1 (A, B) and 2 (C, D) are open. B airs and is in the deck's file, but its `confirm` is
   missed, and `confirm 2 C` follows. `replay` refuses `1 B`, and the next `queue` picks B again.
   That goes for any report missed between ten to and the hour, and every later replay of that file
   exits with 1. Replaying just before each hour's first `confirm` would be in time.
3. **`--soon` isn't soon after a cancelled day** (open in NOTES.md). With 300 songs, 24 queued hours
   of seven and then a `schedule`, the new song was number 169, a day away, with no warning. The
   restart routine's `schedule` does this to a station that queues a day ahead.
4. **`--soon` passes songs returned before an old checkpoint's latest hour** (open in NOTES.md). On
   the earlier build: hits is A, B, C, `queue hits hits`, `schedule jazz`, and a checkpoint. On this
   one, `add --soon hits N` gave N, A, B, C, against rule 4.
5. **After a restore, the deck's old file confirms new hours before they air** (README.md warns of
   it). Restore a backup from before hour 1, `queue` and `replay`: both songs counted, with exit 0.
6. **A very large `retire` slows every later command**, until the next checkpoint. After retiring the
   last 25,000 of 100,000 songs, `show`, `confirm` and `queue` each took 8 s, against 0.1 s for `show`
   before. That's far beyond a small station: after 9,000 of 10,000, `show` took 0.2 s.

## 2027-01-07, second review, at 9ef5842
No new bug. No saved command was lost, and nothing panicked. The code is as it was for the review
above, so its bug and its six cases still stand. This one looked where that one didn't.

### What was tried
- 3,247 runs with a system call made to fail, once or from then on, during `init`, the first
  command, plays, checkpoints and recovery. Also failed reads of 1 MB logs, a file size limit and
  full output streams. Each command was done whole or not at all, and exit 0 always meant saved.
- 3,864 power cuts, rebuilt from the program's own writes and syncs by dropping unsynced sectors.
  Most had a second cut during the next command. Every station opened, with all that was reported.
  No real power was cut.
- Ten years of 15 plays an hour among 2,230 songs, saved by a scratch copy of the program. Commands
  took under 0.3 s, and replaying the whole deck file of 1.3 million lines took 3.4 s.
- Commands that wait for the lock, and a folder that's replaced meanwhile, which was refused.
- Going back to the build from before `--soon`. It reads the station, or refuses it and does no harm.
- Names that look like options or keywords, empty arguments, file modes, and deck files in UTF-16,
  with CR endings, or of 200 MB of zeros.

### For the owner to decide
Each of these was seen, and could hurt a station. The first two matter most.

1. **After a category is reordered by hand, `--soon` can add at the very back**, with exit 0.

       rotation s init
       rotation s add hits A B C D
       rotation s queue hits
       rotation s end-hour                # A is returned
       rotation s move B 1; rotation s move C 2; rotation s move D 3; rotation s move A 4
       rotation s add --soon hits N       # B, C, D, A, N

   That follows NOTES.md: A still counts as returned, since the others were moved ahead of it. But
   `move A 4` alone makes the same order, and N then goes first. `show`, `hour` and `why` print the
   same for both. With three returned songs among 300, and every song moved to a shuffled place from
   the front on, the new song was number 167 to 286 in five tries. That's the wait of a day or two
   that the ticket set out to end.
2. **README.md's way to go on with a log that was cut short usually doesn't work.** It says to empty
   saved-count. That only helps if the cut is after the checkpoint, which was the first 50% to 99% of
   the log in five stations. Run `init`, `add gold $(seq -f 'gold-song-number-%g' 5000)`,
   `truncate -s 100000 s/rotation.1`, and empty saved-count. `show` and `init` still exit with 2, and
   no order can be got back. Refusing half a checkpoint is fair, but README.md doesn't say that only
   a backup helps then.
3. **Commands that wait aren't served in order, which can lose a play.** Hours 1 (A, B) and 2 (C) are
   open, and the station is locked for two seconds. `confirm 1 B` starts, and `confirm 2 C` 1.5 s
   later. In 10 of 20 tries the later one went first and ended hour 1, so B's play was refused. It
   takes a deck that doesn't wait for each `confirm`, as when it sends a backlog.
4. **Readers can keep `confirm` out for as long as they overlap.** On the ten-year station, with four
   loops running `hour` without a pause, `confirm` waited 130 s, until they stopped. With a pause of
   0.1 s in each loop, it took under 0.3 s.
5. **`replay -` confirms nothing until its input ends.** So `tail -f deck.log | rotation s replay -`
   looks as if it's following the deck, prints nothing, and has saved no play when it's stopped.
6. **Replaying a playlist by mistake confirms all of it**, since its lines are the same as the deck's.
   `queue hits hits > next` and `replay next` exited with 0 and ended the hour on air. There's no undo.
7. **A forgotten category isn't noticed.** `add --soon Dreaming "Union City Blue"` makes a category
   called Dreaming, with exit 0, and neither song airs in hits.
8. **The log's files are private to whoever ran `init`** (mode 600), even with umask 002. So a deck
   under another account would need a `chmod`, which README.md doesn't mention. The new mode outlasts
   a checkpoint. A second account wasn't tried.
