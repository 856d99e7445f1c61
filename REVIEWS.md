# Reviews

## 2027-01-07, at 0ec3d6b
One small bug, which only affects a station from before `--soon`. No saved command was lost, and
nothing panicked.

### What was tried
- 18,000 random commands against a separately written model, across checkpoints.
- A log and its count cut, flipped or zeroed at about 1,000 places. Each was reported, or read whole.
- 1,000 `add --soon` from four callers at once, with a kill sent to half of them.
- 75 random stations from three earlier builds, opened at every fifth command.
- Odd names, numbers and deck files, links, a station inside another, closed streams, and the
  program piped into itself.
- 7,760 hours of plays, 3,000 moves among 10,000 songs, and a category of 100,000.
- Real power cuts weren't tried. Only the project's own simulation covers those.

### Bug: after an upgrade, `--soon` passes the latest hour's returned songs
With the build at ace6312, from before `--soon`:

    rotation s init
    rotation s add hits A B C D
    rotation s queue hits hits
    rotation s end-hour
    rotation s move D 1
    rotation s add gold $(seq -f 'gold-song-number-%g' 5000)    # brings on a checkpoint

Then with this build, `hour` lists A and B as returned. Run `add --soon hits N` and `show hits`.

- **Right:** D, A, B, N, C. NOTES.md says that new songs go behind the last returned song, which
  still counts "if another song is moved ahead of it", and that an old checkpoint shows those that
  its latest hour picked. README.md only excepts songs returned before the latest hour began.
- **Got:** N, D, A, B, C, with exit 0. Without the `add gold` line, the answer is right.

### For the owner to decide
Each of these was seen, follows the rules as written, and could hurt a station.

1. **A torn line in the deck's file can confirm a song before it airs.** The power fails after the
   `1` of `1 A`, and the deck then appends `1 A` again, making `11 A`. That's refused until hour 11
   picks A. With hours 10 (C, D) and 11 (A, B) open, the routine `replay` then exited with 0, sent A
   to the back and ended hour 10, so `confirm 10 C` was refused. It takes a chance match, and the
   program can't tell such a line from a real one. README.md doesn't say to start a new file after
   a power cut.
2. **The hourly `replay` doesn't catch up with "any report that was missed"**, as README.md says it
   does. Hours 1 (A, B) and 2 (C, D) are open. B airs and is in the deck's file, but its `confirm` is
   missed, and `confirm 2 C` follows. `replay` refuses `1 B`, and the next `queue` picks B again.
   That goes for any report missed between ten to and the hour, and every later replay of that file
   exits with 1. Replaying just before each hour's first `confirm` would be in time.
3. **`--soon` isn't soon after a cancelled day** (open in NOTES.md). With 300 songs, 24 queued hours
   of seven and then a `schedule`, the new song was number 169, a day away, with no warning. The
   restart routine's `schedule` does this to a station that queues a day ahead.
4. **`--soon` passes songs returned before an old checkpoint's latest hour** (open in NOTES.md). On
   the earlier build: hits is A, B, C, `queue hits hits`, `schedule jazz`, and a checkpoint. On this
   one, `add --soon hits N` gave N, A, B, C, against rule 4.
5. **After a restore, the deck's old file confirms new hours before they air** (README.md warns of
   it). Restore a backup from before hour 1, `queue` and `replay`: both songs counted, with exit 0.
6. **A very large `retire` slows every later command**, until the next checkpoint. After retiring the
   last 25,000 of 100,000 songs, `show`, `confirm` and `queue` each took 8 s, against 0.1 s for `show`
   before. That's far beyond a small station: after 9,000 of 10,000, `show` took 0.2 s.
