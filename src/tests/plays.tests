// Confirming a play, in time or late.
import server/scenarios
import ../main { with_hits, with_station }
import ./helpers { lines, printed, refused, rotation, run_all }

test "a confirmation for a song that isn't scheduled is refused" with scenarios {
  with_station(() => {
    expect rotation("confirm 1 a") == refused("hour 1 hasn't been scheduled")
    expect rotation("schedule hits") == printed("1 a\n")
    expect rotation("confirm 1 b") == refused(`"b" wasn't scheduled in that hour`)
    expect rotation("end-hour") == printed("")
    expect rotation("confirm 1 b") == refused(`"b" wasn't scheduled in that hour`)
    expect rotation("hour") == printed("hour 1\n  1. a (returned)\n")
    expect rotation("schedule hits") == printed("2 a\n")
    expect rotation("confirm 1 a") == refused(`hour 1 is over, with no play of "a"`)
  })
}

test "a late play is like any other, but ends and reopens no hour" with scenarios {
  with_station(() => {
    run_all(["queue gold", "queue hits hits", "end-hour 2"])
    for answer in ["confirmed\n", "already confirmed\n"] {
      expect rotation("confirm 2 a") == printed(answer)
      expect rotation("hour") == lines(["hour 1", "  1. x (scheduled)"])
      expect rotation("show hits") == lines(["hits", "  1. b", "  2. c", "  3. a"])
    }

    run_all(["end-hour"])
    expect rotation("hour") == lines(["hour 2", "  1. a (aired)", "  2. b (returned)"])
    expect rotation("why a") == lines([
      `"a" was picked for slot 1 of hour 2: it was number 1 in hits.`,
      "Its play was confirmed, which moved it to the back.",
      "It's now number 3 in hits.",
      "It has aired 1 time, most recently in hour 2.",
    ])
  })
}

test "after a schedule, a late play counts unless its song was picked again" with scenarios {
  with_hits("A B C D", () => {
    expect rotation("queue hits hits") == printed("1 A\n1 B\n")
    expect rotation("move D 2")
      == refused(`that would be ahead of "B", which is still to air in hour 1`)
    expect rotation("schedule hits") == printed("2 A\n")
    expect rotation("confirm 1 B") == printed("confirmed\n")
    expect rotation("confirm 1 A") == refused(`hour 1 is over, with no play of "A"`)
    expect rotation("why B") == lines([
      `"B" wasn't picked for hour 2: it was number 2 in hits, and the hour took the first 1.`,
      "It's now number 4 in hits.",
      "It has aired 1 time, most recently in hour 1.",
    ])
  })
}
