// Scheduling, queueing and ending hours.
import server/scenarios { write_file }
import ../main { with_hits, with_station }
import ./helpers { lines, printed, refused, rotation }

test "an hour airs, and the song that the deck skipped is first in the next" with scenarios {
  with_station(() => {
    expect rotation("hour") == printed("no hour has been scheduled\n")
    expect rotation("schedule hits gold hits") == printed("1 a\n1 x\n1 b\n")
    expect rotation("confirm 1 b") == printed("confirmed\n")
    expect rotation("confirm 1 b") == printed("already confirmed\n")
    expect rotation("show hits") == printed("hits\n  1. a (scheduled)\n  2. c\n  3. b\n")
    expect rotation("confirm 1 x") == printed("confirmed\n")
    expect rotation("hour")
      == printed("hour 1\n  1. a (scheduled)\n  2. x (aired)\n  3. b (aired)\n")
    expect rotation("schedule hits hits gold") == printed("2 a\n2 c\n2 y\n")
  })
}

test "neither a refused move nor a refused schedule disturbs the hour on air" with scenarios {
  with_station(() => {
    expect rotation("schedule hits") == printed("1 a\n")
    expect rotation("move a 3") == refused(`"a" is still to air in hour 1, so it can't be moved`)
    expect rotation("move c 1")
      == refused(`that would be ahead of "a", which is still to air in hour 1`)
    expect rotation("schedule gold gold gold")
      == refused("gold has only 2 songs, and that hour needs more")
    expect rotation("confirm 1 a") == printed("confirmed\n")
  })
}

test "hours are queued ahead, and edited while they wait" with scenarios {
  with_hits("A B C D E F G", () => {
    expect rotation("queue hits hits") == printed("1 A\n1 B\n")
    expect rotation("queue hits hits hits") == printed("2 C\n2 D\n2 E\n")
    write_file("deck.log", "1 A\n2 C\n1 B\n")
    expect rotation("replay deck.log") == printed("3 confirmed, 0 already confirmed, 0 refused\n")
    expect rotation("queue hits hits") == printed("3 F\n3 G\n")
    expect rotation("retire D") == printed("")
    expect rotation("hour") == lines([
      "hour 2",
      "  1. C (aired)",
      "  2. D (pulled)",
      "  3. E (scheduled)",
      "hour 3",
      "  1. F (scheduled)",
      "  2. G (scheduled)",
    ])
  })
}

test "a refused hour ends none, and a scheduled one ends them all" with scenarios {
  with_station(() => {
    expect rotation("queue hits gold") == printed("1 a\n1 x\n")
    expect rotation("queue hits") == printed("2 b\n")
    before = rotation("hour")
    expect rotation("queue hits gold gold")
      == refused("gold has only 1 song left to queue, and that hour needs more")
    expect rotation("schedule gold gold gold").exit_code == 1
    expect rotation("hour") == before

    expect rotation("schedule hits") == printed("3 a\n")
    expect rotation("hour") == printed("hour 3\n  1. a (scheduled)\n")
  })
}

test "a queued hour can be cancelled, and the others stay open" with scenarios {
  with_station(() => {
    for _ in 1..=3 { expect rotation("queue hits").exit_code == 0 }
    for hour in [Int.min_value(), 0, 4] {
      expect rotation("end-hour {hour}") == refused("hour {hour} hasn't been scheduled")
    }

    for _ in 1..=2 {
      expect rotation("end-hour 2") == printed("")
      expect rotation("hour")
        == lines(["hour 1", "  1. a (scheduled)", "hour 3", "  1. c (scheduled)"])
    }

    expect rotation("end-hour 3") == printed("")
    expect rotation("hour") == printed("hour 1\n  1. a (scheduled)\n")
    expect rotation("end-hour") == printed("")
    expect rotation("hour") == printed("hour 3\n  1. c (returned)\n")
    expect rotation("queue hits hits hits") == printed("4 a\n4 b\n4 c\n")
  })
}

test "README.md's example gives the output that it shows" with scenarios {
  with_hits("'Call Me' Rapture Atomic", () => {
    expect rotation("add gold Respect Superstition") == printed("")
    expect rotation("queue hits gold hits") == lines(["1 Call Me", "1 Respect", "1 Rapture"])
    expect rotation("confirm 1 'Call Me'") == printed("confirmed\n")
    write_file("deck.log", "1 Call Me\n1 Respect\n")
    expect rotation("replay deck.log") == printed("1 confirmed, 1 already confirmed, 0 refused\n")
    expect rotation("end-hour") == printed("")
    expect rotation("hour") == lines([
      "hour 1",
      "  1. Call Me (aired)",
      "  2. Respect (aired)",
      "  3. Rapture (returned)",
    ])
    expect rotation("queue hits gold hits") == lines(["2 Rapture", "2 Superstition", "2 Atomic"])
    expect rotation("show hits")
      == lines(["hits", "  1. Rapture (scheduled)", "  2. Atomic (scheduled)", "  3. Call Me"])
  })
}
