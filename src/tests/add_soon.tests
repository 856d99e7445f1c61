// Where `add --soon` puts its songs.
import server/scenarios { power_loss }
import ../main { with_checkpoints, with_hits, with_station }
import ./helpers { first_record, lines, printed, refused, rotation, run_all }

test "--soon adds songs at the front, in the order given" with scenarios {
  with_hits("A B C", () => {
    expect rotation("add --soon hits N M") == printed("")
    expect rotation("add --soon hits P B") == refused(`"B" is already in hits`)
    expect rotation("add --soon hits P P") == refused(`"P" is already in hits`)
    expect rotation("add --soon hits Q") == printed("")
    expect rotation("add --soon gold H G") == printed("")
    expect rotation("show")
      == printed("gold\n  1. H\n  2. G\nhits\n  1. Q\n  2. N\n  3. M\n  4. A\n  5. B\n  6. C\n")
    expect rotation("queue hits gold hits") == printed("1 Q\n1 H\n1 N\n")
  })
}

test "--soon brings a retired song back at the front, with its plays" with scenarios {
  with_station(() => {
    run_all(["schedule hits hits", "confirm 1 a", "retire a b", "add --soon gold a b"])
    expect rotation("why a").stdout.lines()[2..]
      == ["It's now number 1 in gold.", "It has aired 1 time, most recently in hour 1."]
    expect rotation("confirm 1 b") == refused(`"b" was retired, which pulled it from hour 1`)
  })
}

test "songs that are added soon go behind the waiting ones, and to the back once they air"
    with scenarios {
  with_station(() => {
    run_all(["queue hits", "queue hits gold"])
    before = rotation("hour")
    expect rotation("add --soon hits n") == printed("")
    expect rotation("hour") == before
    expect rotation("show hits")
      == lines(["hits", "  1. a (scheduled)", "  2. b (scheduled)", "  3. n", "  4. c"])
    expect rotation("queue hits") == printed("3 n\n")
    expect rotation("confirm 3 n") == printed("confirmed\n")
    expect rotation("show hits") == lines(["hits", "  1. a", "  2. b", "  3. c", "  4. n"])
  })
}

test "--soon adds behind returned songs, however long ago they were scheduled" with scenarios {
  with_checkpoints(() => {
    run_all(["schedule hits hits"])
    first = first_record()
    for _ in 0..12 { run_all(["schedule gold"]) }
    expect first_record() != first

    power_loss()
    expect rotation("add --soon hits n") == printed("")
    expect rotation("schedule hits hits hits hits") == printed("14 a\n14 b\n14 n\n14 c\n")
  })
}

test "--soon doesn't follow a returned song that was moved back" with scenarios {
  with_station(() => {
    run_all(["schedule hits hits", "end-hour", "move a 3", "add --soon hits n"])
    expect rotation("show hits") == lines(["hits", "  1. b", "  2. n", "  3. c", "  4. a"])
  })
}

test "--soon doesn't follow a returned song that others were moved ahead of" with scenarios {
  with_hits("A B C D", () => {
    run_all(["queue hits", "end-hour", "move B 1", "move C 2", "move D 3", "add --soon hits N"])
    expect rotation("show") == lines(["hits", "  1. N", "  2. B", "  3. C", "  4. D", "  5. A"])
  })
}

test "--soon follows the returned songs that a move didn't pass" with scenarios {
  with_hits("A B C D", () => {
    run_all(["queue hits hits", "end-hour", "move D 2", "add --soon hits N"])
    expect rotation("show") == lines(["hits", "  1. A", "  2. N", "  3. D", "  4. B", "  5. C"])
  })
}
