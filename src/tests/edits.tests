// Adding, moving and retiring songs.
import server/scenarios
import ../main { with_station }
import ./helpers { lines, printed, refused, rotation, run_all }

test "programmers add, move and retire songs" with scenarios {
  with_station(() => {
    expect rotation("add hits 'Björk - Jóga'") == printed("")
    expect rotation("move c 1") == printed("")
    expect rotation("retire a x") == printed("")
    expect rotation("show") == printed("gold\n  1. y\nhits\n  1. c\n  2. b\n  3. Björk - Jóga\n")
    expect rotation("show gold") == printed("gold\n  1. y\n")
  })
}

test "an edit that's refused changes nothing" with scenarios {
  with_station(() => {
    before = rotation("show")
    expect rotation("add gold z a") == refused(`"a" is already in hits`)
    expect rotation("add gold z z") == refused(`"z" is already in gold`)
    expect rotation("retire a z") == refused(`"z" isn't in any category`)
    expect rotation("move a 4") == refused("hits has only positions 1 to 3")
    expect rotation("show jazz") == refused("there's no category called jazz")
    expect rotation("show") == before
  })
}

test "songs are added, moved and pulled while an hour is on air" with scenarios {
  with_station(() => {
    expect rotation("schedule hits hits") == printed("1 a\n1 b\n")
    for command in ["retire a", "add hits a", "move a 2"] {
      expect rotation(command) == printed("")
    }

    expect rotation("show hits") == printed("hits\n  1. b (scheduled)\n  2. a\n  3. c\n")
    expect rotation("confirm 1 a") == refused(`"a" was retired, which pulled it from hour 1`)
    expect rotation("hour") == printed("hour 1\n  1. a (pulled)\n  2. b (scheduled)\n")
    expect rotation("why a") == lines([
      `"a" was picked for slot 1 of hour 1: it was number 1 in hits.`,
      "It was retired before it aired, which pulled it from the hour.",
      "It's now number 2 in hits.",
      "It has never aired.",
    ])
  })
}

test "a returned song keeps its place ahead of waiting ones, and can only move behind them"
    with scenarios {
  with_station(() => {
    run_all(["queue hits", "queue hits", "end-hour"])
    expect rotation("show hits") == printed("hits\n  1. a\n  2. b (scheduled)\n  3. c\n")
    expect rotation(each("move a 1", "move c 1", "move c 2"))
      == refused(`that would be ahead of "b", which is still to air in hour 2`)
    expect rotation("move a 2") == printed("")
    expect rotation("show hits") == printed("hits\n  1. b (scheduled)\n  2. a\n  3. c\n")
  })
}
