// What `why` says of a song.
import server/scenarios
import ../main { with_station }
import ./helpers { lines, printed, refused, rotation, run_all }

test "why follows a picked song through its hour" with scenarios {
  with_station(() => {
    expect rotation("schedule gold hits hits") == printed("1 x\n1 a\n1 b\n")
    expect rotation("confirm 1 a") == printed("confirmed\n")
    expect rotation("why a") == lines([
      `"a" was picked for slot 2 of hour 1: it was number 1 in hits.`,
      "Its play was confirmed, which moved it to the back.",
      "It's now number 3 in hits.",
      "It has aired 1 time, most recently in hour 1.",
    ])
    expect rotation("why b") == lines([
      `"b" was picked for slot 3 of hour 1: it was number 2 in hits.`,
      "Its play hasn't been confirmed, so it keeps its place at the front.",
      "It's now number 1 in hits.",
      "It has never aired.",
    ])

    expect rotation("end-hour") == printed("")
    expect rotation("why b").stdout.lines()[1]
      == "The hour ended before it aired, which returned it to the front."
  })
}

test "why explains a song that wasn't picked, even after later edits" with scenarios {
  with_station(() => {
    expect rotation("why z") == refused(`"z" has never been added`)
    expect rotation("why a").stdout.lines()[0]
      == `"a" hasn't been picked: no hour has been scheduled.`

    run_all(["schedule hits hits", "end-hour", "move c 1", "retire x", "add hits z"])
    expect rotation("why c") == lines([
      `"c" wasn't picked for hour 1: it was number 3 in hits, and the hour took the first 2.`,
      "It's now number 1 in hits.",
      "It has never aired.",
    ])
    expect rotation("why x") == lines([
      `"x" wasn't picked for hour 1: the hour had no slot for gold.`,
      "It's now retired.",
      "It has never aired.",
    ])
    expect rotation("why z").stdout.lines()[0]
      == `"z" wasn't picked for hour 1: it wasn't in rotation when the hour was scheduled.`
  })
}

test "why says what was waiting when the latest hour was queued, even once it has aired"
    with scenarios {
  with_station(() => {
    run_all(["queue hits gold", "queue hits", "confirm 1 a", "retire x"])
    expect rotation("why a") == lines([
      `"a" wasn't picked for hour 2: it was already scheduled for hour 1.`,
      "It's now number 3 in hits.",
      "It has aired 1 time, most recently in hour 1.",
    ])
    expect rotation("why x").stdout.lines()[0]
      == `"x" wasn't picked for hour 2: it was already scheduled for hour 1.`
    expect rotation("why b").stdout.lines()[0]
      == `"b" was picked for slot 1 of hour 2: it was number 2 in hits.`
    expect rotation("why c").stdout.lines()[0]
      == `"c" wasn't picked for hour 2: it was number 3 in hits, `
        + "and the hour took the first 1 that weren't already scheduled."
  })
}
