// Replaying the deck's file, whose lines may be repeated, late, wrong or torn.
import server/scenarios { CommandResult, run_command, write_file }
import ../main { with_hits, with_station }
import ./helpers { lines, printed, refused, rotation, run_all }

test "the deck's file can be replayed again, even hours later" with scenarios {
  with_station(() => {
    expect rotation("schedule hits hits gold") == printed("1 a\n1 b\n1 x\n")
    expect rotation("confirm 1 a") == printed("confirmed\n")
    write_file("deck", "\u{feff}1 a\r\n\r\n1 b")
    expect rotation("replay deck") == printed("1 confirmed, 1 already confirmed, 0 refused\n")

    expect rotation("schedule hits hits hits") == printed("2 c\n2 a\n2 b\n")
    before = rotation("show")
    expect rotation("replay deck") == printed("0 confirmed, 2 already confirmed, 0 refused\n")
    expect rotation("show") == before
  })
}

test "the hourly replay counts a play that was missed before its hour ended" with scenarios {
  with_hits("A B C D E F", () => {
    run_all(["queue hits hits", "queue hits hits", "confirm 1 A", "confirm 2 C"])
    write_file("deck.log", "1 A\n1 B\n2 C\n")
    expect rotation("replay deck.log") == printed("1 confirmed, 2 already confirmed, 0 refused\n")
    expect rotation("queue hits hits") == printed("3 E\n3 F\n")
  })
}

test "a replay reports its bad lines, and keeps the good ones" with scenarios {
  with_station(() => {
    expect rotation("schedule hits hits") == printed("1 a\n1 b\n")
    expect run_command("data replay -", input: "1 c\n\u{0}\u{0}\n1 a\n") == CommandResult {
      exit_code: 1,
      stdout: "1 confirmed, 0 already confirmed, 2 refused\n",
      stderr: "rotation: line 1: \"c\" wasn't scheduled in that hour\n"
        + "rotation: line 2: expected an hour's number, a space and a song\n",
    }

    expect rotation("show hits") == printed("hits\n  1. b (scheduled)\n  2. c\n  3. a\n")
    expect rotation("replay nothing")
      == CommandResult { exit_code: 2, stderr: "rotation: \"nothing\": no such file or folder\n" }
  })
}

test "a song that has lost its priority can still be confirmed late" with scenarios {
  with_hits("A B C D E", () => {
    run_all(["queue hits hits hits", "end-hour", "move E 2", "add --soon hits N"])
    write_file("deck.log", "1 B\n1 B\n1 D\n1 C")
    result = rotation("replay deck.log")
    expect result.exit_code == 1
    expect result.stdout == "1 confirmed, 1 already confirmed, 2 refused\n"
    expect rotation("show")
      == lines(["hits", "  1. A", "  2. N", "  3. E", "  4. C", "  5. D", "  6. B"])
  })
}

test "a line that a power cut tore doesn't confirm the wrong song" with scenarios {
  with_station(() => {
    expect rotation("add new Call 'Call Me'") == printed("")
    expect rotation("schedule new new") == printed("1 Call\n1 Call Me\n")
    torn = run_command("data replay -", input: each("1 Call", "1 Call ", "1 Call M"))
    expect torn.exit_code == 1 and torn.stdout == "0 confirmed, 0 already confirmed, 1 refused\n"
    expect run_command("data replay -", input: "1 Call\n1 Call Me")
      == printed("2 confirmed, 0 already confirmed, 0 refused\n")
  })
}

test "a torn line is refused for an open hour that isn't the latest" with scenarios {
  with_station(() => {
    run_all(["add new Call 'Call Me'", "queue new new", "queue hits"])
    expect run_command("data replay -", input: "1 Call").stdout
      == "0 confirmed, 0 already confirmed, 1 refused\n"
    expect run_command("data replay -", input: "1 Call\n2 a")
      == printed("2 confirmed, 0 already confirmed, 0 refused\n")
  })
}

test "a late play is refused on a last line with no ending, unless it's a repeat" with scenarios {
  with_station(() => {
    run_all(["add new Call 'Call Me'", "schedule new new", "schedule hits"])
    expect run_command("data replay -", input: "1 Call") == CommandResult {
      ..refused("line 1: it has no line ending, and may be the start of another song's name"),
      stdout: "0 confirmed, 0 already confirmed, 1 refused\n",
    }

    expect run_command("data replay -", input: "1 Call Me\n1 Call Me")
      == printed("1 confirmed, 1 already confirmed, 0 refused\n")
  })
}
