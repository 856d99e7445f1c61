// The scenes that run the real main on a simulated machine, and the tests of its command line. The
// other tests that use them are in src/tests, with a file for each topic.
import server/scenarios { CommandResult, run_command, start_command }
import ./tests/helpers { printed, rotation, run_all }

pub fn with_empty_disk(scene: fn()) { scenarios.run(main, autostart: false, scene) }

// Runs a scene with a station that has a, b and c in hits, and x and y in gold.
pub fn with_station(scene: fn()) {
  with_empty_disk(() => {
    make_station()
    scene()
  })
}

// The same, but a checkpoint is due after every few commands that write.
pub fn with_checkpoints(scene: fn()) {
  scenarios.run(checkpointing_main, autostart: false, () => {
    make_station()
    scene()
  })
}

// Runs a scene with a station that has these songs in hits.
pub fn with_hits(songs: Str, scene: fn()) {
  with_empty_disk(() => {
    run_all(["init"])
    expect rotation("add hits {songs}") == printed("")
    scene()
  })
}

fn checkpointing_main() -> u8 { run(checkpoint_bytes: 1) }

fn make_station() {
  created = "journal: rotation wasn't in data, so a new empty one was created there\n"
  expect rotation("init") == CommandResult { stderr: created }
  expect rotation("add hits a b c") == printed("")
  expect rotation("add gold x y") == printed("")
}

test "the help mentions --soon" with scenarios {
  with_station(() => {
    expect run_command(each("--help", "data add --help")).stdout.contains("--soon")
  })
}

test "the help says that a replay waits for the end of its input" with scenarios {
  with_station(() => {
    help = run_command(each("--help", "data replay --help")).stdout
    expect help.contains("nothing is confirmed until the input ends")
  })
}

test "a wrong command line or folder exits with 2" with scenarios {
  with_station(() => {
    for command in [
      "add hits", "add --soon hits", "add hits ''", "add hits ' a'", "add 'a\tb' d", "move a b",
      "x",
    ] {
      expect rotation(command).exit_code == 2
    }

    expect run_command("typo show") == CommandResult {
      exit_code: 2,
      stderr: "rotation: typo: there's no station in that folder, and init makes one\n",
    }
  })
}

test "output that's lost exits with 3" with scenarios {
  with_station(() => {
    process = start_command("data show")
    process.close_output()
    expect process.wait_for_exit(1m) == 3
  })
}
