// These tests run the real main on a simulated machine.
import server/scenarios {
  CommandResult, check_all_or_nothing, check_concurrent, power_loss, run_command, set_disk_fault,
  start_command, write_file,
}
import ./tests/helpers { first_record, log_records, printed, rotation, run_all }
import ./tests/writes { Write, reads, start_hour }

// Runs a scene with a station that has a, b and c in hits, and x and y in gold.
pub fn with_station(scene: fn()) {
  scenarios.run(main, autostart: false, () => {
    make_station()
    scene()
  })
}

// The same, but a checkpoint is due after every few commands that write.
pub fn with_checkpoints(scene: fn()) {
  scenarios.run(checkpointing_main, autostart: false, () => {
    make_station()
    scene()
  })
}

// Runs a scene with a station that has these songs in hits.
pub fn with_hits(songs: Str, scene: fn()) {
  scenarios.run(main, autostart: false, () => {
    run_all(["init"])
    expect rotation("add hits {songs}") == printed("")
    scene()
  })
}

fn checkpointing_main() -> u8 { run(checkpoint_bytes: 1) }

fn make_station() {
  created = "journal: rotation wasn't in data, so a new empty one was created there\n"
  expect rotation("init") == CommandResult { stderr: created }
  expect rotation("add hits a b c") == printed("")
  expect rotation("add gold x y") == printed("")
}

test "the help mentions --soon" with scenarios {
  with_station(() => {
    expect run_command(each("--help", "data add --help")).stdout.contains("--soon")
  })
}

test "the help says that a replay waits for the end of its input" with scenarios {
  with_station(() => {
    help = run_command(each("--help", "data replay --help")).stdout
    expect help.contains("nothing is confirmed until the input ends")
  })
}

test "a wrong command line or folder exits with 2" with scenarios {
  with_station(() => {
    for command in [
      "add hits", "add --soon hits", "add hits ''", "add hits ' a'", "add 'a\tb' d", "move a b",
      "x",
    ] {
      expect rotation(command).exit_code == 2
    }

    expect run_command("typo show") == CommandResult {
      exit_code: 2,
      stderr: "rotation: typo: there's no station in that folder, and init makes one\n",
    }
  })
}

test "output that's lost exits with 3" with scenarios {
  with_station(() => {
    process = start_command("data show")
    process.close_output()
    expect process.wait_for_exit(1m) == 3
  })
}

test "after a power cut mid-hour, the unaired songs are first in line" with scenarios {
  with_station(() => {
    expect rotation("schedule hits gold hits hits") == printed("1 a\n1 x\n1 b\n1 c\n")
    expect rotation("confirm 1 b") == printed("confirmed\n")
    power_loss()

    // The deck played x too, but the power failed before it could say so.
    write_file("deck", "1 b\n1 x\n")
    expect rotation("replay deck") == printed("1 confirmed, 1 already confirmed, 0 refused\n")
    power_loss()
    expect rotation("schedule hits hits gold hits") == printed("2 a\n2 c\n2 y\n2 b\n")
  })
}

fn check_whole(command: Str) { check_all_or_nothing(command, reads: reads) }

test "whatever fails, a command is done completely or not at all" with scenarios {
  set_time_limit(120s)
  write = each(Write.all)
  with_station(() => {
    write.prepare()
    check_whole(write.arguments)
  })
}

test "an hour that's shown after its schedule was killed survives a power cut" with scenarios {
  with_station(() => {
    // It's killed between writing its record and syncing it.
    simulate(replay: "crash(Disk.sync, 2)", () => { _ = rotation("schedule hits gold") })
    shown = printed("hour 1\n  1. a (scheduled)\n  2. x (scheduled)\n")
    expect rotation("hour") == shown

    power_loss()
    expect rotation("hour") == shown
    expect rotation("confirm 1 a") == printed("confirmed\n")
  })
}

test "whatever failed before it, a power cut doesn't take back what a command shows"
    with scenarios {
  set_time_limit(120s)
  write = each(Write.all)
  look = each("show", "hour", "why a")
  with_station(() => {
    write.prepare()
    simulate(() => { _ = run_command(write.arguments) })
    shown = rotation(look)
    expect shown.exit_code == 0

    power_loss()
    after = rotation(look)
    expect after.exit_code == 0 and after.stdout == shown.stdout
  })
}

test "whatever fails during the first command, which makes the count, the station works"
    with scenarios {
  scenarios.run(main, autostart: false, () => {
    expect rotation("init").exit_code == 0
    check_whole("data add hits a b")
  })
}

test "whatever fails during init, running it again makes the station" with scenarios {
  scenarios.run(main, autostart: false, () => check_all_or_nothing("data init", reads: reads))
}

// Returns a confirmation that makes a checkpoint due, by putting a long name in the log a third
// time.
fn prepare_checkpoint() -> Text {
  long = "z".repeat(25_000)
  expect rotation("add new {long}") == printed("")
  expect rotation("schedule hits new gold hits").exit_code == 0
  "confirm 1 {long}"
}

test "a checkpoint is made once the log has grown" with scenarios {
  with_station(() => {
    before = first_record()
    command = prepare_checkpoint()
    expect first_record() == before
    expect rotation(command) == printed("confirmed\n")
    expect first_record() != before
  })
}

test "the log stays short, whichever command follows each power cut" with scenarios {
  first_command = each("init", "show", "retire z", "replay -", "confirm 1 a", "end-hour")
  with_checkpoints(() => {
    for _ in 0..12 {
      play = rotation("schedule hits").stdout
      expect rotation("confirm {play.trim()}") == printed("confirmed\n")
      power_loss()
      expect rotation(first_command).exit_code == Int(first_command == "retire z")
      expect log_records().size < 12
    }
  })
}

test "whatever fails during a checkpoint, the hour on air survives" with scenarios {
  with_station(() => check_whole("data {prepare_checkpoint()}"))
}

test "two commands at once act as if one ran after the other" with scenarios {
  set_time_limit(120s)
  write = each(Write.all)
  other = each("data show", "data add hits f", "data schedule gold", "data confirm 1 a")
  with_station(() => {
    write.prepare()
    check_concurrent(write.arguments, other, reads: reads)
  })
}

test "a queue that overlaps another queue, a play or an edit acts as if they took turns"
    with scenarios {
  other = each("data queue hits gold", "data confirm 1 a", "data retire c", "data end-hour")
  with_station(() => {
    start_hour()
    check_concurrent("data queue hits", other, reads: reads)
  })
}

test "a full disk doesn't confirm a play" with scenarios {
  with_station(() => {
    start_hour()
    before = rotation("show")
    set_disk_fault(:full)
    failed = rotation("confirm 1 a")
    expect failed.exit_code == 2 and failed.stdout == ""

    set_disk_fault(:ok)
    expect rotation("show") == before
    expect rotation("confirm 1 a") == printed("confirmed\n")
  })
}

test "a failing disk stops show only if there's a change that it can't make safe" with scenarios {
  with_station(() => {
    before = rotation("show")
    set_disk_fault(:error, optional: true)
    expect rotation("show") == before

    set_disk_fault(:ok)
    simulate(replay: "crash(Disk.sync, 2)", () => { _ = rotation("retire a") })
    set_disk_fault(:error)
    failed = rotation("show")
    expect failed.exit_code == 2 and failed.stdout == ""

    set_disk_fault(:ok)
    expect rotation("show hits").stdout == "hits\n  1. b\n  2. c\n"
  })
}
