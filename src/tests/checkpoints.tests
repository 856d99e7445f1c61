// When a checkpoint is made, and what a crash can do to one.
import server/scenarios { check_all_or_nothing, power_loss }
import ../main { with_checkpoints, with_station }
import ./helpers { first_record, log_records, printed, rotation }
import ./writes { reads }

// Returns a confirmation that makes a checkpoint due, by putting a long name in the log a third
// time.
fn prepare_checkpoint() -> Text {
  long = "z".repeat(25_000)
  expect rotation("add new {long}") == printed("")
  expect rotation("schedule hits new gold hits").exit_code == 0
  "confirm 1 {long}"
}

test "a checkpoint is made once the log has grown" with scenarios {
  with_station(() => {
    before = first_record()
    command = prepare_checkpoint()
    expect first_record() == before
    expect rotation(command) == printed("confirmed\n")
    expect first_record() != before
  })
}

test "the log stays short, whichever command follows each power cut" with scenarios {
  first_command = each("init", "show", "retire z", "replay -", "confirm 1 a", "end-hour")
  with_checkpoints(() => {
    for _ in 0..12 {
      play = rotation("schedule hits").stdout
      expect rotation("confirm {play.trim()}") == printed("confirmed\n")
      power_loss()
      expect rotation(first_command).exit_code == Int(first_command == "retire z")
      expect log_records().size < 12
    }
  })
}

test "whatever fails during a checkpoint, the hour on air survives" with scenarios {
  with_station(() => check_all_or_nothing("data {prepare_checkpoint()}", reads: reads))
}
