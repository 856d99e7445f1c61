// A log or a count that's damaged, cut short or lost has to be reported.
import server/scenarios {
  CommandResult, power_loss, read_file_bytes, remove_file, run_command, write_file,
}
import ../main { with_checkpoints, with_station }
import ./helpers { printed, rotation, run_all }
import ./writes { Write, reads, start_hour }

const log_names: List<Text> = ["data/rotation.0", "data/rotation.1"]

// The log is in the fuller of its two files. This leaves out the zeros that pad it.
fn log_file() -> (Text, List<u8>) {
  files = log_names.map(name => (name, copy (read_file_bytes(name) else []).trim_chars("\u{0}")))
  files.max_by(file => file.1.size) else panic("there are two")
}

fn is_damaged(result: CommandResult) -> Bool {
  result.exit_code == 2 and result.stdout == "" and result.stderr.contains("damaged")
}

fn shown_state() -> List<Text> { reads.map(command => run_command(command).stdout) }

test "a damaged or lost log is reported, and never taken for an empty station" with scenarios {
  with_station(() => {
    start_hour()
    var log = read_file_bytes("data/rotation.0") else panic("the log is in this file")
    at = log.find_bytes("hits") else panic("the first add is in the log")
    log[at] = 'f'
    if each(true, false) {
      write_file("data/rotation.0", log)
    } else {
      remove_file("data/rotation.0")
    }

    expect is_damaged(rotation(each("show", "confirm 1 a", "init")))
  })
}

fn expect_every_cut_noticed() {
  start_hour()
  for song in ["a", "x"] {
    expect rotation("confirm 1 {song}") == printed("confirmed\n")
  }

  whole = rotation("show")
  (name, log) = log_file()
  for size in 0..log.size {
    write_file(name, log[..size])
    result = rotation("show")
    expect is_damaged(result) or result == whole
  }
}

test "wherever the log is cut short, that's reported, unless no command was lost" with scenarios {
  if each(true, false) {
    with_station(expect_every_cut_noticed)
  } else {
    with_checkpoints(expect_every_cut_noticed)
  }
}

fn expect_advice_to_hold() {
  run_all(["schedule hits hits", "confirm 1 a"])
  (name, log) = log_file()
  files = (log_names + ["data/saved-count"]).map(path => (path, read_file_bytes(path) else []))
  var helped = 0, lost = 0
  for size in 0..log.size {
    for (path, contents) in files { write_file(path, contents) }
    write_file(name, log[..size])
    report = rotation("show")
    if report.exit_code == 0 { continue }  // No command was lost.

    write_file("data/saved-count", "")
    if report.stderr.contains("empty the file saved-count") {
      expect rotation("show").exit_code == 0
      helped += 1
    } else {
      expect report.stderr.contains("the journal is damaged")
      expect is_damaged(rotation("show")) and is_damaged(rotation("init"))
      lost += 1
    }
  }

  expect helped > 0 and lost > 0
}

test "emptying the count helps a shortened log just when the report says so" with scenarios {
  if each(true, false) {
    with_station(expect_advice_to_hold)
  } else {
    with_checkpoints(expect_advice_to_hold)
  }
}

test "every command reports a lost or damaged last record, until it's given up" with scenarios {
  with_station(() => {
    before = rotation("show")
    expect rotation("add new last") == printed("")
    (name, log) = log_file()
    at = log.find_bytes("last") else panic("the last add is in the log")
    write_file(name, each(copy log[..at], concat([log[..at], "lost", log[at + 4..at + 9]])))
    for command in ["show", "hour", "why a", "init", "schedule hits", "end-hour", "show"] {
      result = rotation(command)
      expect is_damaged(result) and result.stderr.contains("only 2 of the 3 commands")
    }

    write_file("data/saved-count", "")
    expect rotation("show") == before
    expect rotation("add new last") == printed("")
  })
}

test "a confirmed play isn't lost unnoticed to a power cut and then a log that's cut short"
    with scenarios {
  with_station(() => {
    start_hour()
    (name, log) = log_file()
    expect rotation("confirm 1 a") == printed("confirmed\n")
    power_loss()
    write_file(name, log)
    expect is_damaged(rotation("hour"))
  })
}

test "whatever fails, a change that's been reported or shown isn't lost unnoticed" with scenarios {
  set_time_limit(120s)
  write = each(Write.all)
  with_station(() => {
    write.prepare()
    before = shown_state()
    logs = log_names.map(name => read_file_bytes(name) else [])
    result = simulate(() => run_command(write.arguments))
    power_loss()

    // A command that was interrupted may have been done all the same, and the next one shows that.
    if result.exit_code != 0 or result.stderr != "" {
      if shown_state() == before { return }
      power_loss()
    }

    for index, name in log_names { write_file(name, logs[index]) }
    expect is_damaged(rotation("show"))
  })
}

test "a copy that stopped before it reached the count is reported" with scenarios {
  with_station(() => {
    before = rotation("show")
    remove_file("data/saved-count")
    expect is_damaged(rotation(each("show", "init", "end-hour")))

    write_file("data/saved-count", "")
    expect rotation("show") == before
  })
}

test "a station that has lost both of its log's files isn't taken for a wrong folder"
    with scenarios {
  with_station(() => {
    for name in log_names { remove_file(name) }
    expect is_damaged(rotation("show"))
  })
}

test "whichever of its files are lost, a station is whole or is reported as damaged"
    with scenarios {
  names = log_names + ["data/saved-count"]
  lost = names.filter(_ => each(true, false))
  if lost == names { return }  // Nothing is left to tell that there was a station.

  command = each("show", "init", "confirm 1 a")
  with_checkpoints(() => {
    start_hour()
    expect rotation("confirm 1 a") == printed("confirmed\n")
    whole = shown_state()
    for name in lost { remove_file(name) }
    result = rotation(command)
    expect is_damaged(result) or (result.exit_code == 0 and shown_state() == whole)
  })
}
