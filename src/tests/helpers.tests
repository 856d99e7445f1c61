// Helpers that run a command on the station in data/, say what to expect of it, and read its log.
import server/scenarios { CommandResult, main_host, run_command }
import server/wal

pub fn rotation(arguments: Str) -> CommandResult { run_command("data {arguments}") }

pub fn run_all(commands: [Str]) {
  for command in commands { expect rotation(command).exit_code == 0 }
}

pub fn printed(stdout: Str) -> CommandResult { CommandResult { stdout } }

pub fn lines(texts: [Str]) -> CommandResult { printed("{texts.join("\n")}\n") }

pub fn refused(message: Str) -> CommandResult {
  CommandResult { exit_code: 1, stderr: "rotation: {message}\n" }
}

pub fn log_records() -> List<List<u8>> {
  main_host().run_function(() => {
    var records = List<List<u8>>()
    wal.read("data", "rotation", record => {
      records.push(copy record)
      true
    })

    records
  })
}

// A checkpoint starts the log afresh, so nothing else changes this.
pub fn first_record() -> List<u8> { log_records()[0] }
