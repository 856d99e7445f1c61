// Helpers that run a command on the station in data/, and say what to expect of it.
import server/scenarios { CommandResult, run_command }

pub fn rotation(arguments: Str) -> CommandResult { run_command("data {arguments}") }

pub fn run_all(commands: [Str]) {
  for command in commands { expect rotation(command).exit_code == 0 }
}

pub fn printed(stdout: Str) -> CommandResult { CommandResult { stdout } }

pub fn lines(texts: [Str]) -> CommandResult { printed("{texts.join("\n")}\n") }

pub fn refused(message: Str) -> CommandResult {
  CommandResult { exit_code: 1, stderr: "rotation: {message}\n" }
}
