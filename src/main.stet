// rotation DIR COMMAND
//
// Exits with 1 if something was refused, with 2 if the command line is wrong or a file can't be
// read or written, and with 3 if the command was done but its output was lost.
import cli
import error
import io
import system
import command/commands { Command }
import store/journal { Journal, usual_checkpoint_bytes }
import store/refusal { Refusal }

// Keeps a radio station's category rotations in the folder DIR.
data Options { folder: cli.File, command: Command }

Options is cli.Cli { folder as "DIR", command as "COMMAND" }

fn report(exit_code: u8, message: Str) -> u8 {
  io.report(exit_code, "rotation: {system.unquoted_line(message)}")
}

fn main() -> u8 { run(usual_checkpoint_bytes) }

fn run(checkpoint_bytes: Int) -> u8 {
  options = cli.read<Options>("rotation") catch e { return cli.report(e) }
  journal = Journal { folder: options.folder.path(), checkpoint_bytes }
  output = commands.run(journal, options.command) catch e {
    return match e {
      Refusal(refusal) => report(1, refusal.message())
      io.Error(problem) => report(2, "{problem}")
      error.Error(problem) => report(2, "{options.folder.text()}: {problem.operator_message()}")
    }
  }

  var exit_code: u8 = 0
  for refusal in output.refusals { exit_code = report(1, refusal) }
  io.write_stdout(output.text) catch e { return report(3, "done, but the output was lost: {e}") }

  exit_code
}
