// The commands that write, for the tests that try each of them with crashes, damage or a second
// command.
import server/scenarios { write_file }
import ./helpers { printed, rotation }

// Every command that writes, and how many hours have been opened when it's run.
pub table Write | arguments: Str             | open_hours: Int {
  add           | "data add hits d e"        | 0
  add_soon      | "data add --soon hits d e" | 1
  retire        | "data retire a x"          | 0
  pull          | "data retire a x"          | 1
  move          | "data move c 1"            | 0
  first_hour    | "data schedule hits gold"  | 0
  next_hour     | "data schedule hits hits"  | 2
  queue         | "data queue hits gold"     | 1
  confirm       | "data confirm 1 b"         | 1
  move_on       | "data confirm 2 c"         | 2
  late          | "data confirm 1 a"         | 2
  replay        | "data replay deck"         | 1
  end_oldest    | "data end-hour"            | 1
  end_given     | "data end-hour 2"          | 2
}

pub fn Write.prepare(self) {
  if @open_hours > 0 { start_hour() }
  if @open_hours > 1 { expect rotation("queue hits gold") == printed("2 c\n2 y\n") }
  if self == :late { expect rotation("end-hour") == printed("") }
}

pub fn start_hour() {
  expect rotation("schedule hits gold hits") == printed("1 a\n1 x\n1 b\n")
  write_file("deck", "1 a\n1 x\n")
}

// The commands that show what a write has done.
pub const reads: List<Text> = ["data show", "data hour"]
