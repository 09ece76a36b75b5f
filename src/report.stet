// What the owner is told.
import io
import printf

// What was done is said at once. What's waiting and what went wrong are kept for the end.
pub type Report { waiting: List<Text> = [], problems: Set<Text> = Set(), has_warned: Bool = false }

pub fn Report.new() -> Report { Report {} }

pub fn Report.set_waiting(edit self, take lines: List<Text>) { @waiting = lines }

// It's said once, however often it's met.
pub fn Report.problem(edit self, message: Str) { @problems.add(message) }

// A problem that's said at once, in case the run is cut short.
pub fn Report.warn(edit self, message: Str) {
  complain(message)
  @has_warned = true
}

pub fn Report.has_problems(self) -> Bool { @has_warned or not @problems.is_empty() }

pub fn Report.print(self) {
  for line in @waiting { say(line) }
  for problem in @problems { complain(problem) }
}

fn complain(message: Str) { io.print_error("standin: {printable(message)}") }

pub fn say(line: Str) { Console.print(printable(line)) }

// File names can hold anything, including a terminal's escape codes.
fn printable(line: Str) -> Text { printf.replace_control_chars(line) }
