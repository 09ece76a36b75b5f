// What the owner is told.
import io
import printf

// What was done is said at once. What's waiting and what went wrong are kept for the end.
pub type Report { waiting: List<Text> = [], problems: List<Text> = [] }

pub fn Report.new() -> Report { Report {} }

pub fn Report.set_waiting(edit self, take lines: List<Text>) { @waiting = lines }

pub fn Report.problem(edit self, message: Str) { @problems.push(message) }

pub fn Report.has_problems(self) -> Bool { not @problems.is_empty() }

pub fn Report.print(self) {
  for line in @waiting { say(line) }
  for problem in @problems { io.print_error("standin: {printable(problem)}") }
}

pub fn say(line: Str) { Console.print(printable(line)) }

// File names can hold anything, including a terminal's escape codes.
fn printable(line: Str) -> Text { printf.replace_control_chars(line) }
