// What the owner is told.
import printf

// What was done is printed at once. Problems are kept for the end, where she'll see them.
pub type Report { pub readonly problems: List<Text> = [] }

pub fn Report.new() -> Report { Report {} }

pub fn Report.problem(edit self, message: Str) { @problems.push(printable(message)) }

pub fn say(line: Str) { Console.print(printable(line)) }

// File names can hold anything, including a terminal's escape codes.
fn printable(line: Str) -> Text { printf.replace_control_chars(line) }
