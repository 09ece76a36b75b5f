// What the owner does and sees, on a simulated machine. Each video holds the path that it began at.
import file_details
import io
import tasks
import unix { Metadata }
import server/scenarios { CommandResult, main_host, read_file, run_command, write_file }
import /src/places { Place }

// Lines that the program often prints.
pub const red_is_done = "Red has nothing waiting.\n"
pub const all_done = "{red_is_done}Blue has nothing waiting.\n"
pub const cleared_one = "Cleared 1 file from Discard.\n"

// How the list ends when these files stand for nothing.
pub fn left_alone(paths: [Str]) -> Text {
  listed = paths.map(path => "  {path}\n").join("")
  "These are in the tree, but stand for nothing and are left alone:\n{listed}"
}

pub fn film(paths: [Str]) {
  for path in paths { write_file(path, path) }
}

// Writes what plain `cp` makes of a stand-in.
pub fn leave_spares(paths: [Str], size: Size = 7) {
  for path in paths { write_file(path, "\0".repeat(size)) }
}

pub fn make_folders(paths: [Str]) {
  main_host().run_function(() => {
    for path in paths { io.Folder.open_to_edit(".").make_folders(path) }
  })
}

// Makes an empty folder that can't be read.
pub fn make_locked_folder(path: Path) {
  main_host().run_function(() => file_details.make_folder(path, 0))
}

// Runs a command that has to succeed, and returns what it printed.
pub fn standin(arguments: Str) -> Text {
  _ = tasks.sleep(1s)
  ran = run_command(arguments)
  expect ran.stderr == "" and ran.exit_code == 0
  ran.stdout
}

// Runs a command that has to report a problem, and returns that.
pub fn complaint(arguments: Str) -> Text {
  _ = tasks.sleep(1s)
  ran = run_command(arguments)
  expect ran.exit_code == 1
  ran.stderr
}

// Runs a command while another program has this file open for writing.
pub fn run_while_writing(path: Path, arguments: Str) -> CommandResult {
  writer = main_host().run_function(() => io.open_to_write(path))
  ran = run_command(arguments)
  main_host().run_function(() => writer.sync())  // This keeps it open until now.
  ran
}

// Where the list says that each video is to land.
pub fn landings_listed() -> List<Text> {
  standin("status tree")
    .lines()
    .filter(line => line.starts_with("  fetch "))
    .filter_map(line => copy (try line.cut_text(" -> ").1).cut_last(' ').0.cut_last(' ').0)
}

pub fn metadata_at(path: Path) -> Metadata {
  main_host().run_function(() => file_details.metadata(path, false)) else panic("it's there")
}

// The path and the size of each file below a folder, apart from the program's own.
pub fn sizes_in(top: Path) -> List<(Text, Int)> {
  main_host().run_function(() => {
    io
      .walk(top, below => below != ".standin")
      .filter(entry => entry.stat.kind == :file and not entry.name.contains(".standin-drive"))
      .map(entry => (entry.name, Int(entry.stat.size)))
      .sorted()
  })
}

pub fn files_in(top: Path) -> List<Text> { sizes_in(top).map(((path, _)) => path) }

// The folders and links as well as the files. It doesn't see into a folder that can't be read.
pub fn all_in(top: Path) -> List<Text> {
  main_host().run_function(() => {
    io
      .walk(top, _ => true, on_failure: (_, _) => {})
      .map(entry => entry.name)
      .filter(path => not path.contains(".standin-drive"))
      .sorted()
  })
}

// Each video's path, followed by the one that it began at.
pub fn videos_on(drive: Path) -> List<Text> {
  files_in(drive).map(path => "{path} = {read_file("{drive.display()}/{path}") else "?"}")
}

// Whether a fetch has begun a copy in or below this folder, and hasn't finished it.
pub fn has_draft(folder: Path) -> Bool {
  all_in(folder).any(path => path.contains(".standin-draft"))
}

// Moves a file or a folder, as a file manager does.
pub fn drag(from: Str, to: Str) {
  main_host().run_function(() => {
    here = io.Folder.open_to_edit(".")
    folder = Place.of(to).folder
    if not folder.is_empty() { here.make_folders(folder) }
    here.rename_new(from, to)
  })
}

// Moves a file over whatever has the name.
pub fn drag_over(from: Str, to: Str) {
  make_folders([to.cut_last('/').0])
  main_host().run_function(() => io.Folder.open_to_edit(".").rename(from, to))
}

// Deletes a file or a folder outright, as the Delete key does.
pub fn erase(path: Str) {
  main_host().run_function(() => io.Folder.open_to_edit(".").remove_tree(path))
}

// Writes over a part of a file, and puts its modification time back.
pub fn edit_quietly(path: Str, part: Str, at: Size = 0) {
  _ = tasks.sleep(1s)
  main_host().run_function(() => {
    here = io.Folder.open_to_edit(".")
    modified = here.stat(path)?.modified
    file_details.set_metadata(here, path, mode: 0o644)
    file = here.open_to_write(path)
    file.write_at(at, part)
    file_details.set_metadata(file, modified: modified)
    file.sync()
  })
}

// Copies a file with its times and attributes, as a file manager does.
pub fn duplicate(from: Str, to: Str) {
  main_host().run_function(() => {
    here = io.Folder.open_to_edit(".")
    second = here.create_new(to, replacing: from)
    second.add(here.read(from))
    file_details.set_metadata(second, modified: here.stat(from)?.modified)
    second.sync()
    here.sync(Place.of(to).folder)
  })
}

// Copies a whole drive, with its marker.
pub fn back_up(drive: Path, to: Str) {
  _ = tasks.sleep(1s)
  for path in files_in(drive) + [".standin-drive", ".standin-drive.revision"] {
    if read_file("{drive.display()}/{path}") is none { continue }
    duplicate("{drive.display()}/{path}", "in hand")
    drag("in hand", "{to}/{path}")
  }
}

// Leaves the tree's Discard.
pub fn remove_empty_folders(top: Path) {
  main_host().run_function(() => {
    folder = io.Folder.open_to_edit(top)
    below = io.walk(top, path => path != ".standin").filter(entry => entry.stat.kind == :folder)
    for path in reverse below.map(entry => entry.name).sorted() {
      if "{top.display()}/{path}" != "tree/Discard" { _ = folder.remove_folder_if_empty(path) }
    }
  })
}

// Leaves a drive's folder empty and unwritable, as a drive that's pulled out can look to a program
// that has it open.
pub fn pull_out(drive: Str) {
  main_host().run_function(() => {
    io.make_folders("pocket")
    move_everything("./{drive}", "pocket")
    file_details.chmod("./{drive}", 0o555)
  })
}

pub fn push_back_in(drive: Str) {
  main_host().run_function(() => {
    file_details.chmod("./{drive}", 0o755)
    move_everything("pocket", "./{drive}")
  })
}

fn move_everything(from: Path, to: Path) {
  for name in io.list_names(from) { io.rename_new("{from}/{name}", "{to}/{name}") }
}
