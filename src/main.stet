// standin: sort the files on drives that aren't plugged in.
import cli
import ./commands
import ./discards
import ./drives
import ./report { Report }
import ./watch

// Keeps a tree of weightless stand-ins for the files on your drives. Move or rename them, or put
// them in Discard, and the same is done to the real files when their drive is next plugged in.
data Options { command: Command }

type Command =
  | add(tree: cli.File, drive: cli.File, Add)  // make stand-ins for a drive's files
  | sync(tree: cli.File, drives: List<cli.File>)  // make the changes on the drives that are here
  | watch(tree: cli.File)  // keep running, and sync whenever there is something to do
  | status(tree: cli.File)  // list what's waiting, and change nothing
  | forget(tree: cli.File, name: Text)  // drop the stand-ins of a drive that's gone for good

data Add {
  name: Text?,  // what to call the drive, if not by its folder's name
}

Options is cli.Cli { command as "COMMAND" }
Add is cli.Cli { name as "--name NAME" }

claim never uses drives.Mounted.delete except [discards.delete_if_allowed]

fn run(command: Command, edit report: Report) {
  match command {
    :add(tree, drive, add) => commands.add(tree.path(), drive.path(), add.name, edit report)
    :sync(tree, drives) =>
      commands.sync(tree.path(), drives.map(drive => drive.path()), edit report)
    :forget(tree, name) => commands.forget(tree.path(), name)
    :status(tree) => commands.show_status(tree.path(), edit report)
    :watch(tree) => watch.run(tree.path())
  }
}

fn main() -> u8 {
  options = cli.read<Options>("standin") catch e { return cli.report(e) }
  var report = Report.new()
  run(options.command, edit report) catch e { report.problem("{e}") }
  report.print()
  if report.has_problems() { 1 } else { 0 }
}
