// standin: sort the files on drives that aren't plugged in.
import cli
import io
import ./commands
import ./discards
import ./drives
import ./holds
import ./landings
import ./leftovers
import ./moves
import ./numbering
import ./report { Report }
import ./upkeep
import ./watch

// Keeps a tree of weightless stand-ins for the files on your drives. Move or rename them, or put
// them in Discard, and the same is done to the real files when their drive is next plugged in.
data Options { command: Command }

type Command =
  | add(tree: cli.File, drive: cli.File, Add)  // make stand-ins for a drive's files
  | sync(tree: cli.File, drives: List<cli.File>)  // make the changes on the drives that are here
  | watch(tree: cli.File)  // keep running, and sync whenever there is something to do
  | status(tree: cli.File)  // list what's waiting, and change nothing
  | locate(tree: cli.File, paths: Paths)  // say which drive has each video, and where
  | fetch(tree: cli.File, paths: Paths, Fetch)  // have videos copied as their drives appear
  | adopt(tree: cli.File, copy_of_drive: cli.File)  // let a copy take its drive's place for good
  | forget(tree: cli.File, name: Text)  // drop the stand-ins of a drive that's gone for good

type Paths = List<cli.File> where it.size > 0

data Add {
  name: Text?,  // what to call the drive, if not by its folder's name
}

data Fetch {
  to: cli.File?,  // the folder to copy them to
  cancel: Bool,   // withdraw the requests for them
} where cancel == (to is none), "give either --to or --cancel"

Options is cli.Cli { command as "COMMAND" }
Command is cli.Cli { locate as "where" }
Add is cli.Cli { name as "--name NAME" }
Fetch is cli.Cli { to as "--to FOLDER" }

// These are all the ways in which a file can be changed. Of std's calls, only `save` can replace
// one. The program's own either check what they touch, or touch only working files of its own.
claim never uses files except [
  files.read,
  io.Folder.open_to_edit,
  io.Folder.open_or_create,
  io.Folder.lock,
  io.File.lock,
  io.File.sync,
  io.Folder.sync,
  io.Folder.sync_all,
  io.Folder.sync_tree,
  io.Folder.make_folders,
  io.Folder.remove_folder_if_empty,
  io.Folder.rename_new,
  io.Folder.save_new,
  io.Folder.save,
  io.sync_parent,
  drives.Mounted.delete,
  drives.Mounted.undo_half_rename,
  holds.Hold.narrow_to,
  holds.hold_all,
  landings.remove_draft,
  landings.write_draft,
  leftovers.clear_file,
  numbering.add_id,
  upkeep.finish_staging,
  upkeep.refresh,
  upkeep.remove_stand_in,
  upkeep.stage,
]

claim before io.Folder.save(_, path, _, _, _) {
  path == ".standin/catalog" or path == ".standin-drive.revision"
}

// The functions that remove a name from a drive have no callers but those whose claims say when.
claim never uses drives.Mounted.delete except [discards.delete_if_allowed]
claim never uses discards.delete_if_allowed except [discards.apply]
claim never uses drives.Mounted.undo_half_rename except [moves.settle]

fn run(command: Command, edit report: Report) {
  match command {
    :add(top, drive, add) => commands.add(top.path(), drive.path(), add.name, edit report)
    :sync(top, named) => commands.sync(top.path(), named.map(drive => drive.path()), edit report)
    :watch(top) => watch.run(top.path())
    :status(top) => commands.show_status(top.path(), edit report)
    :locate(top, paths) => commands.locate(top.path(), paths)
    :fetch(top, paths, fetch) => commands.fetch(top.path(), paths, fetch.to?.path(), edit report)
    :adopt(top, drive) => commands.adopt(top.path(), drive.path())
    :forget(top, name) => commands.forget(top.path(), name)
  }
}

fn main() -> u8 {
  options = cli.read<Options>("standin") catch e { return cli.report(e) }
  var report = Report.new()
  run(options.command, edit report) catch e { report.problem("{e}") }
  report.print()
  if report.has_problems() { 1 } else { 0 }
}
