// What each command does.
import cli
import error
import io
import ./catalog { Catalog, Drive, DriveId }
import ./drives { Mounted }
import ./fetches
import ./holds
import ./leftovers
import ./listing
import ./mounts
import ./places { Place }
import ./report { Report, say }
import ./requests
import ./selection
import ./status
import ./surveys { Survey }
import ./tree { Tree }
import ./upkeep
import ./visit

// Only a tree that can't be read excuses a command from listing what waits.
spec fn has_listed_if_able() -> Bool {
  Report.set_waiting called or Tree.open failed _ or Tree.reload failed _ or Tree.survey failed _
}

pub fn add(tree_path: Path, drive_path: Path, given_name: Text?, edit report: Report) {
  claim visit.run never called or has_listed_if_able()

  name = given_name else Place.of(io.real_path(drive_path)).name
  if name.is_blank() or name.has('/') {
    fail error.other("a drive's name can't be blank or have a slash. Choose one with --name")
  }

  if io.stat(drive_path)?.kind != :folder { fail error.other("{drive_path} isn't a folder") }
  if io.is_within(tree_path, drive_path) or io.is_within(drive_path, tree_path) {
    fail error.other("the tree can't be on the drive, or the drive in the tree")
  }

  var tree = Tree.open_or_create(tree_path)
  marked_as = Mounted.open(drive_path)?.id()
  if tree.catalog.drive_named(name) is some(namesake) and marked_as != namesake {
    if marked_as is none { warn_of_lookalikes(tree.catalog, drive_path, edit report) }
    fail error.other("another drive is called {name}. Choose a name for this one with --name")
  }

  if marked_as is some(id) and tree.catalog.drives.get(id) is some(known) and known.name != name {
    advice: LogLine = "To add a copy of it, first delete its {places.marker_file}"
    fail error.other("that drive was already added, as {known.name}. {advice}")
  }

  if marked_as is none
      and mounts.drive_holding(drive_path, _ => true) is some(outer)
      and tree.catalog.drives.get(outer.id()) is some(known) {
    fail error.other("{drive_path} is part of {known.name}, which was already added")
  }

  if marked_as is none { warn_of_lookalikes(tree.catalog, drive_path, edit report) }
  drive = Mounted.open_or_mark(drive_path)
  _ = tree.catalog.drives.get_or_insert(drive.id(), Drive { name, last_seen_at: drive.path })
  _ = try_visit(edit tree, drive, edit report)
  finish(edit tree, edit report)
}

// A folder with no marker may be a drive that has lost its own. That can't be told from a backup.
fn warn_of_lookalikes(catalog: Catalog, path: Path, edit report: Report) {
  if catalog.entries.is_empty() { return }
  found = listing.of(io.Folder.open_to_read(path))
  files = Set.of(found.files.map(file => (file.place, file.metadata.size)))
  for id, Drive { name, .. } in catalog.drives {
    if not catalog.is_mostly_among(id, files) { continue }
    advice = "If so, `standin forget` {name}, or its videos will seem to be on two drives"
    report.warn("{path} may be the drive {name}, since it has most of its files. {advice}")
  }
}

// Visits the drives at these paths, or if there are none, all that can be found.
pub fn sync(tree_path: Path, drive_paths: [Path], edit report: Report) {
  claim has_listed_if_able()

  var tree = Tree.open(tree_path), visited = Set<DriveId>()
  at_start = copy tree.catalog.drives  // A visit may advance a revision after it has been read.
  for drive in present_drives(tree, drive_paths, edit report) {
    if visited.has(drive.id()) {
      // A disk can be mounted in two places, but this may also be a copy.
      known = at_start[drive.id()]
      _ = drive.check_is_original(known) catch e { report.problem("{known.name}: {e}") }
    } else if try_visit(edit tree, drive, edit report) {
      visited.add(drive.id())
    }
  }

  finish(edit tree, edit report)
}

fn present_drives(tree: Tree, paths: [Path], edit report: Report) -> List<Mounted> {
  if paths.is_empty() { return mounts.find_drives(tree.catalog.drives, edit report) }
  paths.filter_map(path => open_added(tree, path) catch e {
    report.problem("{e}")
    return none
  })
}

// Returns false if the visit failed, which it reports.
fn try_visit(edit tree: Tree, drive: Mounted, edit report: Report) -> Bool {
  claim succeeds or Tree.reload failed _

  visit.run(edit tree, drive, edit report) catch e {
    report.problem("{tree.catalog.drive(drive.id()).name}: {e}")
    tree.reload()  // The visit may have left the catalog half changed.
    return false
  }

  true
}

fn open_added(tree: Tree, path: Path) -> Mounted {
  if Mounted.open(path) is some(drive) and tree.catalog.drives.has(drive.id()) { return drive }
  fail error.other("{path} hasn't been added to this tree")
}

// Lets a copy take its drive's place, with whatever was waiting. The drive is refused from then on.
pub fn adopt(tree_path: Path, drive_path: Path) {
  var tree = Tree.open(tree_path)
  drive = open_added(tree, drive_path)
  drive.take_over(edit tree.catalog.drives[drive.id()])

  // Every file on it is a copy, so that can't tell any from the videos.
  for id in tree.catalog.files_on(drive.id()) { tree.catalog.entries[id].version.birth = :unknown }
  tree.save()
  say("{drive.path} is now {tree.catalog.drive(drive.id()).name}.")
}

// Takes a drive's stand-ins out of the tree, with whatever was waiting. The drive isn't touched.
pub fn forget(tree_path: Path, name: Str) {
  var tree = Tree.open(tree_path)
  drive = tree.catalog.drive_named(name) else fail error.other("no drive is called {name}")
  files = tree.catalog.files_on(drive)
  survey = tree.survey()
  upkeep.retire(edit tree, files, survey)
  tree.catalog.drives.retain((id, _) => id != drive)
  tree.save()
  say("Forgot {name} and its {files.size.with_noun("file")}.")
}

pub fn show_status(tree_path: Path, edit report: Report) {
  claim never uses files except [files.read, Tree.open]

  tree = Tree.open(tree_path)
  report.set_waiting(status.lines(tree.catalog, tree.survey()))
}

pub fn locate(tree_path: Path, paths: [cli.File]) {
  claim never uses files except [files.read, Tree.open]

  tree = Tree.open(tree_path)
  selected = selection.of(paths, tree_path, tree.survey())
  for line in status.whereabouts(tree.catalog, selected) { say(line) }
}

// Asks for the videos at these paths, or with no folder, withdraws the requests for them.
pub fn fetch(tree_path: Path, paths: [cli.File], to: Path?, edit report: Report) {
  claim never uses leftovers.clear_file
  claim never uses leftovers.clear_folder

  // The wait for a sync can take hours, so the videos are chosen and held before it.
  claim before Tree.open(_) {
    selection.shown_now returned _ and (to is none or holds.hold_all returned _)
  }

  hold = if to is none { none } else { holds.hold_all(tree_path) }
  shown = selection.shown_now(paths, tree_path)
  if hold is some(held) { held.narrow_to(shown.map(each => each.lasting_id)) }
  full_path = to.map(folder => requests.full_path(folder))

  var tree = Tree.open(tree_path)
  selected = selection.follow(shown, tree.catalog, edit report)
  match full_path {
    some(folder) => requests.ask(edit tree, selected, folder)
    none => requests.cancel(edit tree.catalog, selected)
  }

  tree.save()
  report.set_waiting(status.lines(tree.catalog, tree.survey()))
}

// Puts the stand-ins in order, which needs no drive, and lists what's waiting.
fn finish(edit tree: Tree, edit report: Report) {
  claim has_listed_if_able()
  claim before Report.set_waiting(_, _) { leftovers.clear returned _ }

  var survey = tree.survey()
  fetches.clear_drafts(edit tree, edit report) catch e { report.problem("{e}") }
  put_in_order(edit tree, edit survey) catch e { report.problem("{e}") }
  leftovers.clear(tree, edit survey, edit report)
  report.set_waiting(status.lines(tree.catalog, survey))
}

fn put_in_order(edit tree: Tree, edit survey: Survey) {
  leftovers.remove_discarded_copies(tree, edit survey)
  upkeep.refresh(tree, survey)
  made = upkeep.make_missing(edit tree, edit survey)
  if made > 0 { say("Made {made.with_noun("stand-in")}.") }
}
