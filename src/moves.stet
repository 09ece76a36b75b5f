// Moves the real files of a drive to match their stand-ins.
import io
import unix { Metadata }
import ./catalog { Catalog, FileId, Step }
import ./drives { Mounted }
import ./listing { Listing }
import ./places { Place, Space }
import ./plan { Move }
import ./report { Report, say }
import ./rules
import ./sameness
import ./surveys { Survey }
import ./tree { Tree }

// The one move that takes this file from where it is to where the tree now says, if it needs one.
spec fn wanted_move(catalog: Catalog, survey: Survey, id: FileId) -> Move? {
  entry = try catalog.entries.get(id)
  to = rules.final_place(entry, survey.places_of(id))
  if to == entry.place(id) { none } else { Move { id, from: entry.place(id), to } }
}

// Returns the number of files that were moved.
pub fn apply(
  edit tree: Tree,
  drive: Mounted,
  found: Listing,
  survey: Survey,
  edit report: Report,
) -> Int {
  // What's planned is the wanted move of each file that can be seen on this drive, and no other.
  claim before plan.make(moves, _) {
    every move in moves {
      wanted_move((old tree).catalog, survey, move.id) == move
        and (old tree).catalog.entries.get(move.id)?.drive == drive.id()
    }
  }

  claim before plan.make(moves, _) {
    every id, entry in (old tree).catalog.entries {
      if entry.drive == drive.id() and wanted_move((old tree).catalog, survey, id) is some(move) {
        found.hides(move.from) or moves.has(move)
      }
    }
  }

  name = tree.catalog.drive(drive.id()).name
  var moves = List<Move>(), arrivals = Map<FileId, Step>()
  ids = tree.catalog.files_on(drive.id())
  for done, id in ids {
    invariant every later in done..ids.size {
      tree.catalog.entries.get(ids[later]) == (old tree).catalog.entries.get(ids[later])
    }

    invariant every move in moves {
      ids[..done].has(move.id) and wanted_move((old tree).catalog, survey, move.id) == move
    }

    invariant every earlier in ids[..done] {
      if wanted_move((old tree).catalog, survey, earlier) is some(move) {
        found.hides(move.from) or moves.has(move)
      }
    }

    invariant plan.moves_each_once(moves)

    edit entry = tree.catalog.entries[id]
    if found.hides(entry.place(id)) { continue }
    shown = match rules.wish(entry, survey.places_of(id)) {
      :move(stand_in) => stand_in
      :stay | :discard | :no_stand_in | :unclear => entry.shown
    }

    home = rules.destination(entry, shown)
    if home == entry.place(id) {
      entry.shown = shown
    } else {
      moves.push(Move { id, from: entry.place(id), to: home })
      arrivals[id] = :arrive(home, shown)
    }
  }

  if moves.is_empty() { return 0 }
  moving = plan.make(moves, space_without(tree, drive, found, arrivals))
  for move in moving.blocked {
    report.problem(
      "{name}: can't move {move.from.path()}: a real file is in the way of {move.to.path()}"
    )
  }

  leaving = Map.of(moves, move => (move.from, move.id))
  listed =
    Map.of_pairs(found.files.filter_map(file => (try leaving.get(file.place), file.metadata)))
  parkings = Map.of(moving.to_park, id => (id, Step.park))
  var failures = take_steps(edit tree, drive, listed, survey, parkings)
  arrivals = Map.of(
    moving.ready.filter(move => not failures.has(move.id)),
    move => (move.id, arrivals[move.id]),
  )
  for id, failure in take_steps(edit tree, drive, listed, survey, arrivals) {
    failures[id] = failure
  }

  for move in moving.ready {
    change = "{move.from.path()} -> {move.to.path()}"
    if failures.get(move.id) is some(failure) {
      report.problem("{name}: can't move {change}: {failure.reason}")
    } else {
      say("{name}: moved {change}")
    }
  }

  // A file that couldn't arrive goes back. If its old place has been taken, it stays parked, and
  // is listed as waiting.
  var returns = Map<FileId, Step>()
  for move in moves {
    entry = tree.catalog.entries[move.id]
    if entry.is_parked { returns[move.id] = :arrive(entry.home, entry.shown) }
  }

  _ = take_steps(edit tree, drive, listed, survey, returns)
  moving.ready.size - failures.size
}

// What takes up places on the drive, apart from the files that are about to move.
fn space_without(tree: Tree, drive: Mounted, found: Listing, moving: Map<FileId, Step>) -> Space {
  var space = Space.new()
  for place in found.others { space.add(place) }
  for id in tree.catalog.files_on(drive.id()) {
    if not moving.has(id) { space.add(tree.catalog.entries[id].place(id)) }
  }

  space
}

// Makes one round of renames, and returns the failures. No rename may go to a place that another
// one leaves. The steps are saved first, so that `settle` can finish the round after a crash.
fn take_steps(
  edit tree: Tree,
  drive: Mounted,
  listed: Map<FileId, Metadata>,
  survey: Survey,
  steps: Map<FileId, Step>,
) -> Map<FileId, io.Error> {
  claim before Mounted.rename(_, _, _) {
    Tree.save returned _ and Mounted.sync_folders_of returned _
  }

  // What's renamed has just been seen to be a file that was listed.
  claim before Mounted.rename(_, from, _) {
    last Mounted.metadata_at(_, from) returned file
      and last sameness.is_same_video(file, _) returned true
  }

  // The ctime that a rename sets is excused only for a file that was as recorded just before it.
  claim before excuse_rename(current, _, _, move) {
    last Mounted.metadata_at(_, move.from) returned file
      and current.catalog.entries.get(move.id) is some(entry)
      and entry.version.still_describes(file)
  }

  var failures = Map<FileId, io.Error>()
  if steps.is_empty() { return failures }
  taken = tree.catalog.places_on(drive.id())
  for id, step in steps {
    // `settle` takes a file at a saved step's destination for that step's work.
    edit entry = tree.catalog.entries[id]
    drive.check_is_free(entry.after(step).place(id), taken) catch failure {
      failures[id] = failure
      continue
    }

    entry.under_way = step
  }

  tree.save()

  var prepared = List<Move>()
  for move in under_way(tree, drive) {
    drive.make_folders_for(move.to) catch failure {
      failures[move.id] = failure
      continue
    }

    prepared.push(move)
  }

  // A file must not move into a folder that a power cut could take away.
  drive.sync_folders_of(prepared.map(move => move.to))
  for move in prepared {
    before_rename = {
      file = drive.metadata_at(move.from)
      is_listed_file = listed.get(move.id) is some(before) and sameness.is_same_video(file, before)
      if not is_listed_file { fail drive.error(move.from, :changed) }
      drive.rename(move.from, move.to)
      file
    } catch failure {
      failures[move.id] = failure
      continue
    }

    if tree.catalog.entries[move.id].version.still_describes(before_rename) {
      excuse_rename(edit tree, drive, survey, move)
    }
  }

  settle(edit tree, drive)
  failures
}

// A rename sets the file's ctime, which shouldn't count as a change. But recording that would also
// hide an edit, so the stand-in has to be still outside Discard after the ctime is read.
fn excuse_rename(edit tree: Tree, drive: Mounted, survey: Survey, move: Move) {
  claim before Mounted.metadata_at(_, _) { Tree.seems_to_have_stand_in never called }
  claim identical(tree.catalog, old tree.catalog)
    or any Tree.seems_to_have_stand_in(_, id, at) returned true {
      id == move.id and not at.is_discarded()
    }

  touched = drive.metadata_at(move.to).changed
  kept = survey.places_of(move.id).first_where(at => not at.is_discarded()) else return
  if tree.seems_to_have_stand_in(move.id, kept) {
    tree.catalog.entries[move.id].version.touched = touched
  }
}

// Whether the catalog says that a rename between these places on this drive is under way.
spec fn is_under_way(catalog: Catalog, drive: Mounted, from: Place, to: Place) -> Bool {
  any id, entry in catalog.entries {
    entry.drive == drive.id()
      and entry.under_way is some(step)
      and from == entry.place(id)
      and to == entry.after(step).place(id)
  }
}

fn under_way(tree: Tree, drive: Mounted) -> List<Move> {
  claim every move in result { is_under_way(tree.catalog, drive, move.from, move.to) }

  tree.catalog.files_on(drive.id()).filter_map(id => {
    entry = tree.catalog.entries[id]
    Move { id, from: entry.place(id), to: entry.after(try entry.under_way).place(id) }
  })
}

// Finds out which of the saved steps were taken, and records that. Every visit starts with this.
pub fn settle(edit tree: Tree, drive: Mounted) {
  claim before Mounted.undo_half_rename(_, from, to) {
    is_under_way((old tree).catalog, drive, from, to)
  }

  // On a drive that has been pulled out, no step would seem to have been taken.
  claim before Tree.save(_) { Mounted.check_still_plugged_in returned _ }
  claim before Mounted.has(_, _) { Mounted.check_still_plugged_in never called }

  // A round isn't closed while a file may have two names, or a removed folder could come back.
  claim before Tree.save(_) {
    Mounted.undo_half_rename never failed _
      and after Mounted.remove_empty_folders_of(_, _) returned _ {
        Mounted.sync_folders_of returned _
      }
  }

  moves = under_way(tree, drive)
  if moves.is_empty() { return }

  var done = List<Move>()
  for move in moves {
    drive.undo_half_rename(move.from, move.to)
    if not drive.has(move.from) and drive.has(move.to) { done.push(move) }
  }

  drive.sync_folders_of(done.map(move => move.to))
  drive.sync_folders_of(done.map(move => move.from))
  drive.remove_empty_folders_of(moves.flat_map(move => [move.from, move.to]))

  // A folder that came back after a power cut could be in the way of the next round.
  drive.sync_folders_of(done.map(move => move.from))
  spellings = drive.spell_folders_of(done.map(move => move.to))
  drive.check_still_plugged_in()

  for move in done {
    edit entry = tree.catalog.entries[move.id]
    entry = entry.after(entry.under_way else panic("these moves are under way"))
    if not entry.is_parked { entry.home.folder = spellings[move.to.folder] }
  }

  for move in moves { tree.catalog.entries[move.id].under_way = none }
  tree.save()
}
