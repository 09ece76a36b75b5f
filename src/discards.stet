// Deletes the real files whose stand-ins are in Discard.
import printf
import ./catalog { Entry, FileId }
import ./drives { Mounted }
import ./listing { Listing }
import ./places { Place }
import ./report { Report, say }
import ./rules
import ./surveys { Survey }
import ./tree { Tree }
import ./twins { KeptTwins }
import ./upkeep
import ./versions { Version }

pub type Outcome =
  | deleted
  | not_discarded
  | being_written
  | awaits_fetch
  | being_asked_for
  | twin_in_doubt
  | kept(Reason, Version)  // with the version that the file has now

pub table Reason | text: Str {
  edited         | "it has changed"
  twin_changed   | "a twin of it has changed or left its place"
}

spec fn is_before_last_look() -> Bool {
  Tree.seems_to_have_stand_in never called
    and Mounted.is_being_written never called
    and Mounted.metadata_at never called
    and KeptTwins.recheck never called
    and Tree.is_held never called
}

// The only way that a real file is deleted. A long sync leaves time for a change of heart, so it
// looks at the file and at its stand-in once more.
pub fn delete_if_allowed(
  tree: Tree,
  drive: Mounted,
  id: FileId,
  entry: Entry,
  stand_ins: [Place],
  edit twins: KeptTwins,
) -> Outcome {
  // The owner has discarded it, and has kept no copy of its stand-in.
  claim before Mounted.delete(_, _) {
    stand_ins.all(at => at.is_discarded())
      and any Tree.has_stand_in(_, found, at) returned true { found == id and at.is_discarded() }
  }

  // Nor is the owner still waiting for a copy of it, or waiting to ask for one.
  claim before Mounted.delete(_, _) {
    entry.request is none and last Tree.is_held(_, entry.lasting_id(id)) returned false
  }

  // What's deleted is that file, as it was when its stand-in was made.
  claim before Mounted.delete(on, place) {
    on.id() == drive.id()
      and place == entry.place(id)
      and last Mounted.version_of(_, place) returned now
      and now.content == entry.version.content
      and now.touched <= entry.version.touched
  }

  // It isn't a twin that has come to be in that file's place.
  claim before Mounted.delete(_, _) {
    not entry.twin_has_changed and last KeptTwins.recheck(_, _, _, id) returned :at_rest
  }

  // Reading can take many seconds, so all that can save the file is looked at after the last read.
  claim before Mounted.delete(_, place) {
    last Tree.seems_to_have_stand_in(_, id, at) returned true
      and at.is_discarded()
      and last Mounted.metadata_at(_, place) returned file
      and entry.version.still_describes(file)
  }

  claim before Tree.has_stand_in(_, _, _) { is_before_last_look() }
  claim before Mounted.version_of(_, _) { is_before_last_look() }

  claim before Mounted.delete(_, place) { last Mounted.is_being_written(_, place) returned false }
  claim if succeeds and result is :deleted { Mounted.delete returned _ }

  if rules.wish(entry, stand_ins) is not :discard { return :not_discarded }
  if not tree.has_stand_in(id, stand_ins[0]) { return :not_discarded }

  place = entry.place(id)
  now = drive.version_of(place)
  if not now.is_unchanged_since(entry.version) { return :kept(:edited, now) }
  if entry.twin_has_changed { return :kept(:twin_changed, now) }

  if entry.request is not none { return :awaits_fetch }
  if tree.is_held(entry.lasting_id(id)) { return :being_asked_for }
  if twins.recheck(tree.catalog, drive, id) is :in_doubt { return :twin_in_doubt }
  if drive.is_being_written(place) { return :being_written }
  if not entry.version.still_describes(drive.metadata_at(place)) { return :being_written }
  if not tree.seems_to_have_stand_in(id, stand_ins[0]) { return :not_discarded }
  drive.delete(place)
  :deleted
}

// Returns the number of files that were deleted.
pub fn apply(
  edit tree: Tree,
  drive: Mounted,
  found: Listing,
  survey: Survey,
  edit report: Report,
) -> Int {
  // Each file is judged by its own record and its own stand-ins, and only on its own drive.
  claim before delete_if_allowed(_, on, id, entry, stand_ins, _) {
    (old tree).catalog.entries.get(id) == entry
      and entry.drive == on.id()
      and stand_ins == survey.places_of(id)
  }

  // No id is given a new version here, and one whose file had changed is out of use.
  claim every id, before in old tree.catalog.entries {
    if tree.catalog.entries.get(id) is some(entry) { entry == before }
  }

  claim if succeeds {
    every delete_if_allowed(_, _, id, _, _, _) returned outcome {
      if outcome is :kept(_, _) { not tree.catalog.entries.has(id) }
    }
  }

  // A discard isn't forgotten until its deletion is known to be on the drive.
  claim before upkeep.retire(_, _, _) {
    not delete_if_allowed returned :deleted
      or (Mounted.sync_folders_of returned _ and Mounted.check_still_plugged_in returned _)
  }

  name = tree.catalog.drive(drive.id()).name
  var finished = List<FileId>(), deleted = List<Place>()
  var twins = KeptTwins(tree, drive.id(), found, survey)
  for id in tree.catalog.files_on(drive.id()) {
    invariant every other, before in old tree.catalog.entries {
      tree.catalog.entries.get(other) == before
    }

    invariant every delete_if_allowed(_, _, other, _, _, _) returned earlier {
      if earlier is :kept(_, _) { finished.has(other) }
    }

    invariant not delete_if_allowed returned :deleted or not deleted.is_empty()

    entry = tree.catalog.entries[id]
    place = entry.place(id)
    if found.hides(place) { continue }
    outcome = delete_if_allowed(tree, drive, id, entry, survey.places_of(id), edit twins) catch e {
      report.problem("{name}: can't delete {place.path()}: {e.reason}")
      continue
    }

    match outcome {
      :not_discarded | :awaits_fetch => {}
      :being_written => report.problem("{name}: can't delete {place.path()}: it's being written to")
      :being_asked_for =>
        report.problem("{name}: can't delete {place.path()} yet: a fetch is waiting to ask for it")
      :twin_in_doubt => report.problem(
        "{name}: can't delete {place.path()} yet: a twin of it has just changed, or can't be read"
      )
      :deleted => {
        size = printf.format_size(entry.version.content.size, :decimal)
        say("{name}: deleted {place.path()} ({size})")
        deleted.push(place)
        finished.push(id)
      }
      :kept(reason, version) => {
        // It gets a new id, so that the discarded stand-in can never count against this version.
        report.problem("{name}: kept {place.path()}: {reason.text}, so its stand-in was put back")
        tree.catalog.add_file(entry.renewed(id, version))
        finished.push(id)
      }
    }
  }

  if not deleted.is_empty() {
    drive.sync_folders_of(deleted)
    drive.remove_empty_folders_of(deleted)
    drive.check_still_plugged_in()  // Removing a file from a drive that looks empty succeeds.
  }

  upkeep.retire(edit tree, finished, survey)
  deleted.size
}
