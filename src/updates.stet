// Brings the catalog and the stand-ins up to date with the changes that were found on a drive.
import ./catalog { DriveId, Entry, FileId }
import ./changes { Changes }
import ./numbering
import ./places { Place }
import ./report { Report, say }
import ./rules
import ./surveys { Survey }
import ./tree { Tree }
import ./twins
import ./upkeep
import ./versions { Version }

// What's to be done to the catalog's ids, once every change has been looked at.
type Updates {
  new_files: List<Entry>,
  renumbered: Map<FileId, Version> = Map(),  // They pass their stand-ins on to these versions.
  retired: List<FileId> = [],
}

// Whether each file that's to be renumbered had a stand-in outside Discard.
spec fn Updates.spares_discards(self, survey: Survey) -> Bool {
  every id, _ in @renumbered { survey.places_of(id).any(at => not at.is_discarded()) }
}

// The file starts again under a new id, and none of its stand-ins counts any more.
fn Updates.replace(edit self, id: FileId, take entry: Entry) {
  @new_files.push(entry)
  @retired.push(id)
}

// Gives the file a new id for this version, so that no stand-in in the trash counts against that.
fn Updates.renew(edit self, id: FileId, entry: Entry, version: Version, survey: Survey) {
  claim if (old self).spares_discards(survey) { @spares_discards(survey) }

  match rules.wish(entry, survey.places_of(id)) {
    :discard => {}  // Its entry stays as it is, and so stops the deletion.
    :stay | :move(_) | :unclear => @renumbered[id] = version
    :no_stand_in => @replace(id, entry.renewed(id, version))
  }
}

// Follows a file that was moved to `home` on its drive.
fn Updates.follow(
  edit self,
  drive_name: Str,
  id: FileId,
  edit entry: Entry,
  home: Place,
  version: Version,
  survey: Survey,
  edit report: Report,
) {
  claim if (old self).spares_discards(survey) { @spares_discards(survey) }
  claim entry.version == (old entry).version

  path = entry.place(id).path()
  match rules.wish(entry, survey.places_of(id)) {
    // It was moved in the tree too, and the tree wins. The ctime that the move set may hide an
    // edit.
    :move(_) | :unclear => {
      if not version.is_unchanged_since(entry.version) { @renumbered[id] = version }
      entry = entry.followed_to(home, rules.shown_after_move(entry, home))
    }
    :stay | :no_stand_in => {
      say("{drive_name}: found {path} at {home.path()}")
      @replace(id, entry.found_at(id, home, version))
    }
    :discard => {
      report.problem(
        "{drive_name}: kept {path}: it's now at {home.path()}, so its stand-in was put there"
      )
      @replace(id, entry.found_at(id, home, version))
    }
  }
}

// `survey` has to be newer than `changes`. Then a version is only ever recorded for a stand-in
// that was still outside Discard after the version was read.
pub fn record(
  edit tree: Tree,
  drive: DriveId,
  changes: Changes,
  edit survey: Survey,
  edit report: Report,
) {
  // A file's stand-ins pass to a new version only if one of them was seen outside Discard.
  claim before numbering.renumber(_, edits, _) {
    every id, _ in edits { (old survey).places_of(id).any(at => not at.is_discarded()) }
  }

  // A stand-in in the trash has an id too, so that must never come to mean another version.
  claim every id, before in old tree.catalog.entries {
    if tree.catalog.entries.get(id) is some(entry) { entry.version == before.version }
  }

  name = tree.catalog.drive(drive).name
  var updates = Updates {
    new_files: changes.new_files.map((home, version) => Entry(drive, home, version)),
  }

  for id, change in changes.known {
    invariant updates.spares_discards(survey)
    invariant every other, before in old tree.catalog.entries {
      tree.catalog.entries.get(other) is some(entry) and entry.version == before.version
    }

    edit entry = tree.catalog.entries[id]
    match change {
      :gone => {
        report_gone(name, id, entry, edit report)
        updates.retired.push(id)
      }
      :edited(version) => updates.renew(id, entry, version, survey)
      :moved(home, version) =>
        updates.follow(name, id, edit entry, home, version, survey, edit report)
    }
  }

  // A file whose twin has changed needs a new id too, though it has no new version.
  for id in twins.marked_on(tree.catalog, drive) {
    invariant updates.spares_discards(survey)

    entry = tree.catalog.entries[id]
    if not changes.known.has(id) { updates.renew(id, entry, entry.version, survey) }
  }

  // The new ids are drawn first, so that none can be one of the retired.
  spec updated = tree.catalog.entries
  for file in take updates.new_files {
    invariant every id, entry in updated { tree.catalog.entries.get(id) == entry }

    tree.catalog.add_file(file)
  }

  for id, failure in numbering.renumber(edit tree, updates.renumbered, edit survey) {
    path = tree.catalog.entries[id].place(id).path()
    report.problem("{name}: can't take in the change to {path} yet: {failure.unquoted()}")
  }

  upkeep.retire(edit tree, updates.retired, survey)
}

fn report_gone(drive_name: Str, id: FileId, entry: Entry, edit report: Report) {
  path = entry.place(id).path()
  say("{drive_name}: {path} is no longer on the drive")
  if entry.request is not none {
    report.problem("{drive_name}: can't fetch {path}: it has gone, so its request was dropped")
  }
}
