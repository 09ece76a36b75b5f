// Twins are files on one drive with the same size, date and sample. Renaming a folder can put one
// in another's place without touching either, so a change to one casts doubt on the rest.
//
// The rule has two parts. When a sync takes in a change, it marks the file's twins. A marked file
// isn't deleted, and loses its mark only by getting a new id, which no discarded stand-in has. And
// since a sync takes time, it checks a file's twins again just before it deletes that file.
import ./catalog { Catalog, DriveId, Entry, FileId }
import ./drives { Mounted }
import ./listing { Listing }
import ./places { Place }
import ./rules
import ./surveys { Survey }
import ./tree { Tree }
import ./versions { Content }

// A discarded file is kept too, until the copy that the owner asked for has been made.
fn is_kept(tree: Tree, survey: Survey, id: FileId) -> Bool {
  entry = tree.catalog.entries[id]
  rules.wish(entry, survey.places_of(id)) is not :discard
    or entry.request is not none
    or tree.is_held(entry.lasting_id(id))
}

fn by_content(catalog: Catalog, ids: [FileId]) -> Map<Content, List<FileId>> {
  ids.group_by(id => catalog.entries[id].version.content)
}

// Marks the twins of those of the `changed` files that are to be kept.
pub fn mark(edit tree: Tree, drive: DriveId, changed: [FileId], survey: Survey) {
  claim if succeeds { mark_twins_of(_, _, drive) returned _ }
  claim every id, before in old tree.catalog.entries {
    tree.catalog.entries.get(id)?.version == before.version
  }

  mark_twins_of(changed.filter(id => is_kept(tree, survey, id)), edit tree.catalog, drive)
}

// A mark may be from an earlier sync, which couldn't give the file its new id.
pub fn marked_on(catalog: Catalog, drive: DriveId) -> List<FileId> {
  catalog.entries.filter_map((id, entry) => {
    if entry.drive == drive and entry.twin_has_changed { id } else { none }
  })
}

spec fn is_twin_of(entry: Entry, id: FileId, others: [FileId], catalog: Catalog) -> Bool {
  any other in others {
    other != id and catalog.entries.get(other)?.version.content == entry.version.content
  }
}

fn mark_twins_of(changed: [FileId], edit catalog: Catalog, drive: DriveId) {
  claim every id, entry in catalog.entries {
    if entry.drive == drive and is_twin_of(entry, id, changed, old catalog) {
      entry.twin_has_changed
    }
  }

  alike = by_content(catalog, changed)
  for id, edit entry in catalog.entries {
    invariant every done, marked in catalog.entries {
      if not _rest.has(done)
          and marked.drive == drive
          and is_twin_of(marked, done, changed, old catalog) {
        marked.twin_has_changed
      }
    }

    if entry.drive == drive
        and alike.get(entry.version.content) is some(same)
        and same.any(twin => twin != id) {
      entry.twin_has_changed = true
    }
  }
}

// The twins that are to be kept of the files that a drive is to lose.
pub type KeptTwins {
  to_check: Map<Content, List<FileId>>,  // in the order in which `recheck` is to look at them
  inodes: Map<Place, Int>,               // what was listed at the place of each file that's to go
}

pub fn KeptTwins.new(tree: Tree, drive: DriveId, found: Listing, survey: Survey) -> KeptTwins {
  catalog = tree.catalog
  ids = catalog.files_on(drive)
  going = Set.of(ids.filter(id => not is_kept(tree, survey, id)))
  contents = Set.of(going.map(id => catalog.entries[id].version.content))
  kept = ids.filter(id => not going.has(id) and contents.has(catalog.entries[id].version.content))
  places = Set.of(going.map(id => catalog.entries[id].place(id)))
  listed = found.files.filter(file => places.has(file.place))
  KeptTwins {
    to_check: by_content(catalog, kept),
    inodes: Map.of(listed, file => (file.place, file.metadata.inode)),
  }
}

pub type Verdict = at_rest | in_doubt

// Checks that this discarded file's twins are as recorded, and that none has taken its place since
// the drive was listed. There can be thousands, so it leaves less to check for the next such file.
pub fn KeptTwins.recheck(edit self, catalog: Catalog, drive: Mounted, id: FileId) -> Verdict {
  entry = catalog.entries[id]
  edit twins = @to_check.get(entry.version.content) else return :at_rest
  if twins.find_where(twin => not is_as_recorded(catalog, drive, twin)) is some(at) {
    twins.swap(0, at)  // The next check starts with the one that failed.
    return :in_doubt
  }

  // From now on one twin is enough, since a discarded file's own inode gives away any exchange.
  twins.truncate(1)
  place = entry.place(id)
  if @inodes.get(place) == drive.metadata_at(place).inode { :at_rest } else { :in_doubt }
}

// It's false for a file that can't be seen, whatever the reason.
fn is_as_recorded(catalog: Catalog, drive: Mounted, id: FileId) -> Bool {
  entry = catalog.entries[id]
  entry.version.still_describes(drive.metadata_at(entry.place(id))) catch _ { false }
}
