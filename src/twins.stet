// Twins are files on one drive with the same size, date and sample. Renaming a folder can put one
// in another's place without touching either, so a change to one casts doubt on the rest.
//
// The rule has two parts. When a sync takes in a change, it marks the file's twins. A marked file
// isn't deleted, and loses its mark only by getting a new id, which no discarded stand-in has. And
// since a sync takes time, it checks a file's twins again just before it deletes that file.
import ./catalog { Catalog, DriveId, Entry, FileId }
import ./drives { Mounted }
import ./listing { Listing }
import ./places { Place }
import ./rules
import ./tree { Survey, Tree }
import ./versions { Content }

// A discarded file is kept too, until the copy that the owner asked for has been made.
fn is_kept(tree: Tree, survey: Survey, id: FileId) -> Bool {
  entry = tree.catalog.entries[id]
  rules.wish(entry, survey.places_of(id)) is not :discard
    or entry.request is not none
    or tree.is_held(entry.lasting_id(id))
}

fn by_content(catalog: Catalog, ids: [FileId]) -> Map<Content, List<FileId>> {
  ids.group_by(id => catalog.entries[id].version.content)
}

// Marks the twins of those of the `changed` files that are to be kept.
pub fn mark(edit tree: Tree, drive: DriveId, changed: [FileId], survey: Survey) {
  claim every id, before in old tree.catalog.entries {
    tree.catalog.entries.get(id)?.version == before.version
  }

  mark_twins_of(changed.filter(id => is_kept(tree, survey, id)), edit tree.catalog, drive)
}

// A mark may be from an earlier sync, which couldn't give the file its new id.
pub fn marked_on(catalog: Catalog, drive: DriveId) -> List<FileId> {
  catalog.entries.filter_map((id, entry) => {
    if entry.drive == drive and entry.twin_has_changed { id } else { none }
  })
}

spec fn is_twin_of(entry: Entry, id: FileId, others: [FileId], catalog: Catalog) -> Bool {
  any other in others {
    other != id and catalog.entries.get(other)?.version.content == entry.version.content
  }
}

fn mark_twins_of(changed: [FileId], edit catalog: Catalog, drive: DriveId) {
  claim every id, entry in catalog.entries {
    if entry.drive == drive and is_twin_of(entry, id, changed, old catalog) {
      entry.twin_has_changed
    }
  }

  alike = by_content(catalog, changed)
  for id, edit entry in catalog.entries {
    invariant every done, marked in catalog.entries {
      if not _rest.has(done)
          and marked.drive == drive
          and is_twin_of(marked, done, changed, old catalog) {
        marked.twin_has_changed
      }
    }

    if entry.drive == drive
        and alike.get(entry.version.content) is some(same)
        and same.any(twin => twin != id) {
      entry.twin_has_changed = true
    }
  }
}

// The twins that are to be kept of the files that a drive is to lose, and what was listed at each
// of those files' places.
pub type KeptTwins { with_content: Map<Content, List<FileId>>, inodes: Map<Place, Int> }

pub fn KeptTwins.new(tree: Tree, drive: DriveId, found: Listing, survey: Survey) -> KeptTwins {
  catalog = tree.catalog
  ids = catalog.files_on(drive)
  going = Set.of(ids.filter(id => not is_kept(tree, survey, id)))
  contents = Set.of(going.map(id => catalog.entries[id].version.content))
  kept = ids.filter(id => not going.has(id) and contents.has(catalog.entries[id].version.content))
  places = Set.of(going.map(id => catalog.entries[id].place(id)))
  listed = found.files.filter(file => places.has(file.place))
  KeptTwins {
    with_content: by_content(catalog, kept),
    inodes: Map.of(listed, file => (file.place, file.metadata.inode)),
  }
}

// Whether this discarded file's twins are as recorded, and none has taken its place since the drive
// was listed.
pub fn KeptTwins.are_at_rest(edit self, catalog: Catalog, drive: Mounted, id: FileId) -> Bool {
  entry = catalog.entries[id]
  edit twins = @with_content.get(entry.version.content) else return true

  // There can be thousands, so the next file's turn starts with one that has just failed. If none
  // has, it looks at only one, and at its own inode, which gives away any exchange since.
  if twins.find_where(twin => not is_as_recorded(catalog, drive, twin)) is some(at) {
    twins.swap(0, at)
    return false
  }

  twins.truncate(1)
  @inodes.get(entry.place(id)) == drive.metadata_at(entry.place(id)).inode
}

// It's false for a file that can't be seen, whatever the reason.
fn is_as_recorded(catalog: Catalog, drive: Mounted, id: FileId) -> Bool {
  entry = catalog.entries[id]
  entry.version.still_describes(drive.metadata_at(entry.place(id))) catch _ { false }
}
