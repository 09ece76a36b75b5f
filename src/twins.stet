// Twins are files on one drive with the same size, date and sample. Renaming a folder can put one
// in another's place without touching either, so a change to one casts doubt on the rest.
import ./catalog { Catalog, DriveId, FileId }
import ./drives { Mounted }
import ./listing { Listing }
import ./places { Place }
import ./rules
import ./tree { Survey }
import ./versions { Content }

fn is_discarded(catalog: Catalog, survey: Survey, id: FileId) -> Bool {
  rules.wish(catalog.entries[id], survey.places_of(id)) is :discard
}

fn by_content(catalog: Catalog, ids: [FileId]) -> Map<Content, List<FileId>> {
  ids.group_by(id => catalog.entries[id].version.content)
}

// Marks the twins of the `changed` files, apart from those of a file that was discarded.
pub fn mark(edit catalog: Catalog, drive: DriveId, changed: [FileId], survey: Survey) {
  kept = by_content(catalog, changed.filter(id => not is_discarded(catalog, survey, id)))
  for id, edit entry in catalog.entries {
    if entry.drive == drive
        and kept.get(entry.version.content) is some(same)
        and same.any(twin => twin != id) {
      entry.twin_has_changed = true
    }
  }
}

// The twins of a drive's discarded files that are to be kept, and what was listed at each discarded
// file's place.
pub type KeptTwins { with_content: Map<Content, List<FileId>>, inodes: Map<Place, Int> }

pub fn KeptTwins.new(
  catalog: Catalog,
  drive: DriveId,
  found: Listing,
  survey: Survey,
) -> KeptTwins {
  ids = catalog.files_on(drive)
  discarded = Set.of(ids.filter(id => is_discarded(catalog, survey, id)))
  contents = Set.of(discarded.map(id => catalog.entries[id].version.content))
  kept = ids.filter(id => {
    not discarded.has(id) and contents.has(catalog.entries[id].version.content)
  })

  places = Set.of(discarded.map(id => catalog.entries[id].place(id)))
  listed = found.files.filter(file => places.has(file.place))
  KeptTwins {
    with_content: by_content(catalog, kept),
    inodes: Map.of(listed, file => (file.place, file.metadata.inode)),
  }
}

// Whether this discarded file's twins are as recorded, and none has taken its place since the drive
// was listed.
pub fn KeptTwins.are_at_rest(edit self, catalog: Catalog, drive: Mounted, id: FileId) -> Bool {
  entry = catalog.entries[id]
  edit twins = @with_content.get(entry.version.content) else return true

  // There can be thousands, so the next file's turn starts with one that has just failed. If none
  // has, it looks at only one, and at its own inode, which gives away any exchange since.
  if twins.find_where(twin => not is_as_recorded(catalog, drive, twin)) is some(at) {
    twins.swap(0, at)
    return false
  }

  twins.truncate(1)
  @inodes.get(entry.place(id)) == drive.metadata_at(entry.place(id)).inode
}

// It's false for a file that can't be seen, whatever the reason.
fn is_as_recorded(catalog: Catalog, drive: Mounted, id: FileId) -> Bool {
  entry = catalog.entries[id]
  entry.version.still_describes(drive.metadata_at(entry.place(id))) catch _ { false }
}
