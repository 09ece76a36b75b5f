// When a file was created, which tells a copy of it from the file itself under a new name.
import file_details
import io
import system { FileTime }
import ./catalog { Catalog, FileId, Origin }
import ./drives { Mounted }
import ./listing { Listing }
import ./places { Place }
import ./versions { Version }

pub type Birth =
  | unrecorded  // An earlier build read the file.
  | unknown     // Its disk doesn't say, or has been replaced by a copy.
  | known(created: FileTime, inode: Int)

// Returns none if the disk doesn't say.
pub fn created(file: io.File) -> FileTime? {
  match FileInfo.id_of(file.handle) {
    :ok(identity) => FileTime.from_nanos(try identity.created)
    :unsupported => none
    :failed(reason) => fail file.error(reason)
  }
}

pub fn of(file: io.File) -> Birth {
  time = created(file) else return :unknown
  :known(time, file_details.metadata_of(file).inode)
}

// FAT and exFAT round their times. They also keep no ctime, and number their files at each mount.
fn is_precise(time: FileTime) -> Bool { time.subsecond_nanos % 1_000_000 != 0 }

// Whether the disk shows that `found` isn't the file that was `recorded`.
pub fn is_another_file(found: Version, recorded: Version) -> Bool {
  // A rename keeps a file's birth, and where that's unknown, nothing can be told.
  claim if found.birth == recorded.birth or found.birth is :unknown or recorded.birth is :unknown {
    not result
  }

  // A file that was created later is another.
  claim if found.birth is :known(later, _) and recorded.birth is :known(earlier, _) {
    if Origin { time: later }.exact_nanos() > Origin { time: earlier }.exact_nanos() { result }
  }

  :known(time, inode) = found.birth else return false
  match recorded.birth {
    :unrecorded => is_precise(time) and time > recorded.touched
    :unknown => false
    :known(its_time, its_inode) => Origin { time }.is_copy_of(Origin { time: its_time })
      or (is_precise(time) and inode != its_inode)
  }
}

// Records the births of the files that seem unchanged, and returns those that turn out to be other
// files, which only twins can be. It opens just the ones whose inodes don't vouch for them.
pub fn refresh(edit catalog: Catalog, drive: Mounted, found: Listing) -> List<FileId> {
  var replaced = List<FileId>()
  if catalog.drive(drive.id()).origin?.inode is not none { return replaced }  // It has no births.

  expected = catalog.places_on(drive.id())
  for file in found.files {
    id = expected.get(file.place) else continue
    edit version = catalog.entries[id].version
    if version.birth is :known(time, inode) and is_precise(time) and inode == file.metadata.inode {
      continue
    }

    // One that can't be opened keeps what was recorded, and is tried again at the next sync.
    birth = birth_if_unchanged(drive, file.place, version) catch _ { none }
    now = Version { ..version, birth: birth else continue }
    if is_another_file(now, version) { replaced.push(id) }
    version = now
  }

  replaced
}

fn birth_if_unchanged(drive: Mounted, place: Place, recorded: Version) -> Birth? {
  file = drive.open_file(place)
  if recorded.still_describes(file_details.metadata_of(file)) { of(file) } else { none }
}
