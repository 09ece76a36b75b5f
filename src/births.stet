// When a file was created, which a rename keeps and a copy on Linux can't. That tells a video from
// its backup, and a drive's marker from a copy's.
//
// Both are compared by `is_another_time`. They're saved as two types because they differ on a disk
// that doesn't say. There a video has nothing to go by, since each rename sets its ctime, but a
// marker is never renamed and can fall back on that.
import file_details
import io
import system { FileTime }
import ./catalog { Catalog, FileId }
import ./drives { Mounted }
import ./listing { Listing }
import ./places { Place }
import ./versions { Version }

const millisecond = 1_000_000        // in nanoseconds
const most_rounding = 2_000_000_000  // FAT's two seconds

// Returns none if the disk doesn't say.
fn created(file: io.File) -> FileTime? {
  match FileInfo.id_of(file.handle) {
    :ok(identity) => FileTime.from_nanos(try identity.created)
    :unsupported => none
    :failed(reason) => fail file.error(reason)
  }
}

// FAT and exFAT round their times. They also keep no ctime, and number their files at each mount.
fn is_precise(time: FileTime) -> Bool { time.subsecond_nanos % millisecond != 0 }

fn nanos(time: FileTime) -> i128 { i128(time.seconds) * 1_000_000_000 + time.subsecond_nanos }

spec fn exact_nanos(time: FileTime) -> Int { time.seconds * 1_000_000_000 + time.subsecond_nanos }

// Whether a disk could show `recorded` as `found`, if it rounds down by at most this much.
fn may_be_rounded(found: FileTime, recorded: FileTime, by_at_most: Int) -> Bool {
  0 <= nanos(recorded) - nanos(found) <= by_at_most
}

// Whether these are the times of creation of two different files. Even an earlier one is another's,
// since a file that's written over keeps its own. Only rounding excuses it, and a precise time
// can't have been rounded by more than a millisecond.
fn is_another_time(found: FileTime, recorded: FileTime) -> Bool {
  not may_be_rounded(found, recorded, if is_precise(found) { millisecond } else { most_rounding })
}

// When a drive's marker was created. On a disk that doesn't say, it's the ctime and the inode.
pub data Origin { time: FileTime, inode: Int? = none }

pub fn Origin.of(marker: io.File) -> Origin {
  if created(marker) is some(time) { return Origin { time } }
  metadata = file_details.metadata_of(marker)
  Origin { time: metadata.changed, inode: metadata.inode }
}

// Whether the marker's disk says when its files were created.
fn Origin.disk_has_births(self) -> Bool { @inode is none }

pub fn Origin.is_copy_of(self, original: Origin) -> Bool {
  // Where the disk says when a marker was created, it passes only within 2 s before the original.
  claim if @inode is none and not result {
    0 <= exact_nanos(original.time) - exact_nanos(@time) <= 2_000_000_000
  }

  // The original passes, whichever of these steps its disk rounds times down to.
  claim every step in [1, 100, 1000, 1_000_000, 10_000_000, 1_000_000_000, 2_000_000_000] {
    if exact_nanos(@time) == exact_nanos(original.time).floor_div(step) * step { not result }
  }

  match (@disk_has_births(), original.disk_has_births()) {
    (true, true) => is_another_time(@time, original.time)
    // Only a ctime was recorded, which may be a little later than the marker's creation.
    (true, false) => not may_be_rounded(@time, original.time, most_rounding)
    // Writing over a marker advances its ctime. So does a chmod, but that keeps the inode. An
    // earlier ctime says nothing, since FAT keeps none.
    (false, _) => nanos(@time) > nanos(original.time) and @inode != original.inode
  }
}

// When a video was created.
pub type Birth =
  | unrecorded  // An earlier build read the file.
  | unknown     // Its disk doesn't say, or has been replaced by a copy.
  | known(created: FileTime, inode: Int)

pub fn of(file: io.File) -> Birth {
  time = created(file) else return :unknown
  :known(time, file_details.metadata_of(file).inode)
}

// Whether the disk shows that `found` isn't the file that was `recorded`.
pub fn is_another_file(found: Version, recorded: Version) -> Bool {
  // A rename keeps a file's birth, and where that's unknown, nothing can be told.
  claim if found.birth == recorded.birth or found.birth is :unknown or recorded.birth is :unknown {
    not result
  }

  // A file that was created later is another.
  claim if found.birth is :known(later, _) and recorded.birth is :known(earlier, _) {
    if exact_nanos(later) > exact_nanos(earlier) { result }
  }

  :known(time, inode) = found.birth else return false
  match recorded.birth {
    :unrecorded => is_precise(time) and time > recorded.touched
    :unknown => false
    :known(its_time, its_inode) =>
      is_another_time(time, its_time) or (is_precise(time) and inode != its_inode)
  }
}

// Records the births of the files that seem unchanged, and returns those that turn out to be other
// files, which only twins can be. It opens just the ones whose inodes don't vouch for them.
pub fn refresh(edit catalog: Catalog, drive: Mounted, found: Listing) -> List<FileId> {
  var replaced = List<FileId>()
  if catalog.drive(drive.id()).origin?.disk_has_births() == false { return replaced }

  expected = catalog.places_on(drive.id())
  for file in found.files {
    id = expected.get(file.place) else continue
    edit version = catalog.entries[id].version
    if version.birth is :known(time, inode) and is_precise(time) and inode == file.metadata.inode {
      continue
    }

    // One that can't be opened keeps what was recorded, and is tried again at the next sync.
    birth = birth_if_unchanged(drive, file.place, version) catch _ { none }
    now = Version { ..version, birth: birth else continue }
    if is_another_file(now, version) { replaced.push(id) }
    version = now
  }

  replaced
}

fn birth_if_unchanged(drive: Mounted, place: Place, recorded: Version) -> Birth? {
  file = drive.open_file(place)
  if recorded.still_describes(file_details.metadata_of(file)) { of(file) } else { none }
}
