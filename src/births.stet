// When a file was created, which tells a copy of it from the file itself under a new name.
import file_details
import io
import system { FileTime }
import ./catalog { Origin }
import ./versions { Version }

pub type Birth =
  | unrecorded  // An earlier build read the file.
  | unknown     // Its disk doesn't say, or has been replaced by a copy.
  | known(created: FileTime, inode: Int)

// Returns none if the disk doesn't say.
pub fn created(file: io.File) -> FileTime? {
  match FileInfo.id_of(file.handle) {
    :ok(identity) => FileTime.from_nanos(try identity.created)
    :unsupported => none
    :failed(reason) => fail file.error(reason)
  }
}

pub fn of(file: io.File) -> Birth {
  time = created(file) else return :unknown
  :known(time, file_details.metadata_of(file).inode)
}

// FAT and exFAT round their times. They also keep no ctime, and number their files at each mount.
fn is_precise(time: FileTime) -> Bool { time.subsecond_nanos % 1_000_000 != 0 }

// Whether the disk shows that `found` isn't the file that was `recorded`.
pub fn is_another_file(found: Version, recorded: Version) -> Bool {
  // A rename keeps a file's birth, and where that's unknown, nothing can be told.
  claim if found.birth == recorded.birth or found.birth is :unknown or recorded.birth is :unknown {
    not result
  }

  // A file that was created later is another.
  claim if found.birth is :known(later, _) and recorded.birth is :known(earlier, _) {
    if Origin { time: later }.exact_nanos() > Origin { time: earlier }.exact_nanos() { result }
  }

  :known(time, inode) = found.birth else return false
  match recorded.birth {
    :unrecorded => is_precise(time) and time > recorded.touched
    :unknown => false
    :known(its_time, its_inode) => Origin { time }.is_copy_of(Origin { time: its_time })
      or (is_precise(time) and inode != its_inode)
  }
}
