// A drive that's plugged in. This is the only module that changes one.
import codec
import error
import io
import json { Json }
import ./catalog { DriveId }
import ./listing { Listing }
import ./places { Place, marker_file }
import ./versions { Version }

// A drive is known by this file and not by its path, since drives take turns at one mount point.
data Marker { id: DriveId }

Marker is Json { is_saved = true }

// It's held open, so another drive that's mounted at the same path can't be changed by mistake.
pub type Mounted { top: io.Folder, pub readonly path: Text, marker: Marker }

fn read_marker(top: io.Folder) -> Marker? {
  saved = top.read(marker_file, max_bytes: 4096) catch io.Error { reason: :missing, .. } {
    return none
  }

  json.decode_saved<Marker>(saved) catch _ {
    fail error.other("{top.name_of(marker_file)} is damaged")
  }
}

// Returns none if the folder has no marker.
pub fn Mounted.open(path: Path) -> Mounted? {
  top = io.Folder.open_to_edit(path)
  marker = try read_marker(top)
  Mounted { top, path: io.real_path(path), marker }
}

pub fn Mounted.open_or_mark(path: Path) -> Mounted {
  if Mounted.open(path) is some(drive) {
    drive.top.sync()  // The run that marked it may have been cut short.
    return drive
  }

  top = io.Folder.open_to_edit(path)
  marker = Marker { id: DriveId(codec.hex(Random.bytes(16))) }
  top.save_new(marker_file, json.encode(marker))
  Mounted { top, path: io.real_path(path), marker }
}

pub fn Mounted.id(self) -> DriveId { @marker.id }

pub fn Mounted.list(self) -> Listing {
  found = listing.of(@top)

  // A drive that's pulled out meanwhile can look empty.
  if read_marker(@top)?.id != @id() { fail error.other("{@path} was unplugged") }
  found
}

pub fn Mounted.version_of(self, place: Place) -> Version { versions.of(@top.open(place.path())) }
