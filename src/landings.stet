// The folders that fetched videos land in.
import error
import file_details
import io
import ./catalog { Landing }
import ./mounts
import ./tree { Tree }

// Fails unless the landing's FOLDER is there, and the landing is outside the tree and its drives.
// On a drive, the copy could be discarded in its turn, or even be the video itself. Returns the
// last of the landing's own folders that's there already, which is empty for FOLDER itself.
pub fn check(tree: Tree, landing: Landing) -> Text {
  if io.stat(mounts.path_below(landing, ""))?.kind != :folder {
    fail error.other("there's no folder at {landing.folder}")
  }

  var nearest = ""
  for folder in landing.place.folders_above() {
    if file_details.metadata(mounts.path_below(landing, folder), false)?.kind != :folder { break }
    nearest = folder
  }

  path = mounts.path_below(landing, nearest)
  if io.is_within(path, tree.path) { fail error.other("{path} is inside the tree") }
  if mounts.drive_holding(path, id => tree.catalog.drives.has(id)) is some(drive) {
    fail error.other("{path} is on the drive {tree.catalog.drive(drive.id()).name}")
  }

  nearest
}
