// Reaches the folders that no command line names: the drives, wherever they have been mounted, and
// the FOLDER of an earlier fetch. Both are here because package.stet lets only this module turn a
// saved text into a path, which could lead anywhere.
import file_details
import io
import system
import ./catalog { Drive, DriveId, Landing }
import ./drives { Mounted }
import ./places { Place }
import ./report { Report }

// Returns the drives that are plugged in. It looks first where each was last seen, and then on
// each mounted disk.
pub fn find_drives(known: Map<DriveId, Drive>, edit report: Report) -> List<Mounted> {
  mounts = io.read("/proc/mounts") catch e {
    if e.reason is not :missing { report.problem("{e}") }
    []
  }

  last_seen_at = known.values().map(drive => drive.last_seen_at)
  var present = List<Mounted>()
  for folder in likely_folders(last_seen_at, mount_points(mounts)) {
    found = open_if_there(folder) catch e {
      // The other folders are only guesses, and many belong to someone else.
      if last_seen_at.has(folder) { report.problem("{e}") }
      continue
    }

    if take found is some(drive) and known.has(drive.id()) { present.push(drive) }
  }

  present
}

// Returns the nearest drive that this folder is in, or is, of those that count.
pub fn drive_holding(path: Path, counts: fn(DriveId) -> Bool) -> Mounted? {
  device = file_details.metadata(path, true)?.device
  marker = Place { folder: io.real_path(path).trim_prefix("/"), name: places.marker_file }
  for folder in reverse marker.folders_above() {
    at = system.any_path("/{folder}")
    if file_details.metadata(at, true)?.device != device { break }
    if not io.exists("{at}/{marker.name}") { continue }
    drive = try Mounted.open(at)
    if counts(drive.id()) { return drive }
  }

  none
}

fn open_if_there(folder: Str) -> Mounted? {
  Mounted.open(system.any_path(folder)) catch io.Error { reason: :missing | :not_folder, .. } {
    none
  }
}

// A drive may be a folder on a disk, so /media/a/Videos is also looked for as /media/b/Videos.
fn likely_folders(last_seen_at: [Text], mount_points: [Text]) -> List<Text> {
  var folders = Set.of(last_seen_at)
  for mount_point in mount_points {
    folders.add(mount_point)
    for path in last_seen_at {
      names = path.split('/').filter(name => not name.is_empty())
      for first in 0..names.size {
        folders.add("{mount_point.trim_suffix("/")}/{names[first..].join("/")}")
      }
    }
  }

  folders.keys()
}

// Only devices are listed, since looking at a network mount that's down can hang.
fn mount_points(mounts: [u8]) -> List<Text> {
  system.decode_file_name(mounts).split('\n').filter_map(line => {
    [device, mount_point, ..] = line.split(' ').list() else return none
    if device.starts_with("/dev/") { unescape(mount_point) } else { none }
  })
}

// The kernel escapes just these four characters. The backslash has to be restored last.
fn unescape(field: Str) -> Text {
  field.replace(`\040`, " ").replace(`\011`, "\t").replace(`\012`, "\n").replace(`\134`, `\`)
}

// The full path of the landing's FOLDER, or of a folder below that.
pub fn landing_folder(landing: Landing, below: Str = "") -> Path {
  system.any_path(if below.is_empty() { landing.folder } else { "{landing.folder}/{below}" })
}

// The full path of each folder that the landing is in, from the top down.
pub fn folders_above(landing: Landing) -> List<Path> {
  landing.full_place().folders_above().map(folder => system.any_path("/{folder}"))
}
