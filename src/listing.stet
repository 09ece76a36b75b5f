// Lists everything below the top of a drive or a tree.
import file_details
import io
import system { FileTime }
import unix { Metadata }
import ./places { Place }

pub data File { place: Place, metadata: Metadata }
pub data Subfolder { path: Text, changed: FileTime }

pub data Listing {
  files: List<File> = [],
  folders: List<Subfolder> = [],            // Each is before those in it.
  others: List<Place> = [],                 // links, devices, and whatever else isn't ours to enter
  unreadable: Map<Text, io.Error> = Map(),  // by path
}

// The paths to list, with all that's in them, and the folders that lead to them.
data Scope { paths: Set<Text>, above: Set<Text> }

fn Scope.covers(self, place: Place) -> Bool {
  @paths.has("")
    or @paths.has(place.path())
    or place.folders_above().any(folder => @paths.has(folder))
}

// Lists what's at or below the paths in `only`, where "" is the top. It follows no link, and stays
// out of other disks, other drives and other trees.
pub fn of(top: io.Folder, only: [Text] = [""]) -> Listing {
  above = places.folders_of(only.map(path => Place.of(path)))
  var listing = Listing {}
  listing.add_folder(top, "", Scope { paths: Set.of(only), above: Set.of(above) })
  listing
}

fn Listing.add_folder(edit self, folder: io.Folder, path: Str, scope: Scope) fails io.Error {
  own = file_details.metadata_of(folder)
  names = folder.list_names()
  if not path.is_empty() and (names.has(places.marker_file) or names.has(places.state_folder)) {
    @others.push(Place.of(path))
    return
  }

  is_covered = scope.covers(Place.of(path))
  if is_covered { @folders.push(Subfolder { path, changed: own.changed }) }
  for name in names {
    if path.is_empty() and places.is_reserved(name) { continue }
    place = Place { folder: path, name }
    if not is_covered and not scope.covers(place) and not scope.above.has(place.path()) { continue }
    @add_entry(folder, place, own.device, scope) catch error { @unreadable[place.path()] = error }
  }
}

fn Listing.add_entry(edit self, folder: io.Folder, place: Place, device: Int, scope: Scope)
    fails io.Error {
  metadata = file_details.metadata_in(folder, place.name) else return
  match metadata.kind {
    :file => @files.push(File { place, metadata })
    :folder if metadata.device == device =>
      @add_folder(folder.subfolder(place.name), place.path(), scope)
    else => @others.push(place)
  }
}

// Whether the listing couldn't see what's at this place.
pub fn Listing.hides(self, place: Place) -> Bool {
  for folder in place.folders_above() {
    if @unreadable.has(folder) { return true }
  }

  @unreadable.has(place.path())
}

// Whether every folder is still as it was when it was listed. If one isn't, a file that was moved
// meanwhile may have been missed, or seen twice.
pub fn Listing.is_current(self, top: io.Folder) -> Bool {
  for folder in @folders {
    now = if folder.path.is_empty() {
      file_details.metadata_of(top)
    } else {
      file_details.metadata_in(top, folder.path) else return false
    }

    if now.changed != folder.changed { return false }
  }

  true
}
