// Finds each file's stand-ins in the tree, and whatever else is there. It changes nothing.
import error
import io
import tasks
import ./catalog { Catalog, FileId }
import ./listing { Listing }
import ./places { Place, Space }
import ./stand_ins

const attempts = 10

pub data StandIn { place: Place, is_stale: Bool }  // stale: with the wrong size or date

// What's in the tree. A file has several stand-ins if the owner has copied one.
pub type Survey {
  pub stand_ins: Map<FileId, List<StandIn>>,
  pub strangers: List<Place>,  // files that aren't stand-ins of this tree
  pub folders: List<Place>,
  pub space: Space,
}

pub fn Survey.places_of(self, id: FileId) -> List<Place> {
  found = @stand_ins.get(id) else return []
  found.map(stand_in => stand_in.place)
}

// Surveys what's at or below the paths in `only`. It looks again if the tree changes meanwhile,
// since a stand-in in motion could be missed.
pub fn of(top: io.Folder, catalog: Catalog, only: [Text] = [""]) -> Survey {
  for _ in 0..attempts {
    found = listing.of(top, only)
    survey = identify_all(top, catalog, found)
    if found.is_current(top) {
      if found.unreadable.values().first() is some(failure) { fail failure }
      return survey
    }

    _ = tasks.sleep(500ms)
  }

  fail error.other("the tree keeps changing. Try again when it's at rest")
}

fn identify_all(top: io.Folder, catalog: Catalog, found: Listing) -> Survey {
  folders = found.folders.map(folder => Place.of(folder.path))
  var survey = Survey { stand_ins: Map(), strangers: [], folders, space: Space.new() }
  for folder in found.folders { survey.space.add_folder(folder.path) }
  for place in found.others { survey.space.add(place) }
  for file in found.files {
    survey.space.add(file.place)
    if stand_ins.open(top, file.place) is some(opened)
        and recognize(catalog, opened, file) is some((id, stand_in)) {
      survey.stand_ins.get_or_insert(id, []).push(stand_in)
    } else {
      survey.strangers.push(file.place)
    }
  }

  survey
}

// Returns none if the file stands for nothing in this catalog.
pub fn recognize(catalog: Catalog, opened: io.File, file: listing.File) -> (FileId, StandIn)? {
  ids = stand_ins.identify(opened)
  id = try ids.first_where(each => catalog.entries.has(each))
  real = catalog.entries[id].version.content

  // In a tree from an earlier build, one with a single id may have missed an edit.
  if ids.size == 1 and file.metadata.size != real.size and file.place.is_discarded() { return none }

  is_stale = file.metadata.size != real.size or file.metadata.modified != real.modified
  if is_stale and not stand_ins.is_hollow(opened, max_bytes: opened.size()) { return none }
  (id, StandIn { place: file.place, is_stale })
}
