// Records which videos the owner has asked for. A sync fetches them.
import error
import io
import ./catalog { Catalog, Entry, FileId, Landing }
import ./landings
import ./places { Place, Space }
import ./selection { Selected }
import ./tree { Tree }

// Changes nothing if it's refused.
pub fn ask(edit tree: Tree, selected: [Selected], to: Path) {
  if io.stat(to)?.kind != :folder { fail error.other("{to} isn't a folder") }
  folder = io.real_path(to)
  wanted = Map.of(
    one_for_each_video(tree.catalog, selected),
    each => (each.id, Landing { folder, place: Place.of(each.copied_as) }),
  )

  // FOLDER is checked even if there's nothing to put in it.
  for below in Set.of([""] + wanted.map((_, landing) => landing.place.folder)) {
    _ = landings.check(tree, Landing { folder, place: Place { folder: below, name: "" } })
  }

  record(edit tree.catalog, wanted)
}

// Among copies of a stand-in it takes the one in its place, or else one that's outside Discard.
fn one_for_each_video(catalog: Catalog, selected: [Selected]) -> List<Selected> {
  best_last = selected.sorted_by(each => {
    place = Place.of(each.path)
    (place == catalog.entries[each.id].shown, not place.is_discarded())
  })

  Map.of(best_last, each => (each.id, each)).values()
}

fn record(edit catalog: Catalog, wanted: Map<FileId, Landing>) {
  var taken = Space.new()
  for id, entry in catalog.entries {
    if not wanted.has(id) and entry.request is some(landing) { taken.add(landing.full_place()) }
  }

  for _, landing in wanted {
    if not taken.has_room_for(landing.full_place()) {
      fail error.other("two waiting videos would land on one name, at {landing.short_path()}")
    }

    taken.add(landing.full_place())
  }

  for id, landing in wanted { catalog.entries[id].request = landing }
  catalog.times_asked += 1
}

pub fn cancel(edit catalog: Catalog, selected: [Selected]) {
  for each in selected { catalog.entries[each.id].request = none }
}
