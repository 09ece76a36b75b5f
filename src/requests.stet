// Records which videos the owner has asked for. A sync fetches them.
import error
import io
import ./catalog { Catalog, Entry, FileId, Landing }
import ./landings
import ./places { Place, Space, clash }
import ./selection { Selected }
import ./tree { Tree }

// The full path of the FOLDER that the owner has named.
pub fn full_path(to: Path) -> Text {
  if io.stat(to)?.kind != :folder { fail error.other("{to} isn't a folder") }
  io.real_path(to)
}

// Changes nothing if it's refused.
pub fn ask(edit tree: Tree, selected: [Selected], folder: Str) {
  wanted = Map.of(
    one_for_each_video(tree.catalog, selected),
    each => (each.id, Landing { folder, place: Place.of(each.copied_as) }),
  )

  // FOLDER is checked even if there's nothing to put in it.
  for below in Set.of([""] + wanted.map((_, landing) => landing.place.folder)) {
    landings.check(tree, Landing { folder, place: Place { folder: below, name: "" } })
  }

  record(edit tree.catalog, wanted)
}

// Among copies of a stand-in it takes the one in its place, or else one that's outside Discard.
fn one_for_each_video(catalog: Catalog, selected: [Selected]) -> List<Selected> {
  best_last = selected.sorted_by(each => {
    place = Place.of(each.path)
    (place == catalog.entries[each.id].shown, not place.is_discarded())
  })

  Map.of(best_last, each => (each.id, each)).values()
}

spec fn land_together(a: Landing, b: Landing) -> Bool { clash(a.full_place(), b.full_place()) }

spec fn is_kept_clear(taken: Space, landing: Landing) -> Bool {
  every place: Place {
    not taken.fits(place) or not clash(landing.full_place(), place)
  }
}

fn record(edit catalog: Catalog, wanted: Map<FileId, Landing>) {
  claim if fails { identical(catalog, old catalog) }

  // No video that's asked for would land on another's name, or on one of its folders'.
  claim if succeeds {
    every id, landing in wanted {
      catalog.entries.get(id)?.request == landing and every other, entry in catalog.entries {
        if other != id and entry.request is some(rival) { not land_together(rival, landing) }
      }
    }
  }

  var taken = Space.new()
  for id, entry in catalog.entries {
    invariant every other, earlier in catalog.entries {
      if not _rest.has(other) and not wanted.has(other) and earlier.request is some(rival) {
        is_kept_clear(taken, rival)
      }
    }

    if not wanted.has(id) and entry.request is some(landing) { taken.add(landing.full_place()) }
  }

  for _, landing in wanted {
    invariant every other, entry in catalog.entries {
      if not wanted.has(other) and entry.request is some(rival) {
        is_kept_clear(taken, rival)
          and every id, earlier in wanted { _rest.has(id) or not land_together(rival, earlier) }
      }
    }

    invariant every id, earlier in wanted {
      _rest.has(id)
        or (is_kept_clear(taken, earlier) and every other, rival in wanted {
          other == id or _rest.has(other) or not land_together(rival, earlier)
        })
    }

    if not taken.has_room_for(landing.full_place()) {
      fail error.other("two waiting videos would land on one name, at {landing.short_path()}")
    }

    taken.add(landing.full_place())
  }

  for id, landing in wanted {
    invariant every other: FileId {
      catalog.entries.get(other)?.request
        == if wanted.has(other) and not _rest.has(other) {
          wanted.get(other)
        } else {
          (old catalog).entries.get(other)?.request
        }
    }

    catalog.entries[id].request = landing
  }

  catalog.times_asked += 1
}

pub fn cancel(edit catalog: Catalog, selected: [Selected]) {
  for each in selected { catalog.entries[each.id].request = none }
}
