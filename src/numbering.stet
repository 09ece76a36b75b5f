// Passes a file's stand-ins on to a later version of it, by giving them a new id.
import io
import ./catalog { Entry, FileId }
import ./places { Place, state_folder }
import ./stand_ins
import ./surveys { Survey }
import ./tree { Tree }
import ./versions { Version }

// Gives each edited file a new id, which only its stand-ins in `survey` get. They keep the old one
// too, so they count whether or not the catalog is then saved. A file stays as it was if one of
// them can't be reached, and its failure is returned.
pub fn renumber(
  edit tree: Tree,
  edits: Map<FileId, Version>,
  edit survey: Survey,
) -> Map<FileId, io.Error> {
  claim every id, before in old tree.catalog.entries {
    if tree.catalog.entries.get(id) is some(entry) { entry == before }
  }

  // Whichever catalog a power cut leaves, the stand-ins have an id that's in it.
  claim before add_id(_, _, _, _) { io.Folder.sync(_, state_folder) returned _ }
  claim if succeeds {
    after add_id(_, _, _, _) returned _ { io.Folder.sync_tree returned _ }
  }

  var failures = Map<FileId, io.Error>()
  if edits.is_empty() { return failures }

  // The ids that the stand-ins are about to lose mustn't come back with an earlier catalog.
  tree.top.sync(state_folder)

  order = tree.catalog.entries.keys()
  var new_ids = Map<FileId, FileId>()
  for id, version in edits {
    invariant every other, before in old tree.catalog.entries {
      tree.catalog.entries.get(other) == before
    }

    new_id = tree.catalog.unused_id()
    {
      for place in survey.places_of(id) { add_id(tree, id, place, new_id) }
    } catch failure {
      failures[id] = failure
      continue
    }

    entry = tree.catalog.entries[id]
    renewed = Entry { ..entry.renewed(id, version), shown: entry.shown }
    tree.catalog.entries[new_id] = renewed
    new_ids[id] = new_id
    survey.stand_ins[new_id] = survey.stand_ins.swap_remove(id) else []
  }

  tree.top.sync_tree()

  // Each keeps its turn, so an edit doesn't change the order in which things are done.
  ids = order.map(id => new_ids.get(id) else id)
  tree.catalog.entries = Map.of(ids, id => (id, tree.catalog.entries[id]))
  failures
}

fn add_id(tree: Tree, id: FileId, place: Place, new_id: FileId) {
  claim before stand_ins.add_id(file, _, _) {
    last stand_ins.identify(file) returned found and found.has(id)
  }

  claim never uses files except [files.read, stand_ins.add_id]

  file = tree.top.open(place.path())
  if not stand_ins.identify(file).has(id) { fail file.error(:changed) }
  stand_ins.add_id(file, id, new_id)
}
