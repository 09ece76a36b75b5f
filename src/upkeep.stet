// Keeps a stand-in in the tree for each file in the catalog: it makes, resizes and removes them.
import error
import file_details
import io
import ./catalog { FileId }
import ./places { Place, discard_folder, state_folder }
import ./stand_ins
import ./surveys { StandIn, Survey }
import ./tree { Tree }
import ./versions { Content }

// New stand-ins are staged here. The name is fixed, since an earlier build may have left some.
pub const staging_folder = "{state_folder}/drafts"

// Gives each stale stand-in its file's size and date.
pub fn refresh(tree: Tree, survey: Survey) {
  // A video may take the stand-in's name at any moment, so it's the opened file that's checked.
  claim before stand_ins.imitate(file, _) { last stand_ins.is_surely(file, _) returned true }
  claim before io.Folder.open_to_write(_, path, _, _) {
    last io.Folder.is_open_for_writing(_, path) returned is_open and is_open != true
  }

  claim never uses files except [
    files.read,
    file_details.set_metadata,
    io.Folder.open_to_write,
    stand_ins.imitate,
  ]

  for id, copies in survey.stand_ins {
    for stand_in in copies {
      // One that's open may be in the middle of being saved over.
      path = stand_in.place.path()
      if not stand_in.is_stale or tree.top.is_open_for_writing(path) == true { continue }
      if not tree.has_stand_in(id, stand_in.place) { continue }

      file_details.set_metadata(tree.top, path, mode: 0o644)
      file = tree.top.open_to_write(path, create: false)
      if stand_ins.is_surely(file, id) {
        stand_ins.imitate(file, tree.catalog.entries[id].version.content)
      }
    }
  }
}

// Makes a stand-in for each file that has none, and returns their number.
pub fn make_missing(edit tree: Tree, edit survey: Survey) -> Int {
  tree.top.make_folders(discard_folder)
  if tree.top.exists(staging_folder) { finish_staging(tree) }  // The last run was cut short.
  missing = tree.catalog.entries.keys().filter(id => not survey.stand_ins.has(id))
  if missing.is_empty() { return 0 }

  // They're made out of sight and synced, so that a crash can't leave half of one in the tree.
  tree.top.make_folders(staging_folder)
  staging = tree.top.subfolder(staging_folder)
  for id in missing {
    edit entry = tree.catalog.entries[id]
    name = tree.catalog.drives[entry.drive].name
    entry.shown = survey.space.free_place(entry.home, name)
    survey.space.add(entry.shown)
    stage(staging, id, entry.version.content)
  }

  staging.sync_tree()
  tree.save()

  for id in missing {
    entry = tree.catalog.entries[id]
    if not entry.shown.folder.is_empty() {
      tree.top.make_folders(entry.shown.folder, durable: false)
    }

    staging.rename_new("{Int(id)}", entry.shown.path(), durable: false, into: tree.top)
    survey.stand_ins[id] = [StandIn { place: entry.shown, is_stale: false }]
  }

  finish_staging(tree)
  missing.size
}

fn stage(staging: io.Folder, id: FileId, content: Content) {
  claim before stand_ins.make(_, _, _) { io.Folder.create_new returned _ }
  claim never uses files except [io.Folder.create_new, stand_ins.make]

  file = staging.create_new("{Int(id)}", replacing: none)
  stand_ins.make(file, id, content) catch io.Error { reason: :unsupported, .. } {
    fail error.other("the tree needs a disk with extended attributes, such as ext4 or Btrfs")
  }
}

// Makes the new stand-ins' places durable, and drops any staged one that didn't get one.
fn finish_staging(tree: Tree) {
  claim before io.Folder.remove_tree(_, path) { path == ".standin/drafts" }
  claim never uses files except [io.Folder.sync_tree, io.Folder.remove_tree]

  tree.top.sync_tree()
  tree.top.remove_tree(staging_folder)
}

// Apart from `leftovers.clear_file`, the only way that a file in the tree is removed.
fn remove_stand_in(tree: Tree, id: FileId, place: Place) {
  claim never uses files except [files.read, io.Folder.remove]
  claim before io.Folder.remove(_, path, _) {
    path == place.path() and last Tree.has_stand_in(_, id, place) returned true
  }

  if tree.has_stand_in(id, place) { tree.top.remove(place.path(), durable: false) }
}

fn remove_stand_ins(tree: Tree, unwanted: [(FileId, Place)]) {
  if unwanted.is_empty() { return }
  for (id, place) in unwanted { remove_stand_in(tree, id, place) }

  folders = places.folders_of(unwanted.map(((_, place)) => place))
  tree.top.sync_all(folders)
  for folder in folders {
    if folder != discard_folder { _ = tree.top.remove_folder_if_empty(folder, durable: false) }
  }

  tree.top.sync()
}

// Removes these files' stand-ins, and takes them out of the catalog.
pub fn retire(edit tree: Tree, ids: [FileId], survey: Survey) {
  claim every id, entry in tree.catalog.entries { (old tree.catalog.entries).get(id) == entry }
  claim if succeeds {
    every id in ids { not tree.catalog.entries.has(id) }
  }

  remove_stand_ins(tree, ids.flat_map(id => survey.places_of(id).map(place => (id, place))))
  retired = Set.of(ids)
  tree.catalog.entries.retain((id, _) => not retired.has(id))
}
