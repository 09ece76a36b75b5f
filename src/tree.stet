// The combined tree of stand-ins, and the catalog that's kept inside it.
import error
import file_details
import io
import ./catalog { Catalog, Entry, FileId }
import ./holds
import ./places { Place, discard_folder, state_folder }
import ./stand_ins
import ./surveys { StandIn, Survey }
import ./versions { Content, Version }

const catalog_file = "{state_folder}/catalog"
pub const drafts_folder = "{state_folder}/drafts"

// Other runs wait until this is dropped.
pub type Tree {
  pub readonly path: Path,
  pub readonly top: io.Folder,
  lock: io.Lock,
  pub catalog: Catalog,
}

pub fn Tree.open(path: Path) -> Tree {
  top = io.Folder.open_to_edit(path)
  lock = top.lock()
  Tree { catalog: load(top), path, top, lock }
}

// Makes a tree only in an empty folder, so that mixing up the operands can't fill a drive.
pub fn Tree.open_or_create(path: Path) -> Tree {
  top = io.Folder.open_or_create(path)
  lock = top.lock()
  if not top.exists(catalog_file) {
    if top.list_names().any(name => name != state_folder and name != "lost+found") {
      fail error.other("{top.name} isn't empty, so it can't become a tree")
    }

    top.make_folders(state_folder)
    top.save(catalog_file, Catalog {}.encode())
  }

  Tree { catalog: load(top), path, top, lock }
}

// Surveys these paths at once, without waiting for a run that has the tree. Even then, each of its
// stand-ins has an id that's in the saved catalog, since the power might be cut.
pub fn glance(path: Path, only: [Text]) -> (Catalog, Survey) {
  top = io.Folder.open_to_edit(path)
  catalog = load(top)
  survey = surveys.of(top, catalog, only)
  (catalog, survey)
}

fn load(top: io.Folder) -> Catalog {
  saved = top.read(catalog_file) catch io.Error { reason: :missing, .. } {
    fail error.other("{top.name} isn't a tree of stand-ins. Start one with `standin add`")
  }

  Catalog.decode(saved) else fail error.other("{top.name_of(catalog_file)} is damaged")
}

pub fn Tree.reload(edit self) { @catalog = load(@top) }

pub fn Tree.save(self) { @top.save(catalog_file, @catalog.encode()) }

// Whether a fetch that's waiting for the tree is to ask for this video.
pub fn Tree.is_held(self, lasting_id: FileId) -> Bool { holds.is_held(@top, lasting_id) }

pub fn Tree.survey(self) -> Survey { surveys.of(@top, @catalog) }

pub fn Tree.has_stand_in(self, id: FileId, place: Place) -> Bool {
  claim before io.Folder.open(_, path) { path == place.path() }
  claim if succeeds and result { stand_ins.is_surely(_, id) returned true }

  // Another file may take its name while it's being read.
  stand_ins.open(@top, place) is some(file)
    and stand_ins.is_surely(file, id)
    and file_details.metadata_in(@top, place.path()) is some(named)
    and named.is_same_file(file_details.metadata_of(file))
}

// A quicker check, like the survey's. It isn't enough to remove or resize the stand-in.
pub fn Tree.seems_to_have_stand_in(self, id: FileId, place: Place) -> Bool {
  stand_ins.open(@top, place) is some(file) and stand_ins.identify(file).has(id)
}

// Apart from `clear_file`, the only way that a file in the tree is removed.
fn Tree.remove_stand_in(self, id: FileId, place: Place) {
  claim never uses files except [files.read, io.Folder.remove]
  claim before io.Folder.remove(_, path, _) {
    path == place.path() and last Tree.has_stand_in(_, id, place) returned true
  }

  if @has_stand_in(id, place) { @top.remove(place.path(), durable: false) }
}

fn Tree.remove_stand_ins(self, unwanted: [(FileId, Place)]) {
  if unwanted.is_empty() { return }
  for (id, place) in unwanted { @remove_stand_in(id, place) }

  folders = places.folders_of(unwanted.map(((_, place)) => place))
  @top.sync_all(folders)
  for folder in folders {
    if folder != discard_folder { _ = @top.remove_folder_if_empty(folder, durable: false) }
  }

  @top.sync()
}

// Removes these files' stand-ins, and takes them out of the catalog.
pub fn Tree.retire(edit self, ids: [FileId], survey: Survey) {
  claim every id, entry in @catalog.entries { (old @catalog.entries).get(id) == entry }
  claim if succeeds {
    every id in ids { not @catalog.entries.has(id) }
  }

  @remove_stand_ins(ids.flat_map(id => survey.places_of(id).map(place => (id, place))))
  retired = Set.of(ids)
  @catalog.entries.retain((id, _) => not retired.has(id))
}

// Gives each edited file a new id, which only its stand-ins in `survey` get. They keep the old one
// too, so they count whether or not the catalog is then saved. A file stays as it was if one of
// them can't be reached, and its failure is returned.
pub fn Tree.renew(
  edit self,
  edits: Map<FileId, Version>,
  edit survey: Survey,
) -> Map<FileId, io.Error> {
  claim every id, before in old @catalog.entries {
    if @catalog.entries.get(id) is some(entry) { entry == before }
  }

  // Whichever catalog a power cut leaves, the stand-ins have an id that's in it.
  claim before Tree.add_id(_, _, _, _) { io.Folder.sync(_, state_folder) returned _ }
  claim if succeeds {
    after Tree.add_id(_, _, _, _) returned _ { io.Folder.sync_tree returned _ }
  }

  var failures = Map<FileId, io.Error>()
  if edits.is_empty() { return failures }

  // The ids that the stand-ins are about to lose mustn't come back with an earlier catalog.
  @top.sync(state_folder)

  order = @catalog.entries.keys()
  var new_ids = Map<FileId, FileId>()
  for id, version in edits {
    invariant every other, before in old @catalog.entries { @catalog.entries.get(other) == before }

    new_id = @catalog.unused_id()
    {
      for place in survey.places_of(id) { @add_id(id, place, new_id) }
    } catch failure {
      failures[id] = failure
      continue
    }

    entry = @catalog.entries[id]
    renewed = Entry { ..entry.renewed(id, version), shown: entry.shown }
    @catalog.entries[new_id] = renewed
    new_ids[id] = new_id
    survey.stand_ins[new_id] = survey.stand_ins.swap_remove(id) else []
  }

  @top.sync_tree()

  // Each keeps its turn, so an edit doesn't change the order in which things are done.
  ids = order.map(id => new_ids.get(id) else id)
  @catalog.entries = Map.of(ids, id => (id, @catalog.entries[id]))
  failures
}

fn Tree.add_id(self, id: FileId, place: Place, new_id: FileId) {
  claim before stand_ins.add_id(file, _, _) {
    last stand_ins.identify(file) returned found and found.has(id)
  }

  claim never uses files except [files.read, stand_ins.add_id]

  file = @top.open(place.path())
  if not stand_ins.identify(file).has(id) { fail file.error(:changed) }
  stand_ins.add_id(file, id, new_id)
}

// Gives each stale stand-in its file's size and date.
pub fn Tree.refresh(self, survey: Survey) {
  // A video may take the stand-in's name at any moment, so it's the opened file that's checked.
  claim before stand_ins.imitate(file, _) { last stand_ins.is_surely(file, _) returned true }
  claim before io.Folder.open_to_write(_, path, _, _) {
    last io.Folder.is_open_for_writing(_, path) returned is_open and is_open != true
  }

  claim never uses files except [
    files.read,
    file_details.set_metadata,
    io.Folder.open_to_write,
    stand_ins.imitate,
  ]

  for id, copies in survey.stand_ins {
    for stand_in in copies {
      // One that's open may be in the middle of being saved over.
      path = stand_in.place.path()
      if not stand_in.is_stale or @top.is_open_for_writing(path) == true { continue }
      if not @has_stand_in(id, stand_in.place) { continue }

      file_details.set_metadata(@top, path, mode: 0o644)
      file = @top.open_to_write(path, create: false)
      if stand_ins.is_surely(file, id) {
        stand_ins.imitate(file, @catalog.entries[id].version.content)
      }
    }
  }
}

// Makes a stand-in for each file that has none, and returns their number.
pub fn Tree.make_missing(edit self, edit survey: Survey) -> Int {
  @top.make_folders(discard_folder)
  if @top.exists(drafts_folder) { @finish_drafts() }  // The last run was cut short.
  missing = @catalog.entries.keys().filter(id => not survey.stand_ins.has(id))
  if missing.is_empty() { return 0 }

  // They're drafted out of sight and synced, so that a crash can't leave half of one in the tree.
  @top.make_folders(drafts_folder)
  drafts = @top.subfolder(drafts_folder)
  for id in missing {
    edit entry = @catalog.entries[id]
    name = @catalog.drives[entry.drive].name
    entry.shown = survey.space.free_place(entry.home, name)
    survey.space.add(entry.shown)
    make_draft(drafts, id, entry.version.content)
  }

  drafts.sync_tree()
  @save()

  for id in missing {
    entry = @catalog.entries[id]
    if not entry.shown.folder.is_empty() { @top.make_folders(entry.shown.folder, durable: false) }
    drafts.rename_new("{Int(id)}", entry.shown.path(), durable: false, into: @top)
    survey.stand_ins[id] = [StandIn { place: entry.shown, is_stale: false }]
  }

  @finish_drafts()
  missing.size
}

fn make_draft(drafts: io.Folder, id: FileId, content: Content) {
  claim before stand_ins.make(_, _, _) { io.Folder.create_new returned _ }
  claim never uses files except [io.Folder.create_new, stand_ins.make]

  file = drafts.create_new("{Int(id)}", replacing: none)
  stand_ins.make(file, id, content) catch io.Error { reason: :unsupported, .. } {
    fail error.other("the tree needs a disk with extended attributes, such as ext4 or Btrfs")
  }
}

// Makes the new stand-ins' places durable, and drops any draft that didn't get one.
fn Tree.finish_drafts(self) {
  claim before io.Folder.remove_tree(_, path) { path == ".standin/drafts" }
  claim never uses files except [io.Folder.sync_tree, io.Folder.remove_tree]

  @top.sync_tree()
  @top.remove_tree(drafts_folder)
}
