// Opens and locks the combined tree of stand-ins, and keeps the catalog inside it.
import error
import file_details
import io
import ./catalog { Catalog, FileId, LastingId }
import ./holds
import ./places { Place, state_folder }
import ./stand_ins
import ./surveys { Survey }

const catalog_file = "{state_folder}/catalog"

// Other runs wait until this is dropped.
pub type Tree {
  pub readonly path: Path,
  pub readonly top: io.Folder,
  lock: io.Lock,
  pub catalog: Catalog,
}

pub fn Tree.open(path: Path) -> Tree {
  top = io.Folder.open_to_edit(path)
  lock = top.lock()
  Tree { catalog: load(top), path, top, lock }
}

// Makes a tree only in an empty folder, so that mixing up the operands can't fill a drive.
pub fn Tree.open_or_create(path: Path) -> Tree {
  top = io.Folder.open_or_create(path)
  lock = top.lock()
  if not top.exists(catalog_file) {
    if top.list_names().any(name => name != state_folder and name != "lost+found") {
      fail error.other("{top.name} isn't empty, so it can't become a tree")
    }

    top.make_folders(state_folder)
    top.save(catalog_file, Catalog {}.encode())
  }

  Tree { catalog: load(top), path, top, lock }
}

// Surveys these paths at once, without waiting for a run that has the tree. Even then, each of its
// stand-ins has an id that's in the saved catalog, since the power might be cut.
pub fn glance(path: Path, only: [Text]) -> (Catalog, Survey) {
  top = io.Folder.open_to_edit(path)
  catalog = load(top)
  survey = surveys.of(top, catalog, only)
  (catalog, survey)
}

fn load(top: io.Folder) -> Catalog {
  saved = top.read(catalog_file) catch io.Error { reason: :missing, .. } {
    fail error.other("{top.name} isn't a tree of stand-ins. Start one with `standin add`")
  }

  Catalog.decode(saved) else fail error.other("{top.name_of(catalog_file)} is damaged")
}

pub fn Tree.reload(edit self) { @catalog = load(@top) }

pub fn Tree.save(self) { @top.save(catalog_file, @catalog.encode()) }

// Whether a fetch that's waiting for the tree is to ask for this video.
pub fn Tree.is_held(self, lasting_id: LastingId) -> Bool { holds.is_held(@top, lasting_id) }

pub fn Tree.survey(self) -> Survey { surveys.of(@top, @catalog) }

pub fn Tree.has_stand_in(self, id: FileId, place: Place) -> Bool {
  claim before io.Folder.open(_, path) { path == place.path() }
  claim if succeeds and result { stand_ins.is_surely(_, id) returned true }

  // Another file may take its name while it's being read.
  stand_ins.open(@top, place) is some(file)
    and stand_ins.is_surely(file, id)
    and file_details.metadata_in(@top, place.path()) is some(named)
    and named.is_same_file(file_details.metadata_of(file))
}

// A quicker check, like the survey's. It isn't enough to remove or resize the stand-in.
pub fn Tree.seems_to_have_stand_in(self, id: FileId, place: Place) -> Bool {
  stand_ins.open(@top, place) is some(file) and stand_ins.identify(file).has(id)
}
