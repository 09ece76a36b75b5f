import system { FakeDisk, FileTime }
import ./catalog { Drive, DriveId, Entry }
import ./upkeep
import ./versions { Content, Version }

with Fs, Disk, FileInfo, FileControl = FakeDisk.new()

pub const filmed = FileTime.from_seconds(1_500_000_000)
const video = Content { size: 200_000, modified: filmed, sample: 0 }

// Returns a tree with a stand-in at a/video, and that stand-in's id.
pub fn small_tree() -> (Tree, FileId) {
  var tree = Tree.open_or_create("tree")
  drive = DriveId("1")
  home = Place.of("a/video")
  tree.catalog.drives[drive] = Drive { name: "Red", last_seen_at: "/red" }
  version = Version { content: video, touched: filmed }
  tree.catalog.add_file(Entry(drive, home, version))
  var survey = tree.survey()
  made = upkeep.make_missing(edit tree, edit survey)
  expect made == 1
  id = tree.catalog.entries.keys()[0]
  (tree, id)
}

pub fn write_into_stand_in(at: Size) {
  file_details.chmod("tree/a/video", 0o644)
  io.open_to_write("tree/a/video").write_at(at, "real")
}

test "damage to any byte of the catalog is noticed" {
  (tree, _) = small_tree()
  var saved = tree.catalog.encode()
  expect Catalog.decode(saved) == tree.catalog
  for at in 0..saved.size {
    saved[at] ^= 1
    expect Catalog.decode(saved) is none and Catalog.decode(saved[..at]) is none
    saved[at] ^= 1
  }
}

test "a folder with files in it doesn't become a tree" {
  io.make_folders("drive/videos")
  expect Tree.open_or_create("drive") fails _
  expect io.list_names("drive") == ["videos"]
}

test "one file's stand-in doesn't pass for another's" {
  (tree, id) = small_tree()
  other = FileId(Int(id) ^ 1)
  place = Place.of("a/video")
  expect tree.has_stand_in(id, place) and not tree.has_stand_in(other, place)
  expect tree.seems_to_have_stand_in(id, place) and not tree.seems_to_have_stand_in(other, place)
}
