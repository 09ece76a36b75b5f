import system { FakeDisk, FileTime }
import unix { Metadata }
import ./catalog { Drive, DriveId, Entry }
import ./upkeep
import ./versions { Content, Version }

with Fs, Disk, FileInfo, FileControl = FakeDisk.new()

const filmed = FileTime.from_seconds(1_500_000_000)
const video = Content { size: 200_000, modified: filmed, sample: 0 }

// Returns a tree with a stand-in at a/video, and that stand-in's id.
fn small_tree() -> (Tree, FileId) {
  var tree = Tree.open_or_create("tree")
  drive = DriveId("1")
  home = Place.of("a/video")
  tree.catalog.drives[drive] = Drive { name: "Red", last_seen_at: "/red" }
  version = Version { content: video, touched: filmed }
  tree.catalog.add_file(Entry(drive, home, version))
  var survey = tree.survey()
  made = upkeep.make_missing(edit tree, edit survey)
  expect made == 1
  id = tree.catalog.entries.keys()[0]
  (tree, id)
}

fn write_into_stand_in(at: Size) {
  file_details.chmod("tree/a/video", 0o644)
  io.open_to_write("tree/a/video").write_at(at, "real")
}

test "a stand-in has the real size and date, and is known wherever it's moved" {
  (tree, id) = small_tree()
  expect file_details.metadata("tree/a/video", false) is some(shown)
    and shown.size == 200_000
    and shown.modified == filmed
    and shown.mode == 0o444

  io.rename("tree/a/video", "tree/other")
  expect tree.survey().places_of(id) == [Place.of("other")]
}

test "a stand-in that has been saved over is a real file" {
  (tree, id) = small_tree()
  write_into_stand_in(0)
  survey = tree.survey()
  expect survey.places_of(id).is_empty() and survey.strangers == [Place.of("a/video")]
}

test "real data is found even at the end of a stand-in" {
  (_, id) = small_tree()
  expect stand_ins.is_surely(io.open("tree/a/video"), id)
  write_into_stand_in(199_990)
  expect not stand_ins.is_surely(io.open("tree/a/video"), id)
}

test "damage to any byte of the catalog is noticed" {
  (tree, _) = small_tree()
  var saved = tree.catalog.encode()
  expect Catalog.decode(saved) == tree.catalog
  for at in 0..saved.size {
    saved[at] ^= 1
    expect Catalog.decode(saved) is none and Catalog.decode(saved[..at]) is none
    saved[at] ^= 1
  }
}

test "a folder with files in it doesn't become a tree" {
  io.make_folders("drive/videos")
  expect Tree.open_or_create("drive") fails _
  expect io.list_names("drive") == ["videos"]
}

test "a disk with no attributes gets no stand-ins, and the message says why" {
  FileControl.set_attribute.answer_next(:failed(:unsupported))
  message = {
    _ = small_tree()
    ""
  } catch e {
    "{e}"
  }

  expect message.contains("extended attributes") and not io.exists("tree/a/video")
}

test "one file's stand-in doesn't pass for another's" {
  (tree, id) = small_tree()
  other = FileId(Int(id) ^ 1)
  place = Place.of("a/video")
  expect tree.has_stand_in(id, place) and not tree.has_stand_in(other, place)
  expect tree.seems_to_have_stand_in(id, place) and not tree.seems_to_have_stand_in(other, place)
}

test "a stand-in that has been written to far from its start is a real file" {
  (tree, _) = small_tree()
  write_into_stand_in(199_990)
  expect tree.survey().strangers == [Place.of("a/video")]
}

test "a video that has taken a stale stand-in's name keeps its permissions" {
  (tree, _) = small_tree()
  file_details.set_times("tree/a/video", FileTime.from_seconds(0), filmed)
  survey = tree.survey()
  io.save_private("private", "real")
  io.rename("private", "tree/a/video")
  upkeep.refresh(tree, survey)
  expect file_details.metadata("tree/a/video", false)?.mode == 0o600
}

test "a small file's bytes are found even if its disk counts no blocks for them" {
  io.save("small", "real")
  file = io.open("small")
  inline = Metadata { ..file_details.metadata_of(file), blocks: 0 }
  for _ in 0..2 { FileInfo.stat_of.answer_next(:ok(inline)) }
  expect stand_ins.is_hollow(file, max_bytes: 4) and not stand_ins.holds_nothing(file)
}
