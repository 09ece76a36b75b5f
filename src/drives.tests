import system { FakeDisk }
import unix

with Fs, Disk, FileInfo, FileControl = FakeDisk.new()

// Returns a drive with two videos, a and b, each of which also has a name in links/.
fn linked_drive() -> Mounted {
  io.make_folders("drive/links")
  for name in ["a", "b"] {
    io.save("drive/{name}", name)
    file_details.make_hard_link("drive/{name}", "drive/links/{name}")
  }

  Mounted.open_or_mark("drive")
}

test "half a rename is undone by dropping the new name" {
  linked_drive().undo_half_rename(Place.of("a"), Place.of("links/a"))
  expect io.read_text("drive/a") == "a" and io.list_names("drive/links") == ["b"]
}

test "no name is dropped unless the same file is still at the old one" {
  drive = linked_drive()
  file_details.make_symlink_below(drive.top, "here", ".")
  drive.undo_half_rename(Place.of(each("a", "b", "absent", "here/b")), Place.of("b"))
  expect io.read_text("drive/b") == "b"
}

test "on a drive that ignores case, two spellings aren't two names" {
  drive = linked_drive()
  Fs.ignores_case = true
  drive.undo_half_rename(Place.of("a"), Place.of("A"))
  expect io.read_text("drive/a") == "a"
}

// Checks in the drive as if its marker had been created this many nanoseconds after this second.
fn check_in_as_of(second: Int, edit known: Drive, nanos: Int = 0) {
  drive = Mounted.open_or_mark("drive")
  created = second * 1_000_000_000 + nanos
  FileInfo.id_of.answer_next(:ok(unix.FileIdentity { mount: 1, created }))
  drive.check_in(edit known)
}

test "a marker that was created later is a copy's, even with the same inode and ctime" {
  io.make_folders("drive")
  var known = Drive { name: "Red", last_seen_at: "" }
  check_in_as_of(100, edit known)
  expect check_in_as_of(101, edit known) fails _

  // A disk that rounds its times may show an earlier one at the next mount.
  check_in_as_of(99, edit known)
  check_in_as_of(100, edit known)
}

test "a marker that was created earlier is a copy's, unless rounding explains it" {
  io.make_folders("drive")
  var known = Drive { name: "Red", last_seen_at: "" }
  check_in_as_of(101, edit known, nanos: 987_654_321)
  (second, nanos) = each((101, 987_654_300), (101, 980_000_000), (101, 0), (100, 0))
  check_in_as_of(second, edit known, nanos)

  expect check_in_as_of(each(0, 96, 99), edit known) fails _
  expect check_in_as_of(101, edit known, nanos: 887_654_321) fails _
}
