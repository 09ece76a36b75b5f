import system { FakeDisk }

with Fs, Disk, FileInfo, FileControl = FakeDisk.new()

test "a hold has every video, then just its own, and none once it's dropped" (
  asked: List<LastingId>,
  other: LastingId,
) {
  io.make_folders("tree/.standin")
  top = io.Folder.open_to_edit("tree")

  // The second round finds the first one's list in the file.
  for _ in 0..2 {
    expect not is_held(top, other) and asked.all(id => not is_held(top, id))
    hold = hold_all("tree") else panic("it's a tree")
    expect is_held(top, other)
    hold.narrow_to(asked)
    expect asked.all(id => is_held(top, id)) and is_held(top, other) == asked.has(other)
  }

  expect io.list_names("tree/.standin") == ["hold-0"]
}

test "a file that can't be written is passed over" {
  io.make_folders("tree/.standin")
  io.Folder.open_to_edit("tree").save(path_of(0), "", mode: 0o444)
  _hold = hold_all("tree")
  expect is_held(io.Folder.open_to_edit("tree"), LastingId(1))
}
