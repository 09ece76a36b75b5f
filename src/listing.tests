import system { FakeDisk }

with Fs, Disk, FileInfo, FileControl = FakeDisk.new()

fn top_with(paths: [Str]) -> io.Folder {
  for path in paths { Fs.files["top/{path}"] = path.bytes }
  io.Folder.open_to_edit("top")
}

fn paths(listing: Listing) -> List<Text> { listing.files.map(file => file.place.path()) }

test "hidden files are listed, and the system's folders aren't" {
  top = top_with([".hidden", ".Trash-1000/a", "lost+found/b", "x/lost+found/c", ".standin-drive"])
  expect paths(of(top)) == [".hidden", "x/lost+found/c"]
}

test "links, other disks, other drives and other trees aren't entered" {
  top = top_with(["a/b", "disk/c", "drive/.standin-drive", "drive/d", "tree/.standin/catalog"])
  io.make_folders("top/disk")
  Fs.mount("top/disk")
  file_details.make_symlink_below(top, "link", "a")
  listing = of(top)
  expect paths(listing) == ["a/b"]
  expect listing.others.map(place => place.path()) == ["disk", "drive", "link", "tree"]
}

test "a folder that can't be read hides just what's in it" {
  top = top_with(["a/b", "ab"])
  file_details.chmod("top/a", 0)
  listing = of(top)
  expect paths(listing) == ["ab"]
  expect listing.hides(Place.of("a/b")) and not listing.hides(Place.of("ab"))
}

test "a listing knows when a file has been moved since" {
  top = top_with(["a/b", "c/d"])
  listing = of(top)
  expect listing.is_current(top)
  top.rename("c/d", "a/d")
  expect not listing.is_current(top)
}

test "a listing knows when a folder has gone, even if its parent doesn't show that" {
  top = top_with(["a/b"])
  var listing = of(top)
  top.remove_tree("a")
  listing.folders[0].changed = file_details.metadata_of(top).changed
  expect not listing.is_current(top)
}

// A damaged drive can have thousands, and a sync asks about each of its files.
test "many folders that can't be read don't slow down the rest" {
  for n in 0..3000 {
    io.make_folders("top/{n}", durable: false)
    file_details.chmod("top/{n}", 0)
  }

  listing = of(top_with([]))
  for n in 0..200_000 {
    expect listing.hides(Place { folder: "{n}/2019", name: "a.mp4" }) == (n < 3000)
  }
}
