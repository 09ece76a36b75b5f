import system { FakeDisk }
import unix
import ./catalog { Drive, Entry }
import ./versions { Content }

with Fs, Disk, FileInfo, FileControl = FakeDisk.new()

fn at(second: Int, nanos: Size = 0) -> FileTime {
  FileTime.from_seconds(second, nanos % 1_000_000_000)
}

fn video(birth: Birth, touched: FileTime = at(50)) -> Version {
  Version { content: Content { size: 1, modified: at(50), sample: 0 }, touched, birth }
}

test "a file that was created at another time is another, and so is one from the same clock tick" {
  recorded = video(:known(at(100, 123_456_789), 7))
  expect not is_another_file(recorded, recorded)
  expect is_another_file(video(:known(at(100, 123_456_790), 7)), recorded)
  expect is_another_file(video(:known(at(each(99, 101), 123_456_789), 7)), recorded)
  expect is_another_file(video(:known(at(100, 123_456_789), 8)), recorded)
}

test "exFAT's rounding and renumbering don't make a file another" {
  recorded = video(:known(at(100, each(123_456_789, 120_000_000)), 7))
  expect not is_another_file(video(:known(at(100, 120_000_000), 8)), recorded)
  expect is_another_file(video(:known(at(100, 130_000_000), 7)), recorded)
}

test "a marker whose disk has begun to give births is allowed two seconds before its ctime" {
  recorded = Origin { time: at(100, 5), inode: 7 }
  expect not Origin { time: at(each(98, 100), 5) }.is_copy_of(recorded)
  expect Origin { time: each(at(98, 4), at(100, 6)) }.is_copy_of(recorded)
}

test "an earlier build's record tells a copy by its ctime, on a disk that keeps one" {
  recorded = video(:unrecorded, touched: at(100, 5))
  expect is_another_file(video(:known(at(100, 6), 7)), recorded)
  expect not is_another_file(video(:known(at(100, each(4, 5)), 7)), recorded)

  // On exFAT, the ctime of a video that was copied there is the date on which it was filmed.
  expect not is_another_file(video(:known(at(100, 120_000_000), 7)), video(:unrecorded))
}

test "a birth that wasn't recorded is read once, and only from a file that's unchanged" {
  io.make_folders("drive")
  io.save("drive/a", "first")
  drive = Mounted.open_or_mark("drive")
  var catalog = Catalog {}
  catalog.drives[drive.id()] = Drive {
    name: "Red",
    last_seen_at: "",
    origin: Origin { time: at(1) },
  }

  before = each(Birth.unrecorded, :unknown)
  version = Version { ..drive.version_of(Place.of("a")), birth: before }
  catalog.add_file(Entry(drive.id(), Place.of("a"), version))

  found = drive.list()
  inode = drive.metadata_at(Place.of("a")).inode
  is_replaced = each(false, true)
  if is_replaced {
    io.save("drive/a", "another")
  } else {
    FileInfo.id_of.answer_next(:ok(unix.FileIdentity { mount: 1, created: 5 }))
  }

  for _ in 0..2 {
    replaced = refresh(edit catalog, drive, found)
    expect replaced.is_empty()
    expect catalog.entries.values()[0].version.birth
      == if is_replaced { before } else { :known(at(0, 5), inode) }
  }
}
