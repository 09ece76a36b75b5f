import system { FakeDisk }
import tasks

with Fs, Disk, FileInfo, FileControl = FakeDisk.new()

const long_ago = FileTime.from_seconds(1_000_000_000)

// Changes one byte of a long video, and puts its modification time back.
fn versions_around_edit(at: Size) -> (Version, Version) {
  io.save("video", List.filled(1_000_000, u8(7)))
  file_details.set_times("video", long_ago, long_ago)
  before = of(io.open("video"))
  expect of(io.open("video")).is_unchanged_since(before)

  _ = tasks.sleep(1s)
  io.open_to_write("video").write_at(at, "!")
  file_details.set_times("video", long_ago, long_ago)
  (before, of(io.open("video")))
}

test "an edit to the start, the middle or the end changes the sample" {
  (before, after) = versions_around_edit(each(0, 500_000, 999_999))
  expect after.content != before.content
}

test "an edit that the sample misses is given away by the ctime" {
  (before, after) = versions_around_edit(200_000)
  expect after.content == before.content and not after.is_unchanged_since(before)
  expect not before.still_describes(file_details.metadata_of(io.open("video")))
}

test "a ctime that has fallen back, as on exFAT, isn't a change" {
  io.save("empty", "")
  before = of(io.open("empty"))
  expect Version { ..before, touched: long_ago }.is_unchanged_since(before)
}

test "a new size or date is a change even where the ctime says nothing" {
  io.save("video", "cut")
  now = of(io.open("video"))
  content = each(Content { ..now.content, size: 4 }, Content { ..now.content, modified: long_ago })
  before = Version { ..now, content }
  expect not now.is_unchanged_since(before)
  expect not before.still_describes(file_details.metadata_of(io.open("video")))
}
