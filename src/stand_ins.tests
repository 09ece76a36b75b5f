import system { FakeDisk }
import unix { Metadata }
import ./tree { small_tree, write_into_stand_in }

with Fs, Disk, FileInfo, FileControl = FakeDisk.new()

test "real data is found even at the end of a stand-in" {
  (_, id) = small_tree()
  expect is_surely(io.open("tree/a/video"), id)
  write_into_stand_in(199_990)
  expect not is_surely(io.open("tree/a/video"), id)
}

test "a small file's bytes are found even if its disk counts no blocks for them" {
  io.save("small", "real")
  file = io.open("small")
  inline = Metadata { ..file_details.metadata_of(file), blocks: 0 }
  for _ in 0..2 { FileInfo.stat_of.answer_next(:ok(inline)) }
  expect is_hollow(file, max_bytes: 4) and not holds_nothing(file)
}
