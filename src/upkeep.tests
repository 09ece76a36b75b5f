import system { FakeDisk, FileTime }
import ./tree { filmed, small_tree }

with Fs, Disk, FileInfo, FileControl = FakeDisk.new()

test "a stand-in has the real size and date, and is known wherever it's moved" {
  (tree, id) = small_tree()
  expect file_details.metadata("tree/a/video", false) is some(shown)
    and shown.size == 200_000
    and shown.modified == filmed
    and shown.mode == 0o444

  io.rename("tree/a/video", "tree/other")
  expect tree.survey().places_of(id) == [Place.of("other")]
}

test "a disk with no attributes gets no stand-ins, and the message says why" {
  FileControl.set_attribute.answer_next(:failed(:unsupported))
  message = {
    _ = small_tree()
    ""
  } catch e {
    "{e}"
  }

  expect message.contains("extended attributes") and not io.exists("tree/a/video")
}

test "a video that has taken a stale stand-in's name keeps its permissions" {
  (tree, _) = small_tree()
  file_details.set_times("tree/a/video", FileTime.from_seconds(0), filmed)
  survey = tree.survey()
  io.save_private("private", "real")
  io.rename("private", "tree/a/video")
  refresh(tree, survey)
  expect file_details.metadata("tree/a/video", false)?.mode == 0o600
}
