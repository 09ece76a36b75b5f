import system { FakeDisk }
import ./tree { small_tree, write_into_stand_in }

with Fs, Disk, FileInfo, FileControl = FakeDisk.new()

test "a stand-in that has been saved over is a real file" {
  (tree, id) = small_tree()
  write_into_stand_in(0)
  survey = tree.survey()
  expect survey.places_of(id).is_empty() and survey.strangers == [Place.of("a/video")]
}

test "a stand-in that has been written to far from its start is a real file" {
  (tree, _) = small_tree()
  write_into_stand_in(199_990)
  expect tree.survey().strangers == [Place.of("a/video")]
}
