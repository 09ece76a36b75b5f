fn at(second: Int) -> FileTime { FileTime.from_seconds(second) }

fn seen() -> Metadata {
  Metadata {
    kind: :file,
    size: 7,
    mode: 0o644,
    user: 0,
    group: 0,
    links: 1,
    device: 1,
    inode: 1,
    blocks: 8,
    modified: at(10),
    changed: at(20),
    accessed: at(30),
  }
}

// Names the questions to which the answer is yes.
fn passes(now: Metadata) -> Text {
  answers = [
    ("unedited", is_unedited(now, Stamp.of(seen()))),
    ("untouched", is_untouched(now, seen())),
    ("only renamed", is_only_renamed(now, seen())),
    ("same video", is_same_video(now, seen())),
  ]
  answers.filter(((_, is_yes)) => is_yes).map(((name, _)) => name).join(", ")
}

test "a file that has only been read passes every question" {
  expect passes(Metadata { ..seen(), accessed: at(40) })
    == "unedited, untouched, only renamed, same video"
}

test "a file with a new size or date is still the same video, and no more" {
  expect passes(Metadata { ..seen(), size: 8 }) == "same video"
  expect passes(Metadata { ..seen(), modified: at(each(9, 11)) }) == "same video"
}

test "a later ctime may be an edit, and an earlier one isn't" {
  expect passes(Metadata { ..seen(), changed: at(21) }) == "only renamed, same video"
  expect passes(Metadata { ..seen(), changed: at(19) }) == "unedited, only renamed, same video"
}

test "a file with another inode is the same video only if nothing else differs" {
  other = each(Metadata { ..seen(), inode: 2 }, Metadata { ..seen(), device: 2 })
  expect passes(other) == "unedited, same video"
  expect passes(Metadata { ..other, changed: at(19) }) == "unedited"
  expect passes(Metadata { ..other, changed: at(21) }) == ""
  expect passes(Metadata { ..other, size: 8 }) == ""
  expect passes(Metadata { ..other, modified: at(11) }) == ""
}
