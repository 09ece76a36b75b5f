import ./versions { Content }

fn at(second: Int, nanos: Size = 0) -> FileTime {
  FileTime.from_seconds(second, nanos % 1_000_000_000)
}

fn video(birth: Birth, touched: FileTime = at(50)) -> Version {
  Version { content: Content { size: 1, modified: at(50), sample: 0 }, touched, birth }
}

test "a file that was created at another time is another, and so is one from the same clock tick" {
  recorded = video(:known(at(100, 123_456_789), 7))
  expect not is_another_file(recorded, recorded)
  expect is_another_file(video(:known(at(100, 123_456_790), 7)), recorded)
  expect is_another_file(video(:known(at(each(99, 101), 123_456_789), 7)), recorded)
  expect is_another_file(video(:known(at(100, 123_456_789), 8)), recorded)
}

test "exFAT's rounding and renumbering don't make a file another" {
  recorded = video(:known(at(100, each(123_456_789, 120_000_000)), 7))
  expect not is_another_file(video(:known(at(100, 120_000_000), 8)), recorded)
  expect is_another_file(video(:known(at(100, 130_000_000), 7)), recorded)
}

test "an earlier build's record tells a copy by its ctime, on a disk that keeps one" {
  recorded = video(:unrecorded, touched: at(100, 5))
  expect is_another_file(video(:known(at(100, 6), 7)), recorded)
  expect not is_another_file(video(:known(at(100, each(4, 5)), 7)), recorded)

  // On exFAT, the ctime of a video that was copied there is the date on which it was filmed.
  expect not is_another_file(video(:known(at(100, 120_000_000), 7)), video(:unrecorded))
}
