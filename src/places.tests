fn chosen(real: Str, taken: [Str]) -> Text {
  var space = Space.new()
  for path in taken { space.add(Place.of(path)) }
  space.free_place(Place.of(real), "Blue").path()
}

test "a stand-in gets its file's own place when that's free" {
  expect chosen("a.mp4", []) == "a.mp4"
  expect chosen("2019/trenzas ñ.mp4", ["2019/b.mp4"]) == "2019/trenzas ñ.mp4"
  expect chosen("old/Discard/a", []) == "old/Discard/a"
}

test "the drive's name is added to the part that's in the way" {
  expect chosen("x/a.mp4", ["x/a.mp4"]) == "x/a (Blue).mp4"
  expect chosen("a.mp4", ["a.mp4", "a (Blue).mp4"]) == "a (Blue 2).mp4"
  expect chosen(".hidden", [".hidden"]) == ".hidden (Blue)"
  expect chosen("x", ["x/a"]) == "x (Blue)"
  expect chosen("v1.0/a", ["v1.0"]) == "v1.0 (Blue)/a"
}

test "a drive's own Discard isn't the tree's" {
  expect chosen("Discard/a", []) == "Discard (Blue)/a"
  expect chosen("discard/x/a", []) == "discard (Blue)/x/a"
  expect chosen("Discard", []) == "Discard (Blue)"
  expect not Place.of("Discard (Blue)/a").is_discarded() and not Place.of("Discard").is_discarded()
  expect Place.of("Discard/a").is_discarded() and Place.of("Discard/x/a").is_discarded()
}

test "a name is cut to what the tree can hold" {
  longest = "{"a".repeat(251)}.mp4"
  expect chosen(longest, []) == longest
  expect chosen(longest, [longest]) == "{"a".repeat(244)} (Blue).mp4"
  expect chosen("{"ñ".repeat(200)}.mp4", []) == "{"ñ".repeat(122)} (Blue).mp4"
}

table Name | text: Str {
  plain    | "a"
  labeled  | "a (Blue)"
  discard  | "Discard"
}

test "no two stand-ins are given places that clash" (files: List<(Name?, Name?, Name)>) {
  var space = Space.new(), given = List<Text>()
  for (top, middle, name) in files {
    real = [top, middle, name].filter_map(part => part.map(some_name => some_name.text)).join("/")
    place = space.free_place(Place.of(real), "Blue")
    path = place.path()
    expect space.has_room_for(place) and not "{path}/".starts_with("Discard/")
    expect given.all(other => {
      not "{other}/".starts_with("{path}/") and not "{path}/".starts_with("{other}/")
    })

    space.add(place)
    expect not space.has_room_for(place)
    given.push(path)
  }
}
