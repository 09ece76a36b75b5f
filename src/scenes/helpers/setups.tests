// The starts that the tests of several rules share. Each then runs the `scene` that it's given.
import server/scenarios { write_file }
import /src/main { with_machine }
import ./salon { all_done, film, make_folders, red_is_done, standin }

// Starts with two drives that have been added to a tree.
pub fn with_drives(scene: fn()) {
  with_machine(() => {
    film(["Red/2019/a", "Red/2019/b", "Red/c", "Blue/2019/a", "Blue/d"])
    expect standin("add tree Red") == "Made 3 stand-ins.\n{red_is_done}"
    expect standin("add tree Blue") == "Made 2 stand-ins.\n{all_done}"
    scene()
  })
}

// Starts with one video in a folder.
pub fn with_one_video(scene: fn()) {
  with_machine(() => {
    write_file("Red/2019/a.mp4", "first")
    _ = standin("add tree Red")
    scene()
  })
}

// Starts with Red and Blue, which each have a 2019/boda.mp4, and with a Reel that isn't empty.
pub fn with_weddings(scene: fn()) {
  with_machine(() => {
    write_file("Red/2019/trenzas.mp4", "braids")
    write_file("Red/2019/boda.mp4", "wedding")
    write_file("Blue/2019/boda.mp4", "other day")
    write_file("Reel/notes.txt", "for Saturday")
    expect standin("add tree Red") == "Made 2 stand-ins.\n{red_is_done}"
    expect standin("add tree Blue") == "Made 1 stand-in.\n{all_done}"
    scene()
  })
}

// Starts with one video, which has been asked for.
pub fn with_request(scene: fn()) {
  with_machine(() => {
    write_file("Red/a.mp4", "first")
    make_folders(["Reel"])
    _ = standin("add tree Red")
    expect standin("fetch tree tree/a.mp4 --to Reel") == waiting_for("Reel")
    scene()
  })
}

// The list while that video is still to be copied to this folder.
pub fn waiting_for(folder: Str) -> Text {
  "Red has 1 change waiting:\n  fetch a.mp4 -> {folder}/a.mp4 (5 B)\n"
}

// Starts with a.mp4, any `others`, and big.mp4, which has been asked for.
pub fn with_long_copy(others: [(Str, Str)] = [], scene: fn()) {
  with_machine(() => {
    for (path, contents) in others { write_file(path, contents) }
    write_file("Red/big.mp4", "hours of it")
    write_file("Red/a.mp4", "wedding")
    make_folders(["Reel"])
    _ = standin("add tree Red")
    _ = standin("fetch tree tree/big.mp4 --to Reel")
    scene()
  })
}
