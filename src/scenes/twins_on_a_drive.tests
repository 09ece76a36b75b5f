// A video that wasn't discarded is never deleted in place of its twin.
import file_details
import io
import random
import server/scenarios { main_host, read_file, run_command, wait, write_file }
import /src/main { with_machine }
import ./helpers/interruptions {
  during_sync, last_sample, reads_at, start_during_sync, sync_until_power_cut,
}
import ./helpers/salon {
  complaint, drag, duplicate, edit_quietly, erase, files_in, has_draft, make_folders,
  make_locked_folder, metadata_at, red_is_done, standin, videos_on,
}

type Veil = twin_was_in_locked_folder | discard_is_in_locked_folder | trashed | stuck_stand_in

// Starts with one video in Old and its twin in Boda, which has been discarded.
fn with_discarded_twin(scene: fn()) {
  with_machine(() => {
    write_file("Red/Old/a.mp4", "wedding")
    make_folders(["Red/Boda", "Reel"])
    wait(1s)
    duplicate("Red/Old/a.mp4", "Red/Boda/a.mp4")
    _ = standin("add tree Red")
    drag("tree/Boda", "tree/Discard/Boda")
    scene()
  })
}

// Starts with a video in each of these folders of Red. They're twins, made a second apart, and
// `scene` is given their inodes, which tell them apart.
fn with_twins(folders: [Str], size: Size, scene: fn([Int])) {
  with_machine(() => {
    write_file("original", "x".repeat(size))
    make_folders(["Reel"])
    for folder in folders {
      wait(1s)
      make_folders(["Red/{folder}"])
      duplicate("original", "Red/{folder}/a")
    }

    _ = standin("add tree Red")
    scene(folders.map(folder => metadata_at("Red/{folder}/a").inode))
  })
}

fn inodes_on_red() -> List<Int> {
  top: Path = "Red"
  files_in(top).map(path => metadata_at(top.inside(path) else panic("it's a plain path")).inode)
}

fn put_in_place_of(erased: Str, renamed: Str) {
  erase("Red/{erased}")
  drag("Red/{renamed}", "Red/{erased}")
}

test "a video that takes its discarded twin's place is kept until it's discarded itself"
    with scenarios {
  with_discarded_twin(() => {
    is_erased = each(true, false)
    if is_erased { erase("Red/Boda") } else { drag("Red/Boda", "Red/Bad") }
    drag("Red/Old", "Red/Boda")
    expect complaint("sync tree").contains("kept Boda/a.mp4")
    others: List<Text> = if is_erased { [] } else { ["Bad/a.mp4"] }
    expect files_in("Red") == others + ["Boda/a.mp4"] and files_in("tree") == files_in("Red")
    expect read_file("Red/Boda/a.mp4") == "wedding"
    expect standin("sync tree") == red_is_done

    drag("tree/Boda", "tree/Discard/Boda")
    expect standin("sync tree") == "Red: deleted Boda/a.mp4 (7 B)\n{red_is_done}"
    expect files_in("Red") == others
  })
}

test "a discarded twin is deleted if the other is left alone" with scenarios {
  with_discarded_twin(() => {
    expect standin("sync tree") == "Red: deleted Boda/a.mp4 (7 B)\n{red_is_done}"
    expect videos_on("Red") == ["Old/a.mp4 = wedding"]
  })
}

test "whatever is done to twins, only the discarded one goes, and only if none has changed"
    with scenarios {
  set_time_limit(120s)
  run_as_written()
  names = ["p", "q", "r", "spare"]
  with_twins(names[..3], 1, inodes => {
    var rng = random.new(each(0..400))
    discarded = rng.below(3)
    drag("tree/{names[discarded]}", "tree/Discard/old")

    // Which twin each folder has.
    var held: List<Int?> = [0, 1, 2, none], was_touched = false
    for _ in 0..rng.below(7) {
      wait(1s)
      from = rng.below(4)
      to = held.find(none) else panic("there's a spare name")
      if held[from] is none { continue }
      match rng.below(8) {
        0 => {
          erase("Red/{names[from]}")
          held[from] = none
        }
        1 => {
          edit_quietly("Red/{names[from]}/a", "x")
          was_touched = true
        }
        else => {
          drag("Red/{names[from]}", "Red/{names[to]}")
          held.swap(from, to)
        }
      }
    }

    var wanted = held.filter_map(twin => inodes[try twin])
    if held == [0, 1, 2, none] and not was_touched { _ = wanted.remove(discarded) }
    _ = run_command("sync tree")
    expect standin("sync tree") == red_is_done
    expect inodes_on_red() == wanted and files_in("tree") == files_in("Red")
  })
}

test "a twin that a sync moved, or that was discarded too, saves nothing" with scenarios {
  with_twins(["old", "boda"], 1, _ => {
    if each(true, false) {
      // A rename sets the ctime of each of a file's names.
      main_host().run_function(() => file_details.make_hard_link("Red/old/a", "Red/old/link"))
      _ = standin("sync tree")
    }

    drag("tree/old/a", "tree/moved")
    _ = standin("sync tree")
    if each(true, false) {
      drag("tree/moved", "tree/Discard/moved")
      drag("Red/moved", "off the drive")
      if files_in("Red").has("old/link") { drag("tree/old", "tree/Discard/old") }
    }

    drag("tree/boda", "tree/Discard/boda")
    expect run_command("sync tree").stdout.contains("Red: deleted boda/a (1 B)\n")
  })
}

test "wherever the power is cut, no video is deleted in place of its twin" with scenarios {
  set_time_limit(120s)
  with_twins(["old", "boda"], 1, inodes => {
    // A fetch has the catalog saved before the deletion's turn.
    if each(true, false) { _ = standin("fetch tree tree/boda --to Reel") }
    drag("tree/boda", "tree/Discard/boda")
    put_in_place_of("boda", "old")
    _ = sync_until_power_cut(ways: 2)
    _ = run_command("sync tree")
    expect standin("sync tree") == red_is_done
    expect inodes_on_red() == [inodes[0]] and files_in("tree") == ["boda/a"]
  })
}

test "a video that takes its discarded twin's place during a sync isn't deleted" with scenarios {
  set_time_limit(120s)
  kept = each("a", "z")  // It's listed before the others, or after them.
  with_twins([kept, "m", "n"], 200_000, inodes => {
    if each(true, false) { _ = standin("fetch tree tree/m --to Reel") }
    for folder in ["m", "n"] { drag("tree/{folder}", "tree/Discard/{folder}") }

    // It's in time until the last of the discarded videos has been read.
    samples_before = reads_at(last_sample)
    during_sync(() => {
      if reads_at(last_sample) < samples_before + 2 { put_in_place_of("n", kept) }
    })

    _ = run_command("sync tree")
    expect standin("sync tree") == red_is_done
    expect inodes_on_red().has(inodes[0])
  })
}

test "a twin isn't deleted after an exchange that a sync couldn't see or deal with at first"
    with scenarios {
  with_twins(["old", "boda"], 1, inodes => {
    veil = each(Veil.all)
    if veil is :twin_was_in_locked_folder | :discard_is_in_locked_folder {
      drag("tree/boda", "tree/Discard/boda")
    }

    if veil is :trashed | :stuck_stand_in { duplicate("tree/boda/a", "trashed") }
    put_in_place_of("boda", "old")
    match veil {
      :twin_was_in_locked_folder => make_locked_folder("Red/old")
      :discard_is_in_locked_folder =>
        main_host().run_function(() => file_details.chmod("Red/boda", 0))
      :trashed => {}
      :stuck_stand_in => FileControl.set_attribute.answer_next(:failed(:denied))
    }

    _ = run_command("sync tree")
    main_host().run_function(() => {
      file_details.chmod("Red/boda", 0o755)
      io.remove("Red/old")
    })

    if veil is :trashed | :stuck_stand_in {
      erase("tree/boda")
      drag("trashed", "tree/Discard/a")
    }

    _ = run_command("sync tree")
    expect standin("sync tree") == red_is_done
    expect inodes_on_red() == [inodes[0]] and files_in("tree") == ["boda/a"]
  })
}

test "a discarded twin that's asked for, even by a waiting fetch, isn't deleted for the other"
    with scenarios {
  with_twins(["old", "boda"], 1, inodes => {
    for folder in ["old", "boda"] { drag("tree/{folder}", "tree/Discard/{folder}") }
    make_folders(["Other"])
    _ = standin("fetch tree tree/Discard/boda --to Other")
    request = "fetch tree tree/Discard/old --to Reel"
    if each(true, false) {
      _ = standin(request)
      put_in_place_of("boda", "old")
      _ = run_command("sync tree")
    } else {
      _ = start_during_sync(request, () => has_draft("Other"), _ => put_in_place_of("boda", "old"))
        else return
    }

    expect inodes_on_red() == [inodes[0]]
  })
}
