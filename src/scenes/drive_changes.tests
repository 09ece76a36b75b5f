// The tree follows what's done on a drive itself, and a waiting move stays with its video.
import file_details
import random
import server/scenarios {
  main_host, read_file, run_command, set_disk_fault, start_command, wait, write_file,
}
import /src/main { with_machine }
import ./helpers/interruptions { during_sync, during_sync_if }
import ./helpers/salon {
  all_done, complaint, drag, drag_over, duplicate, erase, files_in, film, has_draft, make_folders,
  red_is_done, sizes_in, standin, videos_on,
}
import ./helpers/setups { with_drives, with_long_copy }

// Renames, saves and erases a few files on a drive, in a way that the seed chooses.
fn meddle(drive: Str, seed: Int) {
  var rng = random.new(seed)
  names = ["a", "b", "c", "d", "e", "f", "moved"]
  for turn in 0..=rng.below(4) {
    wait(1s)
    path = "{drive}/{names[rng.below(names.size)]}"
    other = "{drive}/{names[rng.below(names.size)]}"
    match rng.below(5) {
      0 => write_file(path, "cut {turn}")
      1 => erase(path)
      else => if read_file(path) is not none { drag_over(path, other) }
    }
  }
}

test "the tree follows what's done on a drive itself" with scenarios {
  with_drives(() => {
    erase("Red/2019/a")
    drag("Red/2019/b", "Red/boda")
    write_file("Red/c", "a longer cut")
    film(["Red/e"])
    expect standin("sync tree Red").lines()[..3]
      == ["Red: found 2019/b at boda", "Red: 2019/a is no longer on the drive", "Made 2 stand-ins."]
    expect files_in("tree") == ["2019/a (Blue)", "boda", "c", "d", "e"]
    expect read_file("tree/c") == "\0".repeat("a longer cut".size)
  })
}

test "a waiting move follows its file, and a waiting discard doesn't" with scenarios {
  with_drives(() => {
    drag("tree/2019/b", "tree/boda")
    drag("Red/2019/b", "Red/elsewhere")
    write_file("Red/2019/b", "newcomer")
    drag("tree/c", "tree/Discard/c")
    drag("Red/c", "Red/favorite")
    expect complaint("sync tree Red")
      == "standin: Red: kept c: it's now at favorite, so its stand-in was put there\n"
    _ = standin("sync tree Red")
    expect videos_on("Red")
      == ["2019/a = Red/2019/a", "2019/b = newcomer", "boda = Red/2019/b", "favorite = Red/c"]
    expect files_in("tree") == ["2019/a", "2019/a (Blue)", "2019/b", "boda", "d", "favorite"]
  })
}

test "a label stays off a file that was moved both in the tree and on its drive" with scenarios {
  with_drives(() => {
    drag("tree/2019/a (Blue)", "tree/x/a (Blue)")
    drag("Blue/2019/a", "Blue/elsewhere/a")
    expect standin("sync tree Blue") == "Blue: moved elsewhere/a -> x/a\n{all_done}"
  })
}

test "a stand-in that was dragged onto a drive isn't taken for a video" with scenarios {
  with_drives(() => {
    duplicate("tree/d", "Red/d")
    expect complaint("sync tree Red")
      == "standin: Red: d is only a stand-in, which was copied to the drive\n"
    expect not files_in("tree").has("d (Red)")
  })
}

test "files in a folder that can't be read aren't taken for gone" with scenarios {
  with_drives(() => {
    drag("tree/2019/b", "tree/b")
    main_host().run_function(() => file_details.chmod("Red/2019", 0))
    expect complaint("sync tree Red").starts_with("standin: Red: can't read 2019: ")
    main_host().run_function(() => file_details.chmod("Red/2019", 0o755))
    expect standin("sync tree Red") == "Red: moved 2019/b -> b\n{all_done}"
  })
}

test "a new copy of a video gets a stand-in, even if the first can't be read" with scenarios {
  with_drives(() => {
    duplicate("Red/2019/b", "Red/twin")
    main_host().run_function(() => file_details.chmod("Red/2019", each(0, 0o755)))
    _ = run_command("sync tree Red")
    expect files_in("tree") == ["2019/a", "2019/a (Blue)", "2019/b", "c", "d", "twin"]
  })
}

test "a file that can't be read keeps its waiting move" with scenarios {
  with_drives(() => {
    drag("tree/c", "tree/e")
    main_host().run_function(() => file_details.chmod("Red/c", 0))
    expect complaint("sync tree Red").starts_with("standin: Red: can't read c: ")
    expect files_in("Red").has("e") and files_in("tree").has("e")
  })
}

test "a file that was moved on its drive, and can't be read there, keeps its waiting move"
    with scenarios {
  with_drives(() => {
    drag("tree/c", "tree/e")
    if each(true, false) { drag("tree/2019/b", "tree/c") }
    drag("Red/c", "Red/elsewhere")
    main_host().run_function(() => file_details.chmod("Red/elsewhere", 0))
    expect complaint("sync tree Red").starts_with("standin: Red: can't read elsewhere: ")
    expect standin("status tree").contains("move c -> e")

    main_host().run_function(() => file_details.chmod("Red/elsewhere", 0o644))
    _ = standin("sync tree Red")
    expect read_file("Red/e") == "Red/c" and files_in("Red").size == 3
  })
}

test "a file that's moved on its drive during a sync keeps its waiting move" with scenarios {
  set_time_limit(120s)
  with_drives(() => {
    drag("tree/c", "tree/e")
    during_sync(() => {
      if read_file("Red/c") is not none { drag("Red/c", "Red/2019/c") }
    })

    _ = standin("sync tree Red")
    expect videos_on("Red") == ["2019/a = Red/2019/a", "2019/b = Red/2019/b", "e = Red/c"]
  })
}

// The listing misses a file that goes to a folder that it has passed, and sees one twice that goes
// to a folder that's still to come.
test "a waiting move is kept whichever way its file or folder goes during a sync" with scenarios {
  set_time_limit(120s)
  with_machine(() => {
    film(["Red/a/first", "Red/m/video", "Red/z/last"])
    _ = standin("add tree Red")
    drag("tree/m/video", "tree/boda")
    from = each("m/video", "m")
    to = each("a/moved", "z/moved")
    during_sync(() => {
      if read_file("Red/m/video") is not none { drag("Red/{from}", "Red/{to}") }
    })

    _ = standin("sync tree Red")
    expect videos_on("Red")
      == ["a/first = Red/a/first", "boda = Red/m/video", "z/last = Red/z/last"]
    expect files_in("tree") == ["a/first", "boda", "z/last"]
  })
}

test "a file that leaves during a sync doesn't pass its move to the one that wants its place"
    with scenarios {
  set_time_limit(120s)
  with_drives(() => {
    (first, second) = each(("c", "2019/b"), ("2019/b", "c"))
    drag("tree/{first}", "tree/e")
    drag("tree/{second}", "tree/{first}")
    destination = each("Red/elsewhere", "off the drive")
    during_sync(() => {
      if read_file("Red/{first}") == "Red/{first}" { drag("Red/{first}", destination) }
    })

    _ = standin("sync tree Red")
    var wanted: List<Text> = ["2019/a = Red/2019/a", "{first} = Red/{second}"]
    if read_file("off the drive") is none { wanted.push("e = Red/{first}") }
    expect videos_on("Red") == wanted
    expect standin("sync tree Red") == all_done
  })
}

test "at no step of a sync does a video that takes another's place get its move" with scenarios {
  set_time_limit(120s)
  with_drives(() => {
    drag("tree/2019/a", "tree/x/boda")

    // The folder is made and synced before the rename.
    during_sync(() => {
      if main_host().edit_disk(disk => disk.is_folder("Red/x")) { return }
      drag("Red/2019/a", "Red/old")
      drag("Red/2019/b", "Red/2019/a")
    })

    expect standin("sync tree Red").ends_with(all_done)
    expect read_file("Red/x/boda") == "Red/2019/a" and files_in("Red").size == 3
  })
}

test "videos that are renamed on the drive during a copy don't trade their moves" with scenarios {
  set_time_limit(120s)
  with_long_copy([("Red/b.mp4", "braids")], () => {
    drag("tree/a.mp4", "tree/boda.mp4")
    _ = during_sync_if(
      () => has_draft("Reel"),
      () => {
        drag("Red/a.mp4", "Red/old.mp4")
        drag("Red/b.mp4", "Red/a.mp4")
      },
    ) else return

    expect standin("sync tree").ends_with(red_is_done)
    expect videos_on("Red") == ["a.mp4 = braids", "big.mp4 = hours of it", "boda.mp4 = wedding"]
    expect files_in("tree") == files_in("Red")
  })
}

test "changes on the drive during a copy end as if they had been made before the sync"
    with scenarios {
  set_time_limit(120s)
  run_as_written()
  seed = each(0..300)
  with_machine(() => {
    outcomes = ["before", "during"].map(world => {
      // One is to be moved, two swapped, one deleted, and one both fetched and moved.
      for name in ["big", "a", "b", "c", "d", "e"] { write_file("{world}/Red/{name}", name) }
      make_folders(["{world}/Reel"])
      tree = "{world}/tree"
      _ = standin("add {tree} {world}/Red")
      _ = standin("fetch {tree} {tree}/big {tree}/e --to {world}/Reel")
      for (from, to) in [("a", "moved"), ("b", "a"), ("c", "b"), ("a", "c"), ("d", "Discard/d")] {
        drag("{tree}/{from}", "{tree}/{to}")
      }

      drag("{tree}/e", "{tree}/x/e")
      if world == "before" { meddle("before/Red", seed) }
      set_disk_fault(:stalled("{world}/Reel"))
      sync = start_command("sync {tree}")
      wait(1m)
      if world == "during" { meddle("during/Red", seed) }
      expect sync.exit_code() is none
      set_disk_fault(:ok)
      expect sync.wait_for_exit(1m) is not none

      _ = run_command("sync {tree}")
      here: Path = "./{world}"
      (videos_on("{here}/Red"), videos_on("{here}/Reel"), sizes_in("{here}/tree"))
    })

    expect outcomes[0] == outcomes[1]
  })
}
