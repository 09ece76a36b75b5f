// Nothing is written over a real file, on a drive or in the tree. Only empty folders give way.
import file_details
import io
import server/scenarios { main_host, power_loss, read_file, run_command, write_file }
import /src/main { with_machine }
import ./helpers/interruptions { during_sync, reads_at, sync_until_power_cut }
import ./helpers/salon {
  all_done, all_in, complaint, drag, duplicate, edit_quietly, erase, files_in, film, make_folders,
  red_is_done, standin, videos_on,
}
import ./helpers/setups { with_drives }

type Contents =
  | nothing
  | moving_video
  | discarded_video
  | video
  | link
  | pipe
  | locked_folder
  | mount

fn put_in_folder(contents: Contents, path: Path) {
  main_host().run_function(() => match contents {
    :nothing | :mount => io.make_folders(path)
    :moving_video | :discarded_video | :video => io.save(path, "")
    :link => file_details.make_symlink(".", path)
    :pipe => file_details.make_pipe(path, 0o644)
    :locked_folder => file_details.make_folder(path, 0)
  })

  if contents is :mount { main_host().edit_disk(disk => disk.mount(path.display())) }
}

// Where the last read begins when all of a stand-in of 200,000 bytes is checked.
const last_piece = 3 * 65_536

test "a real file in the way holds up a move, and those that depend on it" with scenarios {
  with_drives(() => {
    drag("tree/c", "tree/new")
    drag("tree/2019/b", "tree/c")
    film(["Red/new"])
    before = videos_on("Red")
    expect complaint("sync tree Red").lines() == [
      "standin: Red: can't move 2019/b: a real file is in the way of c",
      "standin: Red: can't move c: a real file is in the way of new",
    ]
    expect videos_on("Red") == before

    drag("tree/new (Red)", "tree/newer")
    _ = standin("sync tree Red")
    expect videos_on("Red")
      == ["2019/a = Red/2019/a", "c = Red/2019/b", "new = Red/c", "newer = Red/new"]
  })
}

test "a video that takes a move's place during a sync isn't overwritten" with scenarios {
  set_time_limit(120s)
  with_drives(() => {
    drag("tree/c", "tree/e")
    during_sync(() => {
      if read_file("Red/e") is none { film(["Red/e"]) } else { film(["Red/late"]) }
    })

    expect videos_on("Red")[2..] == ["c = Red/c", "e = Red/e"]
      or videos_on("Red")[2..] == ["e = Red/c", "late = Red/late"]
  })
}

test "a link or an empty folder isn't replaced by a stand-in, nor a link by a move" with scenarios {
  with_drives(() => {
    main_host().run_function(() => {
      file_details.make_symlink("c", "tree/linked")
      io.make_folders("tree/empty")
      file_details.make_symlink("c", "Red/shortcut")
    })

    film(["Red/linked", "Red/empty"])
    drag("tree/c", "tree/shortcut")
    expect complaint("sync tree Red")
      == "standin: Red: can't move c: a real file is in the way of shortcut\n"
    expect files_in("tree").has("linked (Red)") and files_in("tree").has("empty (Red)")
  })
}

test "an empty folder on the drive doesn't hold up a move" with scenarios {
  with_drives(() => {
    main_host().run_function(() => io.make_folders("Red/e"))
    drag("tree/c", "tree/e")
    expect standin("sync tree Red") == "Red: moved c -> e\n{all_done}"
  })
}

test "a folder of empty folders doesn't hold up a move, unless there's a link in it"
    with scenarios {
  with_machine(() => {
    film(["Red/clip"])
    make_folders(["Red/boda/old/2019", "Red/boda/new"])
    _ = standin("add tree Red")
    drag("tree/clip", "tree/boda")
    if each(true, false) {
      main_host().run_function(() => file_details.make_symlink("2019", "Red/boda/old/link"))
      ran = run_command("sync tree")
      expect ran.exit_code == 1 and ran.stdout.contains("  move clip -> boda\n")
      expect all_in("Red")
        == ["boda", "boda/new", "boda/old", "boda/old/2019", "boda/old/link", "clip"]
      erase("Red/boda/old/link")
    }

    expect standin("sync tree") == "Red: moved clip -> boda\n{red_is_done}"
    expect videos_on("Red") == ["boda = Red/clip"]
  })
}

test "a folder gives way to a file just if nothing but folders would be left in it" with scenarios {
  set_time_limit(120s)
  with_machine(() => {
    wanted = each("boda", "x/boda")
    inner = "{wanted}{"/old".repeat(each(0, 1, 12))}"
    contents = each(Contents.all)
    name = each("thing", ".Trash-1000")  // Only at the top of a drive is that the system's.
    film(["Red/clip"])
    make_folders(["Red/{inner}", "Red/{wanted}/a/b", "Red/{wanted}/z", "Red/other/empty"])
    top: Path = "Red"
    put_in_folder(contents, top.inside("{inner}/{name}") else panic("it's a plain path"))
    _ = run_command("add tree Red")

    if contents is :moving_video { drag("tree/{inner}/{name}", "tree/out") }
    if contents is :discarded_video { drag("tree/{inner}/{name}", "tree/Discard/out") }
    erase("tree/{wanted}")
    drag("tree/clip", "tree/{wanted}")
    before = all_in("Red")
    ran = run_command("sync tree")
    if contents is :nothing | :moving_video | :discarded_video {
      expect ran.exit_code == 0 and ran.stdout.ends_with(red_is_done)
      expect read_file("Red/{wanted}") == "Red/clip" and all_in("Red").has("other/empty")
    } else {
      expect ran.exit_code == 1 and ran.stdout.contains("  move clip -> {wanted}\n")
      expect all_in("Red") == before
    }
  })
}

test "a video that's put in an empty folder as it gives way to a move isn't lost" with scenarios {
  set_time_limit(120s)
  with_drives(() => {
    make_folders(["Red/e/old/2019"])
    drag("tree/c", "tree/e")
    during_sync(() => {
      if read_file("Red/e") is none { film(["Red/e/old/late"]) } else { film(["Red/late"]) }
    })

    expect videos_on("Red")[2..] == ["c = Red/c", "e/old/late = Red/e/old/late"]
      or videos_on("Red")[2..] == ["e = Red/c", "late = Red/late"]
  })
}

test "wherever the power is cut as empty folders give way, the next sync finishes" with scenarios {
  set_time_limit(120s)
  with_machine(() => {
    film(["Red/clip"])
    make_folders(["Red/boda/old/2019", "Red/boda/new"])
    _ = standin("add tree Red")
    drag("tree/clip", "tree/boda")
    _ = sync_until_power_cut()
    _ = standin("sync tree Red")
    power_loss()
    expect all_in("Red") == ["boda"] and read_file("Red/boda") == "Red/clip"
    expect files_in("tree") == ["boda"]
  })
}

test "real data in Discard is left alone, and condemns nothing" with scenarios {
  with_drives(() => {
    film(["tree/Discard/2019/a"])
    edit_quietly("tree/c", "real!")
    drag("tree/c", "tree/Discard/c")
    _ = standin("sync tree Red")
    expect files_in("Red") == ["2019/a", "2019/b", "c"]
    expect videos_on("tree/Discard") == ["2019/a = tree/Discard/2019/a", "c = real!"]
  })
}

test "real data deep in a stand-in is never removed or cut off, and condemns nothing"
    with scenarios {
  with_machine(() => {
    write_file("Red/c", "x".repeat(70_000))
    _ = standin("add tree Red")
    edit_quietly("tree/c", "real", at: 69_996)
    place = each("tree/kept", "tree/Discard/c")
    drag("tree/c", place)
    if each(true, false) { write_file("Red/c", "a shorter cut") }

    _ = standin("sync tree Red")
    expect files_in("Red").size == 1
    _ = standin("forget tree Red")
    expect read_file(place) == "{"\0".repeat(69_996)}real"
  })
}

test "a video that replaces a stand-in that's still being read isn't removed" with scenarios {
  set_time_limit(120s)
  with_machine(() => {
    write_file("Red/c", "x".repeat(200_000))
    _ = standin("add tree Red")
    duplicate("tree/c", "tree/Discard/c")  // This one takes up space, so all of it is read.
    is_saved_over = each(true, false)

    pieces_before = reads_at(last_piece)
    was_in_time = during_sync(() => {
      if reads_at(last_piece) > pieces_before { return false }
      film(["exported"])
      if is_saved_over {
        edit_quietly("tree/Discard/c", "exported")
      } else {
        main_host().run_function(() => io.rename("exported", "tree/Discard/c"))
      }

      true
    })

    expect files_in("tree").has("Discard/c") == was_in_time
  })
}

test "a video that takes a stale stand-in's name during a sync isn't resized" with scenarios {
  set_time_limit(120s)
  with_drives(() => {
    write_file("Red/c", "a longer cut")
    film(["exported"])
    during_sync(() => {
      main_host().run_function(() => io.rename("exported", "tree/c"))
    })

    _ = standin("sync tree Red")
    expect read_file("tree/c") == "exported" and read_file("Red/c") == "a longer cut"
  })
}
