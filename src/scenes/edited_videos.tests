// A video that has changed since it was discarded is kept, and no old stand-in counts against it.
import file_details
import io
import server/scenarios { CommandResult, main_host, power_loss, read_file, run_command, write_file }
import /src/main { with_machine }
import ./helpers/interruptions { during_sync, sync_until_power_cut }
import ./helpers/salon {
  all_done, cleared_one, complaint, drag, duplicate, edit_quietly, erase, files_in, film,
  left_alone, red_is_done, sizes_in, standin, videos_on,
}
import ./helpers/setups { with_drives }

// Starts with one video, whose first stand-in is in the trash. A sync has made another.
fn with_stand_in_in_trash(scene: fn()) {
  with_machine(() => {
    write_file("Red/boda.mp4", "first")
    _ = standin("add tree Red")
    drag("tree/boda.mp4", "tree/Discard/boda.mp4")
    drag("tree/Discard/boda.mp4", "trash/boda.mp4")
    expect standin("sync tree") == "Made 1 stand-in.\n{red_is_done}"
    scene()
  })
}

fn resize(path: Path, size: Size) {
  main_host().run_function(() => {
    file_details.chmod(path, 0o644)
    io.open_to_write(path).resize(size)
  })
}

// Edits three videos, whose stand-ins have a move waiting, two copies and a copy in the trash. Then
// it makes a sync that may be cut short, and checks that just the one in the trash loses its say.
fn check_edits_despite(cut_short_sync: fn() -> CommandResult) {
  with_machine(() => {
    film(["Red/a", "Red/b", "Red/c"])
    _ = standin("add tree Red")
    drag("tree/a", "tree/x/a")
    drag("tree/b", "tree/b1")
    duplicate("tree/b1", "tree/b2")
    duplicate("tree/c", "trashed")
    write_file("Red/a", "a longer cut")
    edit_quietly("Red/b", "new")
    edit_quietly("Red/c", "new")
    _ = cut_short_sync()
    expect not standin("status tree").contains("stand for nothing")

    // Nor may what was begun for one edit let a stand-in outlast the next.
    duplicate("tree/c", "trashed later")
    edit_quietly("Red/c", "end")
    _ = standin("sync tree Red")
    power_loss()
    expect standin("status tree").contains("move b, once just one of these is left: b1, b2\n")

    erase("tree/b1")
    erase("tree/c")
    for name in ["trashed", "trashed later"] { drag(name, "tree/Discard/{name}") }
    expect standin("sync tree Red").contains("Cleared 2 files from Discard.\n")
    expect videos_on("Red") == ["b2 = new/b", "c = end/c", "x/a = a longer cut"]
    expect files_in("tree") == ["b2", "c", "x/a"]
  })
}

test "a file that changed after it was discarded is kept until it's discarded again"
    with scenarios {
  with_drives(() => {
    drag("tree/c", "tree/Discard/c")
    duplicate("tree/Discard/c", "saved")
    edit_quietly("Red/c", "new")
    expect complaint("sync tree Red")
      == "standin: Red: kept c: it has changed, so its stand-in was put back\n"
    expect files_in("tree").has("c") and files_in("tree/Discard").is_empty()

    // The old stand-in has no say over the new version.
    erase("tree/c")
    drag("saved", "tree/Discard/saved")
    _ = standin("sync tree Red")
    expect read_file("Red/c") == "new/c"

    drag("tree/c", "tree/Discard/c")
    _ = standin("sync tree Red")
    expect read_file("Red/c") is none
  })
}

test "a file can be discarded after an edit that a sync has seen, or after a move" with scenarios {
  with_drives(() => {
    edit_quietly("Red/c", "new")
    drag("tree/2019/b", "tree/b")
    _ = standin("sync tree Red")
    drag("tree/c", "tree/Discard/c")
    drag("tree/b", "tree/Discard/b")
    _ = standin("sync tree Red")
    expect files_in("Red") == ["2019/a"]
  })
}

test "a file that's discarded and then edited during a sync is kept" with scenarios {
  set_time_limit(120s)
  with_drives(() => {
    edit_quietly("Red/c", "old")  // This gives the sync a reason to read the file.
    during_sync(() => {
      drag("tree/c", "tree/Discard/c")
      edit_quietly("Red/c", "new")
    })

    _ = run_command("sync tree Red")
    expect standin("sync tree Red") == all_done
    expect read_file("Red/c") == "new/c" and files_in("tree").has("c")
  })
}

test "moving a file doesn't hide an edit that came after it was discarded" with scenarios {
  set_time_limit(120s)
  with_machine(() => {
    write_file("Red/c", "x".repeat(200_000))
    _ = standin("add tree Red")
    drag("tree/c", "tree/e")
    during_sync(() => {
      drag("tree/e", "tree/Discard/e")
      edit_quietly("Red/{files_in("Red")[0]}", "!", at: 66_000)  // It's between two samples.
    })

    _ = run_command("sync tree Red")
    expect standin("sync tree Red") == red_is_done
    expect files_in("Red").size == 1
  })
}

test "moving a file doesn't hide an edit from a stand-in that's in the trash" with scenarios {
  set_time_limit(120s)
  with_machine(() => {
    write_file("Red/c", "x".repeat(200_000))
    _ = standin("add tree Red")
    duplicate("tree/c", "trashed")
    drag("tree/c", "tree/x/c")

    // The folder is made and synced before the rename.
    was_in_time = during_sync(() => {
      if main_host().edit_disk(disk => disk.is_folder("Red/x")) { return false }
      edit_quietly("Red/c", "!", at: 66_000)  // It's between two samples.
      true
    })

    _ = standin("sync tree Red")
    erase("tree/x/c")
    drag("trashed", "tree/Discard/c")
    _ = standin("sync tree Red")
    expect files_in("Red").has("x/c") == was_in_time
  })
}

test "a discarded stand-in that comes back from the trash has no say over a later version"
    with scenarios {
  with_drives(() => {
    drag("tree/c", "tree/Discard/c")
    drag("tree/Discard/c", "trash/c")
    if each(true, false) { edit_quietly("Red/c", "new") } else { write_file("Red/c", "new/c") }
    expect standin("sync tree Red") == "Made 1 stand-in.\n{all_done}"

    erase("tree/c")
    drag("trash/c", "tree/Discard/c")
    expect standin("status tree").ends_with("left alone:\n  Discard/c\n")
    expect standin("sync tree Red") == "Made 1 stand-in.\n{cleared_one}{all_done}"
    expect read_file("Red/c") == "new/c"
  })
}

test "a stand-in that missed an edit deletes nothing, even if another had been made"
    with scenarios {
  with_stand_in_in_trash(() => {
    cut = each("final cut", "FINAL")
    if cut == "FINAL" { edit_quietly("Red/boda.mp4", cut) } else { write_file("Red/boda.mp4", cut) }
    _ = standin("sync tree")
    drag("trash/boda.mp4", "tree/Discard/boda.mp4")
    erase("tree/boda.mp4")
    expect standin("status tree") == "{red_is_done}{left_alone(["Discard/boda.mp4"])}"
    expect standin("sync tree") == "Made 1 stand-in.\n{cleared_one}{red_is_done}"
    expect read_file("Red/boda.mp4") == cut
    expect sizes_in("tree") == [("boda.mp4", cut.size)]

    drag("tree/boda.mp4", "tree/Discard/again.mp4")
    _ = standin("sync tree")
    expect files_in("Red").is_empty()
  })
}

test "a stand-in that missed an edit under an earlier build deletes nothing, if its size shows it"
    with scenarios {
  with_stand_in_in_trash(() => {
    // Such a stand-in has the video's present id, and the size of an earlier version.
    resize("trash/boda.mp4", each(3, 9))
    drag("trash/boda.mp4", "tree/Discard/boda.mp4")
    erase("tree/boda.mp4")
    expect standin("status tree") == "{red_is_done}{left_alone(["Discard/boda.mp4"])}"
    expect standin("sync tree") == "Made 1 stand-in.\n{cleared_one}{red_is_done}"
    expect files_in("Red") == ["boda.mp4"]
  })
}

test "a stand-in that was in the tree at an edit counts, even with its old size" with scenarios {
  with_stand_in_in_trash(() => {
    write_file("Red/boda.mp4", "final cut")
    _ = standin("sync tree")
    resize("tree/boda.mp4", 5)  // A sync that's cut short can leave it so.
    drag("tree/boda.mp4", "tree/Discard/boda.mp4")
    expect standin("sync tree") == "Red: deleted boda.mp4 (9 B)\n{red_is_done}"
  })
}

test "without an edit, a stand-in that comes back still counts" with scenarios {
  with_stand_in_in_trash(() => {
    path = each("boda.mp4", "moved.mp4")
    if path != "boda.mp4" {
      drag("tree/boda.mp4", "tree/{path}")
      _ = standin("sync tree")
      _ = standin("sync tree")
    }

    drag("trash/boda.mp4", "tree/Discard/boda.mp4")
    erase("tree/{path}")
    expect standin("sync tree") == "Red: deleted {path} (5 B)\n{red_is_done}"
  })
}

test "a stand-in in the tree keeps its move through an edit, and one outside moves nothing"
    with scenarios {
  with_stand_in_in_trash(() => {
    drag("tree/boda.mp4", "tree/Bodas/boda.mp4")
    write_file("Red/boda.mp4", "final cut")
    _ = standin("sync tree")
    expect videos_on("Red") == ["Bodas/boda.mp4 = final cut"]
    expect sizes_in("tree") == [("Bodas/boda.mp4", 9)]

    drag("trash/boda.mp4", "tree/vieja.mp4")
    erase("tree/Bodas/boda.mp4")
    expect standin("sync tree") == "Made 1 stand-in.\n{red_is_done}{left_alone(["vieja.mp4"])}"
    expect files_in("Red") == ["Bodas/boda.mp4"]
    expect files_in("tree") == ["Bodas/boda.mp4", "vieja.mp4"]
  })
}

test "an edit waits for a stand-in that can't be updated, and its move doesn't" with scenarios {
  with_stand_in_in_trash(() => {
    drag("tree/boda.mp4", "tree/e")
    edit_quietly("Red/boda.mp4", "f")  // Only the ctime shows it.
    FileControl.set_attribute.answer_next(:failed(:denied))
    expect complaint("sync tree").starts_with("standin: Red: can't take in the change to boda.mp4")
    expect files_in("Red") == ["e"]

    expect standin("sync tree") == red_is_done
    drag("trash/boda.mp4", "tree/Discard/boda.mp4")
    erase("tree/e")
    expect standin("status tree") == "{red_is_done}{left_alone(["Discard/boda.mp4"])}"
  })
}

test "a stand-in that's moved while its video's edit is taken in still counts" with scenarios {
  set_time_limit(120s)
  with_drives(() => {
    write_file("Red/c", "a longer cut")
    during_sync(() => drag("tree/c", "tree/e"))
    expect standin("sync tree Red").ends_with(all_done)
    expect read_file("Red/e") == "a longer cut" and sizes_in("tree").has(("e", 12))
  })
}

test "whatever cuts short the taking in of an edit, no rearranging is lost" with scenarios {
  set_time_limit(120s)
  check_edits_despite(() => simulate(() => run_command("sync tree Red")))
}

test "wherever the power is cut as an edit is taken in, no rearranging is lost" with scenarios {
  set_time_limit(120s)
  check_edits_despite(() => sync_until_power_cut())
}
