// A drive gets the final result of the moves in the tree, even if a sync is cut short.
import file_details
import io
import unicode
import server/scenarios { CommandResult, main_host, power_loss, read_file, run_command }
import /src/main { with_machine }
import ./helpers/interruptions { during_sync, sync_until_power_cut }
import ./helpers/salon {
  all_done, complaint, drag, erase, files_in, film, pull_out, push_back_in, red_is_done, standin,
  videos_on,
}
import ./helpers/setups { with_drives }

// Each of Red's three files goes where another one is, and a folder becomes a file.
fn rotate_red() {
  drag("tree/2019/a (Blue)", "tree/a (Blue)")
  drag("tree/2019", "tree/spare")
  drag("tree/c", "tree/2019")
  drag("tree/spare", "tree/c")
}

const rotated: List<Text> = ["2019 = Red/c", "c/a = Red/2019/a", "c/b = Red/2019/b"]

fn without_case(paths: [Text]) -> Set<Text> { Set.of(paths.map(path => unicode.lower(path))) }

fn check_moves_despite(cut_short_sync: fn() -> CommandResult) {
  with_drives(() => {
    rotate_red()
    _ = cut_short_sync()

    // Until the next sync, a torn rename may leave a video with both of its names.
    contents = Set.of(files_in("Red").filter_map(path => read_file("Red/{path}")))
    expect contents.keys().sorted() == ["Red/2019/a", "Red/2019/b", "Red/c"]

    _ = standin("sync tree Red")
    power_loss()
    expect videos_on("Red") == rotated
    expect files_in("tree") == ["2019", "a (Blue)", "c/a", "c/b", "d"]
  })
}

test "a drive gets its own moves, and the others' are listed" with scenarios {
  with_drives(() => {
    drag("tree/2019", "tree/old/2019")
    expect standin("sync tree Red").lines() == [
      "Red: moved 2019/a -> old/2019/a",
      "Red: moved 2019/b -> old/2019/b",
      "Red has nothing waiting.",
      "Blue has 1 change waiting:",
      "  move 2019/a -> old/2019/a",
    ]
    expect videos_on("Red") == ["c = Red/c", "old/2019/a = Red/2019/a", "old/2019/b = Red/2019/b"]
    expect not main_host().edit_disk(disk => disk.is_folder("Red/2019"))

    drag("tree/old/2019/a (Blue)", "tree/rolos")
    expect standin("sync tree Blue") == "Blue: moved 2019/a -> rolos\n{all_done}"
    expect standin("sync tree Red Blue") == all_done
  })
}

test "files and folders can trade places" with scenarios {
  with_drives(() => {
    rotate_red()
    _ = standin("sync tree Red")
    expect videos_on("Red") == rotated
    expect not main_host().edit_disk(disk => disk.is_folder("Red/Being moved"))
  })
}

test "a parked file that can't arrive goes back, or is listed as waiting" with scenarios {
  with_drives(() => {
    main_host().run_function(() => file_details.make_folder("Red/locked", 0o555))
    drag("tree/c", "tree/locked/c")
    drag("tree/2019/b", "tree/c")
    expect complaint("sync tree Red").starts_with("standin: Red: can't move c -> locked/c: ")
    expect videos_on("Red")[1].starts_with("Being moved/")
    expect standin("status tree").contains("/c -> locked/c")

    drag("tree/locked/c", "tree/e")
    _ = standin("sync tree Red")
    expect videos_on("Red") == ["2019/a = Red/2019/a", "c = Red/2019/b", "e = Red/c"]

    // Here both moves fail, so the old place is still free. The first failure took its empty
    // folder.
    main_host().run_function(() => file_details.make_folder("Red/locked", 0o555))
    main_host().run_function(() => file_details.chmod("Red/2019", 0o555))
    drag("tree/e", "tree/locked/e")
    drag("tree/2019/a", "tree/e")
    expect complaint("sync tree Red").lines().size == 2
    expect videos_on("Red") == ["2019/a = Red/2019/a", "c = Red/2019/b", "e = Red/c"]
  })
}

test "the owner's own hard link isn't taken for half a rename" with scenarios {
  with_drives(() => {
    main_host().run_function(() => {
      file_details.make_hard_link("Red/c", "Red/link")
      file_details.make_folder("Red/locked", 0o555)
    })

    _ = standin("sync tree Red")
    drag("tree/c", "tree/locked/c")
    drag("tree/link", "tree/c")
    _ = complaint("sync tree Red")
    expect files_in("Red").has("c") and files_in("Red").size == 4
  })
}

test "on a drive that ignores case, a rename may change just that" with scenarios {
  with_drives(() => {
    main_host().edit_disk(disk => { disk.ignores_case = true })
    drag("tree/c", "tree/spare")
    drag("tree/spare", "tree/C")
    _ = standin("sync tree Red")
    expect videos_on("Red") == ["2019/a = Red/2019/a", "2019/b = Red/2019/b", "C = Red/c"]
  })
}

test "on a drive that ignores case, a move to a folder that it spells otherwise isn't undone"
    with scenarios {
  with_drives(() => {
    main_host().edit_disk(disk => { disk.ignores_case = true })
    main_host().run_function(() => io.make_folders("Red/bodas"))
    drag("tree/c", "tree/Bodas/c")
    _ = standin("sync tree Red")
    expect standin("sync tree Red") == all_done
    expect files_in("tree").has("Bodas/c") and files_in("Red").has("bodas/c")
  })
}

test "however a drive spells a folder, its stand-ins stay where they were put" with scenarios {
  with_machine(() => {
    main_host().edit_disk(disk => { disk.ignores_case = true })
    film(["Red/a", "Red/b"])
    on_drive = each("años/bodas", "Años/bodas", "AÑOS", "otros")
    main_host().run_function(() => io.Folder.open_to_edit("Red").make_folders(on_drive))
    _ = standin("add tree Red")

    // One at a time, and then once more within the folder.
    folder = each("Años", "Años/Bodas", "años/Bodas/2019")
    for (from, to) in [("a", "a"), ("b", "b"), ("{folder}/a", "c")] {
      drag("tree/{from}", "tree/{folder}/{to}")
      wanted = files_in("tree")
      _ = standin("sync tree Red")
      expect standin("sync tree Red") == red_is_done
      expect files_in("tree") == wanted and without_case(files_in("Red")) == without_case(wanted)
    }

    drag("tree/{folder}/b", "tree/{folder}/d")
    _ = standin("sync tree Red")
    drag("tree/{folder}/d", "tree/Discard/d")
    _ = standin("sync tree Red")
    expect without_case(videos_on("Red")) == without_case(["{folder}/c = Red/a"])
  })
}

test "whatever cuts the moves short, no video is lost and the next sync finishes" with scenarios {
  set_time_limit(120s)
  check_moves_despite(() => simulate(() => run_command("sync tree Red")))
}

test "wherever the power is cut during the moves, the next sync finishes them" with scenarios {
  set_time_limit(120s)
  check_moves_despite(() => sync_until_power_cut())
}

// NTFS and exFAT under FUSE can't check a name and rename in one step, and exFAT has no links.
test "a power cut during the moves loses nothing on a drive that lacks some of ext4's calls"
    with scenarios {
  set_time_limit(120s)
  has_links = each(true, false)
  check_moves_despite(() => {
    main_host().edit_disk(disk => {
      disk.supports_new_renames = false
      disk.supports_links = has_links
    })

    sync_until_power_cut(ways: 2)
  })
}

test "a full disk loses nothing, and the sync is finished once there's room" with scenarios {
  set_time_limit(120s)
  check_moves_despite(() => {
    main_host().edit_disk(disk => { disk.free_bytes = each(0, 500, 1000, 2000) })
    ran = run_command("sync tree Red")
    main_host().edit_disk(disk => { disk.free_bytes = 1_000_000 })
    ran
  })
}

test "no video is forgotten in Being moved, whatever becomes of its stand-in" with scenarios {
  set_time_limit(120s)
  with_machine(() => {
    film(["Red/x/a", "Red/x/b"])
    _ = standin("add tree Red")
    drag("tree/x/a", "tree/x/c")
    drag("tree/x/b", "tree/x/a")
    _ = sync_until_power_cut(ways: 1)

    // The rename may count as a change, in which case a discarded video is kept.
    if each(true, false) { drag("tree/x", "tree/Discard/x") } else { erase("tree/x") }
    _ = run_command("sync tree Red")
    waiting = standin("status tree")
    expect files_in("tree").all(path => path.starts_with("x/"))
    expect files_in("tree").size == files_in("Red").size
    for path in files_in("Red").filter(path => not path.starts_with("x/")) {
      // It may wait there only if the other video has taken its old place.
      expect waiting.contains("move {path} -> x/a\n") and read_file("Red/x/a") == "Red/x/b"
    }
  })
}

test "a move that was cut short can still be taken back" with scenarios {
  set_time_limit(120s)
  with_drives(() => {
    drag("tree/c", "tree/x/e")
    _ = simulate(() => run_command("sync tree Red"))
    drag("tree/x/e", "tree/c")
    if files_in("Red").has("x/e") { expect standin("status tree").contains("move x/e -> c") }
    _ = standin("sync tree Red")
    expect videos_on("Red") == ["2019/a = Red/2019/a", "2019/b = Red/2019/b", "c = Red/c"]
  })
}

test "a drive that's pulled out during a sync loses no video and no rearranging" with scenarios {
  set_time_limit(120s)
  with_machine(() => {
    film(["Red/x/a", "Red/x/b", "Red/x/c", "Red/x/d"])
    _ = standin("add tree Red")
    drag("tree/x/a", "tree/y/a")
    drag("tree/x/b", "tree/x/a")
    drag("tree/x/c", "tree/y/c")
    drag("Red/x/c", "Red/x/elsewhere")
    drag("tree/x/d", "tree/Discard/d")

    during_sync(() => pull_out("Red"))
    _ = standin("sync tree")
    expect files_in("tree").filter(path => path != "Discard/d") == ["x/a", "y/a", "y/c"]

    push_back_in("Red")
    expect standin("sync tree").ends_with(red_is_done)
    expect videos_on("Red") == ["x/a = Red/x/b", "y/a = Red/x/a", "y/c = Red/x/c"]
    expect files_in("tree") == ["x/a", "y/a", "y/c"]
  })
}
