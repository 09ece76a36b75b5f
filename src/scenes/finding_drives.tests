// Finding the drives that are plugged in, and refusing a copy of one until it's adopted.
import file_details
import server/scenarios { main_host, read_file, run_command, write_file }
import /src/main { with_machine }
import ./helpers/salon {
  all_done, back_up, complaint, drag, duplicate, erase, files_in, film, standin, videos_on,
}
import ./helpers/setups { with_drives }

type Meanwhile = nothing | new_video | move | interrupted_move

table Sighting     | place: Str      | arguments: Str {
  at_the_same_path | "Red"           | "sync tree"
  on_another_disk  | "media/Red"     | "sync tree"
  as_a_whole_disk  | "media"         | "sync tree"
  named            | "elsewhere"     | "sync tree elsewhere"
  added            | "elsewhere/Red" | "add tree elsewhere/Red"
}

test "drives are found by their markers, even when they take turns at one path" with scenarios {
  with_drives(() => {
    drag("tree/c", "tree/e")
    drag("tree/d", "tree/Discard/d")
    drag("Red", "drawer")
    drag("Blue", "Red")
    expect standin("sync tree").lines() == [
      "Blue: deleted d (6 B)",
      "Red has 1 change waiting:",
      "  move c -> e",
      "Blue has nothing waiting.",
    ]

    drag("drawer", "media/My Passport")
    expect standin("sync tree").contains("Red has 1 change waiting")
    write_file("/proc/mounts", `/dev/sdb1 /here/media/My\040Passport exfat rw 0 0`)
    expect standin("sync tree") == "Red: moved c -> e\n{all_done}"
  })
}

test "an empty mount point or a stranger's drive is left alone" with scenarios {
  with_drives(() => {
    drag("tree/c", "tree/Discard/c")
    drag("Red", "drawer")
    film(["Red/c"])
    expect standin("sync tree").contains("Red has 1 change waiting")
    expect complaint("sync tree Red").contains("hasn't been added")
    film(["Red/.standin-drive"])
    expect complaint("sync tree").contains("is damaged")
    expect files_in("Red") == ["c"] and files_in("tree/Discard") == ["c"]
  })
}

test "an old backup of a drive doesn't undo the rearranging" with scenarios {
  with_drives(() => {
    film(["backup/c"])
    duplicate("Red/.standin-drive", "backup/.standin-drive")
    drag("tree/c", "tree/e")
    _ = standin("sync tree Red")
    before = files_in("tree")
    expect complaint("sync tree backup").contains("is an old copy")
    expect complaint("add tree backup").contains("first delete its .standin-drive")
    expect files_in("tree") == before and files_in("backup") == ["c"]

    drag("tree/e", "tree/f")
    expect complaint("sync tree backup Red").contains("is an old copy")
    expect files_in("Red").has("f")

    erase("backup/.standin-drive")
    expect standin("add tree backup").starts_with("Made 1 stand-in.")
  })
}

test "a backup that's kept on another disk doesn't get its drive's changes" with scenarios {
  with_drives(() => {
    back_up("Red", "media/Green/Red")
    write_file("/proc/mounts", "/dev/sdb1 /here/media/Green ext4 rw 0 0")
    drag("tree/c", "tree/e")
    drag("Red", "drawer")
    expect complaint("sync tree").contains("is a copy of this drive")
    expect files_in("media/Green/Red") == ["2019/a", "2019/b", "c"]
    expect standin("sync tree drawer") == "Red: moved c -> e\n{all_done}"
  })
}

test "however a backup turns up, nothing changes, and its drive still gets what waits"
    with scenarios {
  set_time_limit(120s)
  with_drives(() => {
    if each(true, false) {
      // The drive has been changed before.
      film(["Red/blurry"])
      _ = standin("sync tree Red")
      drag("tree/blurry", "tree/Discard/blurry")
      _ = standin("sync tree Red")
    }

    back_up("Red", "backup")
    meanwhile = each(Meanwhile.all)
    if meanwhile is :new_video { film(["Red/new"]) }
    if meanwhile is :move | :interrupted_move { drag("tree/2019/b", "tree/b") }
    if meanwhile is :interrupted_move {
      // The move is made, but the revision can't be saved.
      drag("tree/b", "tree/2019/boda")
      main_host().run_function(() => file_details.chmod("Red", 0o555))
      _ = complaint("sync tree Red")
      main_host().run_function(() => file_details.chmod("Red", 0o755))
    } else {
      _ = standin("sync tree Red")
    }

    drag("tree/2019/a", "tree/a")
    drag("tree/c", "tree/Discard/c")
    sighting = each(Sighting.all)
    write_file("/proc/mounts", "/dev/sdb1 /here/media ext4 rw 0 0")
    drag("Red", "drawer")
    drag("backup", sighting.place)

    before = (files_in("tree"), standin("status tree"))
    expect complaint(sighting.arguments).contains("copy of this drive")
    expect (files_in("tree"), standin("status tree")) == before
    drag(sighting.place, "backup")
    expect files_in("backup") == ["2019/a", "2019/b", "c"]
    expect standin("sync tree drawer") == "Red: deleted c (5 B)\nRed: moved 2019/a -> a\n{all_done}"
  })
}

test "a copy is reported whether it's seen before its drive or after" with scenarios {
  with_drives(() => {
    // Red is looked for first, and then Blue.
    (drive, other) = each(("Red", "Blue"), ("Blue", "Red"))
    write_file(
      "{other}/.standin-drive",
      read_file("{drive}/.standin-drive") else panic("it's added"),
    )
    drag("tree/c", "tree/e")
    drag("tree/d", "tree/f")
    before = videos_on("./{other}")

    arguments = each("sync tree", "sync tree Red Blue", "sync tree Blue Red")
    expect complaint(arguments).contains("copy of this drive")
    expect videos_on("./{other}") == before
    expect files_in("./{drive}").has(if drive == "Red" { "e" } else { "f" })
  })
}

test "a drive that's seen twice isn't taken for a copy of itself" with scenarios {
  with_drives(() => {
    main_host().run_function(() => file_details.make_symlink("Red", "link"))
    drag("tree/c", "tree/e")
    expect standin("sync tree Red link") == "Red: moved c -> e\n{all_done}"
  })
}

test "a copy that's adopted gets what was waiting, and its drive is refused" with scenarios {
  with_drives(() => {
    back_up("Red", "bigger")
    if each(true, false) {
      // It's an old copy.
      drag("tree/2019/b", "tree/b")
      _ = standin("sync tree Red")
    }

    drag("tree/c", "tree/e")
    expect complaint("sync tree bigger").contains("standin adopt")
    expect standin("adopt tree bigger") == "/here/bigger is now Red.\n"
    expect complaint("sync tree Red").contains("is an old copy")
    expect standin("sync tree").ends_with(all_done)
    expect files_in("bigger") == ["2019/a", "2019/b", "e"] and files_in("Red").has("c")

    film(["Green/e"])
    expect complaint("adopt tree Green").contains("hasn't been added")
  })
}

test "a copy whose marker is deleted is a drive of its own, whatever revision it has"
    with scenarios {
  with_machine(() => {
    film(["Red/a.mp4"])
    _ = standin("add tree Red")
    drag("tree/a.mp4", "tree/b.mp4")
    _ = standin("sync tree")
    back_up("Red", "Gray")
    erase("Gray/.standin-drive")
    expect complaint("add tree Gray").contains("Gray may be the drive Red")

    drag("tree/b (Gray).mp4", "tree/c.mp4")
    expect standin("sync tree").lines()
      == ["Gray: moved b.mp4 -> c.mp4", "Red has nothing waiting.", "Gray has nothing waiting."]
    expect files_in("Red") == ["b.mp4"] and files_in("Gray") == ["c.mp4"]
  })
}

test "an image of a disk is refused once a sync has deleted or moved something on the drive"
    with scenarios {
  with_machine(() => {
    film(["Red/a.mp4", "Red/b.mp4"])
    _ = standin("add tree Red")
    back_up("Red", "image")
    erase("image/.standin-drive")
    main_host().run_function(() => {
      file_details.make_hard_link("Red/.standin-drive", "image/.standin-drive")
    })

    drag("tree/a.mp4", each("tree/Discard/a.mp4", "tree/moved.mp4"))
    _ = standin("sync tree Red")
    drag("Red", "drawer")
    drag("tree/b.mp4", "tree/c.mp4")
    ran = run_command("sync tree image")
    expect ran.exit_code == 1 and ran.stderr.contains("is an old copy")
    expect ran.stdout == "Red has 1 change waiting:\n  move b.mp4 -> c.mp4\n"
    expect files_in("image") == ["a.mp4", "b.mp4"]
  })
}

test "a drive whose marker was overwritten gets what waits, once that's restored and adopted"
    with scenarios {
  with_drives(() => {
    back_up("Red", "backup")
    drag("tree/2019/b", "tree/b")
    drag("tree/d", "tree/f")
    _ = standin("sync tree")
    drag("tree/c", "tree/e")
    for name in [".standin-drive", ".standin-drive.revision"] {
      write_file("Red/{name}", read_file("Blue/{name}") else panic("Blue has been changed"))
    }

    expect complaint("sync tree Red").contains("is a copy of this drive")
    write_file("Red/.standin-drive", read_file("backup/.standin-drive") else panic("it's copied"))
    expect standin("adopt tree Red") == "/here/Red is now Red.\n"
    expect standin("sync tree") == "Red: moved c -> e\n{all_done}"
  })
}
