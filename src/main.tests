// These tests run the real main on a simulated machine.
import file_details
import io
import tasks
import server/scenarios {
  CommandResult, check_concurrent, main_host, power_loss, read_file, run_command, start_command,
  wait, write_file,
}
import ./scenes/helpers/interruptions {
  during_sync, during_sync_if, kill_at_each_step, last_sample, reads_at, start_during_sync,
  sync_until_power_cut,
}
import ./scenes/helpers/model { Act, Model, random_acts, with_requests }
import ./scenes/helpers/salon {
  all_done, all_in, back_up, cleared_one, complaint, drag, drag_over, duplicate, edit_quietly,
  erase, files_in, film, has_draft, landings_listed, leave_spares, left_alone, make_folders,
  make_locked_folder, metadata_at, pull_out, push_back_in, red_is_done, run_while_writing, sizes_in,
  standin, videos_on,
}
import ./scenes/helpers/setups {
  waiting_for, with_drives, with_long_copy, with_one_video, with_request, with_weddings,
}

// Starts a scene on an empty machine that has the program installed.
pub fn with_machine(scene: fn()) { scenarios.run(main, autostart: false, scene) }

test "status lists the final result of several rearrangements" with scenarios {
  with_drives(() => {
    drag("tree/c", "tree/Discard/c")
    drag("tree/Discard/c", "tree/c")
    drag("tree/d", "tree/x/d")
    drag("tree/x/d", "tree/Discard/old")
    drag("tree/2019", "tree/trenzas")
    drag("tree/trenzas/b", "tree/trenzas/boda")
    expect standin("status tree").lines() == [
      "Red has 2 changes waiting:",
      "  move 2019/a -> trenzas/a",
      "  move 2019/b -> trenzas/boda",
      "Blue has 2 changes waiting:",
      "  delete d (6 B)",
      "  move 2019/a -> trenzas/a",
    ]
  })
}

test "status points out copies of stand-ins, and real files" with scenarios {
  with_drives(() => {
    duplicate("tree/c", "tree/c2")
    duplicate("tree/d", "tree/d2")
    drag("tree/d", "tree/d3")
    film(["tree/real"])
    expect standin("status tree").lines() == [
      "Red has nothing waiting.",
      "Blue has 1 change waiting:",
      "  move d, once just one of these is left: d2, d3",
      "These are in the tree, but stand for nothing and are left alone:",
      "  real",
      "  c2",
    ]
  })
}

test "a missing or damaged catalog is reported" with scenarios {
  with_drives(() => {
    expect complaint("status Red").contains("isn't a tree")
    film(["tree/.standin/catalog"])
    expect complaint("status tree").contains("is damaged")
    expect complaint("add tree Red").contains("is damaged")
  })
}

test "naming a drive that's away doesn't hold up the other, or the list" with scenarios {
  with_drives(() => {
    drag("tree/c", "tree/e")
    drag("tree/d", "tree/f")
    drag("Blue", "drawer")
    ran = run_command("sync tree Blue Red")
    expect ran.exit_code == 1
      and ran.stdout.lines() == [
        "Red: moved c -> e",
        "Red has nothing waiting.",
        "Blue has 1 change waiting:",
        "  move d -> f",
      ]
  })
}

test "what waits is listed even if the tree can't be put in order" with scenarios {
  with_drives(() => {
    drag("tree/d", "tree/f")
    if each(true, false) {
      erase("tree/Discard")
      film(["tree/Discard"])
    } else {
      film(["Red/2019/new"])
      main_host().run_function(() => file_details.chmod("tree/2019", 0o555))
    }

    ran = run_command(each("sync tree Red", "add tree Red"))
    expect ran.exit_code == 1 and ran.stdout.contains("Blue has 1 change waiting:\n  move d -> f\n")
  })
}

test "watch makes the changes as drives come and go, and doesn't repeat itself" with scenarios {
  with_drives(() => {
    drag("Blue", "drawer")
    watcher = start_command("watch tree")
    wait(10s)
    drag("tree/c", "tree/e")
    drag("tree/d", "tree/Discard/d")
    wait(10s)
    expect files_in("Red").has("e") and standin("status tree").contains("delete d")

    drag("drawer", "Blue")
    wait(10s)
    expect files_in("Blue") == ["2019/a"]

    film(["Red/new"])
    wait(11m)
    expect watcher.stdout().lines() == [
      "Red has nothing waiting.",
      "Blue has nothing waiting.",
      "Red: moved c -> e",
      "Red has nothing waiting.",
      "Blue has 1 change waiting:",
      "  delete d (6 B)",
      "Blue: deleted d (6 B)",
      "Red has nothing waiting.",
      "Blue has nothing waiting.",
      "Made 1 stand-in.",
    ]
    watcher.signal(:kill)
  })
}

test "watch lists a move that's held up, and says why once" with scenarios {
  with_drives(() => {
    drag("tree/c", "tree/e")
    film(["Red/e"])
    watcher = start_command("watch tree")
    wait(11m)
    expect watcher.stdout().contains("Red has 1 change waiting:\n  move c -> e\n")
    expect watcher.stderr() == "standin: Red: can't move c: a real file is in the way of e\n"
    watcher.signal(:kill)
  })
}

table Concurrent | arguments: Str {
  sync_red       | "sync tree Red"
  status         | "status tree"
  add_green      | "add tree Green"
  forget         | "forget tree Blue"
}

test "two commands at once act as if one ran after the other" with scenarios {
  set_time_limit(120s)
  with_drives(() => {
    film(["Green/c"])
    drag("tree/c", "tree/e")
    check_concurrent("sync tree Red", each(Concurrent.all).arguments, reads: ["status tree"])
  })
}

test "a stand-in that's moved during a sync is neither missed nor made twice" with scenarios {
  set_time_limit(120s)
  with_drives(() => {
    during_sync(() => drag("tree/2019/b", "tree/a"))
    _ = standin("sync tree Red")
    expect files_in("tree") == ["2019/a", "2019/a (Blue)", "a", "c", "d"]
    expect files_in("Red") == ["2019/a", "a", "c"]
  })
}

test "where says which drive has each video, however its folder is named" with scenarios {
  with_weddings(() => {
    main_host().run_function(() => file_details.make_symlink("tree", "link"))
    arguments = each(
      "tree tree/2019",
      "tree tree/2019/",
      "tree /here/Reel/../tree/2019/.",
      "tree tree",
      "link link",
      "tree link/2019",
      "tree tree/2019/trenzas.mp4 tree/2019 tree/Discard",
    )
    expect standin("where {arguments}").lines() == [
      "2019/boda (Blue).mp4 is on Blue, at 2019/boda.mp4",
      "2019/boda.mp4 is on Red, at 2019/boda.mp4",
      "2019/trenzas.mp4 is on Red, at 2019/trenzas.mp4",
      "Red: 2 files (13 B)",
      "Blue: 1 file (9 B)",
    ]
  })
}

test "where gives the place that a video still has, and counts it once" with scenarios {
  with_drives(() => {
    drag("tree/c", "tree/x/deep/e")
    duplicate("tree/x/deep/e", "tree/x/spare")
    drag("tree/d", "tree/x.mp4")
    drag("tree/2019", "tree/x2")
    film(["tree/x/real"])
    drag("Red", "drawer")
    expect standin("where tree tree/x").lines()
      == ["x/deep/e is on Red, at c", "x/spare is on Red, at c", "Red: 1 file (5 B)"]
    expect standin("where tree tree/x.mp4") == "x.mp4 is on Blue, at d\nBlue: 1 file (6 B)\n"
    expect standin("where tree tree/Discard") == ""
  })
}

// Returns a PATH that's neither a stand-in nor a folder in the tree.
fn each_wrong_path() -> Text {
  film(["tree/real", "tree2/c"])
  duplicate("tree/c", "outside")
  main_host().run_function(() => {
    file_details.make_symlink("c", "tree/link")
    file_details.make_symlink("2019", "tree/folder-link")
    file_details.make_symlink("nowhere", "tree/broken")
  })

  each(
    "tree/missing",
    "tree/c/",
    "tree/real",
    "tree/link",
    "tree/folder-link",
    "tree/broken",
    "tree/.standin",
    "tree/..",
    "tree2/c",
    "Red/c",
    "outside",
    "c",
  )
}

test "where refuses a path that's neither a stand-in nor a folder in the tree" with scenarios {
  with_drives(() => {
    ran = run_command("where tree tree/d {each_wrong_path()}")
    expect ran.exit_code == 1 and ran.stdout == ""
    expect ran.stderr.contains("isn't a stand-in or a folder in the tree")
    expect run_command("where tree").exit_code == 2
  })
}

test "fetch lists its requests, and copies nothing" with scenarios {
  with_weddings(() => {
    printed = standin("fetch tree tree/2019 --to Reel")
    expect printed.lines() == [
      "Red has 2 changes waiting:",
      "  fetch 2019/boda.mp4 -> Reel/2019/boda.mp4 (7 B)",
      "  fetch 2019/trenzas.mp4 -> Reel/2019/trenzas.mp4 (6 B)",
      "Blue has 1 change waiting:",
      "  fetch 2019/boda.mp4 -> Reel/2019/boda (Blue).mp4 (9 B)",
    ]
    power_loss()
    expect standin("status tree") == printed and all_in("Reel") == ["notes.txt"]
  })
}

test "videos are to land as cp -r would put them" with scenarios {
  with_drives(() => {
    make_folders(["Reel"])
    main_host().run_function(() => file_details.make_symlink("Reel", "link"))
    drag("tree/c", "tree/x/y/e")
    (paths, landing) = each(
      ("tree/x/y/e", "Reel/e"),
      ("tree/x/y", "Reel/y/e"),
      ("tree/x//", "Reel/x/y/e"),
      ("tree/x/.", "Reel/y/e"),
      ("tree/x/y/../", "Reel/y/e"),
      ("tree/x tree/x/y/e", "Reel/e"),
      ("tree/x/y/e tree/x", "Reel/x/y/e"),
    )
    _ = standin("fetch tree {paths} --to {each("Reel", "/here/Reel/.", "link")}")
    drag("tree/x", "tree/later")
    expect landings_listed() == [landing]
  })
}

test "a video whose stand-in has copies is asked for once" with scenarios {
  with_drives(() => {
    make_folders(["Reel"])
    duplicate("tree/c", "tree/spare")
    duplicate("tree/c", "tree/Discard/c")
    (paths, landing) = each(
      ("tree/spare", "Reel/spare"),
      ("tree/c tree/spare tree/Discard", "Reel/c"),
      ("tree/spare tree/Discard", "Reel/spare"),
    )
    _ = standin("fetch tree {paths} --to Reel")
    expect landings_listed() == [landing]
  })
}

test "asking again replaces a request, a refusal leaves it, and --cancel withdraws it"
    with scenarios {
  with_request(() => {
    make_folders(["Clienta", "Red/out", "Red/other/out"])
    _ = standin("add second Red/other")
    main_host().run_function(() => file_details.make_symlink("Red/out", "link"))
    film(["file"])
    expect standin("fetch tree tree/a.mp4 --to Clienta") == waiting_for("Clienta")
    for arguments in [
      "tree/a.mp4 --to tree/Discard",
      "tree/a.mp4 --to tree",
      "tree/a.mp4 --to Red/out",
      "tree/a.mp4 --to Red",
      "tree/a.mp4 --to Red/other/out",
      "tree/a.mp4 --to link",
      "tree/a.mp4 --to Nowhere",
      "tree/a.mp4 --to file",
      "tree/Discard --to Red",
      "tree/a.mp4 tree/missing.mp4 --to Reel",
      "tree/a.mp4 tree/missing.mp4 --cancel",
    ] {
      expect complaint("fetch tree {arguments}").starts_with("standin: ")
      expect standin("status tree") == waiting_for("Clienta")
    }

    for arguments in ["tree/a.mp4", "tree/a.mp4 --to Reel --cancel", "--cancel", "--to Reel"] {
      expect run_command("fetch tree {arguments}").exit_code == 2
    }

    expect standin("fetch tree tree/a.mp4 --cancel") == red_is_done
    expect standin("fetch tree tree --cancel") == red_is_done
    expect standin("sync tree") == red_is_done and all_in("Reel").is_empty()
  })
}

test "fetch refuses a path that's neither a stand-in nor a folder in the tree" with scenarios {
  with_drives(() => {
    make_folders(["Reel"])
    expect complaint("fetch tree tree/d {each_wrong_path()} --to Reel").contains("isn't a stand-in")
    expect landings_listed().is_empty()
  })
}

test "no video may land in the tree or on a drive by way of a folder above them" with scenarios {
  with_drives(() => {
    drag("tree/c", "tree/Red/c")
    expect complaint("fetch tree tree/Red --to .").contains("is on the drive Red")
    expect complaint("fetch tree tree --to .").contains("is inside the tree")
    _ = standin("fetch tree tree/d --to .")
    expect landings_listed() == ["here/d"]
  })
}

test "two waiting videos can't land on one name" with scenarios {
  with_drives(() => {
    make_folders(["Reel/2019"])
    drag("tree/c", "tree/x/b")
    drag("tree/d", "tree/y/2019")
    expect complaint("fetch tree tree/2019/b tree/x/b --to Reel").contains("one name")
    expect landings_listed().is_empty()

    _ = standin("fetch tree tree/2019 --to Reel")
    before = landings_listed()
    expect complaint("fetch tree tree/x/b --to Reel/2019").contains("one name")
    expect complaint("fetch tree tree/y/2019 --to Reel").contains("one name")
    expect landings_listed() == before

    // A request that's being replaced isn't in the way.
    _ = standin("fetch tree tree/2019/. tree/y/2019 --to Reel")
    expect landings_listed() == ["Reel/a", "Reel/b", "Reel/a (Blue)", "Reel/2019"]
  })
}

test "a sync fetches its own drive's videos, and leaves them as they were" with scenarios {
  with_weddings(() => {
    main_host().run_function(() => file_details.chmod("Blue/2019/boda.mp4", 0o444))
    _ = standin("fetch tree tree/2019 --to Reel")
    video = metadata_at("Blue/2019/boda.mp4")
    stand_ins = sizes_in("tree")
    expect standin("sync tree Blue").lines() == [
      "Blue: fetched 2019/boda.mp4 -> Reel/2019/boda (Blue).mp4 (9 B)",
      "Red has 2 changes waiting:",
      "  fetch 2019/boda.mp4 -> Reel/2019/boda.mp4 (7 B)",
      "  fetch 2019/trenzas.mp4 -> Reel/2019/trenzas.mp4 (6 B)",
      "Blue has nothing waiting.",
    ]
    expect videos_on("Reel") == ["2019/boda (Blue).mp4 = other day", "notes.txt = for Saturday"]

    fetched = metadata_at("Reel/2019/boda (Blue).mp4")
    expect fetched.modified == video.modified and fetched.mode == 0o644
    expect metadata_at("Blue/2019/boda.mp4").changed == video.changed
    expect sizes_in("tree") == stand_ins
  })
}

type Obstacle = other_file | longer_file | link_to_video | folder | pipe

test "a discarded video waits for its copy, which waits for its name" with scenarios {
  with_request(() => {
    drag("tree/a.mp4", "tree/Discard/a.mp4")
    obstacle = each(Obstacle.all)
    main_host().run_function(() => match obstacle {
      :other_file => io.save("Reel/a.mp4", "other")
      :longer_file => io.save("Reel/a.mp4", "first cut")
      :link_to_video => file_details.make_symlink("/here/Red/a.mp4", "Reel/a.mp4")
      :folder => io.make_folders("Reel/a.mp4")
      :pipe => file_details.make_pipe("Reel/a.mp4", 0o644)
    })

    before = metadata_at("Reel/a.mp4")
    ran = run_command("sync tree")
    expect ran.exit_code == 1
      and ran.stdout.lines() == [
        "Red has 2 changes waiting:",
        "  delete a.mp4 (5 B)",
        "  fetch a.mp4 -> Reel/a.mp4 (5 B)",
      ]
    expect ran.stderr.starts_with("standin: Red: can't fetch a.mp4 -> Reel/a.mp4: something else")
    expect all_in("Reel") == ["a.mp4"] and metadata_at("Reel/a.mp4").changed == before.changed
    expect videos_on("Red") == ["a.mp4 = first"]

    erase("Reel/a.mp4")
    if each(true, false) { write_file("Reel/a.mp4", "first") }
    expect standin("sync tree").lines() == [
      "Red: fetched a.mp4 -> Reel/a.mp4 (5 B)",
      "Red: deleted a.mp4 (5 B)",
      "Red has nothing waiting.",
    ]
    expect videos_on("Reel") == ["a.mp4 = first"] and files_in("Red").is_empty()
  })
}

test "every byte is copied, and every byte of a file that's there is compared" with scenarios {
  set_time_limit(120s)
  with_request(() => {
    size = each(0, 1 << 20, (2 << 20) + 3)
    video = "abcdefg".repeat(size / 7 + 1).first_bytes(size)
    write_file("Red/a.mp4", video)
    _ = standin("sync tree")
    expect read_file("Reel/a.mp4") == video

    _ = standin("fetch tree tree/a.mp4 --to Reel")
    _ = standin("sync tree")
    edit_quietly("Reel/a.mp4", "!", at: max(size - each(1, 300_000), 0))
    _ = standin("fetch tree tree/a.mp4 --to Reel")
    expect complaint("sync tree").contains("something else")
  })
}

test "a request waits for a folder that has gone, and doesn't make it again" with scenarios {
  with_request(() => {
    erase("Reel")
    ran = run_command("sync tree")
    expect ran.exit_code == 1 and ran.stdout == waiting_for("Reel")
    expect not main_host().edit_disk(disk => disk.is_folder("Reel"))
    expect standin("fetch tree tree/a.mp4 --cancel") == red_is_done
    expect standin("sync tree") == red_is_done
  })
}

test "a fetch waits for a video that's open for writing" with scenarios {
  with_one_video(() => {
    make_folders(["Reel"])
    _ = standin("fetch tree tree/2019/a.mp4 --to Reel")
    if each(false, true) { write_file("Reel/a.mp4", "first") }
    before = all_in("Reel")
    expect run_while_writing("Red/2019/a.mp4", "sync tree") == CommandResult {
      exit_code: 1,
      stdout: "Red has 1 change waiting:\n  fetch 2019/a.mp4 -> Reel/a.mp4 (5 B)\n",
      stderr: "standin: Red: can't fetch 2019/a.mp4 -> Reel/a.mp4: it's being written to\n",
    }

    expect all_in("Reel") == before

    expect standin("sync tree") == "Red: fetched 2019/a.mp4 -> Reel/a.mp4 (5 B)\n{red_is_done}"
    expect videos_on("Reel") == ["a.mp4 = first"]
  })
}

type Hindrance = full | read_only | unreadable | file_in_way | link_in_way | link_to_drive

test "whatever holds up a fetch holds up its deletion, and nothing else" with scenarios {
  with_drives(() => {
    write_file("Red/2019/b", "x".repeat(200_000))
    make_folders(["Reel", "Other"])
    _ = standin("sync tree")
    _ = standin("fetch tree tree/2019 --to Reel")
    _ = standin("fetch tree tree/2019/a tree/c --to Other")
    drag("tree/2019/b", "tree/Discard/b")
    drag("tree/2019/a", "tree/Discard/a")
    drag("tree/c", "tree/e")

    hindrance = each(Hindrance.all)
    if hindrance is :full {
      main_host().edit_disk(disk => { disk.free_bytes = 100_000 })
    }

    main_host().run_function(() => match hindrance {
      :full => {}
      :read_only => file_details.chmod("Reel", 0o555)
      :unreadable => file_details.chmod("Red/2019/b", 0)
      :file_in_way => io.save("Reel/2019", "")
      :link_in_way => file_details.make_symlink("/here/Red/2019", "Reel/2019")
      :link_to_drive => {
        io.remove("Reel")
        file_details.make_symlink("Red", "Reel")
      }
    })

    ran = run_command("sync tree Red")
    expect ran.exit_code == 1 and ran.stderr.contains("can't fetch 2019/b -> Reel/2019/b: ")
    expect ran.stdout.contains("  fetch 2019/b -> Reel/2019/b (200.0 kB)\n")
    expect files_in("Red") == ["2019/b", "e"]
    expect videos_on("Other") == ["a = Red/2019/a", "c = Red/c"]
    if hindrance is :full | :read_only | :unreadable { expect all_in("Reel").is_empty() }
  })
}

test "a video can land on another disk that's mounted below FOLDER" with scenarios {
  with_drives(() => {
    make_folders(["Reel/2019"])
    main_host().edit_disk(disk => disk.mount("Reel/2019"))
    _ = standin("fetch tree tree/2019 --to Reel")
    _ = standin("sync tree")
    expect files_in("Reel") == ["2019/a", "2019/a (Blue)", "2019/b"]
  })
}

test "a request follows a video that's renamed in the tree and edited" with scenarios {
  with_request(() => {
    drag("tree/a.mp4", "tree/b.mp4")
    write_file("Red/a.mp4", "final cut")
    expect standin("sync tree").lines() == [
      "Red: fetched a.mp4 -> Reel/a.mp4 (9 B)",
      "Red: moved a.mp4 -> b.mp4",
      "Red has nothing waiting.",
    ]
    expect videos_on("Reel") == ["a.mp4 = final cut"] and videos_on("Red") == ["b.mp4 = final cut"]
  })
}

test "a request follows a video that's renamed on its drive" with scenarios {
  with_request(() => {
    drag("Red/a.mp4", "Red/c.mp4")
    expect standin("sync tree").lines() == [
      "Red: found a.mp4 at c.mp4",
      "Red: fetched c.mp4 -> Reel/a.mp4 (5 B)",
      "Made 1 stand-in.",
      "Red has nothing waiting.",
    ]
  })
}

test "a request follows its video whatever becomes of that and its stand-in, even while it waits"
    with scenarios {
  with_request(() => {
    place = each("tree/a.mp4", "tree/b.mp4", "tree/Discard/a.mp4", "trash/a.mp4")
    if place != "tree/a.mp4" { drag("tree/a.mp4", place) }
    is_edited = each(true, false)
    if is_edited { write_file("Red/a.mp4", "final cut") } else { drag("Red/a.mp4", "Red/c.mp4") }
    if each(true, false) {
      drag("Reel", "away")
      expect complaint("sync tree").contains("can't fetch")
      drag("away", "Reel")
    }

    expect run_command("sync tree").stdout.ends_with(red_is_done)
    expect videos_on("Reel") == ["a.mp4 = {if is_edited { "final cut" } else { "first" }}"]
    expect files_in("Red").size == 1
  })
}

test "a request for a video that has gone is dropped, and that's reported once" with scenarios {
  with_request(() => {
    erase("Red/a.mp4")
    ran = run_command("sync tree")
    expect ran.exit_code == 1 and ran.stdout.ends_with(red_is_done)
    expect ran.stderr
      == "standin: Red: can't fetch a.mp4: it has gone, so its request was dropped\n"
    expect standin("sync tree") == red_is_done and all_in("Reel").is_empty()
  })
}

test "a request for a video in a folder that can't be read isn't dropped" with scenarios {
  with_drives(() => {
    make_folders(["Reel"])
    _ = standin("fetch tree tree/2019/b --to Reel")
    main_host().run_function(() => file_details.chmod("Red/2019", 0))
    expect complaint("sync tree").contains("can't fetch 2019/b -> Reel/b: ")
    main_host().run_function(() => file_details.chmod("Red/2019", 0o755))
    expect standin("sync tree") == "Red: fetched 2019/b -> Reel/b (10 B)\n{all_done}"
  })
}

test "forget drops a drive's requests, and adopt keeps them" with scenarios {
  with_request(() => {
    if each(true, false) {
      _ = standin("forget tree Red")
      expect standin("add tree Red").ends_with(red_is_done) and all_in("Reel").is_empty()
    } else {
      back_up("Red", "bigger")
      expect complaint("sync tree bigger").contains("is a copy") and all_in("Reel").is_empty()
      _ = standin("adopt tree bigger")
      expect standin("sync tree") == "Red: fetched a.mp4 -> Reel/a.mp4 (5 B)\n{red_is_done}"
    }
  })
}

// Starts with a discarded video that has been asked for, in a FOLDER whose name isn't synced yet.
fn with_discarded_request(scene: fn()) {
  with_machine(() => {
    film(["Red/x/a"])
    make_folders(["home"])
    _ = standin("add tree Red")
    main_host().run_function(() => io.make_folders("home/Reel", durable: false))
    _ = standin("fetch tree tree/x --to home/Reel")
    drag("tree/x/a", "tree/Discard/a")
    scene()
  })
}

// The copy is whole if it's there, and the video is still there if it isn't.
fn check_nothing_is_lost() {
  expect (read_file("home/Reel/x/a") else read_file("Red/x/a")) == "Red/x/a"
}

fn check_fetch_despite(cut_short_sync: fn() -> CommandResult) {
  with_discarded_request(() => {
    _ = cut_short_sync()
    check_nothing_is_lost()
    power_loss()
    check_nothing_is_lost()

    make_folders(["home/Reel"])
    ran = run_command("sync tree Red")

    // A power cut can undo a deletion and keep the ctime that it set, which counts as a change.
    expect ran.stderr.lines().all(line => line.contains("kept x/a"))
    expect ran.stdout.ends_with(red_is_done)
    power_loss()
    expect all_in("home/Reel") == ["x", "x/a"] and read_file("home/Reel/x/a") == "Red/x/a"
  })
}

test "whatever cuts a fetch short, the next sync finishes it and leaves no scraps" with scenarios {
  set_time_limit(120s)
  check_fetch_despite(() => simulate(() => run_command("sync tree Red")))
}

test "wherever the power is cut in a fetch, the next sync finishes it, even without ext4's calls"
    with scenarios {
  set_time_limit(120s)
  is_ext4 = each(true, false)
  check_fetch_despite(() => {
    main_host().edit_disk(disk => { disk.supports_new_renames = is_ext4 })
    sync_until_power_cut(ways: 2)
  })
}

test "a copy that the owner has just made is synced before its video is deleted" with scenarios {
  with_discarded_request(() => {
    main_host().run_function(() => {
      io.make_folders("home/Reel/x", durable: false)
      io.create_new("home/Reel/x/a", replacing: none).add("Red/x/a")
    })

    expect standin("sync tree").contains("deleted")
    main_host().edit_disk(disk => disk.restart(each(0..10)))
    check_nothing_is_lost()
  })
}

test "a draft is cleared up even if its request has gone, once its folder is back" with scenarios {
  set_time_limit(120s)
  with_request(() => {
    (_, was_killed) = kill_at_each_step("sync tree")
    if not was_killed or not has_draft("Reel") { return }

    make_folders(["Other"])
    _ = standin(each("fetch tree tree --cancel", "fetch tree tree --to Other", "forget tree Red"))
    drag("Reel", "away")
    _ = standin("sync tree")
    drag("away", "Reel")
    _ = standin("sync tree")
    power_loss()
    expect all_in("Reel").is_empty()
  })
}

// A power cut can undo a rename until both of its folders are synced.
test "a draft that was renamed just before a kill isn't brought back by a later power cut"
    with scenarios {
  set_time_limit(120s)
  with_discarded_request(() => {
    (_, was_killed) = kill_at_each_step("sync tree")
    if not was_killed or read_file("home/Reel/x/a") is none or files_in("Red").is_empty() { return }

    _ = standin("fetch tree tree --cancel")
    drag("Red", "drawer")
    _ = standin("sync tree")
    main_host().edit_disk(disk => disk.restart(each(0..4)))
    _ = standin("sync tree")
    expect not has_draft("home")
  })
}

// Does `meanwhile` at each step of a sync that has a discarded video to fetch, until the copy has
// its name. Then it checks the outcome.
fn during_fetch(meanwhile: concurrent fn() fails io.Error, check: fn()) {
  with_discarded_request(() => {
    was_in_time = during_sync(() => {
      if read_file("home/Reel/x/a") is not none { return false }
      meanwhile()
      true
    })

    if was_in_time { check() }
  })
}

test "a drive that's pulled out during a fetch loses no request" with scenarios {
  set_time_limit(120s)
  during_fetch(
    () => pull_out("Red"),
    () => {
      expect not has_draft("home")
      push_back_in("Red")
      expect standin("sync tree").ends_with(red_is_done)
      expect videos_on("home/Reel") == ["x/a = Red/x/a"] and files_in("Red").is_empty()
    },
  )
}

test "a file that takes the name during a fetch isn't replaced" with scenarios {
  set_time_limit(120s)
  during_fetch(
    () => write_file("home/Reel/x/a", "another"),
    () => {
      expect videos_on("home/Reel") == ["x/a = another"] and files_in("Red") == ["x/a"]
    },
  )
}

test "a discard can be taken back with a copy of its stand-in during a fetch" with scenarios {
  set_time_limit(120s)
  during_fetch(
    () => duplicate("tree/Discard/a", "tree/kept"),
    () => {
      expect files_in("home/Reel") == ["x/a"] and files_in("Red") == ["kept"]
    },
  )
}

// A video of two pieces, which the copy reads one after the other.
const second_piece = 1 << 20

test "a video that's edited, or a folder that's trashed, in mid-copy makes the request wait"
    with scenarios {
  set_time_limit(120s)
  with_request(() => {
    write_file("Red/a.mp4", "x".repeat(second_piece + 1))
    is_edited = each(true, false)
    reads_before = reads_at(second_piece)
    ran = during_sync_if(
      () => has_draft("Reel") and reads_at(second_piece) == reads_before,
      () => if is_edited { edit_quietly("Red/a.mp4", "!") } else { drag("Reel", "trashed") },
    ) else return

    expect ran.exit_code == 1 and ran.stdout.contains("  fetch a.mp4")
    if not is_edited { drag("trashed", "Reel") }
    expect all_in("Reel").is_empty()
    _ = standin("sync tree")
    expect read_file("Reel/a.mp4") == read_file("Red/a.mp4")
  })
}

test "a folder that's renamed in mid-copy keeps no draft, and doesn't pass for the landing"
    with scenarios {
  set_time_limit(120s)
  with_machine(() => {
    video = "x".repeat(second_piece + 1)
    write_file("Red/x/a", video)
    make_folders(["Reel/x"])
    is_there_already = each(true, false)
    if is_there_already { write_file("Reel/x/a", video) }
    _ = standin("add tree Red")
    _ = standin("fetch tree tree/x --to Reel")

    reads_before = reads_at(second_piece)
    _ = during_sync_if(() => reads_at(second_piece) == reads_before, () => drag("Reel/x", "Reel/y"))
      else return

    _ = standin("sync tree")
    expect files_in("Reel").join(", ") == if is_there_already { "x/a, y/a" } else { "x/a" }
  })
}

test "a request that's made during a sync is neither lost nor passed over" with scenarios {
  set_time_limit(120s)
  with_request(() => {
    make_folders(["Other"])
    drag("tree/a.mp4", "tree/b.mp4")
    request = each("fetch tree tree/b.mp4 --to Other", "fetch tree tree/b.mp4 --cancel")
    check_concurrent("sync tree", request, reads: ["status tree"])
  })
}

test "watch acts on a new request within seconds, even if it has just met the same one"
    with scenarios {
  with_drives(() => {
    make_folders(["Reel"])
    watcher = start_command("watch tree")
    wait(10s)
    for _ in 0..2 {
      _ = run_command("fetch tree tree/c --to Reel")
      wait(1s)
      expect videos_on("Reel") == ["c = Red/c"]
      erase("Reel/c")
    }

    expect watcher.stdout() == "{all_done}{"Red: fetched c -> Reel/c (5 B)\n".repeat(2)}"
    watcher.signal(:kill)
  })
}

test "watch isn't woken by its own saves while a request waits" with scenarios {
  with_request(() => {
    write_file("Reel/a.mp4", "other")
    watcher = start_command("watch tree")
    wait(10s)
    erase("Reel/a.mp4")
    wait(4m)
    expect all_in("Reel").is_empty()
    wait(1m)
    expect videos_on("Reel") == ["a.mp4 = first"] and watcher.stderr().lines().size == 1
    watcher.signal(:kill)
  })
}

test "sync and add clear the leftovers in Discard, and the other commands don't" with scenarios {
  with_machine(() => {
    write_file("Red/boda.mp4", "wedding")
    write_file("Blue/trenzas.mp4", "braids")
    write_file("Reel/notes.txt", "for Saturday")
    expect standin("add tree Red") == "Made 1 stand-in.\n{red_is_done}"

    leave_spares(["tree/Discard/2019/boda.mp4", "tree/Discard/boda copy.mp4", "tree/spare.mp4"])
    all = left_alone(["Discard/2019/boda.mp4", "Discard/boda copy.mp4", "spare.mp4"])
    expect standin("status tree") == "{red_is_done}{all}"
    _ = standin("where tree tree")
    expect standin("fetch tree tree/boda.mp4 --to Reel")
      == "Red has 1 change waiting:\n  fetch boda.mp4 -> Reel/boda.mp4 (7 B)\n{all}"

    spare = left_alone(["spare.mp4"])
    fetched = "Red: fetched boda.mp4 -> Reel/boda.mp4 (7 B)\n"
    expect standin("sync tree") == "{fetched}Cleared 2 files from Discard.\n{red_is_done}{spare}"
    expect all_in("tree/Discard").is_empty()

    leave_spares(["tree/Discard/again.mp4"])
    expect standin("add tree Blue")
      == "Made 1 stand-in.\n{cleared_one}{red_is_done}Blue has nothing waiting.\n{spare}"
    expect all_in("tree/Discard").is_empty()
    expect read_file("tree/spare.mp4") == "\0".repeat(7) and read_file("Red/boda.mp4") == "wedding"
  })
}

test "a stand-in that came back too late is cleared" with scenarios {
  with_one_video(() => {
    drag("tree/2019/a.mp4", "trash/a.mp4")
    _ = standin("sync tree")
    write_file("Red/2019/a.mp4", "final cut")
    _ = standin("sync tree")
    drag("trash/a.mp4", "tree/Discard/a.mp4")
    erase("tree/2019/a.mp4")
    expect standin("sync tree") == "Made 1 stand-in.\n{cleared_one}{red_is_done}"
    expect all_in("tree/Discard").is_empty() and videos_on("Red") == ["2019/a.mp4 = final cut"]
  })
}

test "a file in Discard is cleared just if it has no real data, however little or late"
    with scenarios {
  with_one_video(() => {
    if each(true, false) { drag("Red", "drawer") }
    real = "{"\0".repeat(each(0, 65_535, 65_536, 200_000))}!{"\0".repeat(each(0, 70_000))}"
    write_file("tree/Discard/old/real", real)
    leave_spares(["tree/Discard/old/spare"], real.size)
    leave_spares(["tree/Discard/.empty"], 0)
    leave_spares(["tree/2019/Discard/spare", "tree/Discarded/spare"])
    listed = left_alone(["2019/Discard/spare", "Discard/old/real", "Discarded/spare"])
    expect standin("sync tree") == "Cleared 2 files from Discard.\n{red_is_done}{listed}"
    expect files_in("tree/Discard") == ["old/real"] and read_file("tree/Discard/old/real") == real
  })
}

type Hold = locked_folder | unreadable | being_written

test "a leftover that can't be cleared is reported and listed, and the sync goes on"
    with scenarios {
  with_one_video(() => {
    leave_spares(["tree/Discard/a", "tree/Discard/m/stuck", "tree/Discard/z"])
    drag("tree/2019/a.mp4", "tree/b.mp4")
    hold = each(Hold.all)
    main_host().run_function(() => match hold {
      :locked_folder => file_details.chmod("tree/Discard/m", 0o555)
      :unreadable => file_details.chmod("tree/Discard/m/stuck", 0)
      :being_written => {}
    })

    ran = if hold is :being_written {
      run_while_writing("tree/Discard/m/stuck", "sync tree")
    } else {
      run_command("sync tree")
    }

    done = "Red: moved 2019/a.mp4 -> b.mp4\nCleared 2 files from Discard.\n"
    expect ran.exit_code == 1
    expect ran.stdout == "{done}{red_is_done}{left_alone(["Discard/m/stuck"])}"
    expect ran.stderr.lines() is [line]
      and line.starts_with("standin: can't clear Discard/m/stuck: ")
    expect files_in("tree/Discard") == ["m/stuck"]
  })
}

test "empty folders are cleared from Discard, and one with a waiting discard stays" with scenarios {
  with_one_video(() => {
    drag("Red", "drawer")
    make_folders(["tree/2019/old/raw", "tree/Ideas"])
    drag("tree/2019", "tree/Discard/2019")
    expect standin("sync tree") == "Red has 1 change waiting:\n  delete 2019/a.mp4 (5 B)\n"
    power_loss()
    expect all_in("tree/Discard") == ["2019", "2019/a.mp4"] and all_in("tree").has("Ideas")

    drag("drawer", "Red")
    expect standin("sync tree") == "Red: deleted 2019/a.mp4 (5 B)\n{red_is_done}"
    expect all_in("tree/Discard").is_empty() and all_in("tree").has("Ideas")
  })
}

test "only a sync clears a folder, and one that it can't is reported" with scenarios {
  with_one_video(() => {
    make_folders(["Reel", "tree/Discard/a/b", "tree/Discard/m/empty", "tree/Discard/z"])
    drag("tree/2019", "tree/Discard/m/2019")
    drag("Red", "drawer")
    before = all_in("tree/Discard")
    for arguments in ["status tree", "where tree tree", "fetch tree tree --cancel"] {
      _ = standin(arguments)
    }

    expect all_in("tree/Discard") == before
    main_host().run_function(() => file_details.chmod("tree/Discard/m", 0o555))
    expect complaint("sync tree") == "standin: can't clear Discard/m/empty: access is denied\n"
    expect all_in("tree/Discard") == ["m", "m/2019", "m/2019/a.mp4", "m/empty"]
  })
}

test "clearing follows no link, and enters no other disk, drive or tree" with scenarios {
  with_one_video(() => {
    places = ["outside", "tree/Discard/a/disk", "tree/Discard/b/drive", "tree/Discard/c/tree"]
    make_folders(["tree/Discard/a/disk", "tree/Discard/c/tree/.standin", "tree/Discard/d"])
    main_host().edit_disk(disk => disk.mount("tree/Discard/a/disk"))
    leave_spares(["tree/Discard/b/drive/.standin-drive"])
    for place in places {
      leave_spares(["{place}/spare"])
      make_folders(["{place}/empty"])
    }

    main_host().run_function(() => {
      file_details.make_symlink("/here/outside", "tree/Discard/d/to a folder")
      file_details.make_symlink("/here/outside/spare", "tree/Discard/d/to a file")
      file_details.make_pipe("tree/Discard/d/pipe", 0o644)
    })

    before = all_in("tree/Discard")
    expect standin("sync tree") == red_is_done
    expect all_in("tree/Discard") == before

    drag("tree/Discard", "tree/was Discard")
    main_host().run_function(() => file_details.make_symlink("/here/outside", "tree/Discard"))
    _ = run_command("sync tree")
    expect all_in("outside") == ["empty", "spare"]
  })
}

// Does `meanwhile` at each step of a sync that has Discard/old/x and an empty folder to clear. Then
// it checks the outcome.
fn during_clearing(meanwhile: concurrent fn() fails io.Error, check: fn()) {
  with_machine(() => {
    film(["Red/a"])
    _ = standin("add tree Red")
    make_folders(["tree/Discard/old/empty"])
    leave_spares(["tree/Discard/old/x"], "Red/a".size)
    during_sync(meanwhile)
    check()
  })
}

test "a discard that's made during the clearing isn't lost, even under a leftover's name"
    with scenarios {
  set_time_limit(120s)
  path = each("Discard/old/x", "Discard/old/empty/a")
  during_clearing(
    () => drag_over("tree/a", "tree/{path}"),
    () => {
      expect files_in("Red").is_empty() or files_in("tree").has(path)
      expect standin("sync tree Red").ends_with(red_is_done)
      expect files_in("Red").is_empty() and all_in("tree/Discard").is_empty()
    },
  )
}

test "a video that replaces a leftover during the clearing, or is saved over one, isn't lost"
    with scenarios {
  set_time_limit(120s)
  is_saved_over = each(true, false)
  during_clearing(
    () => {
      if is_saved_over and read_file("tree/Discard/old/x") is not none {
        _ = tasks.sleep(1s)
        main_host().run_function(() => io.open_to_write("tree/Discard/old/x").write_at(0, "video"))
      } else {
        film(["video"])
        drag_over("video", "tree/Discard/old/x")
      }
    },
    () => { expect videos_on("tree/Discard") == ["old/x = video"] },
  )
}

test "a leftover whose folder is dragged out of Discard during the clearing stays" with scenarios {
  set_time_limit(120s)
  during_clearing(
    () => {
      if read_file("tree/Discard/old/x") is not none { drag("tree/Discard/old", "tree/old") }
    },
    () => {
      expect files_in("tree") == if all_in("tree").has("old") { ["a", "old/x"] } else { ["a"] }
    },
  )
}

test "a discarded copy that's replaced by its stand-in during a sync, or outlasts it, is a discard"
    with scenarios {
  set_time_limit(120s)
  with_drives(() => {
    duplicate("tree/d", "tree/Discard/d")
    is_erased = each(false, true)
    during_sync(() => {
      if is_erased and read_file("tree/Discard/d") is not none {
        erase("tree/d")
      } else {
        drag_over("tree/d", "tree/Discard/d")
      }
    })

    // A copy that loses its name while it's set aside stays, and goes with the video.
    expect files_in("tree/Discard").filter(name => not name.starts_with("Being cleared")) == ["d"]
    expect standin("sync tree Blue") == "Blue: deleted d (6 B)\n{all_done}"
    expect all_in("tree/Discard").is_empty()
  })
}

test "a discarded copy isn't counted among what's cleared" with scenarios {
  with_drives(() => {
    leave_spares(["tree/Discard/old/spare"])
    duplicate("tree/c", "tree/Discard/old/c")
    expect standin("sync tree") == "{cleared_one}{all_done}"
    expect all_in("tree/Discard").is_empty()
  })
}

// Starts with a copy of c's stand-in in a folder of Discard that can't be changed.
fn with_stuck_copy(is_hard_link: Bool, scene: fn()) {
  with_drives(() => {
    make_folders(["tree/Discard/old"])
    if is_hard_link {
      main_host().run_function(() => file_details.make_hard_link("tree/c", "tree/Discard/old/c"))
    } else {
      duplicate("tree/c", "tree/Discard/old/c")
    }

    main_host().run_function(() => file_details.chmod("tree/Discard/old", 0o555))
    scene()
  })
}

test "a discarded copy that can't be removed is reported once, and the sync goes on"
    with scenarios {
  with_stuck_copy(is_hard_link: false, () => {
    drag("tree/d", "tree/f")
    film(["Red/new"])
    done = "Blue: moved d -> f\nMade 1 stand-in.\n"
    expect run_command("sync tree") == CommandResult {
      exit_code: 1,
      stdout: "{done}{all_done}{left_alone(["Discard/old/c"])}",
      stderr: "standin: can't clear Discard/old/c: access is denied\n",
    }
  })
}

test "a discarded copy that can't be removed doesn't come to condemn a later version"
    with scenarios {
  with_stuck_copy(is_hard_link: each(false, true), () => {
    write_file("Red/c", "a longer cut")
    _ = complaint("sync tree")
    main_host().run_function(() => file_details.chmod("tree/Discard/old", 0o755))
    erase("tree/c")
    _ = run_command("sync tree")
    expect read_file("Red/c") == "a longer cut" and all_in("tree/Discard").is_empty()
  })
}

fn check_clearing_despite(cut_short_sync: fn() -> CommandResult) {
  with_drives(() => {
    drag("tree/d", "tree/Discard/old/d")
    film(["tree/Discard/old/real"])
    leave_spares(["tree/Discard/old/spare", "tree/Discard/other/spare"])
    make_folders(["tree/Discard/old/empty"])
    _ = cut_short_sync()

    // A power cut can bring back what the first sync removed and didn't get to make durable.
    for _ in 0..2 {
      expect standin("sync tree Red").contains("Blue has 1 change waiting:\n  delete d (6 B)\n")
      power_loss()
    }

    expect all_in("tree/Discard") == ["old", "old/d", "old/real"]
    expect read_file("tree/Discard/old/real") == "tree/Discard/old/real"
  })
}

test "whatever cuts the clearing short, the next sync finishes it and loses nothing"
    with scenarios {
  set_time_limit(120s)
  check_clearing_despite(() => simulate(() => run_command("sync tree Red")))
}

test "wherever the power is cut during the clearing, the next sync finishes it and loses nothing"
    with scenarios {
  set_time_limit(120s)
  check_clearing_despite(() => sync_until_power_cut(ways: 2))
}

test "watch clears a leftover within seconds, and says so once" with scenarios {
  with_one_video(() => {
    watcher = start_command("watch tree")
    wait(10s)
    leave_spares(["tree/Discard/spare"])
    wait(10s)
    expect all_in("tree/Discard").is_empty()
    wait(11m)
    expect watcher.stdout() == "{red_is_done}{cleared_one}"
    watcher.signal(:kill)
  })
}

test "a video that's asked for during a copy is fetched before it's deleted" with scenarios {
  set_time_limit(120s)
  with_long_copy(() => {
    path = each("tree/a.mp4", "tree/Discard/a.mp4")
    if path != "tree/a.mp4" { drag("tree/a.mp4", path) }
    fetch = start_during_sync(
      "fetch tree {path} --to Reel",
      () => has_draft("Reel"),
      _ => if path == "tree/a.mp4" { drag(path, "tree/Discard/a.mp4") },
    ) else return

    expect fetch.exit_code() == 0
    expect standin("sync tree").ends_with(red_is_done)
    expect read_file("Reel/a.mp4") == "wedding" and files_in("Red") == ["big.mp4"]
  })
}

type OnDrive = nothing | edited | renamed
type Afterward = discarded | trashed | replaced

test "a fetch that waits gets the video that its PATH showed, whatever becomes of either"
    with scenarios {
  set_time_limit(120s)
  with_machine(() => {
    film(["Red/x/a", "Red/b"])
    make_folders(["Reel"])
    _ = standin("add tree Red")
    on_drive = each(OnDrive.all)
    if on_drive is :edited { write_file("Red/x/a", "final cut") }
    if on_drive is :renamed { drag("Red/x/a", "Red/c") }
    (path, afterward) =
      each(("tree/x/a", Afterward.discarded), ("tree/x/.", :trashed), ("tree/x/a", :replaced))
    fetch = start_during_sync(
      "fetch tree {path} --to Reel",
      () => read_file("tree/x/a") is not none,
      _ => {
        drag("tree/x/a", if afterward is :discarded { "tree/Discard/a" } else { "trash/a" })
        if afterward is :replaced { drag("tree/b", "tree/x/a") }
      },
    ) else return

    expect fetch.exit_code() == 0
    _ = run_command("sync tree")
    expect videos_on("Reel") == [if on_drive is :edited { "a = final cut" } else { "a = Red/x/a" }]
  })
}

// Starts with three discarded videos. Its scene is given the count of `reads_at(last_sample)` that
// shows the first one's deletion to have begun.
fn with_three_discards(scene: fn(Int)) {
  with_machine(() => {
    for name in ["a", "b", "c"] { write_file("Red/{name}", name.repeat(200_000)) }
    make_folders(["Reel"])
    _ = standin("add tree Red")
    for name in ["a", "b", "c"] { drag("tree/{name}", "tree/Discard/{name}") }
    scene(reads_at(last_sample) + 1)
  })
}

test "a sync spares just the videos that live fetches are waiting to ask for" with scenarios {
  set_time_limit(120s)
  with_three_discards(too_late => {
    is_killed = each(false, true)
    _ = start_during_sync(
      "fetch tree tree/Discard/a --to Reel",
      () => reads_at(last_sample) < too_late,
      first => {
        _ = start_command("fetch tree tree/Discard/c --to Reel")
        wait(1s)
        if first.exit_code() is not none { film(["had no wait"]) }
        if is_killed { first.signal(:kill) }
      },
    ) else return

    if read_file("had no wait") is not none { return }
    wait(1s)
    spared = if is_killed { "c" } else { "a c" }
    expect files_in("Red").join(" ") == spared
    expect standin("sync tree").ends_with(red_is_done)
    expect files_in("Reel").join(" ") == spared and files_in("Red").is_empty()
  })
}

test "a fetch that waits and then succeeds has its video, however late it came" with scenarios {
  set_time_limit(120s)
  with_three_discards(_ => {
    fetch =
      start_during_sync("fetch tree tree/Discard/b --to Reel", () => true, _ => {}) else return
    _ = standin("sync tree")
    expect files_in("Reel") == ["b"] or (fetch.exit_code() == 1 and files_in("Reel").is_empty())
  })
}

test "a fetch that waits is refused at once for a wrong FOLDER, and not later for a locked folder"
    with scenarios {
  set_time_limit(120s)
  with_long_copy(() => {
    _ = start_during_sync(
      "fetch tree tree/a.mp4 --to Reel",
      () => has_draft("Reel"),
      _ => {
        expect complaint("fetch tree tree/a.mp4 --to Nowhere").contains("isn't a folder")
        make_locked_folder("tree/locked")
      },
    ) else return

    main_host().run_function(() => io.remove("tree/locked"))
    expect landings_listed() == ["Reel/a.mp4"]
  })
}

test "a --cancel that waits withdraws the request that its PATH showed" with scenarios {
  set_time_limit(120s)
  with_long_copy(() => {
    film(["Blue/b.mp4", "Blue/c.mp4"])
    _ = standin("add tree Blue")
    _ = standin("fetch tree tree/b.mp4 tree/c.mp4 --to Reel")
    drag("Blue", "drawer")
    cancel = start_during_sync(
      "fetch tree tree/b.mp4 --cancel",
      () => has_draft("Reel"),
      _ => {
        drag("tree/b.mp4", "tree/d.mp4")
        drag("tree/c.mp4", "tree/b.mp4")
      },
    ) else return

    expect cancel.exit_code() == 0 and landings_listed() == ["Reel/c.mp4"]
  })
}

fn follow_model(acts: [Act]) {
  with_machine(() => {
    var model = Model.start()
    for act in acts + [:plug_in(:red), :plug_in(:blue)] { model.play(act) }
  })
}

test "any rearranging ends as a simple model says" (acts: List<Act>) with scenarios {
  set_time_limit(120s)
  follow_model(acts)
}

// Generated lists are mostly too short to reach a tangle.
test "a long day of rearranging goes as the model says" with scenarios {
  set_time_limit(120s)
  run_as_written()  // The test of generated acts is run with damaged inputs.
  follow_model(random_acts(seed: each(0..100), count: 40))
}

test "a long day of rearranging and requests goes as the model says" with scenarios {
  set_time_limit(120s)
  run_as_written()
  seed = each(100..200)
  follow_model(with_requests(seed + 100, random_acts(seed, count: 30)))
}
