// What `where` says, and how `fetch` records a request that then follows its video.
import file_details
import server/scenarios { main_host, power_loss, run_command, write_file }
import ./helpers/salon {
  all_done, all_in, back_up, complaint, drag, duplicate, erase, files_in, film, landings_listed,
  make_folders, red_is_done, standin, videos_on,
}
import ./helpers/setups { waiting_for, with_drives, with_request, with_weddings }

// Returns a PATH that's neither a stand-in nor a folder in the tree.
fn each_wrong_path() -> Text {
  film(["tree/real", "tree2/c"])
  duplicate("tree/c", "outside")
  main_host().run_function(() => {
    file_details.make_symlink("c", "tree/link")
    file_details.make_symlink("2019", "tree/folder-link")
    file_details.make_symlink("nowhere", "tree/broken")
  })

  each(
    "tree/missing",
    "tree/c/",
    "tree/real",
    "tree/link",
    "tree/folder-link",
    "tree/broken",
    "tree/.standin",
    "tree/..",
    "tree2/c",
    "Red/c",
    "outside",
    "c",
  )
}

test "where says which drive has each video, however its folder is named" with scenarios {
  with_weddings(() => {
    main_host().run_function(() => file_details.make_symlink("tree", "link"))
    arguments = each(
      "tree tree/2019",
      "tree tree/2019/",
      "tree /here/Reel/../tree/2019/.",
      "tree tree",
      "link link",
      "tree link/2019",
      "tree tree/2019/trenzas.mp4 tree/2019 tree/Discard",
    )
    expect standin("where {arguments}").lines() == [
      "2019/boda (Blue).mp4 is on Blue, at 2019/boda.mp4",
      "2019/boda.mp4 is on Red, at 2019/boda.mp4",
      "2019/trenzas.mp4 is on Red, at 2019/trenzas.mp4",
      "Red: 2 files (13 B)",
      "Blue: 1 file (9 B)",
    ]
  })
}

test "where gives the place that a video still has, and counts it once" with scenarios {
  with_drives(() => {
    drag("tree/c", "tree/x/deep/e")
    duplicate("tree/x/deep/e", "tree/x/spare")
    drag("tree/d", "tree/x.mp4")
    drag("tree/2019", "tree/x2")
    film(["tree/x/real"])
    drag("Red", "drawer")
    expect standin("where tree tree/x").lines()
      == ["x/deep/e is on Red, at c", "x/spare is on Red, at c", "Red: 1 file (5 B)"]
    expect standin("where tree tree/x.mp4") == "x.mp4 is on Blue, at d\nBlue: 1 file (6 B)\n"
    expect standin("where tree tree/Discard") == ""
  })
}

test "where refuses a path that's neither a stand-in nor a folder in the tree" with scenarios {
  with_drives(() => {
    ran = run_command("where tree tree/d {each_wrong_path()}")
    expect ran.exit_code == 1 and ran.stdout == ""
    expect ran.stderr.contains("isn't a stand-in or a folder in the tree")
    expect run_command("where tree").exit_code == 2
  })
}

test "fetch lists its requests, and copies nothing" with scenarios {
  with_weddings(() => {
    printed = standin("fetch tree tree/2019 --to Reel")
    expect printed.lines() == [
      "Red has 2 changes waiting:",
      "  fetch 2019/boda.mp4 -> Reel/2019/boda.mp4 (7 B)",
      "  fetch 2019/trenzas.mp4 -> Reel/2019/trenzas.mp4 (6 B)",
      "Blue has 1 change waiting:",
      "  fetch 2019/boda.mp4 -> Reel/2019/boda (Blue).mp4 (9 B)",
    ]
    power_loss()
    expect standin("status tree") == printed and all_in("Reel") == ["notes.txt"]
  })
}

test "videos are to land as cp -r would put them" with scenarios {
  with_drives(() => {
    make_folders(["Reel"])
    main_host().run_function(() => file_details.make_symlink("Reel", "link"))
    drag("tree/c", "tree/x/y/e")
    (paths, landing) = each(
      ("tree/x/y/e", "Reel/e"),
      ("tree/x/y", "Reel/y/e"),
      ("tree/x//", "Reel/x/y/e"),
      ("tree/x/.", "Reel/y/e"),
      ("tree/x/y/../", "Reel/y/e"),
      ("tree/x tree/x/y/e", "Reel/e"),
      ("tree/x/y/e tree/x", "Reel/x/y/e"),
    )
    _ = standin("fetch tree {paths} --to {each("Reel", "/here/Reel/.", "link")}")
    drag("tree/x", "tree/later")
    expect landings_listed() == [landing]
  })
}

test "a video whose stand-in has copies is asked for once" with scenarios {
  with_drives(() => {
    make_folders(["Reel"])
    duplicate("tree/c", "tree/spare")
    duplicate("tree/c", "tree/Discard/c")
    (paths, landing) = each(
      ("tree/spare", "Reel/spare"),
      ("tree/c tree/spare tree/Discard", "Reel/c"),
      ("tree/spare tree/Discard", "Reel/spare"),
    )
    _ = standin("fetch tree {paths} --to Reel")
    expect landings_listed() == [landing]
  })
}

test "asking again replaces a request, a refusal leaves it, and --cancel withdraws it"
    with scenarios {
  with_request(() => {
    make_folders(["Clienta", "Red/out", "Red/other/out"])
    _ = standin("add second Red/other")
    main_host().run_function(() => file_details.make_symlink("Red/out", "link"))
    film(["file"])
    expect standin("fetch tree tree/a.mp4 --to Clienta") == waiting_for("Clienta")
    for arguments in [
      "tree/a.mp4 --to tree/Discard",
      "tree/a.mp4 --to tree",
      "tree/a.mp4 --to Red/out",
      "tree/a.mp4 --to Red",
      "tree/a.mp4 --to Red/other/out",
      "tree/a.mp4 --to link",
      "tree/a.mp4 --to Nowhere",
      "tree/a.mp4 --to file",
      "tree/Discard --to Red",
      "tree/a.mp4 tree/missing.mp4 --to Reel",
      "tree/a.mp4 tree/missing.mp4 --cancel",
    ] {
      expect complaint("fetch tree {arguments}").starts_with("standin: ")
      expect standin("status tree") == waiting_for("Clienta")
    }

    for arguments in ["tree/a.mp4", "tree/a.mp4 --to Reel --cancel", "--cancel", "--to Reel"] {
      expect run_command("fetch tree {arguments}").exit_code == 2
    }

    expect standin("fetch tree tree/a.mp4 --cancel") == red_is_done
    expect standin("fetch tree tree --cancel") == red_is_done
    expect standin("sync tree") == red_is_done and all_in("Reel").is_empty()
  })
}

test "fetch refuses a path that's neither a stand-in nor a folder in the tree" with scenarios {
  with_drives(() => {
    make_folders(["Reel"])
    expect complaint("fetch tree tree/d {each_wrong_path()} --to Reel").contains("isn't a stand-in")
    expect landings_listed().is_empty()
  })
}

test "no video may land in the tree or on a drive by way of a folder above them" with scenarios {
  with_drives(() => {
    drag("tree/c", "tree/Red/c")
    expect complaint("fetch tree tree/Red --to .").contains("is on the drive Red")
    expect complaint("fetch tree tree --to .").contains("is inside the tree")
    _ = standin("fetch tree tree/d --to .")
    expect landings_listed() == ["here/d"]
  })
}

test "two waiting videos can't land on one name" with scenarios {
  with_drives(() => {
    make_folders(["Reel/2019"])
    drag("tree/c", "tree/x/b")
    drag("tree/d", "tree/y/2019")
    expect complaint("fetch tree tree/2019/b tree/x/b --to Reel").contains("one name")
    expect landings_listed().is_empty()

    _ = standin("fetch tree tree/2019 --to Reel")
    before = landings_listed()
    expect complaint("fetch tree tree/x/b --to Reel/2019").contains("one name")
    expect complaint("fetch tree tree/y/2019 --to Reel").contains("one name")
    expect landings_listed() == before

    // A request that's being replaced isn't in the way.
    _ = standin("fetch tree tree/2019/. tree/y/2019 --to Reel")
    expect landings_listed() == ["Reel/a", "Reel/b", "Reel/a (Blue)", "Reel/2019"]
  })
}

test "a request follows a video that's renamed in the tree and edited" with scenarios {
  with_request(() => {
    drag("tree/a.mp4", "tree/b.mp4")
    write_file("Red/a.mp4", "final cut")
    expect standin("sync tree").lines() == [
      "Red: fetched a.mp4 -> Reel/a.mp4 (9 B)",
      "Red: moved a.mp4 -> b.mp4",
      "Red has nothing waiting.",
    ]
    expect videos_on("Reel") == ["a.mp4 = final cut"] and videos_on("Red") == ["b.mp4 = final cut"]
  })
}

test "a request follows a video that's renamed on its drive" with scenarios {
  with_request(() => {
    drag("Red/a.mp4", "Red/c.mp4")
    expect standin("sync tree").lines() == [
      "Red: found a.mp4 at c.mp4",
      "Red: fetched c.mp4 -> Reel/a.mp4 (5 B)",
      "Made 1 stand-in.",
      "Red has nothing waiting.",
    ]
  })
}

test "a request follows its video whatever becomes of that and its stand-in, even while it waits"
    with scenarios {
  with_request(() => {
    place = each("tree/a.mp4", "tree/b.mp4", "tree/Discard/a.mp4", "trash/a.mp4")
    if place != "tree/a.mp4" { drag("tree/a.mp4", place) }
    is_edited = each(true, false)
    if is_edited { write_file("Red/a.mp4", "final cut") } else { drag("Red/a.mp4", "Red/c.mp4") }
    if each(true, false) {
      drag("Reel", "away")
      expect complaint("sync tree").contains("can't fetch")
      drag("away", "Reel")
    }

    expect run_command("sync tree").stdout.ends_with(red_is_done)
    expect videos_on("Reel") == ["a.mp4 = {if is_edited { "final cut" } else { "first" }}"]
    expect files_in("Red").size == 1
  })
}

test "a request for a video that has gone is dropped, and that's reported once" with scenarios {
  with_request(() => {
    erase("Red/a.mp4")
    ran = run_command("sync tree")
    expect ran.exit_code == 1 and ran.stdout.ends_with(red_is_done)
    expect ran.stderr
      == "standin: Red: can't fetch a.mp4: it has gone, so its request was dropped\n"
    expect standin("sync tree") == red_is_done and all_in("Reel").is_empty()
  })
}

test "a request for a video in a folder that can't be read isn't dropped" with scenarios {
  with_drives(() => {
    make_folders(["Reel"])
    _ = standin("fetch tree tree/2019/b --to Reel")
    main_host().run_function(() => file_details.chmod("Red/2019", 0))
    expect complaint("sync tree").contains("can't fetch 2019/b -> Reel/b: ")
    main_host().run_function(() => file_details.chmod("Red/2019", 0o755))
    expect standin("sync tree") == "Red: fetched 2019/b -> Reel/b (10 B)\n{all_done}"
  })
}

test "forget drops a drive's requests, and adopt keeps them" with scenarios {
  with_request(() => {
    if each(true, false) {
      _ = standin("forget tree Red")
      expect standin("add tree Red").ends_with(red_is_done) and all_in("Reel").is_empty()
    } else {
      back_up("Red", "bigger")
      expect complaint("sync tree bigger").contains("is a copy") and all_in("Reel").is_empty()
      _ = standin("adopt tree bigger")
      expect standin("sync tree") == "Red: fetched a.mp4 -> Reel/a.mp4 (5 B)\n{red_is_done}"
    }
  })
}
