// A fetch that has to wait for a sync gets the videos that it was shown, and none is deleted.
import io
import server/scenarios {
  check_concurrent, main_host, read_file, run_command, start_command, wait, write_file,
}
import /src/main { with_machine }
import ./helpers/interruptions { last_sample, reads_at, start_during_sync }
import ./helpers/salon {
  complaint, drag, files_in, film, has_draft, landings_listed, make_folders, make_locked_folder,
  red_is_done, standin, videos_on,
}
import ./helpers/setups { with_long_copy, with_request }

type OnDrive = nothing | edited | renamed
type Afterward = discarded | trashed | replaced

// Starts with three discarded videos. Its scene is given the count of `reads_at(last_sample)` that
// shows the first one's deletion to have begun.
fn with_three_discards(scene: fn(Int)) {
  with_machine(() => {
    for name in ["a", "b", "c"] { write_file("Red/{name}", name.repeat(200_000)) }
    make_folders(["Reel"])
    _ = standin("add tree Red")
    for name in ["a", "b", "c"] { drag("tree/{name}", "tree/Discard/{name}") }
    scene(reads_at(last_sample) + 1)
  })
}

test "a video that's asked for during a copy is fetched before it's deleted" with scenarios {
  set_time_limit(120s)
  with_long_copy(() => {
    path = each("tree/a.mp4", "tree/Discard/a.mp4")
    if path != "tree/a.mp4" { drag("tree/a.mp4", path) }
    fetch = start_during_sync(
      "fetch tree {path} --to Reel",
      () => has_draft("Reel"),
      _ => if path == "tree/a.mp4" { drag(path, "tree/Discard/a.mp4") },
    ) else return

    expect fetch.exit_code() == 0
    expect standin("sync tree").ends_with(red_is_done)
    expect read_file("Reel/a.mp4") == "wedding" and files_in("Red") == ["big.mp4"]
  })
}

test "a fetch that waits gets the video that its PATH showed, whatever becomes of either"
    with scenarios {
  set_time_limit(120s)
  with_machine(() => {
    film(["Red/x/a", "Red/b"])
    make_folders(["Reel"])
    _ = standin("add tree Red")
    on_drive = each(OnDrive.all)
    if on_drive is :edited { write_file("Red/x/a", "final cut") }
    if on_drive is :renamed { drag("Red/x/a", "Red/c") }
    (path, afterward) =
      each(("tree/x/a", Afterward.discarded), ("tree/x/.", :trashed), ("tree/x/a", :replaced))
    fetch = start_during_sync(
      "fetch tree {path} --to Reel",
      () => read_file("tree/x/a") is not none,
      _ => {
        drag("tree/x/a", if afterward is :discarded { "tree/Discard/a" } else { "trash/a" })
        if afterward is :replaced { drag("tree/b", "tree/x/a") }
      },
    ) else return

    expect fetch.exit_code() == 0
    _ = run_command("sync tree")
    expect videos_on("Reel") == [if on_drive is :edited { "a = final cut" } else { "a = Red/x/a" }]
  })
}

test "a sync spares just the videos that live fetches are waiting to ask for" with scenarios {
  set_time_limit(120s)
  with_three_discards(too_late => {
    is_killed = each(false, true)
    _ = start_during_sync(
      "fetch tree tree/Discard/a --to Reel",
      () => reads_at(last_sample) < too_late,
      first => {
        _ = start_command("fetch tree tree/Discard/c --to Reel")
        wait(1s)
        if first.exit_code() is not none { film(["had no wait"]) }
        if is_killed { first.signal(:kill) }
      },
    ) else return

    if read_file("had no wait") is not none { return }
    wait(1s)
    spared = if is_killed { "c" } else { "a c" }
    expect files_in("Red").join(" ") == spared
    expect standin("sync tree").ends_with(red_is_done)
    expect files_in("Reel").join(" ") == spared and files_in("Red").is_empty()
  })
}

test "a fetch that waits and then succeeds has its video, however late it came" with scenarios {
  set_time_limit(120s)
  with_three_discards(_ => {
    fetch =
      start_during_sync("fetch tree tree/Discard/b --to Reel", () => true, _ => {}) else return
    _ = standin("sync tree")
    expect files_in("Reel") == ["b"] or (fetch.exit_code() == 1 and files_in("Reel").is_empty())
  })
}

test "a fetch that waits is refused at once for a wrong FOLDER, and not later for a locked folder"
    with scenarios {
  set_time_limit(120s)
  with_long_copy(() => {
    _ = start_during_sync(
      "fetch tree tree/a.mp4 --to Reel",
      () => has_draft("Reel"),
      _ => {
        expect complaint("fetch tree tree/a.mp4 --to Nowhere").contains("isn't a folder")
        make_locked_folder("tree/locked")
      },
    ) else return

    main_host().run_function(() => io.remove("tree/locked"))
    expect landings_listed() == ["Reel/a.mp4"]
  })
}

test "a --cancel that waits withdraws the request that its PATH showed" with scenarios {
  set_time_limit(120s)
  with_long_copy(() => {
    film(["Blue/b.mp4", "Blue/c.mp4"])
    _ = standin("add tree Blue")
    _ = standin("fetch tree tree/b.mp4 tree/c.mp4 --to Reel")
    drag("Blue", "drawer")
    cancel = start_during_sync(
      "fetch tree tree/b.mp4 --cancel",
      () => has_draft("Reel"),
      _ => {
        drag("tree/b.mp4", "tree/d.mp4")
        drag("tree/c.mp4", "tree/b.mp4")
      },
    ) else return

    expect cancel.exit_code() == 0 and landings_listed() == ["Reel/c.mp4"]
  })
}

test "a request that's made during a sync is neither lost nor passed over" with scenarios {
  set_time_limit(120s)
  with_request(() => {
    make_folders(["Other"])
    drag("tree/a.mp4", "tree/b.mp4")
    request = each("fetch tree tree/b.mp4 --to Other", "fetch tree tree/b.mp4 --cancel")
    check_concurrent("sync tree", request, reads: ["status tree"])
  })
}
