// `watch` syncs when there's something to do, and doesn't repeat itself.
import server/scenarios { run_command, start_command, wait, write_file }
import ./helpers/salon {
  all_done, all_in, cleared_one, drag, erase, files_in, film, leave_spares, make_folders,
  red_is_done, standin, videos_on,
}
import ./helpers/setups { with_drives, with_one_video, with_request }

test "watch makes the changes as drives come and go, and doesn't repeat itself" with scenarios {
  with_drives(() => {
    drag("Blue", "drawer")
    watcher = start_command("watch tree")
    wait(10s)
    drag("tree/c", "tree/e")
    drag("tree/d", "tree/Discard/d")
    wait(10s)
    expect files_in("Red").has("e") and standin("status tree").contains("delete d")

    drag("drawer", "Blue")
    wait(10s)
    expect files_in("Blue") == ["2019/a"]

    film(["Red/new"])
    wait(11m)
    expect watcher.stdout().lines() == [
      "Red has nothing waiting.",
      "Blue has nothing waiting.",
      "Red: moved c -> e",
      "Red has nothing waiting.",
      "Blue has 1 change waiting:",
      "  delete d (6 B)",
      "Blue: deleted d (6 B)",
      "Red has nothing waiting.",
      "Blue has nothing waiting.",
      "Made 1 stand-in.",
    ]
    watcher.signal(:kill)
  })
}

test "watch lists a move that's held up, and says why once" with scenarios {
  with_drives(() => {
    drag("tree/c", "tree/e")
    film(["Red/e"])
    watcher = start_command("watch tree")
    wait(11m)
    expect watcher.stdout().contains("Red has 1 change waiting:\n  move c -> e\n")
    expect watcher.stderr() == "standin: Red: can't move c: a real file is in the way of e\n"
    watcher.signal(:kill)
  })
}

test "watch acts on a new request within seconds, even if it has just met the same one"
    with scenarios {
  with_drives(() => {
    make_folders(["Reel"])
    watcher = start_command("watch tree")
    wait(10s)
    for _ in 0..2 {
      _ = run_command("fetch tree tree/c --to Reel")
      wait(1s)
      expect videos_on("Reel") == ["c = Red/c"]
      erase("Reel/c")
    }

    expect watcher.stdout() == "{all_done}{"Red: fetched c -> Reel/c (5 B)\n".repeat(2)}"
    watcher.signal(:kill)
  })
}

test "watch isn't woken by its own saves while a request waits" with scenarios {
  with_request(() => {
    write_file("Reel/a.mp4", "other")
    watcher = start_command("watch tree")
    wait(10s)
    erase("Reel/a.mp4")
    wait(4m)
    expect all_in("Reel").is_empty()
    wait(1m)
    expect videos_on("Reel") == ["a.mp4 = first"] and watcher.stderr().lines().size == 1
    watcher.signal(:kill)
  })
}

test "watch clears a leftover within seconds, and says so once" with scenarios {
  with_one_video(() => {
    watcher = start_command("watch tree")
    wait(10s)
    leave_spares(["tree/Discard/spare"])
    wait(10s)
    expect all_in("tree/Discard").is_empty()
    wait(11m)
    expect watcher.stdout() == "{red_is_done}{cleared_one}"
    watcher.signal(:kill)
  })
}
