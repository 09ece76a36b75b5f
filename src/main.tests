// These tests run the real main on a simulated machine.
import file_details
import server/scenarios {
  check_concurrent, main_host, run_command, start_command, wait, write_file,
}
import ./scenes/helpers/interruptions { during_sync }
import ./scenes/helpers/model { Act, Model, random_acts, with_requests }
import ./scenes/helpers/salon {
  all_done, all_in, cleared_one, complaint, drag, duplicate, erase, files_in, film, leave_spares,
  make_folders, red_is_done, standin, videos_on,
}
import ./scenes/helpers/setups { with_drives, with_one_video, with_request }

// Starts a scene on an empty machine that has the program installed.
pub fn with_machine(scene: fn()) { scenarios.run(main, autostart: false, scene) }

test "status lists the final result of several rearrangements" with scenarios {
  with_drives(() => {
    drag("tree/c", "tree/Discard/c")
    drag("tree/Discard/c", "tree/c")
    drag("tree/d", "tree/x/d")
    drag("tree/x/d", "tree/Discard/old")
    drag("tree/2019", "tree/trenzas")
    drag("tree/trenzas/b", "tree/trenzas/boda")
    expect standin("status tree").lines() == [
      "Red has 2 changes waiting:",
      "  move 2019/a -> trenzas/a",
      "  move 2019/b -> trenzas/boda",
      "Blue has 2 changes waiting:",
      "  delete d (6 B)",
      "  move 2019/a -> trenzas/a",
    ]
  })
}

test "status points out copies of stand-ins, and real files" with scenarios {
  with_drives(() => {
    duplicate("tree/c", "tree/c2")
    duplicate("tree/d", "tree/d2")
    drag("tree/d", "tree/d3")
    film(["tree/real"])
    expect standin("status tree").lines() == [
      "Red has nothing waiting.",
      "Blue has 1 change waiting:",
      "  move d, once just one of these is left: d2, d3",
      "These are in the tree, but stand for nothing and are left alone:",
      "  real",
      "  c2",
    ]
  })
}

test "a missing or damaged catalog is reported" with scenarios {
  with_drives(() => {
    expect complaint("status Red").contains("isn't a tree")
    film(["tree/.standin/catalog"])
    expect complaint("status tree").contains("is damaged")
    expect complaint("add tree Red").contains("is damaged")
  })
}

test "naming a drive that's away doesn't hold up the other, or the list" with scenarios {
  with_drives(() => {
    drag("tree/c", "tree/e")
    drag("tree/d", "tree/f")
    drag("Blue", "drawer")
    ran = run_command("sync tree Blue Red")
    expect ran.exit_code == 1
      and ran.stdout.lines() == [
        "Red: moved c -> e",
        "Red has nothing waiting.",
        "Blue has 1 change waiting:",
        "  move d -> f",
      ]
  })
}

test "what waits is listed even if the tree can't be put in order" with scenarios {
  with_drives(() => {
    drag("tree/d", "tree/f")
    if each(true, false) {
      erase("tree/Discard")
      film(["tree/Discard"])
    } else {
      film(["Red/2019/new"])
      main_host().run_function(() => file_details.chmod("tree/2019", 0o555))
    }

    ran = run_command(each("sync tree Red", "add tree Red"))
    expect ran.exit_code == 1 and ran.stdout.contains("Blue has 1 change waiting:\n  move d -> f\n")
  })
}

test "watch makes the changes as drives come and go, and doesn't repeat itself" with scenarios {
  with_drives(() => {
    drag("Blue", "drawer")
    watcher = start_command("watch tree")
    wait(10s)
    drag("tree/c", "tree/e")
    drag("tree/d", "tree/Discard/d")
    wait(10s)
    expect files_in("Red").has("e") and standin("status tree").contains("delete d")

    drag("drawer", "Blue")
    wait(10s)
    expect files_in("Blue") == ["2019/a"]

    film(["Red/new"])
    wait(11m)
    expect watcher.stdout().lines() == [
      "Red has nothing waiting.",
      "Blue has nothing waiting.",
      "Red: moved c -> e",
      "Red has nothing waiting.",
      "Blue has 1 change waiting:",
      "  delete d (6 B)",
      "Blue: deleted d (6 B)",
      "Red has nothing waiting.",
      "Blue has nothing waiting.",
      "Made 1 stand-in.",
    ]
    watcher.signal(:kill)
  })
}

test "watch lists a move that's held up, and says why once" with scenarios {
  with_drives(() => {
    drag("tree/c", "tree/e")
    film(["Red/e"])
    watcher = start_command("watch tree")
    wait(11m)
    expect watcher.stdout().contains("Red has 1 change waiting:\n  move c -> e\n")
    expect watcher.stderr() == "standin: Red: can't move c: a real file is in the way of e\n"
    watcher.signal(:kill)
  })
}

table Concurrent | arguments: Str {
  sync_red       | "sync tree Red"
  status         | "status tree"
  add_green      | "add tree Green"
  forget         | "forget tree Blue"
}

test "two commands at once act as if one ran after the other" with scenarios {
  set_time_limit(120s)
  with_drives(() => {
    film(["Green/c"])
    drag("tree/c", "tree/e")
    check_concurrent("sync tree Red", each(Concurrent.all).arguments, reads: ["status tree"])
  })
}

test "a stand-in that's moved during a sync is neither missed nor made twice" with scenarios {
  set_time_limit(120s)
  with_drives(() => {
    during_sync(() => drag("tree/2019/b", "tree/a"))
    _ = standin("sync tree Red")
    expect files_in("tree") == ["2019/a", "2019/a (Blue)", "a", "c", "d"]
    expect files_in("Red") == ["2019/a", "a", "c"]
  })
}

test "watch acts on a new request within seconds, even if it has just met the same one"
    with scenarios {
  with_drives(() => {
    make_folders(["Reel"])
    watcher = start_command("watch tree")
    wait(10s)
    for _ in 0..2 {
      _ = run_command("fetch tree tree/c --to Reel")
      wait(1s)
      expect videos_on("Reel") == ["c = Red/c"]
      erase("Reel/c")
    }

    expect watcher.stdout() == "{all_done}{"Red: fetched c -> Reel/c (5 B)\n".repeat(2)}"
    watcher.signal(:kill)
  })
}

test "watch isn't woken by its own saves while a request waits" with scenarios {
  with_request(() => {
    write_file("Reel/a.mp4", "other")
    watcher = start_command("watch tree")
    wait(10s)
    erase("Reel/a.mp4")
    wait(4m)
    expect all_in("Reel").is_empty()
    wait(1m)
    expect videos_on("Reel") == ["a.mp4 = first"] and watcher.stderr().lines().size == 1
    watcher.signal(:kill)
  })
}

test "watch clears a leftover within seconds, and says so once" with scenarios {
  with_one_video(() => {
    watcher = start_command("watch tree")
    wait(10s)
    leave_spares(["tree/Discard/spare"])
    wait(10s)
    expect all_in("tree/Discard").is_empty()
    wait(11m)
    expect watcher.stdout() == "{red_is_done}{cleared_one}"
    watcher.signal(:kill)
  })
}

fn follow_model(acts: [Act]) {
  with_machine(() => {
    var model = Model.start()
    for act in acts + [:plug_in(:red), :plug_in(:blue)] { model.play(act) }
  })
}

test "any rearranging ends as a simple model says" (acts: List<Act>) with scenarios {
  set_time_limit(120s)
  follow_model(acts)
}

// Generated lists are mostly too short to reach a tangle.
test "a long day of rearranging goes as the model says" with scenarios {
  set_time_limit(120s)
  run_as_written()  // The test of generated acts is run with damaged inputs.
  follow_model(random_acts(seed: each(0..100), count: 40))
}

test "a long day of rearranging and requests goes as the model says" with scenarios {
  set_time_limit(120s)
  run_as_written()
  seed = each(100..200)
  follow_model(with_requests(seed + 100, random_acts(seed, count: 30)))
}
