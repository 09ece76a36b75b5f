// Leftovers are cleared out of Discard, and no real data or waiting discard goes with them.
import file_details
import io
import tasks
import server/scenarios { CommandResult, main_host, power_loss, read_file, run_command, write_file }
import /src/main { with_machine }
import ./helpers/interruptions { during_sync, during_sync_if, sync_until_power_cut }
import ./helpers/salon {
  all_done, all_in, cleared_one, complaint, drag, drag_over, duplicate, edit_quietly, erase,
  files_in, film, leave_spares, left_alone, make_folders, red_is_done, run_while_writing, standin,
  videos_on,
}
import ./helpers/setups { with_drives, with_one_video }

type Hold = locked_folder | unreadable | being_written

// Does `meanwhile` at each step of a sync that has Discard/old/x and an empty folder to clear. Then
// it checks the outcome.
fn during_clearing(meanwhile: concurrent fn() fails io.Error, check: fn()) {
  with_machine(() => {
    film(["Red/a"])
    _ = standin("add tree Red")
    make_folders(["tree/Discard/old/empty"])
    leave_spares(["tree/Discard/old/x"], "Red/a".size)
    during_sync(meanwhile)
    check()
  })
}

// Starts with a copy of c's stand-in in a folder of Discard that can't be changed.
fn with_stuck_copy(is_hard_link: Bool, scene: fn()) {
  with_drives(() => {
    make_folders(["tree/Discard/old"])
    if is_hard_link {
      main_host().run_function(() => file_details.make_hard_link("tree/c", "tree/Discard/old/c"))
    } else {
      duplicate("tree/c", "tree/Discard/old/c")
    }

    main_host().run_function(() => file_details.chmod("tree/Discard/old", 0o555))
    scene()
  })
}

fn check_clearing_despite(cut_short_sync: fn() -> CommandResult) {
  with_drives(() => {
    drag("tree/d", "tree/Discard/old/d")
    film(["tree/Discard/old/real"])
    leave_spares(["tree/Discard/old/spare", "tree/Discard/other/spare"])
    make_folders(["tree/Discard/old/empty"])
    _ = cut_short_sync()

    // A power cut can bring back what the first sync removed and didn't get to make durable.
    for _ in 0..2 {
      expect standin("sync tree Red").contains("Blue has 1 change waiting:\n  delete d (6 B)\n")
      power_loss()
    }

    expect all_in("tree/Discard") == ["old", "old/d", "old/real"]
    expect read_file("tree/Discard/old/real") == "tree/Discard/old/real"
  })
}

// Starts with one leftover, Discard/x.
fn with_leftover(scene: fn()) {
  with_one_video(() => {
    leave_spares(["tree/Discard/x"])
    scene()
  })
}

// A sync first does that when it has read a leftover, and before it looks at its times again.
fn has_looked_for_a_writer() -> Bool { FileInfo.has_writer_in returned _ }

fn check_leftover_stayed(ran: CommandResult) {
  expect ran == CommandResult { exit_code: 0, stdout: "{red_is_done}{left_alone(["Discard/x"])}" }
  expect all_in("tree/Discard") == ["x"]
}

test "sync and add clear the leftovers in Discard, and the other commands don't" with scenarios {
  with_machine(() => {
    write_file("Red/boda.mp4", "wedding")
    write_file("Blue/trenzas.mp4", "braids")
    write_file("Reel/notes.txt", "for Saturday")
    expect standin("add tree Red") == "Made 1 stand-in.\n{red_is_done}"

    leave_spares(["tree/Discard/2019/boda.mp4", "tree/Discard/boda copy.mp4", "tree/spare.mp4"])
    all = left_alone(["Discard/2019/boda.mp4", "Discard/boda copy.mp4", "spare.mp4"])
    expect standin("status tree") == "{red_is_done}{all}"
    _ = standin("where tree tree")
    expect standin("fetch tree tree/boda.mp4 --to Reel")
      == "Red has 1 change waiting:\n  fetch boda.mp4 -> Reel/boda.mp4 (7 B)\n{all}"

    spare = left_alone(["spare.mp4"])
    fetched = "Red: fetched boda.mp4 -> Reel/boda.mp4 (7 B)\n"
    expect standin("sync tree") == "{fetched}Cleared 2 files from Discard.\n{red_is_done}{spare}"
    expect all_in("tree/Discard").is_empty()

    leave_spares(["tree/Discard/again.mp4"])
    expect standin("add tree Blue")
      == "Made 1 stand-in.\n{cleared_one}{red_is_done}Blue has nothing waiting.\n{spare}"
    expect all_in("tree/Discard").is_empty()
    expect read_file("tree/spare.mp4") == "\0".repeat(7) and read_file("Red/boda.mp4") == "wedding"
  })
}

test "a stand-in that came back too late is cleared" with scenarios {
  with_one_video(() => {
    drag("tree/2019/a.mp4", "trash/a.mp4")
    _ = standin("sync tree")
    write_file("Red/2019/a.mp4", "final cut")
    _ = standin("sync tree")
    drag("trash/a.mp4", "tree/Discard/a.mp4")
    erase("tree/2019/a.mp4")
    expect standin("sync tree") == "Made 1 stand-in.\n{cleared_one}{red_is_done}"
    expect all_in("tree/Discard").is_empty() and videos_on("Red") == ["2019/a.mp4 = final cut"]
  })
}

test "a file in Discard is cleared just if it has no real data, however little or late"
    with scenarios {
  with_one_video(() => {
    if each(true, false) { drag("Red", "drawer") }
    real = "{"\0".repeat(each(0, 65_535, 65_536, 200_000))}!{"\0".repeat(each(0, 70_000))}"
    write_file("tree/Discard/old/real", real)
    leave_spares(["tree/Discard/old/spare"], real.size)
    leave_spares(["tree/Discard/.empty"], 0)
    leave_spares(["tree/2019/Discard/spare", "tree/Discarded/spare"])
    listed = left_alone(["2019/Discard/spare", "Discard/old/real", "Discarded/spare"])
    expect standin("sync tree") == "Cleared 2 files from Discard.\n{red_is_done}{listed}"
    expect files_in("tree/Discard") == ["old/real"] and read_file("tree/Discard/old/real") == real
  })
}

test "a leftover that can't be cleared is reported and listed, and the sync goes on"
    with scenarios {
  with_one_video(() => {
    leave_spares(["tree/Discard/a", "tree/Discard/m/stuck", "tree/Discard/z"])
    drag("tree/2019/a.mp4", "tree/b.mp4")
    hold = each(Hold.all)
    main_host().run_function(() => match hold {
      :locked_folder => file_details.chmod("tree/Discard/m", 0o555)
      :unreadable => file_details.chmod("tree/Discard/m/stuck", 0)
      :being_written => {}
    })

    ran = if hold is :being_written {
      run_while_writing("tree/Discard/m/stuck", "sync tree")
    } else {
      run_command("sync tree")
    }

    done = "Red: moved 2019/a.mp4 -> b.mp4\nCleared 2 files from Discard.\n"
    expect ran.exit_code == 1
    expect ran.stdout == "{done}{red_is_done}{left_alone(["Discard/m/stuck"])}"
    expect ran.stderr.lines() is [line]
      and line.starts_with("standin: can't clear Discard/m/stuck: ")
    expect files_in("tree/Discard") == ["m/stuck"]
  })
}

test "empty folders are cleared from Discard, and one with a waiting discard stays" with scenarios {
  with_one_video(() => {
    drag("Red", "drawer")
    make_folders(["tree/2019/old/raw", "tree/Ideas"])
    drag("tree/2019", "tree/Discard/2019")
    expect standin("sync tree") == "Red has 1 change waiting:\n  delete 2019/a.mp4 (5 B)\n"
    power_loss()
    expect all_in("tree/Discard") == ["2019", "2019/a.mp4"] and all_in("tree").has("Ideas")

    drag("drawer", "Red")
    expect standin("sync tree") == "Red: deleted 2019/a.mp4 (5 B)\n{red_is_done}"
    expect all_in("tree/Discard").is_empty() and all_in("tree").has("Ideas")
  })
}

test "only a sync clears a folder, and one that it can't is reported" with scenarios {
  with_one_video(() => {
    make_folders(["Reel", "tree/Discard/a/b", "tree/Discard/m/empty", "tree/Discard/z"])
    drag("tree/2019", "tree/Discard/m/2019")
    drag("Red", "drawer")
    before = all_in("tree/Discard")
    for arguments in ["status tree", "where tree tree", "fetch tree tree --cancel"] {
      _ = standin(arguments)
    }

    expect all_in("tree/Discard") == before
    main_host().run_function(() => file_details.chmod("tree/Discard/m", 0o555))
    expect complaint("sync tree") == "standin: can't clear Discard/m/empty: access is denied\n"
    expect all_in("tree/Discard") == ["m", "m/2019", "m/2019/a.mp4", "m/empty"]
  })
}

test "clearing follows no link, and enters no other disk, drive or tree" with scenarios {
  with_one_video(() => {
    places = ["outside", "tree/Discard/a/disk", "tree/Discard/b/drive", "tree/Discard/c/tree"]
    make_folders(["tree/Discard/a/disk", "tree/Discard/c/tree/.standin", "tree/Discard/d"])
    main_host().edit_disk(disk => disk.mount("tree/Discard/a/disk"))
    leave_spares(["tree/Discard/b/drive/.standin-drive"])
    for place in places {
      leave_spares(["{place}/spare"])
      make_folders(["{place}/empty"])
    }

    main_host().run_function(() => {
      file_details.make_symlink("/here/outside", "tree/Discard/d/to a folder")
      file_details.make_symlink("/here/outside/spare", "tree/Discard/d/to a file")
      file_details.make_pipe("tree/Discard/d/pipe", 0o644)
    })

    before = all_in("tree/Discard")
    expect standin("sync tree") == red_is_done
    expect all_in("tree/Discard") == before

    drag("tree/Discard", "tree/was Discard")
    main_host().run_function(() => file_details.make_symlink("/here/outside", "tree/Discard"))
    _ = run_command("sync tree")
    expect all_in("outside") == ["empty", "spare"]
  })
}

test "a discard that's made during the clearing isn't lost, even under a leftover's name"
    with scenarios {
  set_time_limit(120s)
  path = each("Discard/old/x", "Discard/old/empty/a")
  during_clearing(
    () => drag_over("tree/a", "tree/{path}"),
    () => {
      expect files_in("Red").is_empty() or files_in("tree").has(path)
      expect standin("sync tree Red").ends_with(red_is_done)
      expect files_in("Red").is_empty() and all_in("tree/Discard").is_empty()
    },
  )
}

test "a video that replaces a leftover during the clearing, or is saved over one, isn't lost"
    with scenarios {
  set_time_limit(120s)
  is_saved_over = each(true, false)
  during_clearing(
    () => {
      if is_saved_over and read_file("tree/Discard/old/x") is not none {
        _ = tasks.sleep(1s)
        main_host().run_function(() => io.open_to_write("tree/Discard/old/x").write_at(0, "video"))
      } else {
        film(["video"])
        drag_over("video", "tree/Discard/old/x")
      }
    },
    () => { expect videos_on("tree/Discard") == ["old/x = video"] },
  )
}

test "a leftover that's written to after it was read stays, even if its date is put back"
    with scenarios {
  set_time_limit(120s)
  with_leftover(() => {
    (ran, _) = during_sync_if(
      () => not has_looked_for_a_writer(),
      () => edit_quietly("tree/Discard/x", "!"),
    ) else return

    check_leftover_stayed(ran)
    expect read_file("tree/Discard/x") == "!{"\0".repeat(6)}"
  })
}

test "a leftover that's opened for writing just before it's set aside stays" with scenarios {
  set_time_limit(120s)
  with_leftover(() => {
    (ran, writer) = during_sync_if(
      () => has_looked_for_a_writer() and all_in("tree/Discard") == ["x"],
      () => main_host()
        .run_function(() => io.open_to_write("tree/Discard/x") catch e { panic("{e}") }),
    ) else return

    check_leftover_stayed(ran)
    main_host().run_function(() => writer.sync())  // This keeps it open until now.
  })
}

test "a leftover whose folder is dragged out of Discard during the clearing stays" with scenarios {
  set_time_limit(120s)
  during_clearing(
    () => {
      if read_file("tree/Discard/old/x") is not none { drag("tree/Discard/old", "tree/old") }
    },
    () => {
      expect files_in("tree") == if all_in("tree").has("old") { ["a", "old/x"] } else { ["a"] }
    },
  )
}

test "a discarded copy that's replaced by its stand-in during a sync, or outlasts it, is a discard"
    with scenarios {
  set_time_limit(120s)
  with_drives(() => {
    duplicate("tree/d", "tree/Discard/d")
    is_erased = each(false, true)
    during_sync(() => {
      if is_erased and read_file("tree/Discard/d") is not none {
        erase("tree/d")
      } else {
        drag_over("tree/d", "tree/Discard/d")
      }
    })

    // A copy that loses its name while it's set aside stays, and goes with the video.
    expect files_in("tree/Discard").filter(name => not name.starts_with("Being cleared")) == ["d"]
    expect standin("sync tree Blue") == "Blue: deleted d (6 B)\n{all_done}"
    expect all_in("tree/Discard").is_empty()
  })
}

test "a discarded copy isn't counted among what's cleared" with scenarios {
  with_drives(() => {
    leave_spares(["tree/Discard/old/spare"])
    duplicate("tree/c", "tree/Discard/old/c")
    expect standin("sync tree") == "{cleared_one}{all_done}"
    expect all_in("tree/Discard").is_empty()
  })
}

test "a discarded copy that can't be removed is reported once, and the sync goes on"
    with scenarios {
  with_stuck_copy(is_hard_link: false, () => {
    drag("tree/d", "tree/f")
    film(["Red/new"])
    done = "Blue: moved d -> f\nMade 1 stand-in.\n"
    expect run_command("sync tree") == CommandResult {
      exit_code: 1,
      stdout: "{done}{all_done}{left_alone(["Discard/old/c"])}",
      stderr: "standin: can't clear Discard/old/c: access is denied\n",
    }
  })
}

test "a discarded copy that can't be removed doesn't come to condemn a later version"
    with scenarios {
  with_stuck_copy(is_hard_link: each(false, true), () => {
    write_file("Red/c", "a longer cut")
    _ = complaint("sync tree")
    main_host().run_function(() => file_details.chmod("tree/Discard/old", 0o755))
    erase("tree/c")
    _ = run_command("sync tree")
    expect read_file("Red/c") == "a longer cut" and all_in("tree/Discard").is_empty()
  })
}

test "whatever cuts the clearing short, the next sync finishes it and loses nothing"
    with scenarios {
  set_time_limit(120s)
  check_clearing_despite(() => simulate(() => run_command("sync tree Red")))
}

test "wherever the power is cut during the clearing, the next sync finishes it and loses nothing"
    with scenarios {
  set_time_limit(120s)
  check_clearing_despite(() => sync_until_power_cut(ways: 2))
}
