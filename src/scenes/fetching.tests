// A fetched file appears whole or not at all, replaces nothing, and is safe before its video goes.
import file_details
import io
import server/scenarios { CommandResult, main_host, power_loss, read_file, run_command, write_file }
import /src/main { with_machine }
import ./helpers/interruptions {
  during_sync, during_sync_if, kill_at_each_step, reads_at, sync_until_power_cut,
}
import ./helpers/salon {
  all_in, complaint, drag, duplicate, edit_quietly, erase, files_in, film, has_draft, left_alone,
  make_folders, metadata_at, pull_out, push_back_in, red_is_done, run_while_writing, sizes_in,
  standin, videos_on,
}
import ./helpers/setups { waiting_for, with_drives, with_one_video, with_request, with_weddings }

// A video of two pieces, which the copy reads one after the other.
const second_piece = 1 << 20

type Obstacle = other_file | longer_file | link_to_video | folder | pipe
type Hindrance = full | read_only | unreadable | file_in_way | link_in_way | link_to_drive

// Starts with a discarded video that has been asked for, in a FOLDER whose name isn't synced yet.
fn with_discarded_request(scene: fn()) {
  with_machine(() => {
    film(["Red/x/a"])
    make_folders(["home"])
    _ = standin("add tree Red")
    main_host().run_function(() => io.make_folders("home/Reel", durable: false))
    _ = standin("fetch tree tree/x --to home/Reel")
    drag("tree/x/a", "tree/Discard/a")
    scene()
  })
}

// The copy is whole if it's there, and the video is still there if it isn't.
fn check_nothing_is_lost() {
  expect (read_file("home/Reel/x/a") else read_file("Red/x/a")) == "Red/x/a"
}

fn check_fetch_despite(cut_short_sync: fn() -> CommandResult) {
  with_discarded_request(() => {
    _ = cut_short_sync()
    check_nothing_is_lost()
    power_loss()
    check_nothing_is_lost()

    make_folders(["home/Reel"])
    ran = run_command("sync tree Red")

    // A power cut can undo a deletion and keep the ctime that it set, which counts as a change.
    expect ran.stderr.lines().all(line => line.contains("kept x/a"))
    expect ran.stdout.ends_with(red_is_done)
    power_loss()
    expect all_in("home/Reel") == ["x", "x/a"] and read_file("home/Reel/x/a") == "Red/x/a"
  })
}

// Does `meanwhile` at each step of a sync that has a discarded video to fetch, until the copy has
// its name. Then it checks the outcome.
fn during_fetch(meanwhile: concurrent fn() fails io.Error, check: fn()) {
  with_discarded_request(() => {
    was_in_time = during_sync(() => {
      if read_file("home/Reel/x/a") is not none { return false }
      meanwhile()
      true
    })

    if was_in_time { check() }
  })
}

test "a sync fetches its own drive's videos, and leaves them as they were" with scenarios {
  with_weddings(() => {
    main_host().run_function(() => file_details.chmod("Blue/2019/boda.mp4", 0o444))
    _ = standin("fetch tree tree/2019 --to Reel")
    video = metadata_at("Blue/2019/boda.mp4")
    stand_ins = sizes_in("tree")
    expect standin("sync tree Blue").lines() == [
      "Blue: fetched 2019/boda.mp4 -> Reel/2019/boda (Blue).mp4 (9 B)",
      "Red has 2 changes waiting:",
      "  fetch 2019/boda.mp4 -> Reel/2019/boda.mp4 (7 B)",
      "  fetch 2019/trenzas.mp4 -> Reel/2019/trenzas.mp4 (6 B)",
      "Blue has nothing waiting.",
    ]
    expect videos_on("Reel") == ["2019/boda (Blue).mp4 = other day", "notes.txt = for Saturday"]

    fetched = metadata_at("Reel/2019/boda (Blue).mp4")
    expect fetched.modified == video.modified and fetched.mode == 0o644
    expect metadata_at("Blue/2019/boda.mp4").changed == video.changed
    expect sizes_in("tree") == stand_ins
  })
}

test "a discarded video waits for its copy, which waits for its name" with scenarios {
  with_request(() => {
    drag("tree/a.mp4", "tree/Discard/a.mp4")
    obstacle = each(Obstacle.all)
    main_host().run_function(() => match obstacle {
      :other_file => io.save("Reel/a.mp4", "other")
      :longer_file => io.save("Reel/a.mp4", "first cut")
      :link_to_video => file_details.make_symlink("/here/Red/a.mp4", "Reel/a.mp4")
      :folder => io.make_folders("Reel/a.mp4")
      :pipe => file_details.make_pipe("Reel/a.mp4", 0o644)
    })

    before = metadata_at("Reel/a.mp4")
    ran = run_command("sync tree")
    expect ran.exit_code == 1
      and ran.stdout.lines() == [
        "Red has 2 changes waiting:",
        "  delete a.mp4 (5 B)",
        "  fetch a.mp4 -> Reel/a.mp4 (5 B)",
      ]
    expect ran.stderr.starts_with("standin: Red: can't fetch a.mp4 -> Reel/a.mp4: something else")
    expect all_in("Reel") == ["a.mp4"] and metadata_at("Reel/a.mp4").changed == before.changed
    expect videos_on("Red") == ["a.mp4 = first"]

    erase("Reel/a.mp4")
    if each(true, false) { write_file("Reel/a.mp4", "first") }
    expect standin("sync tree").lines() == [
      "Red: fetched a.mp4 -> Reel/a.mp4 (5 B)",
      "Red: deleted a.mp4 (5 B)",
      "Red has nothing waiting.",
    ]
    expect videos_on("Reel") == ["a.mp4 = first"] and files_in("Red").is_empty()
  })
}

test "every byte is copied, and every byte of a file that's there is compared" with scenarios {
  set_time_limit(120s)
  with_request(() => {
    size = each(0, 1 << 20, (2 << 20) + 3)
    video = "abcdefg".repeat(size / 7 + 1).first_bytes(size)
    write_file("Red/a.mp4", video)
    _ = standin("sync tree")
    expect read_file("Reel/a.mp4") == video

    _ = standin("fetch tree tree/a.mp4 --to Reel")
    _ = standin("sync tree")
    edit_quietly("Reel/a.mp4", "!", at: max(size - each(1, 300_000), 0))
    _ = standin("fetch tree tree/a.mp4 --to Reel")
    expect complaint("sync tree").contains("something else")
  })
}

test "a request waits for a folder that has gone, and doesn't make it again" with scenarios {
  with_request(() => {
    erase("Reel")
    ran = run_command("sync tree")
    expect ran.exit_code == 1 and ran.stdout == waiting_for("Reel")
    expect not main_host().edit_disk(disk => disk.is_folder("Reel"))
    expect standin("fetch tree tree/a.mp4 --cancel") == red_is_done
    expect standin("sync tree") == red_is_done
  })
}

test "a request that's held up by another file stays with its edited video until it's withdrawn"
    with scenarios {
  with_machine(() => {
    write_file("Red/boda.mp4", "wedding")
    write_file("Red/Discard/old.mp4", "blurry")
    write_file("Reel/boda.mp4", "another")
    expect standin("add tree Red") == "Made 2 stand-ins.\n{red_is_done}"
    expect standin("fetch tree tree/boda.mp4 'tree/Discard (Red)' --to Reel").lines() == [
      "Red has 2 changes waiting:",
      "  fetch Discard/old.mp4 -> Reel/Discard (Red)/old.mp4 (6 B)",
      "  fetch boda.mp4 -> Reel/boda.mp4 (7 B)",
    ]

    write_file("Red/boda.mp4", "final cut")
    write_file("tree/Discard/export.mp4", "a real video")
    export = left_alone(["Discard/export.mp4"])
    fetched = "Red: fetched Discard/old.mp4 -> Reel/Discard (Red)/old.mp4 (6 B)\n"
    waiting = "Red has 1 change waiting:\n  fetch boda.mp4 -> Reel/boda.mp4 (9 B)\n"
    synced = run_command("sync tree")
    expect synced.exit_code == 1 and synced.stdout == "{fetched}{waiting}{export}"
    expect synced.stderr.contains("something")

    refused = run_command("fetch tree tree/boda.mp4")
    expect refused.exit_code == 2 and refused.stdout == "" and refused.stderr.contains("either")
    expect standin("fetch tree tree/boda.mp4 --cancel") == "{red_is_done}{export}"
    expect standin("forget tree Red") == "Forgot Red and its 2 files.\n"

    expect videos_on("Red") == ["Discard/old.mp4 = blurry", "boda.mp4 = final cut"]
    expect videos_on("Reel") == ["Discard (Red)/old.mp4 = blurry", "boda.mp4 = another"]
    expect videos_on("tree") == ["Discard/export.mp4 = a real video"]
  })
}

test "a fetch waits for a video that's open for writing" with scenarios {
  with_one_video(() => {
    make_folders(["Reel"])
    _ = standin("fetch tree tree/2019/a.mp4 --to Reel")
    if each(false, true) { write_file("Reel/a.mp4", "first") }
    before = all_in("Reel")
    expect run_while_writing("Red/2019/a.mp4", "sync tree") == CommandResult {
      exit_code: 1,
      stdout: "Red has 1 change waiting:\n  fetch 2019/a.mp4 -> Reel/a.mp4 (5 B)\n",
      stderr: "standin: Red: can't fetch 2019/a.mp4 -> Reel/a.mp4: it's being written to\n",
    }

    expect all_in("Reel") == before

    expect standin("sync tree") == "Red: fetched 2019/a.mp4 -> Reel/a.mp4 (5 B)\n{red_is_done}"
    expect videos_on("Reel") == ["a.mp4 = first"]
  })
}

test "whatever holds up a fetch holds up its deletion, and nothing else" with scenarios {
  with_drives(() => {
    write_file("Red/2019/b", "x".repeat(200_000))
    make_folders(["Reel", "Other"])
    _ = standin("sync tree")
    _ = standin("fetch tree tree/2019 --to Reel")
    _ = standin("fetch tree tree/2019/a tree/c --to Other")
    drag("tree/2019/b", "tree/Discard/b")
    drag("tree/2019/a", "tree/Discard/a")
    drag("tree/c", "tree/e")

    hindrance = each(Hindrance.all)
    if hindrance is :full {
      main_host().edit_disk(disk => { disk.free_bytes = 100_000 })
    }

    main_host().run_function(() => match hindrance {
      :full => {}
      :read_only => file_details.chmod("Reel", 0o555)
      :unreadable => file_details.chmod("Red/2019/b", 0)
      :file_in_way => io.save("Reel/2019", "")
      :link_in_way => file_details.make_symlink("/here/Red/2019", "Reel/2019")
      :link_to_drive => {
        io.remove("Reel")
        file_details.make_symlink("Red", "Reel")
      }
    })

    ran = run_command("sync tree Red")
    expect ran.exit_code == 1 and ran.stderr.contains("can't fetch 2019/b -> Reel/2019/b: ")
    expect ran.stdout.contains("  fetch 2019/b -> Reel/2019/b (200.0 kB)\n")
    expect files_in("Red") == ["2019/b", "e"]
    expect videos_on("Other") == ["a = Red/2019/a", "c = Red/c"]
    if hindrance is :full | :read_only | :unreadable { expect all_in("Reel").is_empty() }
  })
}

test "a video can land on another disk that's mounted below FOLDER" with scenarios {
  with_drives(() => {
    make_folders(["Reel/2019"])
    main_host().edit_disk(disk => disk.mount("Reel/2019"))
    _ = standin("fetch tree tree/2019 --to Reel")
    _ = standin("sync tree")
    expect files_in("Reel") == ["2019/a", "2019/a (Blue)", "2019/b"]
  })
}

test "whatever cuts a fetch short, the next sync finishes it and leaves no scraps" with scenarios {
  set_time_limit(120s)
  check_fetch_despite(() => simulate(() => run_command("sync tree Red")))
}

test "wherever the power is cut in a fetch, the next sync finishes it, even without ext4's calls"
    with scenarios {
  set_time_limit(120s)
  is_ext4 = each(true, false)
  check_fetch_despite(() => {
    main_host().edit_disk(disk => { disk.supports_new_renames = is_ext4 })
    sync_until_power_cut(ways: 2)
  })
}

test "a copy that the owner has just made is synced before its video is deleted" with scenarios {
  with_discarded_request(() => {
    main_host().run_function(() => {
      io.make_folders("home/Reel/x", durable: false)
      io.create_new("home/Reel/x/a", replacing: none).add("Red/x/a")
    })

    expect standin("sync tree").contains("deleted")
    main_host().edit_disk(disk => disk.restart(each(0..10)))
    check_nothing_is_lost()
  })
}

test "a draft is cleared up even if its request has gone, once its folder is back" with scenarios {
  set_time_limit(120s)
  with_request(() => {
    (_, was_killed) = kill_at_each_step("sync tree")
    if not was_killed or not has_draft("Reel") { return }

    make_folders(["Other"])
    _ = standin(each("fetch tree tree --cancel", "fetch tree tree --to Other", "forget tree Red"))
    drag("Reel", "away")
    _ = standin("sync tree")
    drag("away", "Reel")
    _ = standin("sync tree")
    power_loss()
    expect all_in("Reel").is_empty()
  })
}

// A power cut can undo a rename until both of its folders are synced.
test "a draft that was renamed just before a kill isn't brought back by a later power cut"
    with scenarios {
  set_time_limit(120s)
  with_discarded_request(() => {
    (_, was_killed) = kill_at_each_step("sync tree")
    if not was_killed or read_file("home/Reel/x/a") is none or files_in("Red").is_empty() { return }

    _ = standin("fetch tree tree --cancel")
    drag("Red", "drawer")
    _ = standin("sync tree")
    main_host().edit_disk(disk => disk.restart(each(0..4)))
    _ = standin("sync tree")
    expect not has_draft("home")
  })
}

test "a drive that's pulled out during a fetch loses no request" with scenarios {
  set_time_limit(120s)
  during_fetch(
    () => pull_out("Red"),
    () => {
      expect not has_draft("home")
      push_back_in("Red")
      expect standin("sync tree").ends_with(red_is_done)
      expect videos_on("home/Reel") == ["x/a = Red/x/a"] and files_in("Red").is_empty()
    },
  )
}

test "a file that takes the name during a fetch isn't replaced" with scenarios {
  set_time_limit(120s)
  during_fetch(
    () => write_file("home/Reel/x/a", "another"),
    () => {
      expect videos_on("home/Reel") == ["x/a = another"] and files_in("Red") == ["x/a"]
    },
  )
}

test "a discard can be taken back with a copy of its stand-in during a fetch" with scenarios {
  set_time_limit(120s)
  during_fetch(
    () => duplicate("tree/Discard/a", "tree/kept"),
    () => {
      expect files_in("home/Reel") == ["x/a"] and files_in("Red") == ["kept"]
    },
  )
}

test "a video that's edited, or a folder that's trashed, in mid-copy makes the request wait"
    with scenarios {
  set_time_limit(120s)
  with_request(() => {
    write_file("Red/a.mp4", "x".repeat(second_piece + 1))
    is_edited = each(true, false)
    reads_before = reads_at(second_piece)
    (ran, _) = during_sync_if(
      () => has_draft("Reel") and reads_at(second_piece) == reads_before,
      () => if is_edited { edit_quietly("Red/a.mp4", "!") } else { drag("Reel", "trashed") },
    ) else return

    expect ran.exit_code == 1 and ran.stdout.contains("  fetch a.mp4")
    if not is_edited { drag("trashed", "Reel") }
    expect all_in("Reel").is_empty()
    _ = standin("sync tree")
    expect read_file("Reel/a.mp4") == read_file("Red/a.mp4")
  })
}

test "a file that changes while it's compared with its video isn't taken for the copy"
    with scenarios {
  set_time_limit(120s)
  with_machine(() => {
    video = "x".repeat(second_piece + 1)
    for path in ["Red/a.mp4", "Reel/a.mp4"] { write_file(path, video) }
    _ = standin("add tree Red")
    _ = standin("fetch tree tree/a.mp4 --to Reel")
    drag("tree/a.mp4", "tree/Discard/a.mp4")

    // The first pieces have been compared when the sync goes on to read a second one.
    reads_before = reads_at(second_piece)
    (ran, _) = during_sync_if(
      () => reads_at(second_piece) == reads_before + 1,
      () => edit_quietly("Reel/a.mp4", "!"),
    ) else return

    expect ran.exit_code == 1
    expect ran.stderr.starts_with("standin: Red: can't fetch a.mp4 -> Reel/a.mp4: ")
    expect ran.stdout.lines() == [
      "Red has 2 changes waiting:",
      "  delete a.mp4 (1.0 MB)",
      "  fetch a.mp4 -> Reel/a.mp4 (1.0 MB)",
    ]
    expect read_file("Red/a.mp4") == video
  })
}

test "a folder that's renamed in mid-copy keeps no draft, and doesn't pass for the landing"
    with scenarios {
  set_time_limit(120s)
  with_machine(() => {
    video = "x".repeat(second_piece + 1)
    write_file("Red/x/a", video)
    make_folders(["Reel/x"])
    is_there_already = each(true, false)
    if is_there_already { write_file("Reel/x/a", video) }
    _ = standin("add tree Red")
    _ = standin("fetch tree tree/x --to Reel")

    reads_before = reads_at(second_piece)
    _ = during_sync_if(() => reads_at(second_piece) == reads_before, () => drag("Reel/x", "Reel/y"))
      else return

    _ = standin("sync tree")
    expect files_in("Reel").join(", ") == if is_there_already { "x/a, y/a" } else { "x/a" }
  })
}
