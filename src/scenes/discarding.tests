// A video is deleted only if its stand-in is in Discard, and is still there.
import file_details
import server/scenarios { CommandResult, main_host, power_loss, read_file, run_command, write_file }
import /src/main { with_machine }
import ./helpers/interruptions { during_sync, last_sample, reads_at, sync_until_power_cut }
import ./helpers/salon {
  all_done, complaint, drag, duplicate, edit_quietly, erase, files_in, standin, videos_on,
}
import ./helpers/setups { with_drives }

// Discards two files and edits one of them. Then it makes a sync that may be cut short, and checks
// that later ones finish its work.
fn check_discards_despite(cut_short_sync: fn() -> CommandResult) {
  with_drives(() => {
    drag("tree/c", "tree/Discard/c")
    drag("tree/2019/b", "tree/Discard/b")
    edit_quietly("Red/c", "new")
    first = cut_short_sync()
    second = run_command("sync tree Red")  // It complains of the change, unless the first one did.

    // A power cut can undo a deletion and keep the ctime that it set, which counts as a change.
    if second.stderr.contains("kept 2019/b") {
      expect first.exit_code == 137
      drag("tree/2019/b", "tree/Discard/b")
      _ = standin("sync tree Red")
    }

    power_loss()
    expect standin("sync tree Red") == all_done
    expect videos_on("Red") == ["2019/a = Red/2019/a", "c = new/c"]
    expect files_in("tree") == ["2019/a", "2019/a (Blue)", "c", "d"]
  })
}

test "a discarded file is deleted when its drive appears" with scenarios {
  with_drives(() => {
    drag("tree/2019", "tree/Discard/2019")
    drag("tree/c", "tree/2019/b")
    expect standin("sync tree Red").lines() == [
      "Red: deleted 2019/a (10 B)",
      "Red: deleted 2019/b (10 B)",
      "Red: moved c -> 2019/b",
      "Red has nothing waiting.",
      "Blue has 1 change waiting:",
      "  delete 2019/a (11 B)",
    ]
    expect videos_on("Red") == ["2019/b = Red/c"] and files_in("Blue") == ["2019/a", "d"]
    expect files_in("tree") == ["2019/b", "Discard/2019/a (Blue)", "d"]
  })
}

test "deleting a stand-in deletes nothing, and it comes back" with scenarios {
  with_drives(() => {
    erase("tree/2019")
    erase("tree/Discard")
    drag("tree/c", "tree/.Trash-1000/c")
    expect standin("sync tree Red") == "Made 4 stand-ins.\n{all_done}"
    expect files_in("Red") == ["2019/a", "2019/b", "c"]
    expect files_in("tree") == [".Trash-1000/c", "2019/a", "2019/a (Blue)", "2019/b", "c", "d"]
    expect main_host().edit_disk(disk => disk.is_folder("tree/Discard"))
  })
}

test "discarding a copy of a stand-in removes only that copy" with scenarios {
  with_drives(() => {
    duplicate("tree/c", "tree/Discard/c")
    expect standin("sync tree Red") == all_done
    expect files_in("Red").has("c") and files_in("tree/Discard").is_empty()
  })
}

test "a discarded copy is removed while its drive is away, and so can't condemn the file later"
    with scenarios {
  with_drives(() => {
    drag("Red", "drawer")
    drag("Blue", "shelf")
    duplicate("tree/c", "tree/Discard/c")
    expect standin("sync tree") == all_done
    erase("tree/c")
    expect standin("sync tree drawer") == "Made 1 stand-in.\n{all_done}"
    expect read_file("drawer/c") == "Red/c"
  })
}

test "a discard waits while its folder can't be read, which is said just once" with scenarios {
  with_drives(() => {
    drag("tree/2019/b", "tree/Discard/b")
    main_host().run_function(() => file_details.chmod("Red/2019", 0))
    expect complaint("sync tree Red").lines().size == 1
    main_host().run_function(() => file_details.chmod("Red/2019", 0o755))
    expect standin("sync tree Red") == "Red: deleted 2019/b (10 B)\n{all_done}"
  })
}

test "a change of heart or an edit during a sync saves a file" with scenarios {
  set_time_limit(120s)
  with_drives(() => {
    drag("tree/2019/b", "tree/Discard/b")
    drag("tree/c", "tree/Discard/c")
    takes_it_back = each(true, false)

    // 2019/b is deleted first, so c's turn hasn't come while that's still there.
    was_in_time = during_sync(() => {
      if read_file("Red/2019/b") is none { return false }
      if takes_it_back { drag("tree/Discard/c", "tree/c") } else { write_file("Red/c", "recut") }
      true
    })

    _ = run_command("sync tree Red")
    expect files_in("Red").has("c") == was_in_time
  })
}

// Reading a video can take many seconds, as when its drive has to spin up.
test "a change of heart or an edit saves a file that's still being read" with scenarios {
  set_time_limit(120s)
  with_machine(() => {
    write_file("Red/c", "x".repeat(200_000))
    _ = standin("add tree Red")
    drag("tree/c", "tree/Discard/c")
    takes_it_back = each(true, false)

    samples_before = reads_at(last_sample)
    was_in_time = during_sync(() => {
      if reads_at(last_sample) > samples_before { return false }
      if takes_it_back { drag("tree/Discard/c", "tree/c") } else { edit_quietly("Red/c", "!") }
      true
    })

    _ = run_command("sync tree Red")
    expect files_in("Red").has("c") == was_in_time
  })
}

test "whatever cuts the discards short, the changed file is kept" with scenarios {
  set_time_limit(120s)
  check_discards_despite(() => simulate(() => run_command("sync tree Red")))
}

// Only a long search by `simulate` finds a power cut that half undoes a deletion. These include
// one.
test "wherever the power is cut during the discards, the changed file is kept" with scenarios {
  set_time_limit(120s)
  check_discards_despite(() => sync_until_power_cut())
}
