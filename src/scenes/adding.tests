// Adding a drive to a tree, and forgetting one.
import file_details
import server/scenarios { main_host, power_loss, read_file, run_command, write_file }
import /src/main { with_machine }
import ./helpers/interruptions { kill_at_each_step }
import ./helpers/salon {
  all_done, complaint, drag, erase, files_in, film, make_folders, red_is_done, sizes_in, standin,
}
import ./helpers/setups { with_drives, with_one_video }

type Likeness = same | other_bytes | other_size | other_path | as_in_tree | folder | missing

test "the drives' files are combined in one tree" with scenarios {
  with_drives(() => {
    expect files_in("tree") == ["2019/a", "2019/a (Blue)", "2019/b", "c", "d"]
    expect read_file("tree/c") == "\0".repeat("Red/c".size)
    expect standin("add tree Red") == all_done
  })
}

test "a drive goes by the name that it's given, and not by its folder's" with scenarios {
  with_drives(() => {
    film(["Untitled/c", "Untitled/e"])
    make_folders(["Reel"])
    green_is_done = "{all_done}Green has nothing waiting.\n"
    expect standin("add tree Untitled --name Green") == "Made 2 stand-ins.\n{green_is_done}"
    drag("tree/c (Green)", "tree/f")
    drag("tree/e", "tree/Discard/e")
    expect standin("where tree tree/f") == "f is on Green, at c\nGreen: 1 file (10 B)\n"
    expect standin("fetch tree tree/f --to Reel").contains("Green has 3 changes waiting:")
    expect standin("sync tree Untitled").lines()[..3]
      == ["Green: fetched c -> Reel/f (10 B)", "Green: deleted e (10 B)", "Green: moved c -> f"]
    expect standin("forget tree Green") == "Forgot Green and its 1 file.\n"
  })
}

test "a drive's own Discard folder discards nothing" with scenarios {
  with_drives(() => {
    film(["Green/Discard/e"])
    _ = standin("add tree Green")
    expect files_in("tree").has("Discard (Green)/e") and files_in("tree/Discard").is_empty()
  })
}

test "add refuses what would mix drives up" with scenarios {
  with_drives(() => {
    film(["Green/e"])
    expect complaint("add tree Green --name Blue").contains("another drive is called Blue")
    expect complaint("add tree Red --name Roja").contains("already added, as Red")
    expect complaint("add tree Green --name a/b").contains("slash")
    expect complaint("add Green/tree Green").contains("can't be on the drive")
    expect complaint("add tree tree/2019").contains("can't be on the drive")
    expect complaint("add Green tree").contains("isn't empty")
    expect complaint("add tree absent --name A").contains("isn't a folder")
    expect read_file("Green/.standin-drive") is none and files_in("Green") == ["e"]
    expect run_command("add tree").exit_code == 2
  })
}

test "a folder of a drive that was added can't be added too" with scenarios {
  with_drives(() => {
    expect complaint("add tree Red/2019").contains("is part of Red")
    expect read_file("Red/2019/.standin-drive") is none
  })
}

test "whichever folders are added, no video gets two stand-ins or loses its move" with scenarios {
  with_machine(() => {
    // Each has a size of its own.
    film(["Red/a", "Red/x/b", "Red/x/y/c", "Red/disk/d"])
    main_host().run_function(() => file_details.make_symlink("Red/x/y", "link"))
    main_host().edit_disk(disk => disk.mount("Red/disk"))
    folders = ["Red", "Red/x", "Red/x/y", "link", "Red/disk"]
    first = each(folders)
    second = each(folders)

    _ = standin("add tree {first} --name First")
    drag("tree/{files_in("tree").last() else panic("each folder has a video")}", "tree/moved")
    ran = run_command("add tree {second} --name Second")
    sizes = sizes_in("tree").map(((_, size)) => size)
    expect Set.of(sizes).size == sizes.size

    // Another disk is no part of the one that it's mounted on.
    if (first, second) == ("Red", "Red/disk") { expect ran.exit_code == 0 }
    _ = standin("sync tree")
    expect files_in("tree").has("moved") and files_in("Red").any(path => path.ends_with("moved"))
  })
}

test "whatever cuts an add short, running it again makes each stand-in once" with scenarios {
  set_time_limit(120s)
  with_machine(() => {
    film(["Red/2019/a", "Red/c"])
    _ = simulate(() => run_command("add tree Red"))
    _ = standin("add tree Red")
    power_loss()
    expect standin("status tree") == red_is_done
    expect files_in("tree") == ["2019/a", "c"]
  })
}

test "forgetting a drive removes its stand-ins and nothing else" with scenarios {
  with_drives(() => {
    drag("tree/d", "tree/Discard/d")
    expect complaint("forget tree Green").contains("no drive is called Green")
    expect standin("forget tree Blue") == "Forgot Blue and its 2 files.\n"
    expect standin("sync tree") == red_is_done
    expect files_in("tree") == ["2019/a", "2019/b", "c"]

    _ = standin("add tree Blue")
    expect files_in("Blue") == ["2019/a", "d"] and files_in("tree").has("d")
  })
}

test "add warns that a folder may be a drive that has lost its marker" with scenarios {
  with_machine(() => {
    for folder in ["Red", "found/Red", "Blue"] { write_file("{folder}/boda.mp4", "wedding") }
    for folder in ["Red", "found/Red"] { write_file("{folder}/2019/trenzas.mp4", "braids") }
    write_file("Blue/2019/trenzas.mp4", "other day")
    expect standin("add tree Red") == "Made 2 stand-ins.\n{red_is_done}"

    refused = run_command("add tree found/Red")
    expect refused.exit_code == 1 and refused.stdout == "" and refused.stderr.contains("forget")
    expect refused.stderr.contains("another drive is called Red")
    expect read_file("found/Red/.standin-drive") is none

    both = "{red_is_done}Rojo has nothing waiting.\n"
    added = run_command("add tree found/Red --name Rojo")
    expect added.exit_code == 1 and added.stdout == "Made 2 stand-ins.\n{both}"
    expect added.stderr.contains("forget")

    // It has just half of each one's files.
    expect standin("add tree Blue") == "Made 2 stand-ins.\n{both}Blue has nothing waiting.\n"
  })
}

test "add warns of each drive that has over half of its files in a folder, and of no other" (
  files: List<Likeness>,
  has_same_name: Bool,
  is_marked: Bool,
) with scenarios {
  set_time_limit(120s)
  with_machine(() => {
    make_folders(["Red", "Blue", "new"])
    for at, _ in files { write_file("Red/x/{at}", "video") }
    for name in ["0", "other"] { write_file("Blue/x/{name}", "video") }
    _ = run_command("add tree Blue")
    _ = run_command("add tree Red")
    if not files.is_empty() { drag("tree/x", "tree/y") }  // That move is still waiting.

    write_file("new/x/other", "video")
    for at, likeness in files {
      match likeness {
        :same => write_file("new/x/{at}", "video")
        :other_bytes => write_file("new/x/{at}", "VIDEO")
        :other_size => write_file("new/x/{at}", "videos")
        :other_path => write_file("new/{at}", "video")
        :as_in_tree => write_file("new/y/{at}", "video")
        :folder => write_file("new/x/{at}/a", "video")
        :missing => {}
      }
    }

    if is_marked { _ = standin("add second new") }
    matches = files.map(likeness => not is_marked and likeness is :same | :other_bytes)
    may_be_red = matches.count(each => each) > matches.count(each => not each)
    may_be_blue = matches.first() == true
    ran = run_command("add tree new --name {if has_same_name { "Red" } else { "third" }}")
    expect ran.stderr.contains("may be the drive Red") == may_be_red
    expect ran.stderr.contains("may be the drive Blue") == may_be_blue
    expect ran.exit_code == if may_be_red or may_be_blue or has_same_name { 1 } else { 0 }
    expect standin("status tree").contains("third has nothing waiting") == not has_same_name
  })
}

test "an add that's cut short has warned before it marks the folder" with scenarios {
  set_time_limit(120s)
  with_one_video(() => {
    erase("Red/.standin-drive")
    (ran, _) = kill_at_each_step("add tree Red --name Rojo")
    expect read_file("Red/.standin-drive") is none or ran.stderr.contains("forget")
  })
}

test "forget and add bring back a drive that has lost its marker" with scenarios {
  with_one_video(() => {
    erase("Red/.standin-drive")
    if each(true, false) {
      _ = complaint("add tree Red --name Rojo")
      _ = standin("forget tree Rojo")
    }

    _ = standin("forget tree Red")
    expect standin("add tree Red") == "Made 1 stand-in.\n{red_is_done}"
    expect files_in("tree") == ["2019/a.mp4"] and files_in("Red") == ["2019/a.mp4"]
  })
}
