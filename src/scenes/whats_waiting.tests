// Whatever still waits for a drive is listed, even when something else goes wrong.
import file_details
import server/scenarios { main_host, run_command }
import ./helpers/salon { complaint, drag, duplicate, erase, film, standin }
import ./helpers/setups { with_drives }

test "status lists the final result of several rearrangements" with scenarios {
  with_drives(() => {
    drag("tree/c", "tree/Discard/c")
    drag("tree/Discard/c", "tree/c")
    drag("tree/d", "tree/x/d")
    drag("tree/x/d", "tree/Discard/old")
    drag("tree/2019", "tree/trenzas")
    drag("tree/trenzas/b", "tree/trenzas/boda")
    expect standin("status tree").lines() == [
      "Red has 2 changes waiting:",
      "  move 2019/a -> trenzas/a",
      "  move 2019/b -> trenzas/boda",
      "Blue has 2 changes waiting:",
      "  delete d (6 B)",
      "  move 2019/a -> trenzas/a",
    ]
  })
}

test "status points out copies of stand-ins, and real files" with scenarios {
  with_drives(() => {
    duplicate("tree/c", "tree/c2")
    duplicate("tree/d", "tree/d2")
    drag("tree/d", "tree/d3")
    film(["tree/real"])
    expect standin("status tree").lines() == [
      "Red has nothing waiting.",
      "Blue has 1 change waiting:",
      "  move d, once just one of these is left: d2, d3",
      "These are in the tree, but stand for nothing and are left alone:",
      "  real",
      "  c2",
    ]
  })
}

test "naming a drive that's away doesn't hold up the other, or the list" with scenarios {
  with_drives(() => {
    drag("tree/c", "tree/e")
    drag("tree/d", "tree/f")
    drag("Blue", "drawer")
    ran = run_command("sync tree Blue Red")
    expect ran.exit_code == 1
      and ran.stdout.lines() == [
        "Red: moved c -> e",
        "Red has nothing waiting.",
        "Blue has 1 change waiting:",
        "  move d -> f",
      ]
  })
}

test "what waits is listed even if the tree can't be put in order" with scenarios {
  with_drives(() => {
    drag("tree/d", "tree/f")
    if each(true, false) {
      erase("tree/Discard")
      film(["tree/Discard"])
    } else {
      film(["Red/2019/new"])
      main_host().run_function(() => file_details.chmod("tree/2019", 0o555))
    }

    ran = run_command(each("sync tree Red", "add tree Red"))
    expect ran.exit_code == 1 and ran.stdout.contains("Blue has 1 change waiting:\n  move d -> f\n")
  })
}

test "a missing or damaged catalog is reported" with scenarios {
  with_drives(() => {
    expect complaint("status Red").contains("isn't a tree")
    film(["tree/.standin/catalog"])
    expect complaint("status tree").contains("is damaged")
    expect complaint("add tree Red").contains("is damaged")
  })
}
