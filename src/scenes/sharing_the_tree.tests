// Other commands, and the owner, can use the tree during a sync.
import server/scenarios { check_concurrent }
import ./helpers/interruptions { during_sync }
import ./helpers/salon { drag, files_in, film, standin }
import ./helpers/setups { with_drives }

table Concurrent | arguments: Str {
  sync_red       | "sync tree Red"
  status         | "status tree"
  add_green      | "add tree Green"
  forget         | "forget tree Blue"
}

test "two commands at once act as if one ran after the other" with scenarios {
  set_time_limit(120s)
  with_drives(() => {
    film(["Green/c"])
    drag("tree/c", "tree/e")
    check_concurrent("sync tree Red", each(Concurrent.all).arguments, reads: ["status tree"])
  })
}

test "a stand-in that's moved during a sync is neither missed nor made twice" with scenarios {
  set_time_limit(120s)
  with_drives(() => {
    during_sync(() => drag("tree/2019/b", "tree/a"))
    _ = standin("sync tree Red")
    expect files_in("tree") == ["2019/a", "2019/a (Blue)", "a", "c", "d"]
    expect files_in("Red") == ["2019/a", "a", "c"]
  })
}
