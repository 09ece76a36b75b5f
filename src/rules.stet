// What the owner wants for each file. It follows from where its stand-in is now, and not from how
// it got there, so several rearrangements collapse into their result.
import ./catalog { Entry }
import ./places { Place }

pub type Wish =
  | stay
  | move(stand_in: Place)
  | discard
  | no_stand_in  // It was deleted, or taken out of the tree. That asks for nothing.
  | unclear      // It was moved and copied, and nothing says which copy counts.

// `stand_ins` are the places of all the file's stand-ins, of which there's usually one.
pub fn wish(entry: Entry, stand_ins: [Place]) -> Wish {
  claim (result is :discard) == (stand_ins.size > 0 and stand_ins.all(at => at.is_discarded()))
  claim if result is :move(to) { stand_ins.has(to) and not to.is_discarded() }
  claim if stand_ins is [only] and not only.is_discarded() {
    if only == entry.shown { result is :stay } else { result is :move(to) and to == only }
  }

  kept = stand_ins.filter(at => not at.is_discarded())
  if kept.has(entry.shown) { return :stay }
  match kept {
    [] => if stand_ins.is_empty() { :no_stand_in } else { :discard }
    [only] => :move(only)
    else => :unclear
  }
}

// Where the real file belongs, given where its stand-in is. A label that the program added to tell
// two drives' files apart, as in "braids (Blue).mp4", doesn't reach the drive.
pub fn destination(entry: Entry, stand_in: Place) -> Place {
  claim if entry.shown == entry.home { result == stand_in }
  claim if stand_in == entry.shown { result == entry.home }
  claim if stand_in.name == entry.shown.name { result.name == entry.home.name }
  claim if stand_in.folder == entry.shown.folder { result.folder == entry.home.folder }

  Place {
    folder: if stand_in.folder == entry.shown.folder { entry.home.folder } else { stand_in.folder },
    name: if stand_in.name == entry.shown.name { entry.home.name } else { stand_in.name },
  }
}

// What `shown` becomes when a file is found to have been moved to `home` on its drive. A label
// stays if the folder or the name that it stands for does, and so still doesn't reach the drive.
pub fn shown_after_move(entry: Entry, home: Place) -> Place {
  Place {
    folder: if home.folder == entry.home.folder { entry.shown.folder } else { home.folder },
    name: if home.name == entry.home.name { entry.shown.name } else { home.name },
  }
}

// The tree wins: a waiting move ends where it would have, unless the drive lost a labeled part.
pub proof fn waiting_move_is_kept(entry: Entry, home: Place, stand_in: Place) {
  require home.folder == entry.home.folder or entry.shown.folder == entry.home.folder
  require home.name == entry.home.name or entry.shown.name == entry.home.name
  claim destination(Entry { ..entry, home, shown: shown_after_move(entry, home) }, stand_in)
    == destination(entry, stand_in)
}

// Where a file belongs on its drive, if it's kept.
pub spec fn final_place(entry: Entry, stand_ins: [Place]) -> Place {
  if wish(entry, stand_ins) is :move(to) { destination(entry, to) } else { entry.home }
}
