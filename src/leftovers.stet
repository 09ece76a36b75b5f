// Clears out of Discard what no sync would otherwise remove.
import codec
import file_details
import io
import unix { Metadata }
import ./listing
import ./places { Place }
import ./report { Report, say }
import ./sameness
import ./stand_ins
import ./surveys { Survey }
import ./tree { Tree }

// What's cleared is taken out of `survey` too, so that it isn't listed.
pub fn clear(tree: Tree, edit survey: Survey, edit report: Report) {
  files = survey.strangers.filter(place => {
    place.is_discarded() and attempt(place, edit report, () => clear_file(tree, place, survey))
  })

  // The survey has each folder before those in it.
  folders = survey.folders.reversed().filter(place => {
    place.is_discarded() and attempt(place, edit report, () => clear_folder(tree, place))
  })

  gone = Set.of(files + folders)
  survey.strangers.retain(place => not gone.has(place))
  emptier = places.folders_of(gone.keys()).filter(path => not gone.has(Place.of(path)))
  tree.top.sync_all(emptier) catch e { report_failure(places.discard_folder, e, edit report) }
  if not files.is_empty() { say("Cleared {files.size.with_noun("file")} from Discard.") }
}

fn attempt(place: Place, edit report: Report, remove: fn() -> Bool fails io.Error) -> Bool {
  remove() catch e {
    report_failure(place.path(), e, edit report)
    false
  }
}

fn report_failure(path: Str, failure: io.Error, edit report: Report) {
  // The owner has just moved it, or put something else in its place.
  if failure.reason is :missing | :not_folder | :is_folder | :not_file | :link { return }
  report.problem("can't clear {path}: {failure.reason}")
}

// Discarding one copy of a stand-in only gets rid of that copy. It mustn't stay in Discard, where
// it would condemn the real file once the other copy was deleted.
pub fn remove_discarded_copies(tree: Tree, edit survey: Survey) {
  var unwanted = List<Place>()
  for _, edit copies in survey.stand_ins {
    if copies.all(each => each.place.is_discarded()) { continue }
    for each in copies {
      if each.place.is_discarded() { unwanted.push(each.place) }
    }

    copies.retain(each => not each.place.is_discarded())
  }

  var removed = List<Place>()
  for place in unwanted {
    is_removed = clear_file(tree, place, survey) catch e {
      // A hard link can't be passed over, since it would get any new id that the stand-in gets.
      stuck = file_details.metadata_in(tree.top, place.path()) else continue
      if stuck.links > 1 { fail e }

      // It's tried again with the leftovers, and reported then.
      survey.strangers.push(place)
      continue
    }

    if is_removed { removed.push(place) }
  }

  tree.top.sync_all(places.folders_of(removed))
}

// Removes a file from Discard if it's spare and holds nothing, and returns whether it did.
fn clear_file(tree: Tree, place: Place, survey: Survey) -> Bool {
  proved require place.is_discarded()
  claim never uses files except [files.read, io.Folder.remove, io.Folder.rename_new]
  claim before io.Folder.subfolder(_, path) { path == place.folder }
  claim before stand_ins.holds_nothing(file) {
    any io.Folder.open(_, path) returned opened {
      path == place.path() and opened.name == file.name
    }
  }

  // No real data is removed, and no waiting discard.
  claim before io.Folder.remove(_, _, _) {
    last stand_ins.holds_nothing(file) returned true and last is_spare(_, file, _, _) returned true
  }

  // What's removed is the file that was set aside, which has since been judged and looked at again.
  claim before io.Folder.remove(_, name, _) {
    io.Folder.rename_new(_, place.name, name) returned _
      and after io.Folder.rename_new(_, _, _, _, _) returned _ {
        is_spare returned true and is_set_aside_at(_, Place { ..place, name }) returned true
      }
  }

  claim if succeeds and result { io.Folder.remove returned _ }

  // The survey is out of date, since the owner may have discarded a stand-in under this name.
  file = tree.top.open(place.path())
  seen = file_details.metadata_of(file)
  found = listing.File { place, metadata: seen }
  if not is_spare(tree, file, found, survey) or not stand_ins.holds_nothing(file) { return false }

  // It may be a video whose bytes are still to come.
  if tree.top.is_open_for_writing(place.path()) == true { fail file.error(:busy) }
  after_reading = file_details.metadata_in(tree.top, place.path()) else return false
  if not sameness.is_untouched(after_reading, seen) { return false }

  // The owner may also act in the instant before a removal. So the file gets a name that nothing
  // else will take, and is judged again. In its own folder, a stand-in counts even after a crash.
  folder = tree.top.subfolder(place.folder)
  aside = Place { ..place, name: "Being cleared {codec.hex(Random.bytes(8))}" }
  folder.rename_new(place.name, aside.name, durable: false)
  {
    if tree.top.is_open_for_writing(aside.path()) != true
        and is_spare(tree, file, found, survey)
        and is_set_aside_at(tree, aside, seen) {
      folder.remove(aside.name, durable: false)
      return true
    }
  } catch e {
    folder.rename_new(aside.name, place.name) catch _ {}
    fail e
  }

  folder.rename_new(aside.name, place.name)
  false
}

// Whether the file that was `seen` has come to this place, with the same size and date.
fn is_set_aside_at(tree: Tree, place: Place, seen: Metadata) -> Bool {
  claim if succeeds and result {
    last file_details.metadata_in(_, place.path()) returned some(now)
      and (now.device, now.inode, now.size) == (seen.device, seen.inode, seen.size)
      and now.modified == seen.modified
  }

  now = file_details.metadata_in(tree.top, place.path()) else return false
  sameness.is_only_renamed(now, seen)
}

// Whether a file stands for nothing, or is a copy of a stand-in that's still outside Discard.
fn is_spare(tree: Tree, opened: io.File, file: listing.File, survey: Survey) -> Bool {
  claim if succeeds and result {
    surveys.recognize returned none
      or any Tree.seems_to_have_stand_in(_, id, at) returned true {
        not at.is_discarded() and any stand_ins.identify(_) returned ids { ids.has(id) }
      }
  }

  (id, _) = surveys.recognize(tree.catalog, opened, file) else return true
  kept = survey.places_of(id).first_where(at => not at.is_discarded()) else return false
  tree.seems_to_have_stand_in(id, kept)
}

// Removes a folder from Discard if it's empty, and returns whether it did.
fn clear_folder(tree: Tree, place: Place) -> Bool {
  proved require place.is_discarded()
  claim before io.Folder.remove_folder_if_empty(_, path, _) { path == place.path() }
  claim never uses files except [files.read, io.Folder.remove_folder_if_empty]

  // Without the look, a folder that has to stay anyway could be refused for its permissions.
  tree.top.list_names(place.path()).is_empty()
    and tree.top.remove_folder_if_empty(place.path(), durable: false)
}
