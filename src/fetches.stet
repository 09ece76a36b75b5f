// Copies the videos that the owner has asked for from a drive.
import codec
import error
import printf
import ./catalog { Entry, FileId, Landing }
import ./drives { Mounted }
import ./landings
import ./listing { Listing }
import ./places { Place }
import ./report { Report, say }
import ./tree { Tree }

// Whether a copy has been delivered to where this request asked.
spec fn is_met(request: Landing?) -> Bool {
  any landings.deliver(_, _, landing, _) returned _ { request == landing }
}

// Returns false if there was nothing to try.
pub fn apply(edit tree: Tree, drive: Mounted, found: Listing, edit report: Report) -> Bool {
  // All that becomes of an entry is that its request is crossed off, once it has been met.
  claim every id, before in old tree.catalog.entries {
    tree.catalog.entries.get(id) is some(entry)
      and (entry == before
        or (entry == Entry { ..before, request: none } and is_met(before.request)))
  }

  // No draft is begun that the next sync wouldn't know of.
  claim before landings.deliver(_, _, _, draft) {
    last Tree.save(saved) returned _ and saved.catalog.drafts.any(each => each.place.name == draft)
  }

  // A recording that has only paused isn't taken for the whole video.
  claim before landings.deliver(_, _, _, _) {
    last Mounted.open_file(_, place) returned _
      and last Mounted.is_being_written(_, place) returned false
  }

  // The name is random, since another tree may be fetching into the same folder.
  draft_name = "{landings.draft_prefix}{codec.hex(Random.bytes(8))}"
  var drafts = Map<FileId, Landing>()
  for id in tree.catalog.files_on(drive.id()) {
    landing = tree.catalog.entries[id].request else continue
    landings.check(tree, landing) catch e {
      report.problem(cannot_fetch(tree, id, landing, "{e}"))
      continue
    }

    drafts[id] = Landing { ..landing, place: Place { ..landing.place, name: draft_name } }
  }

  if drafts.is_empty() { return false }

  // They're saved apart from their requests, which may be gone before the next sync.
  clear_drafts(edit tree, edit report)
  tree.catalog.drafts.extend(drafts.values())
  tree.save()

  name = tree.catalog.drive(drive.id()).name
  listed = Map.of(found.files, file => (file.place, file.metadata))
  for id, draft in drafts {
    invariant every other, before in old tree.catalog.entries {
      tree.catalog.entries.get(other) is some(now)
        and (now == before or (now == Entry { ..before, request: none } and is_met(before.request)))
    }

    entry = tree.catalog.entries[id]
    landing = entry.request else panic("only requests have drafts")
    place = entry.place(id)
    size = {
      video = drive.open_file(place)
      if drive.is_being_written(place) { fail error.other("it's being written to") }
      as_listed = listed.get(place) else fail video.error(:changed)
      landings.deliver(video, as_listed, landing, draft.place.name)
      printf.format_size(as_listed.size, :decimal)
    } catch e {
      report.problem(cannot_fetch(tree, id, landing, "{e}"))
      continue
    }

    say("{name}: fetched {place.path()} -> {landing.short_path()} ({size})")
    tree.catalog.entries[id].request = none
  }

  // A request that outlasted its video's deletion would be reported as lost.
  tree.save()
  true
}

fn cannot_fetch(tree: Tree, id: FileId, landing: Landing, why: Str) -> Text {
  entry = tree.catalog.entries[id]
  name = tree.catalog.drive(entry.drive).name
  "{name}: can't fetch {entry.place(id).path()} -> {landing.short_path()}: {why}"
}

// Removes what an interrupted copy left. It needs no drive.
pub fn clear_drafts(edit tree: Tree, edit report: Report) {
  var cleared = Set<Landing>()
  for draft in tree.catalog.drafts {
    is_gone = landings.clear_draft(draft) catch e {
      report.problem("can't clear up after a fetch: {e}")
      false
    }

    if is_gone { cleared.add(draft) }
  }

  if cleared.is_empty() { return }
  tree.catalog.drafts.retain(draft => not cleared.has(draft))
  tree.save()
}
