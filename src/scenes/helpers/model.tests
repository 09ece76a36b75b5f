// A plain model of README.md and NOTES.md, which shares no code with the program. Each act is done
// both to the model and on the simulated machine, and then the two are compared.
import random
import tasks
import server/scenarios { run_command, write_file }
import ./salon {
  all_in, drag, duplicate, edit_quietly, erase, make_folders, remove_empty_folders, sizes_in,
  standin,
}

pub table Drive | folder: Str {
  red           | "Red"
  blue          | "Blue"
}

pub table Folder | path: Str {
  top            | ""
  a              | "a"
  e              | "e"
  deep           | "a/e"
  discard        | "Discard"
  discard_e      | "Discard/e"
}

pub type Name = a | b | x
pub type Which = Int where 0 <= it < 8

// A folder or a name that's none is left as it was.
pub type Act =
  | drag_stand_in(Which, Folder?, Name?)
  | drag_folder_of(Which, to: Folder)
  | copy_stand_in(Which, Folder, Name)
  | erase_stand_in(Which)
  | trash_stand_in(Which)
  | restore_stand_in(Which, Folder?, Name?)
  | retouch(Which)
  | retouch_quietly(Which)
  | add_video(Drive, Folder, Name)
  | drag_video(Which, Folder?, Name?)
  | erase_video(Which)
  | plug_in(Drive)
  | ask_for(Which, with_its_folder: Bool)
  | cancel(Which)
  | empty_reel

pub fn random_acts(seed: Int, count: Size) -> List<Act> {
  var rng = random.new(seed)
  List.filled_by(count, _ => {
    which = Which(rng.below(8))
    drive = Drive.all[rng.below(Drive.all.size)]
    folder = Folder.all[rng.below(Folder.all.size)]
    name = Name.all[rng.below(Name.all.size)]
    acts: List<Act> = [
      :drag_stand_in(which, folder, none),
      :drag_stand_in(which, none, name),
      :drag_stand_in(which, folder, name),
      :drag_folder_of(which, folder),
      :copy_stand_in(which, folder, name),
      :erase_stand_in(which),
      :trash_stand_in(which),
      :restore_stand_in(which, folder, none),
      :retouch(which),
      :retouch_quietly(which),
      :add_video(drive, folder, name),
      :drag_video(which, folder, none),
      :drag_video(which, none, name),
      :erase_video(which),
      :plug_in(drive),
      :plug_in(drive),
    ]
    acts[rng.below(acts.size)]
  })
}

// Mixes requests into a day's other acts.
pub fn with_requests(seed: Int, acts: [Act]) -> List<Act> {
  var rng = random.new(seed)
  acts.flat_map(act => {
    which = Which(rng.below(8))
    extra: List<Act> = match rng.below(12) {
      0..=2 => [:ask_for(which, false)]
      3 | 4 => [:ask_for(which, true)]
      5 => [if which < 4 { :cancel(which) } else { :empty_reel }]
      else => []
    }

    extra + [act]
  })
}

// A real file. No two ever have the same size, so that tells them and their stand-ins apart.
data Video { drive: Drive, path: Text, size: Int, was_touched: Bool = false }

// A video as the last sync of its drive left it. `shown` is where its stand-in was then. `trashed`
// has the numbers of the stand-ins in the trash that would count for it if they came back.
data Known { video: Video, shown: Text, stand_ins: List<Text>, trashed: List<Int> = [] }

data Trashed { number: Int, path: Text, size: Int }

pub type Model {
  videos: List<Video> = [],
  known: List<Known> = [],
  trash: List<Trashed> = [],
  strays: List<(Text, Int)> = [],    // the paths and sizes of stand-ins that stand for nothing
  requests: Map<Int, Text> = Map(),  // paths in Reel, by the size that a video was last seen with
  fetched: List<(Text, Int)> = [],
  last_size: Int = 0,
  last_trashed: Int = 0,
}

fn folder_of(path: Str) -> Str {
  if path.has('/') { path.cut_last('/').0 } else { "" }
}

fn name_of(path: Str) -> Str { path.cut_last('/').1 else path }
fn joined(folder: Str, name: Str) -> Text { "{folder}/{name}".trim_prefix("/") }
fn overlap(a: Str, b: Str) -> Bool { "{a}/".starts_with("{b}/") or "{b}/".starts_with("{a}/") }
fn is_in_discard(path: Str) -> Bool { path.starts_with("Discard/") }
fn without_labels(path: Str) -> Text { path.split('/').map(name => name.cut(' ').0).join("/") }

fn changed_path(path: Str, folder: Folder?, name: Name?) -> Text {
  joined(folder?.path else folder_of(path), name?.name else name_of(path))
}

fn Known.kept(self) -> List<Text> { @stand_ins.filter(path => not is_in_discard(path)) }
fn Known.is_discarded(self) -> Bool { @kept().is_empty() and not @stand_ins.is_empty() }

fn Known.has_left_its_place(self) -> Bool { not @kept().is_empty() and not @kept().has(@shown) }

// A label goes on standing for a folder or a name, as long as the video has that on its drive.
fn Known.with_video(self, video: Video) -> Known {
  shown = joined(
    folder_of(if folder_of(video.path) == folder_of(@video.path) { @shown } else { video.path }),
    name_of(if name_of(video.path) == name_of(@video.path) { @shown } else { video.path }),
  )
  Known { ..self, video, shown }
}

// The video gets its stand-in's folder and its name, but only if the owner has changed them.
fn Known.wanted(self) -> Text {
  [path] = @kept() else return @video.path
  joined(
    folder_of(if folder_of(path) == folder_of(@shown) { @video.path } else { path }),
    name_of(if name_of(path) == name_of(@shown) { @video.path } else { path }),
  )
}

// Starts with two drives whose names clash, one of which has a Discard folder of its own.
pub fn Model.start() -> Model {
  var model = Model {}
  make_folders(["Reel"])
  for path in ["a", "b", "e/x"] { model.film(:red, path) }
  for path in ["a/x", "b", "Discard/a"] { model.film(:blue, path) }
  for drive in Drive.all {
    _ = standin("add tree {drive.folder}")
    _ = model.sync(drive)
  }

  model
}

fn Model.film(edit self, drive: Drive, path: Str) {
  @last_size += 1
  write_file("{drive.folder}/{path}", "x".repeat(@last_size))
  @videos.retain(video => video.drive != drive or video.path != path)
  @videos.push(Video { drive, path, size: @last_size })
}

// The path and the size of each file in the tree.
fn Model.in_tree(self) -> List<(Text, Int)> {
  @known.flat_map(known => known.stand_ins.map(path => (path, known.video.size))) + @strays
}

fn Model.stand_ins(self) -> List<Text> { @in_tree().map(((path, _)) => path) }

fn Model.size_at(self, path: Str) -> Int {
  @in_tree().first_where(((at, _)) => at == path)?.1 else panic("a stand-in is there")
}

fn Model.take_out_of_tree(edit self, gone: Str) {
  remove_empty_folders("tree")
  for edit known in @known { known.stand_ins.retain(path => path != gone) }
  @strays.retain(((path, _)) => path != gone)
}

fn Model.stand_in(self, which: Which) -> Text? {
  all = @stand_ins()
  if all.is_empty() { none } else { all[which % all.size] }
}

fn Model.video(self, which: Which) -> Video? {
  if @videos.is_empty() { none } else { @videos[which % @videos.size] }
}

fn Model.has_room(self, drive: Drive, path: Str) -> Bool {
  not @videos.any(video => video.drive == drive and overlap(video.path, path))
}

// Does nothing if the act makes no sense just now.
fn Model.perform(edit self, act: Act) {
  match act {
    :drag_stand_in(which, folder, name) => {
      from = @stand_in(which) else return
      @drag_in_tree(from, changed_path(from, folder, name))
    }
    :drag_folder_of(which, to) => {
      path = @stand_in(which) else return
      if [folder_of(path), to.path].any(folder => folder is "" | "Discard") { return }
      @drag_in_tree(folder_of(path), to.path)
    }
    :copy_stand_in(which, folder, name) => {
      from = @stand_in(which) else return
      to = joined(folder.path, name.name)
      if @stand_ins().any(path => overlap(path, to)) { return }
      duplicate("tree/{from}", "in hand")
      drag("in hand", "tree/{to}")
      if @strays.any(((path, _)) => path == from) { @strays.push((to, @size_at(from))) }
      for edit known in @known {
        if known.stand_ins.has(from) { known.stand_ins.push(to) }
      }
    }
    :erase_stand_in(which) => {
      erased = @stand_in(which) else return
      erase("tree/{erased}")
      @take_out_of_tree(erased)
    }
    :trash_stand_in(which) => {
      path = @stand_in(which) else return
      @last_trashed += 1
      drag("tree/{path}", "trash/{@last_trashed}")
      @trash.push(Trashed { number: @last_trashed, path, size: @size_at(path) })
      for edit known in @known {
        if known.stand_ins.has(path) { known.trashed.push(@last_trashed) }
      }

      @take_out_of_tree(path)
    }
    :restore_stand_in(which, folder, name) => {
      if @trash.is_empty() { return }
      restored = @trash[which % @trash.size]
      to = changed_path(restored.path, folder, name)
      if @stand_ins().any(path => overlap(path, to)) { return }
      drag("trash/{restored.number}", "tree/{to}")
      match @known.find_where(known => known.trashed.has(restored.number)) {
        some(at) => @known[at].stand_ins.push(to)
        none => @strays.push((to, restored.size))
      }

      @trash.retain(other => other != restored)
    }
    :retouch(which) => {
      video = @video(which) else return
      @film(video.drive, video.path)
    }
    :retouch_quietly(which) => {
      // As with an edit between the samples, only the ctime shows it.
      video = @video(which) else return
      edit_quietly("{video.drive.folder}/{video.path}", "x")
      @videos[which % @videos.size].was_touched = true
    }
    :add_video(drive, folder, name) => {
      path = joined(folder.path, name.name)
      if @has_room(drive, path) { @film(drive, path) }
    }
    :drag_video(which, folder, name) => {
      video = @video(which) else return
      to = changed_path(video.path, folder, name)
      if not @has_room(video.drive, to) { return }
      drag("{video.drive.folder}/{video.path}", "{video.drive.folder}/{to}")
      remove_empty_folders("./{video.drive.folder}")
      @videos[which % @videos.size] = Video { ..video, path: to, was_touched: true }
    }
    :erase_video(which) => {
      video = @video(which) else return
      erase("{video.drive.folder}/{video.path}")
      remove_empty_folders("./{video.drive.folder}")
      @videos.retain(other => other != video)
    }
    :plug_in(drive) => {
      ran = run_command("sync tree {drive.folder}")
      leftovers = @strays.count(((path, _)) => is_in_discard(path))
      has_problem = @sync(drive)
      expect ran.exit_code == if has_problem { 1 } else { 0 }
      cleared = match leftovers {
        0 => ""
        1 => "Cleared 1 file from Discard.\n"
        else => "Cleared {leftovers} files from Discard.\n"
      }

      expect ran.stdout.ends_with("{cleared}{standin("status tree")}")
      expect ran.stdout.contains("Cleared") == (leftovers > 0)
      for path in all_in("tree/Discard") {
        expect @stand_ins().any(stand_in => overlap(stand_in, "Discard/{path}"))
      }
    }
    :ask_for(which, with_its_folder) => {
      path = @stand_in(which) else return
      named = if with_its_folder and path.has('/') { folder_of(path) } else { path[..] }
      ran = run_command("fetch tree 'tree/{named}' --to Reel")
      is_recorded = @ask_for(named)
      expect ran.exit_code == if is_recorded { 0 } else { 1 }
      expect standin("where tree tree").lines().filter(line => line.contains(" is on ")).join("\n")
        == @whereabouts().join("\n")
    }
    :cancel(which) => {
      path = @stand_in(which) else return
      ran = run_command("fetch tree 'tree/{path}' --cancel")
      asked = @known.first_where(known => known.stand_ins.has(path))
      expect ran.exit_code == if asked is none { 1 } else { 0 }
      if asked is some(known) { _ = @requests.swap_remove(known.video.size) }
    }
    :empty_reel => {
      erase("Reel")
      make_folders(["Reel"])
      @fetched.clear()
    }
  }
}

fn Model.whereabouts(self) -> List<Text> {
  @known
    .flat_map(known => known.stand_ins.map(path => (path, known.video)))
    .sorted_by(((path, _)) => path[..])
    .map(((path, video)) => "{path} is on {video.drive.folder}, at {video.path}")
}

// Returns false if the request should be refused.
fn Model.ask_for(edit self, named: Str) -> Bool {
  if @strays.any(((path, _)) => path == named) { return false }
  var requests = copy @requests
  for known in @known {
    copies = known.stand_ins.filter(path => overlap(path, named)).sorted()
    chosen = copies.first_where(path => path == known.shown)
      else copies.last_where(path => not is_in_discard(path))
      else copies.last()
      else continue
    requests[known.video.size] = "{name_of(named)}{chosen.trim_prefix(named)}"
  }

  if requests.any((a, one) => requests.any((b, other) => a != b and overlap(one, other))) {
    return false
  }

  @requests = requests
  true
}

// Returns true if a request was dropped, or has to wait.
fn Model.fetch(edit self, drive: Drive) -> Bool {
  var has_problem = false
  for known in @known.filter(each => each.video.drive == drive) {
    path = @requests.swap_remove(known.video.size) else continue
    match @what_became_of(known.video) {
      none => has_problem = true
      some(now) if @fetched.has((path, now.size)) => {}
      some(now) if @fetched.any(((other, _)) => overlap(other, path)) => {
        @requests[now.size] = path
        has_problem = true
      }
      some(now) => @fetched.push((path, now.size))
    }
  }

  has_problem
}

fn Model.drag_in_tree(edit self, from: Str, to: Str) {
  if @stand_ins().any(path => overlap(path, to) and not overlap(path, from)) { return }
  drag("tree/{from}", "in hand")
  remove_empty_folders("tree")
  drag("in hand", "tree/{to}")
  for edit known in @known {
    for edit path in known.stand_ins {
      if overlap(path, from) { path = "{to}{path.trim_prefix(from)}" }
    }
  }

  for edit stray in @strays {
    if overlap(stray.0, from) { stray.0 = "{to}{stray.0.trim_prefix(from)}" }
  }
}

// Returns true if the sync should report a problem.
fn Model.sync(edit self, drive: Drive) -> Bool {
  for edit known in @known {
    if not known.is_discarded() { known.stand_ins = known.kept() }
  }

  missed_one = @fetch(drive)
  kept_one = @take_in_and_delete(drive)
  held_one_up = @make_moves(drive)
  for video in @videos {
    if video.drive == drive and not @known.any(known => known.video == video) {
      @known.push(Known { video, shown: video.path, stand_ins: [] })
    }
  }

  @find_new_stand_ins()
  @strays.retain(((path, _)) => not is_in_discard(path))
  missed_one or kept_one or held_one_up
}

// A video is known wherever it has been moved. A new one in its place passes for an edit of it.
fn Model.what_became_of(self, before: Video) -> Video? {
  if @videos.first_where(video => video.size == before.size) is some(same) { return same }
  in_its_place =
    try @videos.first_where(video => video.drive == before.drive and video.path == before.path)
  if @known.any(known => known.video.size == in_its_place.size) { none } else { in_its_place }
}

// Returns true if a discarded video was kept. Any video that's left out of `known` here starts
// afresh, with a new stand-in.
fn Model.take_in_and_delete(edit self, drive: Drive) -> Bool {
  var remaining = @known.filter(known => known.video.drive != drive)
  var deleted = List<Video>(), kept_one = false
  for known in @known.filter(each => each.video.drive == drive) {
    now = @what_became_of(known.video) else continue
    if known.is_discarded() {
      if now != known.video {
        kept_one = true
      } else if @requests.has(now.size) {
        remaining.push(known)
      } else {
        deleted.push(now)
      }
    } else if now.path == known.video.path or known.has_left_its_place() {
      var updated = known.with_video(Video { ..now, was_touched: false })
      if now != known.video { updated.trashed.clear() }
      remaining.push(updated)
    }
  }

  @videos.retain(video => not deleted.has(video))
  for edit video in @videos {
    if video.drive == drive { video.was_touched = false }
  }

  @known = remaining
  kept_one
}

// Returns true if a move had to wait.
fn Model.make_moves(edit self, drive: Drive) -> Bool {
  asked = @known.filter(known => known.video.drive == drive and known.wanted() != known.video.path)

  // Nothing says which of two moves to the same place is made, so the program may choose.
  on_drive = sizes_in("./{drive.folder}")
  var moving = asked.filter(known => {
    not on_drive.has((known.video.path, known.video.size))
      or asked.all(other => other == known or not overlap(other.wanted(), known.wanted()))
  })

  for _ in asked {
    staying = @videos.filter(video => {
      video.drive == drive and not moving.any(known => known.video == video)
    })

    moving.retain(known => not staying.any(video => overlap(video.path, known.wanted())))
  }

  for edit known in @known {
    if known.video.drive != drive or (asked.has(known) and not moving.has(known)) { continue }
    [stand_in] = known.kept() else continue
    wanted = known.wanted()
    for edit video in @videos {
      if video == known.video { video.path = wanted }
    }

    known.video.path = wanted
    known.shown = stand_in
  }

  moving.size < asked.size
}

// A new stand-in has its video's path. Only if that's taken, or in Discard, does it get a label.
fn Model.find_new_stand_ins(edit self) {
  in_tree = sizes_in("tree")
  standing = in_tree.filter(found => not @strays.has(found))
  for edit known in @known {
    if not known.stand_ins.is_empty() { continue }
    known.stand_ins = standing.filter(((_, size)) => size == known.video.size).map(found => found.0)
    expect known.stand_ins.size == 1
    known.shown = known.stand_ins[0]

    own = known.video.path
    is_taken = in_tree.any(((path, _)) => path != known.shown and overlap(path, own))
    expect (known.shown != own) == (is_taken or is_in_discard(own))
    expect without_labels(known.shown) == without_labels(own) and not is_in_discard(known.shown)
  }
}

fn Known.waiting(self) -> Text? {
  if @is_discarded() { return "delete {@video.path} ({@video.size} B)" }
  if @kept().size > 1 and @has_left_its_place() {
    copies = @kept().sorted().join(", ")
    return "move {@video.path}, once just one of these is left: {copies}"
  }

  if @wanted() == @video.path { none } else { "move {@video.path} -> {@wanted()}" }
}

fn Model.status(self) -> List<Text> {
  var lines = List<Text>()
  for drive in Drive.all {
    own = @known.filter(known => known.video.drive == drive)
    waiting = own.filter_map(known => known.waiting()) + own.filter_map(known => {
      "fetch {known.video.path} -> Reel/{try @requests.get(known.video.size)} ({known.video.size} B)"
    })

    lines.push(
      if waiting.is_empty() {
        "{drive.folder} has nothing waiting."
      } else {
        "{drive.folder} has {waiting.size.with_noun("change")} waiting:"
      }
    )
    lines.append(waiting.sorted().map(line => "  {line}"))
  }

  copies = @known
    .filter(known => known.stand_ins.has(known.shown))
    .flat_map(known => known.stand_ins.filter(path => path != known.shown))
  spare = copies + @strays.map(((path, _)) => path)
  if not spare.is_empty() {
    lines.push("These are in the tree, but stand for nothing and are left alone:")
    lines.append(spare.sorted().map(path => "  {path}"))
  }

  lines
}

// What `status` prints, with its lists of copies sorted, since nothing says what order they're in.
fn printed_status() -> List<Text> {
  var lines = standin("status tree").lines().map(line => match line.cut_text("left: ") {
    (start, some(copies)) => "{start}left: {copies.split_text(", ").list().sorted().join(", ")}"
    (_, none) => copy line
  })

  if lines.find_where(line => line.ends_with("left alone:")) is some(at) { lines[at + 1..].sort() }
  lines
}

pub fn Model.play(edit self, act: Act) {
  _ = tasks.sleep(1s)
  @perform(act)

  expect sizes_in("tree") == @in_tree().sorted()
  expect sizes_in("Reel") == @fetched.sorted()
  for drive in Drive.all {
    videos = @videos.filter(video => video.drive == drive).map(video => (video.path, video.size))
    expect sizes_in("./{drive.folder}") == videos.sorted()
  }

  expect printed_status() == @status()
}
