// How a fetch that's waiting for the tree tells a sync which videos not to delete. It lists them in
// a file that counts only while it's locked, so a fetch that's killed holds nothing up.
//
// The file has 8-byte words: a mark that the list is complete, and then lasting ids in order. Until
// then it holds every video. The files are numbered from 0, and are used again and never removed.
import io
import ./catalog { LastingId }
import ./places { state_folder }

const word_bytes = 8
const complete = 1

pub type Hold { file: io.File }

fn path_of(number: Int) -> Text { "{state_folder}/hold-{number}" }

// Holds every video until it's narrowed or dropped. Returns none if there's no tree there.
pub fn hold_all(tree_path: Path) -> Hold? {
  claim before io.Folder.open_to_write(_, path, _, _, _) { path.starts_with(".standin/hold-") }
  claim never uses files except [
    files.read,
    io.File.lock,
    io.File.resize,
    io.Folder.open_to_edit,
    io.Folder.open_to_write,
  ]

  top = io.Folder.open_to_edit(tree_path)
  var number = 0
  loop {
    path = path_of(number)
    number += 1
    file = top.open_to_write(path, durable: false) catch e {
      if e.reason is :missing { return none }
      if e.reason is :denied and top.exists(path) { continue }  // It's another user's.
      fail e
    }

    if try_lock(file, shared: false) {
      file.resize(0)
      return Hold { file }
    }
  }
}

fn try_lock(file: io.File, shared: Bool) -> Bool {
  file.lock(0s, shared) catch io.Error { reason: :busy, .. } { return false }
  true
}

pub fn Hold.narrow_to(self, lasting_ids: [LastingId]) {
  claim never uses files except [io.File.write_at]

  var words = List<u8>()
  for id in lasting_ids.map(id => u64.wrap(Int(id))).sorted() { words.extend(id.be_bytes()) }
  @file.write_at(word_bytes, words)
  @file.write_at(0, u64(complete).be_bytes())
}

// Whether any fetch holds this video, in the tree at `top`.
pub fn is_held(top: io.Folder, lasting_id: LastingId) -> Bool {
  var number = 0
  loop {
    file = top.open(path_of(number)) catch io.Error { reason: :missing, .. } { return false }
    if not try_lock(file, shared: true) and may_list(file, u64.wrap(Int(lasting_id))) {
      return true
    }

    number += 1
  }
}

// It's asked before each deletion, so it reads only a few words of a long list.
fn may_list(file: io.File, id: u64) -> Bool {
  if word_at(file, 0) != complete { return true }
  var low = 1, high = file.size() / word_bytes
  while low < high {
    middle = (low + high) / 2
    word = word_at(file, middle) else return true  // Another fetch has just begun.
    if word == id { return true }
    if word < id { low = middle + 1 } else { high = middle }
  }

  false
}

fn word_at(file: io.File, index: Int) -> u64? {
  file.read_exact(index * word_bytes, word_bytes)?.be64(0)
}
