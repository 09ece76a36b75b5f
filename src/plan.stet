// Arranges a drive's moves so that none needs a place that's taken. Files that are in the way of a
// move are parked first. After that the moves don't depend on each other, even if they were a swap.
import ./catalog { FileId }
import ./places { Place, Space }

pub data Move { id: FileId, from: Place, to: Place }

pub data Plan {
  ready: List<Move>,
  to_park: List<FileId>,  // some of those that are ready
  blocked: List<Move>,    // Something that stays on the drive has their place.
}

// `staying` is everything on the drive that isn't among the moves.
pub fn make(moves: [Move], take staying: Space) -> Plan {
  blocked = blocked_ids(moves, staying)
  ready = moves.filter(move => not blocked.has(move.id))

  // On a drive that ignores case, a.mp4 is in the way of its own rename to A.mp4.
  var wanted = Space.new()
  for move in ready { wanted.add(move.to.without_case()) }

  in_the_way = ready.filter(move => not wanted.has_room_for(move.from.without_case()))
  Plan {
    to_park: in_the_way.map(move => move.id),
    blocked: moves.filter(move => blocked.has(move.id)),
    ready,
  }
}

// A file that can't move stays where it is, and so may block others.
fn blocked_ids(moves: [Move], take staying: Space) -> Set<FileId> {
  heading_for = Map.of(moves, move => (move.to, move))
  var blocked = Set<FileId>()
  loop {
    blocked_before = blocked.size
    var taken = copy staying
    for move in moves {
      if blocked.has(move.id) { continue }
      if taken.has_room_for(move.to) {
        taken.add(move.to)
        continue
      }

      // Following the chain here saves a pass for each file in it.
      var stuck = copy move
      while blocked.add(stuck.id) {
        staying.add(stuck.from)
        stuck = heading_for.get(stuck.from) else break
      }
    }

    if blocked.size == blocked_before { return blocked }
  }
}
