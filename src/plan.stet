// Arranges a drive's moves so that none needs a place that's taken. Files that are in the way of a
// move are parked first. After that the moves don't depend on each other, even if they were a swap.
import ./catalog { FileId }
import ./places { Place, Space, clash }

pub data Move { id: FileId, from: Place, to: Place }

pub data Plan {
  ready: List<Move>,
  to_park: List<FileId>,  // some of those that are ready
  blocked: List<Move>,    // Something that stays on the drive has their place.
}

pub spec fn moves_each_once(moves: [Move]) -> Bool {
  every i in 0..moves.size {
    every j in 0..i { moves[i].id != moves[j].id }
  }
}

// Whether the drive could hold all the files where they're wanted.
spec fn is_possible(moves: [Move], staying: Space) -> Bool {
  every move in moves {
    staying.fits(move.to) and every other in moves { other == move or not clash(move.to, other.to) }
  }
}

// `staying` is everything on the drive that isn't among the moves.
pub fn make(moves: [Move], take staying: Space) -> Plan {
  proved require moves_each_once(moves)

  // Each move is either ready just as it was asked for, or blocked. None is if all can be made.
  claim every move in moves { result.ready.has(move) != result.blocked.has(move) }
  claim every move in result.ready + result.blocked { moves.has(move) }
  claim if is_possible(moves, old staying) { result.blocked.is_empty() }

  // Once the parking is done, no file has the place of a move that's ready, or is heading for it.
  claim is_possible(result.ready, old staying)
  claim every move in result.ready {
    every other in result.blocked { not clash(move.to, other.from) }
  }

  claim every move in result.ready {
    every other in result.ready {
      result.to_park.has(other.id) or not clash(move.to.without_case(), other.from.without_case())
    }
  }

  blocked = blocked_ids(moves, staying)
  ready = moves.filter(move => not blocked.has(move.id))

  // On a drive that ignores case, a.mp4 is in the way of its own rename to A.mp4.
  var wanted = Space.new()
  for done, move in ready {
    invariant every place: Place {
      if wanted.fits(place) {
        every earlier in ready[..done] { not clash(earlier.to.without_case(), place) }
      }
    }

    wanted.add(move.to.without_case())
  }

  in_the_way = ready.filter(move => not wanted.has_room_for(move.from.without_case()))
  Plan {
    to_park: in_the_way.map(move => move.id),
    blocked: moves.filter(move => blocked.has(move.id)),
    ready,
  }
}

// Whether `space` is what `before` becomes when the blocked files stay where they are.
spec fn holds_blocked(space: Space, before: Space, moves: [Move], blocked: Set<FileId>) -> Bool {
  every place: Place {
    space.fits(place)
      == (before.fits(place)
        and every move in moves { not blocked.has(move.id) or not clash(move.from, place) })
  }
}

// A file that can't move stays where it is, and so may block others.
fn blocked_ids(moves: [Move], take staying: Space) -> Set<FileId> {
  proved require moves_each_once(moves)
  claim if is_possible(moves, old staying) { result.is_empty() }
  claim every move in moves {
    result.has(move.id)
      or ((old staying).fits(move.to) and every other in moves {
        if result.has(other.id) {
          not clash(other.from, move.to)
        } else {
          other == move or not clash(other.to, move.to)
        }
      })
  }

  heading_for = Map.of(moves, move => (move.to, move))
  var blocked = Set<FileId>()
  loop {
    invariant holds_blocked(staying, old staying, moves, blocked)
    invariant if is_possible(moves, old staying) { blocked.is_empty() }

    blocked_before = blocked.size
    spec at_start = staying
    spec blocked_at_start = blocked
    var taken = copy staying
    for done, move in moves {
      invariant holds_blocked(staying, old staying, moves, blocked)
      invariant if is_possible(moves, old staying) { blocked.is_empty() }
      invariant blocked.size >= blocked_before
      invariant if blocked.size == blocked_before { identical(blocked, blocked_at_start) }
      invariant if blocked.size == blocked_before {
        every place: Place {
          taken.fits(place)
            == (at_start.fits(place)
              and every i in 0..done { blocked.has(moves[i].id) or not clash(moves[i].to, place) })
        }
      }

      invariant if blocked.size == blocked_before {
        every i in 0..done {
          blocked.has(moves[i].id)
            or (at_start.fits(moves[i].to) and every j in 0..i {
              blocked.has(moves[j].id) or not clash(moves[j].to, moves[i].to)
            })
        }
      }

      if blocked.has(move.id) { continue }
      if taken.has_room_for(move.to) {
        taken.add(move.to)
        continue
      }

      // Following the chain here saves a pass for each file in it.
      prove not is_possible(moves, old staying)
      var stuck = copy move
      while blocked.add(stuck.id) {
        invariant moves.has(stuck)
        invariant holds_blocked(staying, old staying, moves, blocked)
        invariant blocked.size > blocked_before
          or (blocked.size == blocked_before and not blocked.has(stuck.id))

        staying.add(stuck.from)
        stuck = heading_for.get(stuck.from) else break
      }
    }

    if blocked.size == blocked_before { return blocked }
  }
}
