fn plan_of(pairs: [(Str, Str)], staying: [Str] = []) -> Plan {
  var space = Space.new(), moves = List<Move>()
  for path in staying { space.add(Place.of(path)) }
  for id, (from, to) in pairs {
    moves.push(Move { id: FileId(id), from: Place.of(from), to: Place.of(to) })
  }

  make(moves, space)
}

fn parked(pairs: [(Str, Str)]) -> List<Int> { plan_of(pairs).to_park.map(id => Int(id)) }

test "only the files that are in the way are parked" {
  expect parked([("a", "x/a"), ("b", "x/b")]) == []
  expect parked([("a", "b"), ("b", "c")]) == [1]
  expect parked([("a", "b"), ("b", "a")]) == [0, 1]
  expect parked([("a", "a/a")]) == [0] and parked([("a/a", "a")]) == [0]
  expect parked([("ñ/a", "Ñ/a")]) == [0]
}

test "a long chain that ends at a real file doesn't start" {
  names = List.filled_by(20_001, number => "{number}")
  chain = List.filled_by(20_000, at => (names[at][..], names[at + 1][..]))
  plan = plan_of(chain, staying: ["20000"])
  expect plan.blocked.size == 20_000 and plan.ready.is_empty() and plan.to_park.is_empty()
}

table Spot | path: Str {
  a        | "a"
  b        | "b"
  c        | "c"
  in_a     | "a/a"
  in_b     | "b/a"
  deep     | "a/a/a"
}

fn clashes(path: Str, others: [Text]) -> Bool {
  others.any(other => "{other}/".starts_with("{path}/") or "{path}/".starts_with("{other}/"))
}

test "every move that's ready finds its place free" (files: List<(Spot, Spot?)>) {
  var on_drive = List<Text>(), pairs = List<(Str, Str)>(), staying = List<Str>()
  for (from, to) in files {
    if clashes(from.path, on_drive) { continue }
    on_drive.push(from.path)
    if to is some(spot) and spot != from {
      pairs.push((from.path, spot.path))
    } else {
      staying.push(from.path)
    }
  }

  plan = plan_of(pairs, staying)
  expect plan.ready.size + plan.blocked.size == pairs.size
  for move in plan.ready {
    if plan.to_park.has(move.id) { on_drive.retain(path => path != move.from.path()) }
  }

  // No place is freed here, since recovery from a crash relies on none being used twice.
  for move in plan.ready {
    expect not clashes(move.to.path(), on_drive)
    on_drive.push(move.to.path())
  }

  var final = staying.map(path => copy path)
  final.append(pairs.map(((_, to)) => copy to))
  has_clash = any at in 0..final.size { clashes(final[at], final[..at]) }
  expect plan.blocked.is_empty() == not has_clash
}

test "of two moves to one place, one is made" {
  plan = plan_of([("a", "c"), ("b", each("c", "c/b"))])
  expect plan.ready.size == 1 and plan.blocked.size == 1
}
