// Lemmas about how a round's heights depend on its loops and its references.
part of datum

// Placing a network moves all of its points alike, so it changes no loop's rises.
proof fn placing_keeps_rises(
  found: Heights,
  networks: [Levels],
  own: Levels,
  circuit: Loop,
  added: [Mm],
) {
  require every levels in networks { is_moved_whole(levels, found) }
  require network.is_kept(own, networks), network.follow(own, circuit, added)
  require every point: Text { own.has(point) == circuit.visits(point) }
  claim network.follow(found, circuit, added)

  prove is_moved_whole(own, found)
  prove every point, _ in found {
    every at in 0..circuit.setups.size {
      if circuit.reaches(point, at) { own.has(point) }
    }
  }
}

proof fn same_mean_offset(levels: Levels, a: Heights, b: Heights) {
  require every point, _ in levels { a.get(point) == b.get(point) }
  require offsets_in(levels, a) returns _, offsets_in(levels, b) returns _
  claim offsets_in(levels, a).values().size == offsets_in(levels, b).values().size
  claim units.rounded_mean(offsets_in(levels, a).values())
    == units.rounded_mean(offsets_in(levels, b).values())

  prove every name: Text {
    offsets_in(levels, a).get(name) == offsets_in(levels, b).get(name)
  }

  permutation_of_equal_maps(offsets_in(levels, a), offsets_in(levels, b))
}

proof fn same_tie(networks: [Levels], a: Heights, b: Heights, point: Str) {
  require networks.size <= Size.max_items(), network.are_separate(networks)
  require every name: Text {
    if network.any_has(networks, name) { a.get(name) == b.get(name) }
  }

  require tie(networks, a) returns _, tie(networks, b) returns _
  claim tie(networks, a).get(point) == tie(networks, b).get(point)

  if networks.first_where(levels => levels.has(point)) is some(levels) {
    same_mean_offset(levels, a, b)
  }
}

// A height doesn't depend on the order of the references, or on those that the book doesn't visit.
pub proof fn same_height(loops: [Loop], tolerance: Tolerance, a: Heights, b: Heights, point: Str) {
  require loops.size <= Size.max_items()
  require every circuit in loops {
    every name: Text {
      if circuit.visits(name) { a.get(name) == b.get(name) }
    }
  }

  require heights(loops, tolerance, a) returns _, heights(loops, tolerance, b) returns _
  claim heights(loops, tolerance, a).get(point) == heights(loops, tolerance, b).get(point)

  same_tie(network.join(closure.closed_loops(loops, tolerance)).networks, a, b, point)
}
