// Finds which of the places with a share can reach each other.

part proofs/groups

import ./layout { Layout, Place, has_place, is_listed }

// The caller listed a move between these two places, and both have a share.
pub spec fn are_joined(places: [Place], moves: [(Str, Str)], a: Int, b: Int) -> Bool {
  0 <= a < places.size
    and 0 <= b < places.size
    and places[a].share > 0
    and places[b].share > 0
    and is_listed(moves, places[a].name, places[b].name)
}

pub spec fn is_within(places: [Place], moves: [(Str, Str)], a: Int, b: Int, steps: Int) -> Bool {
  decreases max(steps, 0)

  if steps <= 0 { return a == b }
  any via in 0..places.size {
    is_within(places, moves, a, via, steps - 1) and are_joined(places, moves, via, b)
  }
}

// A number of steps with no upper limit. `any steps: Int` would only cover 64 bits, so a proof
// couldn't always take one more step, as `reaches_further` does. A `spec data`'s Int has no limit.
// The package's own proofs need this just as an importer's do.
pub spec data StepCount { count: Int }

// Some number of listed moves lead from a to b, through places with a share.
pub spec fn can_reach(places: [Place], moves: [(Str, Str)], a: Int, b: Int) -> Bool {
  opaque
  any steps: StepCount { is_within(places, moves, a, b, steps.count) }
}

pub spec fn is_connected(places: [Place], moves: [(Str, Str)]) -> Bool {
  every a, first in places {
    every b, second in places {
      if first.share > 0 and second.share > 0 { can_reach(places, moves, a, b) }
    }
  }
}

// A group names places with a share, and has just those that any one of them can reach.
pub spec fn is_group(names: [Text], places: [Place], moves: [(Str, Str)]) -> Bool {
  names.size > 0
    and (every name in names {
      any place in places { place.name == name and place.share > 0 }
    })
    and every a, first in places {
      every b, second in places {
        if names.has(first.name) { names.has(second.name) == can_reach(places, moves, a, b) }
      }
    }
}

// Each place with a share is in exactly one of the groups.
pub spec fn are_the_groups(groups: [List<Text>], places: [Place], moves: [(Str, Str)]) -> Bool {
  (every names in groups { is_group(names, places, moves) }) and every place in places {
    groups.count(names => names.has(place.name)) == Int(place.share > 0)
  }
}

// Returns the names of the places that have a share, grouped by which can reach each other.
pub fn find(layout: Layout, moves: ProofOnly<[(Str, Str)]>) -> List<List<Text>> {
  spec places = layout.places

  proved require layout.has_just(moves)
  claim are_the_groups(result, places, moves)
  claim (result.size <= 1) == is_connected(places, moves)

  neighbors = layout.neighbors()
  var groups = List<List<Text>>(), is_grouped = List.filled(layout.places.size, false)
  for start in 0..layout.places.size {
    invariant every at, place in places {
      groups.count(names => names.has(place.name)) == Int(is_grouped[at])
    }

    invariant every at, place in places {
      if is_grouped[at] { place.share > 0 } else { at >= start or place.share == 0 }
    }

    if is_grouped[start] or not layout.has_share(start) { continue }
    members = reached_from(start, layout, neighbors, moves)
    names = names_of(members, layout)
    proof makes_a_group(names, layout, moves, start)
    prove every at, place in places {
      if names.has(place.name) { not is_grouped[at] }
    } by {
      is_apart(groups, places, moves, start, at)
    }

    spec was = is_grouped
    for done, member in members {
      invariant every at in 0..places.size {
        is_grouped[at] == (was[at] or members[..done].has(at))
      }

      is_grouped[member] = true
    }

    groups.push(names)
  }

  proof one_group_is_connected(groups, places, moves)
  groups
}

fn names_of(members: [Size], layout: Layout) -> List<Text> {
  proved require every member in members { member < layout.places.size }
  claim every at, place in layout.places { result.has(place.name) == members.has(at) }
  claim every name in result { has_place(layout.places, name) }

  members.sorted().map(member => layout.places[member].name)
}

fn reached_from(
  start: Size,
  layout: Layout,
  neighbors: [List<Size>],
  moves: ProofOnly<[(Str, Str)]>,
) -> List<Size> {
  spec places = layout.places

  proved require layout.has_just(moves) and layout.has_neighbors(neighbors)
  proved require start < places.size and places[start].share > 0
  claim every member in result { member < places.size and places[member].share > 0 }
  claim every at in 0..places.size { result.has(at) == can_reach(places, moves, start, at) }

  proof reaches_itself(places, moves, start)
  var found = Set.of([start]), pending: List<Size> = [start]

  // Each place is pending at most once.
  for explored in 0..layout.places.size {
    invariant found.has(start)
    invariant every member in pending { found.has(member) }
    invariant every member in found {
      member < places.size and places[member].share > 0 and can_reach(places, moves, start, member)
    }

    invariant every member in found {
      pending.has(member) or is_explored(member, found, layout, neighbors)
    }

    invariant found.size == explored + pending.size and found.size <= places.size

    place = pending.pop() else break
    for done, neighbor in neighbors[place] {
      invariant found.has(start) and found.has(place)
      invariant found.size == explored + 1 + pending.size
      invariant every member in pending { found.has(member) }
      invariant every member in found {
        member < places.size
          and places[member].share > 0
          and can_reach(places, moves, start, member)
      }

      invariant every member in found {
        member == place or pending.has(member) or is_explored(member, found, layout, neighbors)
      }

      invariant every at in 0..done {
        places[neighbors[place][at]].share == 0 or found.has(neighbors[place][at])
      }

      if layout.has_share(neighbor) and found.add(neighbor) {
        proof move_joins(layout, moves, place, neighbor)
        proof reaches_further(places, moves, start, place, neighbor)
        pending.push(neighbor)
      }
    }

    proof pigeonhole_in_range(found.keys(), member => member, 0, places.size)
  }

  prove every a in found {
    every b in 0..places.size {
      if are_joined(places, moves, a, b) { found.has(b) }
    }
  } by {
    move_joins(layout, moves, a, b)
  }

  members = found.keys()
  prove every at in 0..places.size {
    if can_reach(places, moves, start, at) { members.has(at) }
  } by {
    stays_inside(members, places, moves, start, at)
  }

  members
}

spec fn is_explored(
  place: Size,
  found: Set<Size>,
  layout: Layout,
  neighbors: [List<Size>],
) -> Bool {
  place < neighbors.size and every neighbor in neighbors[place] {
    neighbor < layout.places.size and (layout.places[neighbor].share == 0 or found.has(neighbor))
  }
}
