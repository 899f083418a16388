// Why the search finds the groups.
//
// A lemma's lists have no size limit, but a place's number has to fit in a Size to be looked for
// among the members. The prover assumes that limit in this package's folder, and not in an
// importer's. So an importer's release depends on each `Size.max_items()` here, though our own
// proof would pass without it. test/release.sh finds one that's missing.

part of groups

proof fn reaches_in(places: [Place], moves: [(Str, Str)], a: Int, b: Int, steps: StepCount) {
  require is_within(places, moves, a, b, steps.count)
  claim can_reach(places, moves, a, b)
}

proof fn reaches_itself(places: [Place], moves: [(Str, Str)], a: Int) {
  claim can_reach(places, moves, a, a)
}

proof fn reaches_further(places: [Place], moves: [(Str, Str)], a: Int, via: Int, b: Int) {
  require can_reach(places, moves, a, via), are_joined(places, moves, via, b)
  claim can_reach(places, moves, a, b)

  prove every steps: StepCount {
    if is_within(places, moves, a, via, steps.count) { can_reach(places, moves, a, b) }
  } by {
    reaches_in(places, moves, a, b, StepCount { count: max(steps.count, 0) + 1 })
  }
}

// The caller's moves between places with a share are the layout's open ones.
proof fn move_joins(layout: Layout, moves: [(Str, Str)], a: Size, b: Size) {
  require layout.has_just(moves), max(a, b) < layout.places.size
  claim a == b or are_joined(layout.places, moves, a, b) == layout.is_open(a, b)
}

// If no move leads out of some places, no number of moves does.
proof fn stays_inside(members: [Size], places: [Place], moves: [(Str, Str)], a: Size, b: Size) {
  require places.size <= Size.max_items()  // For importers, as the top of this file says.
  require is_closed(members, places, moves), members.has(a), can_reach(places, moves, a, b)
  claim members.has(b)

  prove every steps: StepCount {
    if is_within(places, moves, a, b, steps.count) { members.has(b) }
  } by {
    steps_stay_inside(members, places, moves, a, b, steps.count)
  }
}

spec fn is_closed(members: [Size], places: [Place], moves: [(Str, Str)]) -> Bool {
  every a in members {
    every b in 0..places.size {
      if are_joined(places, moves, a, b) { members.has(b) }
    }
  }
}

proof fn steps_stay_inside(
  members: [Size],
  places: [Place],
  moves: [(Str, Str)],
  a: Size,
  b: Size,
  steps: Int,
) {
  require places.size <= Size.max_items()  // For importers, as the top of this file says.
  require is_closed(members, places, moves), members.has(a), is_within(places, moves, a, b, steps)
  claim members.has(b)
  decreases max(steps, 0)

  if steps > 0 {
    prove every via in 0..places.size {
      if is_within(places, moves, a, via, steps - 1) { members.has(via) }
    } by {
      steps_stay_inside(members, places, moves, a, via, steps - 1)
    }
  }
}

// Every move can be made both ways, so places that reach each other reach the same others.
proof fn reach_the_same(places: [Place], moves: [(Str, Str)], a: Int, b: Int, c: Int) {
  require can_reach(places, moves, a, b)
  claim can_reach(places, moves, c, a) == can_reach(places, moves, c, b)

  prove every steps: StepCount {
    if is_within(places, moves, a, b, steps.count) {
      can_reach(places, moves, c, a) == can_reach(places, moves, c, b)
    }
  } by {
    steps_reach_the_same(places, moves, a, b, c, steps.count)
  }
}

proof fn steps_reach_the_same(
  places: [Place],
  moves: [(Str, Str)],
  a: Int,
  b: Int,
  c: Int,
  steps: Int,
) {
  require is_within(places, moves, a, b, steps)
  claim can_reach(places, moves, c, a) == can_reach(places, moves, c, b)
  decreases max(steps, 0)

  if steps > 0 {
    prove every via in 0..places.size {
      if is_within(places, moves, a, via, steps - 1) and are_joined(places, moves, via, b) {
        can_reach(places, moves, c, a) == can_reach(places, moves, c, b)
      }
    } by {
      steps_reach_the_same(places, moves, a, via, c, steps - 1)
      if can_reach(places, moves, c, via) { reaches_further(places, moves, c, via, b) }
    }
  }
}

proof fn reaches_back(places: [Place], moves: [(Str, Str)], a: Int, b: Int) {
  require can_reach(places, moves, a, b)
  claim can_reach(places, moves, b, a)

  reach_the_same(places, moves, a, b, b)
}

proof fn makes_a_group(names: [Text], layout: Layout, moves: [(Str, Str)], start: Size) {
  spec places = layout.places

  require start < places.size
  require every name in names { has_place(layout.places, name) }
  require every at, place in places { names.has(place.name) == can_reach(places, moves, start, at) }
  require every place in places {
    if names.has(place.name) { place.share > 0 }
  }

  claim is_group(names, places, moves)

  prove every a, first in places {
    every b, second in places {
      if names.has(first.name) { names.has(second.name) == can_reach(places, moves, a, b) }
    }
  } by {
    reaches_back(places, moves, start, a)
    if can_reach(places, moves, start, b) { reach_the_same(places, moves, start, b, a) }
  }
}

// A place that's reached from outside the groups isn't in one.
proof fn is_apart(
  groups: [List<Text>],
  places: [Place],
  moves: [(Str, Str)],
  start: Size,
  at: Size,
) {
  require start < places.size, at < places.size, can_reach(places, moves, start, at)
  require every names in groups { is_group(names, places, moves) }
  require groups.count(names => names.has(places[start].name)) == 0
  claim groups.count(names => names.has(places[at].name)) == 0

  reaches_back(places, moves, start, at)
}

proof fn one_group_is_connected(groups: [List<Text>], places: [Place], moves: [(Str, Str)]) {
  require are_the_groups(groups, places, moves)
  claim (groups.size <= 1) == is_connected(places, moves)

  // If all could reach each other, the first two groups would both have every place.
  if groups.size > 1 and is_connected(places, moves) {
    prove every g in 0..2 {
      every place in places {
        if place.share > 0 { groups[g].has(place.name) }
      }
    } by {
      prove any first in places { first.name == groups[g][0] and first.share > 0 }
    }
  }
}
