// Why the search gives the shortest trip.
//
// A lemma's lists have no size limit, but `min` is ordinary code, whose lists do. The prover
// assumes that limit in this package's folder, and not in an importer's. So an importer's release
// depends on each `Size.max_items()` here, though our own proof would pass without it.
// test/release.sh finds one that's missing.

part of trips

// The distances out of its two ends say whether a move is allowed.
spec fn tell_allowed_moves(distances_out: [Size?], layout: Layout) -> Bool {
  distances_out.size == layout.places.size and every from in 0..distances_out.size {
    every to in 0..distances_out.size {
      is_allowed(layout, from, to)
        == (layout.has_move(from, to)
          and is_allowed_by_distance(distances_out[from], distances_out[to]))
    }
  }
}

spec fn are_moves_left(moves_left: [Size?], layout: Layout, end: Size) -> Bool {
  moves_left.size == layout.places.size and every from in 0..moves_left.size {
    every moves: Size {
      arrives_within(layout, from, end, moves) == is_at_most(moves_left, from, moves)
    }
  }
}

proof fn distances_tell(layout: Layout, distances_out: [Size?]) {
  require distances_out.size == layout.places.size, are_distances_out(distances_out, layout)
  claim tell_allowed_moves(distances_out, layout)

  prove every from in 0..distances_out.size {
    every to in 0..distances_out.size {
      if layout.has_move(from, to) {
        is_allowed(layout, from, to)
          == is_allowed_by_distance(distances_out[from], distances_out[to])
      }
    }
  } by {
    // Just the places with a share are at 0.
    ways_out.leaves_within_its_distance(layout, distances_out, from, 0)
    if not layout.has_share(from) {
      ways_out.shortest_ways_lead_nearer(layout, distances_out, from, to)
    }
  }
}

// Each place's list has just the places with an allowed move to it.
spec fn lead_by_allowed_moves(leading_to: [List<Size>], layout: Layout) -> Bool {
  leading_to.size == layout.places.size and every from in 0..leading_to.size {
    every to in 0..leading_to.size { leading_to[to].has(from) == is_allowed(layout, from, to) }
  }
}

proof fn distance_is_fewest(
  layout: Layout,
  leading_to: [List<Size>],
  is_goal: [Bool],
  ways: Ways,
  end: Size,
  from: Size,
  moves: Int,
) {
  spec size = layout.places.size
  spec moves_left = ways.distances

  require moves_left.size == size, leading_to.size == size, is_goal.size == size, from < size
  require are_ways(ways, leading_to, is_goal)
  require every at in 0..size { is_goal[at] == (at == end) }
  require lead_by_allowed_moves(leading_to, layout)

  claim arrives_within(layout, from, end, moves) == is_at_most(moves_left, from, moves)

  decreases max(moves, 0)

  if moves > 0 {
    prove every to in 0..size {
      arrives_within(layout, to, end, moves - 1) == is_at_most(moves_left, to, moves - 1)
    } by {
      distance_is_fewest(layout, leading_to, is_goal, ways, end, to, moves - 1)
    }
  }
}

proof fn distances_are_moves_left(
  layout: Layout,
  leading_to: [List<Size>],
  is_goal: [Bool],
  ways: Ways,
  end: Size,
) {
  spec size = layout.places.size
  spec moves_left = ways.distances

  require moves_left.size == size, leading_to.size == size, is_goal.size == size
  require are_ways(ways, leading_to, is_goal)
  require every at in 0..size { is_goal[at] == (at == end) }
  require lead_by_allowed_moves(leading_to, layout)

  claim are_moves_left(moves_left, layout, end)
  claim every from in 0..size {
    if can_arrive(layout, from, end) { moves_left[from] is not none }
  }

  prove every from in 0..size {
    every moves: Size {
      arrives_within(layout, from, end, moves) == is_at_most(moves_left, from, moves)
    }
  } by {
    distance_is_fewest(layout, leading_to, is_goal, ways, end, from, moves)
  }

  prove every from in 0..size {
    every moves: StepCount {
      if arrives_within(layout, from, end, moves.count) { moves_left[from] is not none }
    }
  } by {
    distance_is_fewest(layout, leading_to, is_goal, ways, end, from, moves.count)
  }
}

// Some allowed move leads one nearer, and none leads nearer than that.
proof fn first_is_chosen(
  layout: Layout,
  moves_left: [Size?],
  end: Size,
  at: Size,
  left: Size,
  nearer: [Size],
) {
  require are_moves_left(moves_left, layout, end),
    at < layout.places.size,
    moves_left[at] == left + 1
  require nearer.size <= Size.max_items()  // For importers, as the top of this file says.
  require every to in nearer { to < layout.places.size }
  require every to in 0..layout.places.size {
    nearer.has(to) == (is_allowed(layout, at, to) and moves_left[to] == left)
  }

  claim nearer.min() is some(first) and is_first_choice(layout, at, first, end, left)

  prove arrives_within(layout, at, end, left + 1) and not arrives_within(layout, at, end, left)
}

proof fn arrives_in(layout: Layout, from: Size, end: Size, moves: StepCount) {
  require arrives_within(layout, from, end, moves.count)
  claim can_arrive(layout, from, end)
}

proof fn arrives_from_further(layout: Layout, from: Size, to: Size, end: Size) {
  require is_allowed(layout, from, to), can_arrive(layout, to, end)
  claim can_arrive(layout, from, end)

  prove every moves: StepCount {
    if arrives_within(layout, to, end, moves.count) { can_arrive(layout, from, end) }
  } by {
    arrives_in(layout, from, end, StepCount { count: moves.count + 1 })
  }
}

// The table's way out is made of allowed moves, and leads to a place with a share.
proof fn arrives_by_way_out(chain: Chain, from: Size, end: Size, steps: Int) {
  spec layout = chain.layout()

  require is_in_one_piece(layout), leaves_within(layout, from, steps), steps < layout.places.size
  require end < layout.places.size and layout.has_share(end)

  claim can_arrive(layout, from, end)

  decreases max(steps, 0)

  if not layout.has_share(from) {
    arrives_by_way_out(chain, chain.next_stop(from), end, steps - 1)
    arrives_from_further(layout, from, chain.next_stop(from), end)
  }
}

pub proof fn connected_is_in_one_piece(layout: Layout, moves: [(Str, Str)]) {
  spec places = layout.places

  require layout.has_just(moves), is_connected(places, moves)

  claim is_in_one_piece(layout)

  prove every from in 0..places.size {
    every end in 0..places.size {
      every steps: StepCount {
        if is_within(places, moves, end, from, steps.count) { can_arrive(layout, from, end) }
      }
    }
  } by {
    arrives_by_going_back(layout, moves, from, end, steps.count)
  }
}

proof fn arrives_by_going_back(
  layout: Layout,
  moves: [(Str, Str)],
  from: Size,
  end: Size,
  steps: Int,
) {
  spec places = layout.places

  require layout.has_just(moves), is_within(places, moves, end, from, steps)

  claim can_arrive(layout, from, end)

  decreases max(steps, 0)

  if steps > 0 {
    prove every via in 0..places.size {
      if is_within(places, moves, end, via, steps - 1) and are_joined(places, moves, via, from) {
        can_arrive(layout, from, end)
      }
    } by {
      arrives_by_going_back(layout, moves, via, end, steps - 1)
      if via != from { arrives_from_further(layout, from, via, end) }
    }
  }
}
