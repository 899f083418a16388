// Finds the way for a walker that's sent to a place.
//
// Like any step, a trip leaves the places with no share by a shortest way, and never goes back to
// them. Within that, it takes the fewest moves. Where ways are equally short, each move goes to the
// place that was given first. The table breaks ties differently, so its next stops aren't used.

part proofs/trips

import ./chain { Chain }
import ./distances { Ways, are_ways, is_at_most }
import ./groups { StepCount, are_joined, is_connected, is_within }
import ./layout { Layout, has_place }
import ./problem { Problem }
import ./ways_out { are_distances_out, is_shortest_way, leaves_within }

pub spec fn is_allowed(layout: Layout, from: Size, to: Size) -> Bool {
  layout.has_move(from, to)
    and if layout.has_share(from) {
      layout.has_share(to)
    } else {
      is_shortest_way(layout, from, to)
    }
}

// At most this many allowed moves lead from one place to the other.
pub spec fn arrives_within(layout: Layout, from: Size, end: Size, moves: Int) -> Bool {
  decreases max(moves, 0)

  if moves < 0 { return false }
  from == end
    or (moves > 0 and any to in 0..layout.places.size {
      is_allowed(layout, from, to) and arrives_within(layout, to, end, moves - 1)
    })
}

spec fn can_arrive(layout: Layout, from: Size, end: Size) -> Bool {
  opaque
  any moves: StepCount { arrives_within(layout, from, end, moves.count) }
}

// Allowed moves lead from each place with a share to every other.
pub spec fn is_in_one_piece(layout: Layout) -> Bool {
  opaque
  every from, first in layout.places {
    every end, last in layout.places {
      if first.share > 0 and last.share > 0 { can_arrive(layout, from, end) }
    }
  }
}

// Returns where a walker is after this many moves of a trip.
pub spec fn place_after(start: Size, trip: [Size], moves: Int) -> Size {
  if 0 < moves <= trip.size { trip[moves - 1] } else { start }
}

// The trip gets to the end by allowed moves, and no fewer would do.
pub spec fn is_trip(layout: Layout, start: Size, end: Size, trip: [Size]) -> Bool {
  place_after(start, trip, trip.size) == end
    and not arrives_within(layout, start, end, trip.size - 1)
    and every made, to in trip {
      is_first_choice(layout, place_after(start, trip, made), to, end, trip.size - made - 1)
    }
}

// These are the names of the places on such a trip.
pub spec fn is_named_trip(layout: Layout, start: Size, end: Size, names: [Text]) -> Bool {
  any trip: List<Size> {
    is_trip(layout, start, end, trip)
      and names.size == trip.size
      and every made, to in trip { names[made] == layout.places[to].name }
  }
}

// The move is allowed, and none to an earlier place would get to the end in the moves that are
// left.
spec fn is_first_choice(layout: Layout, from: Size, to: Size, end: Size, left: Int) -> Bool {
  to < layout.places.size and is_allowed(layout, from, to) and every earlier in 0..to {
    not (is_allowed(layout, from, earlier) and arrives_within(layout, earlier, end, left))
  }
}

// The last move of a trip with these names left this place.
pub spec fn is_last_left(place: Size, layout: Layout, start: Size, names: [Text]) -> Bool {
  if names.size <= 1 { return place == start }
  place < layout.places.size and layout.places[place].name == names[names.size - 2]
}

// This is the failure for a send to a name that's not that of a place with a share.
pub spec fn is_refusal(problem: Problem, layout: Layout, name: Str) -> Bool {
  if has_place(layout.places, name) {
    problem is :place_without_share(refused) and refused == name
  } else {
    problem is :unknown_place(unknown) and unknown == name
  }
}

// `last_left` is the place that the trip's last move left, or none if it has no moves.
pub data Trip { entered: List<Text>, last_left: Size?, end: Size }

// Returns the trip of a walker that's sent from `start` to the place with this name.
pub fn find(chain: Chain, start: Size, name: Str) -> Trip fails Problem {
  spec known = chain.layout()

  proved require is_in_one_piece(known)
    and start < known.places.size
    and not chain.is_stranded(start)
  claim succeeds == any place in known.places { place.name == name and place.share > 0 }
  claim if fails problem { is_refusal(problem, known, name) }
  claim if succeeds {
    result.end < known.places.size
      and known.places[result.end].name == name
      and is_named_trip(known, start, result.end, result.entered)
  }

  claim if succeeds {
    if result.last_left is some(place) {
      result.end != start and is_last_left(place, known, start, result.entered)
    } else {
      result.end == start and result.entered.is_empty()
    }
  }

  layout = chain.layout()
  end = layout.number_of(name)
  if not layout.has_share(end) { fail :place_without_share(name) }
  if start == end {
    prove is_trip(layout, start, end, [])  // This is the trip that `is_named_trip` asks for.
    return Trip { entered: [], last_left: none, end }
  }

  proof arrives_by_way_out(chain, start, end, layout.places.size - 1)
  proof distances_tell(layout, chain.distances_out)
  way = shortest(layout, chain.distances_out, start, end)
  last_left = if way.size > 1 { way[way.size - 2] } else { start }
  Trip { entered: way.map(place => layout.places[place].name), last_left, end }
}

fn shortest(layout: Layout, distances_out: [Size?], start: Size, end: Size) -> List<Size> {
  proved require max(start, end) < layout.places.size and can_arrive(layout, start, end)
  proved require tell_allowed_moves(distances_out, layout)
  claim is_trip(layout, start, end, result)

  neighbors = layout.neighbors()
  moves_left = find_moves_left(layout, neighbors, distances_out, end)
  length = moves_left[start] else panic("a walker can reach every place with a share")
  var trip = List<Size>(), at = start
  for left in reverse 0..length {
    invariant at < layout.places.size and at == place_after(start, trip, trip.size)
    invariant moves_left[at] == left and trip.size == length - left
    invariant every made, to in trip {
      is_first_choice(layout, place_after(start, trip, made), to, end, length - made - 1)
    }

    nearer = neighbors[at].filter(
      to => is_allowed_by_distance(distances_out[at], distances_out[to]) and moves_left[to] == left
    )
    prove every to in 0..layout.places.size {
      nearer.has(to) == (is_allowed(layout, at, to) and moves_left[to] == left)
    } by {
      prove neighbors[at].has(to) == layout.has_move(at, to)
      prove is_allowed(layout, at, to)
        == (neighbors[at].has(to) and is_allowed_by_distance(distances_out[at], distances_out[to]))
    }

    proof first_is_chosen(layout, moves_left, end, at, left, nearer)
    at = nearer.min() else panic("some move leads nearer")
    trip.push(at)
  }

  trip
}

// A move has to lessen the distance out, or keep it at 0.
fn is_allowed_by_distance(from: Size?, to: Size?) -> Bool {
  from is some(distance) and to == max(distance - 1, 0)
}

// Returns the fewest allowed moves from each place to the end.
fn find_moves_left(
  layout: Layout,
  neighbors: [List<Size>],
  distances_out: [Size?],
  end: Size,
) -> List<Size?> {
  proved require layout.has_neighbors(neighbors) and tell_allowed_moves(distances_out, layout)
  proved require end < layout.places.size
  claim are_moves_left(result, layout, end)
  claim every from in 0..layout.places.size {
    if can_arrive(layout, from, end) { result[from] is not none }
  }

  leading_to =
    List.filled_by(neighbors.size, to => places_leading_to(to, neighbors[to], distances_out))
  prove lead_by_allowed_moves(leading_to, layout)
  is_goal = List.filled_by(neighbors.size, place => place == end)
  ways = distances.find(leading_to, is_goal)
  proof distances_are_moves_left(layout, leading_to, is_goal, ways, end)
  ways.distances
}

fn places_leading_to(to: Size, neighbors: [Size], distances_out: [Size?]) -> List<Size> {
  proved require to < distances_out.size and every from in neighbors { from < distances_out.size }
  claim every from in result { from < distances_out.size }
  claim every from in 0..distances_out.size {
    result.has(from)
      == (neighbors.has(from) and is_allowed_by_distance(distances_out[from], distances_out[to]))
  }

  neighbors.filter(from => is_allowed_by_distance(distances_out[from], distances_out[to]))
}
