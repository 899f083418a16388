// Finds a shortest way from each place to the nearest of some goals.

// A place's distance is the fewest moves from it to a goal, or none if it can't reach one. Its next
// stop is a move nearer, or else the place itself, if it's a goal or has no distance.
pub data Ways { distances: List<Size?>, next_stops: List<Size> }

// No move cuts a distance by more than one, and each place's distance is borne out by a move.
pub spec fn are_ways(ways: Ways, leading_to: [List<Size>], is_goal: [Bool]) -> Bool {
  are_borne_out(ways.distances, ways.next_stops, leading_to, is_goal)
    and every place in 0..is_goal.size { is_explored(place, ways.distances, leading_to) }
}

// The goals are at 0. Any other place with a distance has a move to its stop, which is one nearer.
spec fn are_borne_out(
  found: [Size?],
  stops: [Size],
  leading_to: [List<Size>],
  is_goal: [Bool],
) -> Bool {
  found.size == is_goal.size
    and stops.size == is_goal.size
    and leading_to.size == is_goal.size
    and (every place in 0..found.size { (found[place] == 0) == is_goal[place] })
    and every from, to in stops {
      if found[from] is some(distance) and distance > 0 {
        max(distance, to) < found.size and leading_to[to].has(from) and found[to] == distance - 1
      } else {
        to == from
      }
    }
}

spec fn is_explored(place: Size, found: [Size?], leading_to: [List<Size>]) -> Bool {
  place < found.size
    and place < leading_to.size
    and if found[place] is some(distance) {
      every from in leading_to[place] { is_at_most(found, from, distance + 1) }
    }
}

pub spec fn is_at_most(found: [Size?], place: Size, most: Int) -> Bool {
  place < found.size and found[place] is some(distance) and distance <= most
}

// The search has found the places up to this distance, and `furthest` lists those that are at it.
spec fn has_got_to(distance: Int, furthest: [Size], found: [Size?]) -> Bool {
  (every place in furthest { place < found.size and found[place] == distance })
    and every place in 0..found.size {
      found[place] is none or is_at_most(found, place, distance - 1) or furthest.has(place)
    }
}

// Moves go one way here, and `leading_to` lists the places that have a move to each place. Where
// ways are equally short, a place's next stop is the one that the search came to first. It starts
// from the goals in order, and goes through each list in order.
pub fn find(leading_to: [List<Size>], is_goal: [Bool]) -> Ways {
  proved require leading_to.size == is_goal.size and every places in leading_to {
    every from in places { from < is_goal.size }
  }

  claim are_ways(result, leading_to, is_goal)

  var distances = List<Size?>.filled(is_goal.size, none), nearest = List<Size>()
  for place in 0..is_goal.size {
    // So far, just the goals before this place have a distance.
    invariant every at in 0..is_goal.size {
      if at < place and is_goal[at] { distances[at] == 0 } else { distances[at] is none }
    }

    if not is_goal[place] { continue }
    distances[place] = 0
    nearest.push(place)
  }

  // Each pass finds the places that are one move further than those of the pass before.
  var next_stops: List<Size> = List.filled_by(is_goal.size, place => place), further = List<Size>()
  for distance in 0..is_goal.size {
    // `nearest` has all that the last pass found.
    invariant has_got_to(distance, nearest, distances)

    // Only the moves to the last pass's places are still to be followed.
    invariant every at in 0..is_goal.size {
      distances[at] == distance or is_explored(at, distances, leading_to)
    }

    // Each pass has found a place, so the passes can't run out early.
    invariant nearest.is_empty() or distances.count(found => found is not none) > distance

    if nearest.is_empty() { break }
    further.clear()
    for explored, place in nearest {
      // `further` has all that this pass has found.
      invariant has_got_to(distance + 1, further, distances)
      invariant every at in 0..is_goal.size {
        distances[at] == distance + 1
          or nearest[explored..].has(at)
          or is_explored(at, distances, leading_to)
      }

      for done, from in leading_to[place] {
        invariant are_borne_out(distances, next_stops, leading_to, is_goal)
        invariant every at in nearest { distances[at] == distance }
        invariant every at in 0..is_goal.size {
          distances[at] == distance + 1
            or nearest[explored..].has(at)
            or is_explored(at, distances, leading_to)
        }

        invariant every at in 0..done { distances[leading_to[place][at]] is not none }
        invariant distances.count(found => found is not none) > distance + further.size

        if distances[from] is not none { continue }
        distances[from] = distance + 1
        next_stops[from] = place
        further.push(from)
      }
    }

    swap(edit nearest, edit further)
  }

  Ways { distances, next_stops }
}
