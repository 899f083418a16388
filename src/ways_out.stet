// Finds a shortest way from each place with no share to a place that has one.

part proofs/ways_out

import ./layout { Layout }

// At most this many moves lead from a place to one that has a share.
pub spec fn leaves_within(layout: Layout, from: Size, steps: Int) -> Bool {
  decreases max(steps, 0)

  if from >= layout.places.size or steps < 0 { return false }
  layout.places[from].share > 0
    or (steps > 0 and any to in 0..layout.places.size {
      layout.has_move(from, to) and leaves_within(layout, to, steps - 1)
    })
}

pub spec fn are_allowed_stops(stops: [Size], layout: Layout) -> Bool {
  stops.size == layout.places.size and every from, to in stops {
    to < stops.size and (to == from or layout.has_move(from, to))
  }
}

// From a place with no share, the next stop is a move nearer to one that has a share. It's the
// place itself just when there's no way out.
pub spec fn are_shortest_ways(stops: [Size], layout: Layout) -> Bool {
  stops.size == layout.places.size and every from, to in stops {
    layout.places[from].share > 0 or is_shortest_way(layout, from, to)
  }
}

pub spec fn is_shortest_way(layout: Layout, from: Size, to: Size) -> Bool {
  (to == from or leaves_within(layout, from, layout.places.size - 1)) and every steps: Size {
    if leaves_within(layout, from, steps) { to != from and leaves_within(layout, to, steps - 1) }
  }
}

// Returns the next stop from each place.
pub fn find(layout: Layout) -> List<Size> {
  claim are_allowed_stops(result, layout) and are_shortest_ways(result, layout)

  neighbors = layout.neighbors()
  var stops: List<Size> = List.filled_by(layout.places.size, place => place)
  var is_reached = layout.places.map(place => place.share > 0), queue = Deque<Size>()
  for place in 0..layout.places.size {
    invariant queue.size == is_reached[..place].count(reached => reached)
    invariant every queued in queue { queued < place and is_reached[queued] }
    invariant every earlier in 0..place { not is_reached[earlier] or queue.items().has(earlier) }

    if is_reached[place] { queue.push_back(place) }
  }

  // This searches outward from all the places with a share at once, nearest first. Each place is
  // queued at most once.
  spec var distances = layout.places.map(_ => 0)
  for explored in 0..layout.places.size {
    invariant are_allowed_stops(stops, layout) and is_tree(layout, stops, is_reached, distances)
    invariant is_in_order(queue.items(), is_reached, distances)
    invariant every at in 0..stops.size {
      not is_reached[at] or queue.items().has(at) or is_explored(layout, at, is_reached, distances)
    }

    invariant is_reached.count(reached => reached) == explored + queue.size

    place = queue.pop_front() else break
    for done, neighbor in neighbors[place] {
      invariant are_allowed_stops(stops, layout) and is_tree(layout, stops, is_reached, distances)
      invariant is_reached[place]
      invariant is_in_order(queue.items(), is_reached, distances)
      invariant every queued in queue.items() { distances[place] <= distances[queued] }
      invariant every at in 0..stops.size {
        not is_reached[at] or distances[at] <= distances[place] + 1
      }

      invariant every at in 0..stops.size {
        at == place
          or not is_reached[at]
          or queue.items().has(at)
          or is_explored(layout, at, is_reached, distances)
      }

      invariant every at in 0..done { is_reached[neighbors[place][at]] }
      invariant is_reached.count(reached => reached) == explored + 1 + queue.size

      if is_reached[neighbor] { continue }
      is_reached[neighbor] = true
      stops[neighbor] = place
      spec distances = distances.with_item_at(neighbor, distances[place] + 1)
      queue.push_back(neighbor)
    }
  }

  prove every from, to in stops {
    layout.places[from].share > 0 or is_shortest_way(layout, from, to)
  } by {
    if layout.places[from].share == 0 {
      stop_is_shortest(layout, stops, is_reached, distances, from)
    }
  }

  stops
}
