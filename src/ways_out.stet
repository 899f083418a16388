// Finds a shortest way from each place with no share to a place that has one.

part proofs/ways_out

import ./distances { Ways, are_ways, is_at_most }
import ./layout { Layout }

// At most this many moves lead from a place to one that has a share.
pub spec fn leaves_within(layout: Layout, from: Size, steps: Int) -> Bool {
  decreases max(steps, 0)

  if from >= layout.places.size or steps < 0 { return false }
  layout.places[from].share > 0
    or (steps > 0 and any to in 0..layout.places.size {
      layout.has_move(from, to) and leaves_within(layout, to, steps - 1)
    })
}

// Some moves lead from the place with this name to one that has a share, or it has one itself.
pub spec fn has_way_out(layout: Layout, name: Str) -> Bool {
  any from, place in layout.places {
    place.name == name and any steps: Size { leaves_within(layout, from, steps) }
  }
}

pub spec fn are_allowed_stops(stops: [Size], layout: Layout) -> Bool {
  stops.size == layout.places.size and every from, to in stops {
    to < stops.size and (to == from or layout.has_move(from, to))
  }
}

// From a place with no share, the next stop is a move nearer to one that has a share. It's the
// place itself just when there's no way out.
pub spec fn are_shortest_ways(stops: [Size], layout: Layout) -> Bool {
  stops.size == layout.places.size and every from, to in stops {
    layout.places[from].share > 0 or is_shortest_way(layout, from, to)
  }
}

pub spec fn is_shortest_way(layout: Layout, from: Size, to: Size) -> Bool {
  (to == from or leaves_within(layout, from, layout.places.size - 1)) and every steps: Size {
    if leaves_within(layout, from, steps) { to != from and leaves_within(layout, to, steps - 1) }
  }
}

// Each place's distance is the fewest moves from it to one that has a share.
pub spec fn are_distances_out(distances: [Size?], layout: Layout) -> Bool {
  opaque
  distances.size == layout.places.size and every from in 0..distances.size {
    (distances[from] is none or is_at_most(distances, from, distances.size - 1))
      and every steps: Size {
        leaves_within(layout, from, steps) == is_at_most(distances, from, steps)
      }
  }
}

// The next stops are the table's. Of equally short ways, it takes one to the place with a share
// that was given first, and after that the order of the moves decides. A send shares the distances
// but not the stops, since it breaks ties by the order of the places alone. Callers rely on both.
pub fn find(layout: Layout) -> Ways {
  claim are_allowed_stops(result.next_stops, layout)
    and are_shortest_ways(result.next_stops, layout)
  claim result.distances.size == layout.places.size and are_distances_out(result.distances, layout)

  neighbors = layout.neighbors()
  has_share = layout.places.map(place => place.share > 0)
  ways = distances.find(neighbors, has_share)
  proof distances_are_least(layout, neighbors, has_share, ways)
  ways
}
